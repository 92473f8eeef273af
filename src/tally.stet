// Counts what happens in the two runs of a replay.
import ./flags { Flag }
import ./program { Board }
import ./runs { ActionCall }
import ./steps { Step }
import ./supply { Entry }

// One number from each run.
pub data Pair { uninterrupted: Int = 0, interrupted: Int = 0 }

pub type Tally {
  pub readonly calls: List<Pair>,  // of each action
  pub readonly cut_count: Int = 0,
  pub readonly sleep_count: Int = 0,
  pub readonly operation_count: Int = 0,

  // How often each of these befell a flag, if it ever did. Their own order means nothing.
  pub readonly half_done: Map<Flag, Int> = Map(),  // The charge ran out during it.
  pub readonly repeats: Map<Flag, Int> = Map(),
  pub readonly lost_readings: Map<Flag, Int> = Map(),

  // The orders to list those counts in.
  pub readonly in_warning_order: List<Flag>,      // every flag
  pub readonly by_first_repeat: List<Flag> = [],  // the flags in `repeats`

  uncommitted: Set<Flag> = Set(),  // the flagged actions that were done since the last commit
  reading_at_risk: Flag? = none,   // a flagged read that's neither committed nor lost yet
}

pub fn Tally.new(board: Board, steps: [Step]) -> Tally {
  Tally {
    calls: List.filled(board.actions.size, Pair {}),
    in_warning_order: flags.in_steps(steps, board),
  }
}

pub fn Tally.count_uninterrupted(edit self, call: ActionCall) {
  @calls[call.action].uninterrupted += 1
}

pub fn Tally.count_interrupted(edit self, entry: Entry, board: Board, steps: [Step]) {
  @operation_count = entry.moment
  match entry.happening {
    :power_cut(during) => {
      @cut_count += 1
      if during is some(:perform(at, _))
          and flags.flag_for(steps[entry.step].code[at], board) is some(flag) {
        @half_done.increment(flag)
      }

      if @reading_at_risk.take() is some(flag) { @lost_readings.increment(flag) }
    }
    :sleep => @sleep_count += 1
    :operation(:commit(_)) => {
      @uncommitted.clear()
      @reading_at_risk = none
    }
    // A read is a write, and the last thing that its step does before the commit.
    :operation(:perform(at, :write(_, _))) =>
      @reading_at_risk = flags.flag_for(steps[entry.step].code[at], board)
    :operation(:perform(at, :act(call))) => {
      @calls[call.action].interrupted += 1
      flag = flags.flag_for(steps[entry.step].code[at], board)
      if flag is some(unsafe) and not @uncommitted.add(unsafe) {
        if not @repeats.has(unsafe) { @by_first_repeat.push(unsafe) }
        @repeats.increment(unsafe)
      }
    }
    else => {}
  }
}
