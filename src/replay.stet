// Runs the compiled program, one step after another, with power cuts at chosen moments.
import ./blocks
import ./chain { State, first_state, leads_to }
import ./energy { Span }
import ./hazards
import ./machine
import ./memory { hold_the_same }
import ./program { Board }
import ./readings { Readings }
import ./runs { Call, Ending, Outcome, TooLong, World, initial_memory }
import ./steps { Step, have_same_roles, is_unsaved_copy }
import ./supply { Entry, Record, Supply, Weather }

// True if steady power would take the steps from `start` to this outcome.
pub spec fn is_steady_outcome(outcome: Outcome, steps: [Step], start: World) -> Bool {
  any last: State {
    leads_to(steps, first_state(start), last)
      and last.point == :ended(outcome.ending)
      and outcome.matches(last.world)
  }
}

pub proof fn is_the_only_outcome(outcome: Outcome, steps: [Step], start: World, last: State) {
  require is_steady_outcome(outcome, steps, start)
  require leads_to(steps, first_state(start), last) and last.point is :ended(_)
  claim last.point == :ended(outcome.ending) and outcome.matches(last.world)

  prove every other: State {
    if leads_to(steps, first_state(start), other) and other.point is :ended(_) {
      identical(other, last)
    }
  } by {
    chain.ends_only_one_way(steps, first_state(start), other, last)
  }
}

pub spec fn are_restartable(steps: [Step]) -> Bool {
  every step in steps { hazards.is_restartable(step.code) }
}

pub fn run(
  board: Board,
  steps: [Step],
  take readings: Readings,
  weather: Weather,
  max_operations: Size,
  observe: fn(Entry),
) -> Outcome fails TooLong {
  proved require every step in steps { machine.can_run(step, board) }
  proved require blocks.are_sound(steps, board)

  // Wherever the cuts fall, the whole run uses the same readings, does the same actions and ends in
  // the same way as with steady power, with the same value in every word of memory.
  spec start = World { words: initial_memory(board).words(), readings: (old readings).queues() }
  claim if succeeds and are_restartable(steps) { is_steady_outcome(result, steps, start) }

  var memory = initial_memory(board)
  var supply = Supply.start(board, weather, observe)
  spec var world = start
  loop {
    invariant if are_restartable(steps) {
      leads_to(steps, first_state(start), State { world, point: :running(supply.step, 0) })
        and hold_the_same(memory.words(), world.words)
        and readings.queues() == world.readings
        and supply.record == Record { calls: world.calls }
    }

    invariant if steps.get(supply.step) is some(step) { machine.has_enough_for(step, supply) }

    code = steps[supply.step].code
    spec before = State { world, point: :running(supply.step, 0) }
    spec after = chain.after_step(steps, supply.step, 0, world)
    proof {
      if are_restartable(steps) {
        machine.finish_alike(code, 0, memory.words(), world.words, world.readings)
      }
    }

    end = machine.run_step(steps[supply.step], steps, edit memory, readings, edit supply, observe)
    proof {
      if are_restartable(steps) {
        chain.leads_through_step(steps, supply.step, 0, world)
        chain.leads_through(steps, first_state(start), before, after)
      }
    }

    spec world = after.world
    calls: ProofOnly<[Call]> = proof_only(supply.record.calls)
    at = match end {
      :committed(position) => position
      :stopped(ending) => return Outcome { memory, ending, unused: readings, calls }
    }

    :exit(outside, next) = code[at].kind else panic("only an exit commits")
    if outside is :sense(_, sensor) { readings.consume(sensor) }
    supply.step = next
      else return Outcome { memory, ending: Ending.finished, unused: readings, calls }
    if supply.moment >= max_operations { fail TooLong {} }
  }
}

// Takes out saving and restoring, to show what they prevent.
pub fn remove_saves(edit steps: List<Step>, board: Board) {
  proved require every step in steps { machine.can_run(step, board) }
  proved require blocks.are_sound(steps, board)
  claim every step in steps { machine.can_run(step, board) }
  claim blocks.are_sound(steps, board)

  // Each `wait` stays, with its number.
  claim have_same_roles(steps, old steps)

  spec saving = steps[..]
  for at in 0..steps.size { steps[at].remove_saves() }

  prove every at in 0..steps.size {
    machine.can_run(steps[at], board) and blocks.is_sound(steps[at], steps, board)
  } by {
    energy.no_dearer_without_saves(saving[at].code, steps[at].code, 0, board, Span {}, Span {})
    blocks.stays_sound_without_saves(saving, steps, at, board)
  }
}
