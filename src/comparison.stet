// Sets an interrupted run of the compiled program beside an uninterrupted run of the source.
import ./blocks
import ./chain { State }
import ./fidelity
import ./machine
import ./meaning
import ./plain
import ./program { Program }
import ./readings { Readings }
import ./replay
import ./runs { Outcome, TooLong, World, initial_memory }
import ./steps { Step }
import ./supply { Entry, Weather }
import ./tally { Tally }

pub data Comparison {
  uninterrupted: Outcome,
  interrupted: Outcome,
  tally: Tally,
  late_cuts: List<Int>,  // The run was over before these.
}

pub type Run = uninterrupted | interrupted

// This run reached the limit on operations. The interrupted one is tried only if the other ends.
pub data GivenUp { run: Run }

pub fn compare(
  program: Program,
  steps: [Step],
  readings: Readings,
  weather: Weather,
  max_operations: Size,
  observe: fn(Entry),
) -> Comparison fails GivenUp {
  proved require every step in steps { machine.can_run(step, program.board) }
  proved require blocks.are_sound(steps, program.board)

  // Wherever the cuts fall, the compiled program ends just as its source does with steady power.
  claim if succeeds and fidelity.is_faithful(steps, program) and replay.are_restartable(steps) {
    result.uninterrupted.is_just_like(result.interrupted)
  }

  // The uninterrupted run is blamed just when the source doesn't end within the limit.
  spec start = World { words: initial_memory(program.board).words(), readings: readings.queues() }
  spec source = meaning.after_program(program, start, max_operations)
  claim (fails GivenUp { run: :uninterrupted }) == (source.flow is :unfinished)

  board = program.board
  var tally = Tally.new(board, steps)
  var waiting = Set.of(weather.cuts)
  uninterrupted = plain.run(program, readings, max_operations, call => {
    tally.count_uninterrupted(call)
  }) catch TooLong(_) {
    fail GivenUp { run: :uninterrupted }
  }

  interrupted = replay.run(board, steps, readings, weather, max_operations, entry => {
    tally.count_interrupted(entry, board, steps)
    if entry.happening is :power_cut(_) { waiting.swap_remove(entry.moment) }
    observe(entry)
  }) catch TooLong(_) {
    fail GivenUp { run: :interrupted }
  }

  proof {
    if fidelity.is_faithful(steps, program) and replay.are_restartable(steps) {
      prove fidelity.reaches(steps, start, source)
      replay.is_the_only_outcome(interrupted, steps, start, State {
        world: source.world,
        point: :ended(uninterrupted.ending),
      })
    }
  }

  Comparison { uninterrupted, interrupted, tally, late_cuts: waiting.keys().sorted() }
}
