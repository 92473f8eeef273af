// Runs the compiled program, one step after another, with power cuts at chosen moments.
import ./energy
import ./machine
import ./program { Board }
import ./readings { Readings }
import ./runs { Ending, Outcome, TooLong, initial_memory }
import ./steps { Step }
import ./supply { Entry, Supply, Weather }

pub fn run(
  board: Board,
  steps: [Step],
  take readings: Readings,
  weather: Weather,
  max_operations: Size,
  observe: fn(Entry),
) -> Outcome fails TooLong {
  proved require every step in steps { machine.can_run(step.code, board) }

  var memory = initial_memory(board)
  var supply = Supply.start(board, weather, observe)
  loop {
    invariant supply.board == board and (supply.has_committed or supply.is_full())

    code = steps[supply.step].code
    at = match machine.run_step(code, edit memory, readings, edit supply, observe) {
      :committed(position) => position
      :stopped(ending) => return Outcome { memory, ending }
    }

    :exit(outside, next) = code[at].kind else panic("only an exit commits")
    if outside is :sense(_, sensor) { readings.consume(sensor) }
    supply.step = next else return Outcome { memory, ending: Ending.finished }
    if supply.moment >= max_operations { fail TooLong {} }
  }
}

// Takes out saving and restoring, to show what they prevent.
pub fn remove_saves(edit steps: List<Step>, board: Board) {
  proved require every step in steps { machine.can_run(step.code, board) }
  claim every step in steps { machine.can_run(step.code, board) }

  for at in 0..steps.size {
    invariant every step in steps { machine.can_run(step.code, board) }

    spec before = steps[at].code
    steps[at].remove_saves()
    proof energy.no_dearer_without_saves(before, steps[at].code, 0, board)
  }
}
