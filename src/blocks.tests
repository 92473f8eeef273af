import ./cutter
import ./helpers { with_costs }
import ./parser
import ./steps { Needs }

fn is_accepted(steps: [Step], board: Board) -> Bool {
  steps.all(step => waits_for_enough(step, steps, board))
}

test "the check refuses a low number, a missing wait and one unit too little" {
  source = `cost gauge 2 stored x action ring() cost 20 together { ring(); x += 1 }`
  program = parser.parse(with_costs(source, budget: 53))
  var steps = cutter.cut(program), board = copy program.board
  expect steps.map(step => step.role) == [
    :first(1, Needs { steady: 37, with_restoring: 41 }),
    :later(Needs { steady: 12, with_restoring: 16 }),
  ]
  expect is_accepted(steps, board)

  match each(0..5) {
    0 => steps[0].role = :first(1, Needs { steady: 36, with_restoring: 41 })
    1 => steps[0].role = :first(1, Needs { steady: 37, with_restoring: 40 })
    2 => steps[1].role = :later(Needs { steady: 11, with_restoring: 16 })
    3 => steps[0].role = :alone
    else => board.budget -= 1
  }

  expect not is_accepted(steps, board)
}

test "the check refuses a wait that a full charge wouldn't pass" {
  program = parser.parse(with_costs(`cost gauge 2 headroom 8 together {}`, budget: 25))
  steps = cutter.cut(program)
  expect is_accepted(steps, program.board)
  expect not is_accepted(steps, Board { ..program.board, headroom: 9 })
}
