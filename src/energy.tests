import ./cutter
import ./helpers { with_costs }
import ./parser

test "the check refuses a low price, a path with no commit and one unit too little" {
  program = parser.parse(with_costs(`stored x if x { x = 1 }`, budget: 26))
  var step = copy cutter.cut(program)[0], board = copy program.board
  expect is_within_budget(step, board)

  match each(0..4) {
    0 => step.code[1].energy -= 1
    1 => step.code.truncate(step.code.size - 1)
    2 => step.code[0].kind = :branch(:load(Place { variable: board.variables[0].variable }), 9)
    else => board.budget -= 1
  }

  expect not is_within_budget(step, board)
}
