import ./cutter
import ./expressions { Variable }
import ./helpers { with_costs }
import ./parser

// Wakes in the dark and commits, so that just `left` remains. Then it asks for power for an event
// in the statement's step.
fn is_powered(event: Event, statement: Str, left: Int) -> Bool {
  program =
    parser.parse(with_costs("stored x sensor probe cost 20 action ring() cost 30 {statement}"))
  code = cutter.cut(program)[0].code
  board = Board { ..program.board, budget: 15 + left }
  var supply = Supply.start(board, Weather { is_dark: true }, _ => {})
  expect supply.power(:commit(0), code, _ => {})
  supply.power(event, code, _ => {})
}

test "in the dark, every kind of operation can use the last unit, and fails if it's one short" {
  cell = Cell { variable: Variable { id: 0 } }
  (event, statement, needs) = each(
    (Event.restore(cell, 0), "x += 1", 4),
    (Event.save(0, cell, 0), "x += 1", 3),
    (Event.perform(0, :write(cell, 0)), "x *= 3", 7),
    (Event.perform(0, :write(cell, 0)), "x = read(probe)", 22),
    (Event.perform(0, :test(false)), `if x {}`, 2),
    (Event.perform(0, :act(ActionCall { action: 0, arguments: [] })), "ring()", 30),
    (Event.commit(0), "", 5),
  )
  expect is_powered(event, statement, left: needs)
  expect not is_powered(event, statement, left: needs - 1)
}
