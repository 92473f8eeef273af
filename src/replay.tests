import ./cutter
import ./helpers { with_costs }
import ./memory { Cell }
import ./parser

const weighing = `
  stored total sensor scale cost 5
  while true { var litres = read(scale); total += litres }
  `

// Returns a letter for each thing that happened, with `!` for a power cut, and the first variable.
fn replayed(source: Str, weather: Weather, budget: Int = 1000) -> Text {
  program = parser.parse(with_costs(source, budget))
  board = program.board
  readings = Readings.parse(if board.sensors.is_empty() { "" } else { "scale 3 4" }, board.sensors)
  var history = ""
  outcome = run(board, cutter.cut(program), readings, weather, 1000, entry => {
    history.add(match entry.happening {
      :wake => "W"
      :operation(event) => "{event}".first_bytes(1)
      :power_cut => "!"
    })
  })

  "{history} {outcome.memory.get(Cell { variable: board.variables[0].variable })}"
}

test "steps follow one another until the readings run out" {
  expect replayed(weighing, Weather {}) == "Wpcspcpcspc 7"
}

test "a reading that wasn't committed is taken again" {
  expect replayed(weighing, Weather { cuts: [2] }) == "Wp!Wpcspcpcspc 7"
}

test "cuts may be unsorted, repeated or too late" {
  expect replayed(weighing, Weather { cuts: [999, 6, 5, 6] }) == "Wpcsp!W!Wrspcpcspc 7"
}

test "in the dark, the power fails when the next operation would need more than is left" {
  // After waking, 17 is left. Reading and committing take 12, and the save takes 3 more.
  expect replayed(weighing, Weather { is_dark: true }, budget: 27) == "Wpcs!Wrspc!Wpcs!Wrspc 7"
}

expect replayed(`stored x while true {}`, Weather {}) fails TooLong {}
