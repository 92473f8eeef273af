import ./cutter
import ./helpers { with_costs }
import ./memory { Cell }
import ./parser

const weighing = `
  stored total sensor scale cost 5
  while true { var litres = read(scale); total += litres }
  `

// Returns a letter for each thing that happened, with `!` for a power cut and `z` for a sleep, and
// the first variable.
fn replayed(source: Str, weather: Weather, budget: Int = 1000) -> Text {
  program = parser.parse(with_costs(source, budget))
  board = program.board
  readings = Readings.parse(if board.sensors.is_empty() { "" } else { "scale 3 4" }, board.sensors)
  var history = ""
  outcome = run(board, cutter.cut(program), readings, weather, 1000, entry => {
    history.add(match entry.happening {
      :wake => "W"
      :operation(event) => "{event}".first_bytes(1)
      :power_cut(_) => "!"
      :sleep => "z"
    })
  })

  "{history} {outcome.memory.get(Cell { variable: board.variables[0].variable })}"
}

test "steps follow one another until the readings run out" {
  expect replayed(weighing, Weather {}) == "Wpcspcpcspc 7"
}

test "a reading that wasn't committed is taken again" {
  expect replayed(weighing, Weather { cuts: [2] }) == "Wp!Wpcspcpcspc 7"
}

test "cuts may be unsorted, repeated or too late" {
  expect replayed(weighing, Weather { cuts: [999, 6, 5, 6] }) == "Wpcsp!W!Wrspcpcspc 7"
}

test "in the dark, the power fails when the next operation would need more than is left" {
  // After waking, 17 is left. Reading and committing take 12, and the save takes 3 more.
  expect replayed(weighing, Weather { is_dark: true }, budget: 27) == "Wpcs!Wrspc!Wpcs!Wrspc 7"
}

expect replayed(`stored x while true {}`, Weather {}) fails TooLong {}

// The first step takes 7. The wait takes 2, and is for 12.
const adding = `cost gauge 2 stored x var w = 1 together { x += 1 }`

test "a wait sleeps only in the dark, and exactly enough is enough" {
  expect replayed(adding, Weather { is_dark: true }, budget: 31) == "Wpcwspc 1"
  expect replayed(adding, Weather { is_dark: true }, budget: 30) == "WpcwzWwspc 1"
  expect replayed(adding, Weather {}, budget: 30) == "Wpcwspc 1"
}

test "a wait that can't be paid for is an ordinary power cut" {
  source = `cost gauge 2 stored x var w = 1 / 1 together {}`
  expect replayed(source, Weather { is_dark: true }, budget: 26) == "Wpc!Wwc 0"
  expect replayed(source, Weather { is_dark: true }, budget: 27) == "WpcwzWwc 0"
}

test "a chosen cut just after a wait takes the place of a sleep" {
  expect replayed(adding, Weather { cuts: [4], is_dark: true }, budget: each(30, 31))
    == "Wpcw!Wwspc 1"
  expect replayed(adding, Weather { cuts: [5], is_dark: true }, budget: 30) == "WpcwzW!Wwspc 1"
}

test "a wait is done even if the next statement ends the run" {
  source = `cost gauge 2 stored x var w = 1 together { x = 1 / 0 }`
  expect replayed(source, Weather { is_dark: true }, budget: 27) == "WpcwzWw 0"
  expect replayed(source, Weather { cuts: [4], is_dark: true }, budget: 27) == "Wpcw!Ww 0"
}

test "restoring may leave too little for the wait, and then one sleep is enough" {
  source = `cost gauge 2 stored x together { if 1 { x += 1 } else { x = 1 / 1 / 1 } }`
  expect replayed(source, Weather { cuts: [5], is_dark: true }, budget: 36) == "Wwpsp!WrwzWwpspc 1"
}

test "a cut in a block restarts only the current step, which doesn't wait again" {
  source = `cost gauge 2 stored x action ring() cost 1 together { ring(); x += 1 }`
  expect replayed(source, Weather { cuts: [6], is_dark: true }, budget: 34) == "Wwpcsp!Wrspc 1"
}
