import ./helpers { with_costs }
import ./memory { Cell }
import ./parser

// Returns the first variable's value, the arguments of each action and how the run ended.
fn summary(source: Str, readings: Str = "") -> Text {
  program = parser.parse(with_costs(source))
  var calls = List<Text>()
  outcome = run(program, Readings.parse(readings, program.board.sensors), 1000, call => {
    calls.push("{call.arguments}")
  })

  value = outcome.memory.get(Cell { variable: program.board.variables[0].variable })
  "{value} {calls.join("")} {outcome.ending}"
}

test "branches and loops" {
  expect summary(`stored x = 5 if x > 9 { x = 1 } else if x > 4 { x *= 3 } else { x = 2 }`)
    == "15  finished"
  expect summary(`stored x var i = 0 while i < 5 { x += i; i += 1 }`) == "10  finished"
}

test "break leaves only the innermost loop" {
  expect summary(`stored x while x < 30 { while true { x += 1; if x % 5 == 0 { break } } x *= 2 }`)
    == "30  finished"
}

test "a run ends when a sensor has nothing more to give" {
  source = `
    stored total sensor scale cost 1 action pay(litres, total) cost 1
    while true { var litres = read(scale); total += litres; pay(litres, total) }
    `
  expect summary(source, "scale 3 4") == "7 [3, 3][4, 7] out_of_readings(0)"
}

test "a fault ends the run, and names the innermost line" {
  expect summary("stored x\nwhile true \{\nx += 1\nx = x + 0 / (3 - x)\n}")
    == "3  fault(4, zero_divisor)"
}

expect summary(`stored x while true {}`) fails TooLong {}

test "a for loop stops before its end" {
  expect summary(`stored x for i in 2..5 { x = x * 10 + i } for i in 3..3 { x = 0 }`)
    == "234  finished"
}

test "a procedure gets copies of its arguments" {
  source = `
    stored x
    fn add(a, b) { a *= 10; x += a + b }
    fn twice(a) { add(a, 1); add(a, 2) }
    twice(3)
    `
  expect summary(source) == "63  finished"
}
