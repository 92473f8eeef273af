import ./cutter
import ./helpers { with_costs }
import ./parser
import ./runs { initial_memory }
import ./supply { Weather }

// Runs a program's first step, and refuses the operations whose positions are in `refused`. Returns
// the first letter of each operation, with `!` for a power cut, and the first variable's values.
fn first_step(source: Str, refused: [Int]) -> (Text, List<Word>) {
  program = parser.parse(with_costs(source))
  var memory = initial_memory(program.board), history = ""
  var supply = Supply.start(program.board, Weather { cuts: refused.map(at => at + 1) }, _ => {})
  _ = run_step(cutter.cut(program)[0], [], edit memory, Readings.empty([]), edit supply, entry => {
    if entry.happening is :operation(event) { history.add("{event}".first_bytes(1)) }
    if entry.happening is :power_cut(_) { history.add("!") }
  })

  variable = program.board.variables[0].variable
  (history, List.filled_by(variable.length, index => memory.get(Cell { variable, index })))
}

test "a restart puts back what was saved" {
  source = "stored total = 5 total += 1"
  expect first_step(source, []) == ("spc", [6])
  expect first_step(source, [0]) == ("!spc", [6])
  expect first_step(source, [1]) == ("s!rspc", [6])
  expect first_step(source, [2]) == ("sp!rspc", [6])
}

test "an element that was saved twice gets its oldest value back" {
  expect first_step("stored a[2] a[1] += 1; a[1] *= 3", [4]) == ("spsp!rrspspc", [0, 3])
}

test "the power can fail again while values are being restored" {
  expect first_step("stored a[2] a[1] += 1; a[1] *= 3", [4, 5, 7]) == ("spsp!!r!rspspc", [0, 3])
}

test "a restart takes the same arm of a branch" {
  source = `stored x if x == 0 { x = 7 } else { x = 9 }`
  expect first_step(source, [3]) == ("psp!rpspc", [7])
}
