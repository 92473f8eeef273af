import ./comparison { compare, limit }
import ./cutter
import ./helpers { with_costs }
import ./parser
import ./readings { Readings }
import ./report
import ./supply { Weather }

// Compares one program's source with the steps of another.
fn verdict_on(first: Str, second: Str) -> (u8, Text) {
  programs =
    [first, second].map(body => parser.parse(with_costs("stored x stored a[9] var w = 0\n{body}")))
  steps = cutter.cut(programs[1])
  result = compare(programs[0], steps, Readings.empty([]), Weather {}, limit, _ => {})
  board = programs[0].board
  code = exit_code(result.uninterrupted, result.interrupted, board)
  (code, report.render(result, board).lines().last() else "")
}

test "the runs differ if any stored word does, or the ending" {
  other = each("x = 1", "a[8] = -1", "w = 1 / 0")
  expect verdict_on("", other) == (3, "THE RUNS DIFFER.")
  expect verdict_on(other, "") == (3, "THE RUNS DIFFER.")
}

test "a working variable isn't a total, and a word that was set to 0 is like any other 0" {
  expect verdict_on("w = 5", "a[2] = 0") == (0, "The stored totals are the same.")
}
