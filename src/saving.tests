import ./cutter
import ./helpers { with_costs }
import ./listing
import ./parser
import ./search { TooCostly }

// Returns what each step saves, in order, with `|` between steps.
fn saves(source: Str, budget: Int = 1000) -> Text {
  declarations = "stored x stored y stored z stored a[4] sensor probe cost 1"
  program = parser.parse(with_costs("{declarations} {source}", budget))
  steps = listing.render(program.board, cutter.cut(program)).split_text("\nstep ").list()
  saved = steps[1..].map(step => step.lines().filter_map(line => line.trim().strip_prefix("save ")))
  saved.map(places => places.join(" ")).join("|")
}

test "a value that's read and then overwritten is saved" {
  expect saves("x += 1") == "x"
  expect saves("y = x; x = 0") == "x"
  expect saves(`if x > 3 { x = 0 }`) == "x"
  expect saves("z = x; x = y; y = z") == "x y"
  expect saves("a[x] = 1; x = 2") == "x"
  expect saves("y = x; x = read(probe)") == "x"
}

test "a value that's only read, or is written first, isn't" {
  expect saves("y = x; z = x") == ""
  expect saves("x = 1; x += 1") == ""
  expect saves(`if y { x = 1 } else { x = 2 } x += 1`) == ""
}

test "a variable is saved once on each path" {
  expect saves("x += 1; x += 1") == "x"
  expect saves(`if y { x += 1 } else { x -= 1 } x += 1`) == "x x"
}

test "a write on just one path doesn't protect the other" {
  expect saves(`if y { x = 1 } x += 1`) == "x"
  expect saves(`if y { z = x } x = 1`) == "x"
}

test "a read in one arm doesn't endanger a write in the other" {
  expect saves(`if y { z = x } else { x = 1 }`) == ""
}

test "only the elements that are overwritten are saved" {
  expect saves("a[x] += 1; a[y] = 2") == "a[x] a[y]"
  expect saves("a[x] = 1; y = a[z]") == ""
  expect saves("a[x] = 1; a[y] += 1") == "a[y]"
}

test "a commit between the read and the write makes the save needless" {
  expect saves("y = x; x = 0", budget: 27) == "x"
  expect saves("y = x; x = 0", budget: 26) == "|"
}

expect saves("x += 1", budget: 25) fails TooCostly { work: :statement(1), needs: 26 }
