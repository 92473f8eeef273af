import ./cutter
import ./helpers { with_costs }
import ./parser

const receipts = `
  stored x sensor probe cost 1 sensor scale cost 1 action pay(cents) cost 1 action ring(times) cost 1
  while x < 9 {
    if x { x = read(probe) } else { x += 1 }
    if x == 5 { break }
    pay(x)
  }
  x = 0
  `

test "the check refuses steps that were cut from a slightly different source" {
  (from, to) = each(
    ("x < 9", "x < 8"),
    ("while x < 9", "while true"),
    ("read(probe)", "read(scale)"),
    ("x += 1", "x -= 1"),
    ("x += 1", ""),
    ("break", ""),
    ("pay(x)", ""),
    ("pay(x)", "ring(x)"),
    ("pay(x)", "pay(1)"),
    ("pay(x)", "pay(x) pay(x)"),
    ("pay(x)", "pay(x) break"),
    ("x = 0", "\nx = 0"),
    ("x = 0", "x = 0 x = 0"),
    ("x = 0", "x = 0 while true \{}"),
  )
  program = parser.parse(with_costs(receipts))
  expect follows_source(cutter.cut(program), program)
  expect not follows_source(
    cutter.cut(parser.parse(with_costs(receipts.replace(from, to)))),
    program,
  )
}

// Returns every block that has this many statements, counting those inside others.
fn blocks_of(size: Int, is_in_loop: Bool) -> List<Text> {
  if size == 0 { return [""] }
  var blocks = List<Text>()
  for first_size in 1..=size {
    rests = blocks_of(size - first_size, is_in_loop)
    for first in statements_of(first_size, is_in_loop) {
      for rest in rests { blocks.push("{first} {rest}") }
    }
  }

  blocks
}

fn statements_of(size: Int, is_in_loop: Bool) -> List<Text> {
  var statements: List<Text> = if size == 1 { ["x = 1", "ring()"] } else { [] }
  if size == 1 and is_in_loop { statements.push("break") }
  for body in blocks_of(size - 1, true) {
    statements.push("while true \{{body}}")
    statements.push("while x \{{body}}")
  }

  for then_size in 0..size {
    for then in blocks_of(then_size, is_in_loop) {
      for otherwise in blocks_of(size - 1 - then_size, is_in_loop) {
        statements.push("if x \{{then}} else \{{otherwise}}")
      }
    }
  }

  statements
}

// A refusal would stop the compiler. Empty loops and arms are the likeliest to cause one, and
// made-up programs have few of those.
test "the check accepts the cutter's work on every small program" {
  set_time_limit(120s)
  for body in blocks_of(each(0..=5), false) {
    var program = parser.parse(with_costs("stored x action ring() cost 2 {body}"))
    for budget in [24, 1000] {
      program.board.budget = budget
      expect follows_source(cutter.cut(program), program)
    }
  }
}

// Each `while x` becomes a `together`, so an empty one can be anywhere.
test "and on every small program with `together` blocks" {
  set_time_limit(120s)
  for body in blocks_of(each(1..=5), false) {
    if not body.contains("while x") { continue }
    source = "cost gauge 2 stored x action ring() cost 2 {body.replace("while x", "together")}"
    program = parser.parse(with_costs(source)) catch e {
      expect e.message.contains("can't be in a `together` block")
      continue
    }

    expect follows_source(cutter.cut(program), program)
  }
}
