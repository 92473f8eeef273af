import random
import ./helpers { with_costs }
import ./parser
import ./random_programs { Author }

// Shows each step as its worst case, and then the source line of each statement, with `>2` for an
// exit to the step at position 2, and `w9` for a `wait 9`.
fn outline(source: Str, budget: Int) -> Text {
  program = parser.parse(with_costs(source, budget))
  outlines = cut(program).map(step => {
    needs = energy.worst_case(step, program.board) else panic("every path commits")
    wait = if step.role is :first(_, block) {
      "w{energy.to_wait_for(block, program.board)} "
    } else {
      ""
    }

    "{needs}: {wait}{step.code.map(sketch).join(" ")}"
  })

  outlines.join(" | ")
}

fn sketch(instruction: Instruction) -> Text {
  match instruction.kind {
    :assign(_, _) => "{instruction.line}"
    :branch(_, _) => "{instruction.line}("
    :otherwise(_) => "/"
    :end_branch => ")"
    :exit(outside, next) => {
      statement = if outside is :nothing { "" } else { "{instruction.line}" }
      if next is some(step) { "{statement}>{step}" } else { "{statement}>end" }
    }
  }
}

test "a step takes statements until it's exactly full" {
  source = "var a = 1\nvar b = 2\nvar c = 3"
  expect outline(source, 21) == "21: 1 2 3 >end"
  expect outline(source, 20) == "19: 1 2 >1 | 17: 3 >end"
  expect outline(source, 17) == "17: 1 >1 | 17: 2 >2 | 17: 3 >end"
}

test "a step takes no more than a thousand statements, whatever the budget" {
  expect outline("stored a" + " a = 1".repeat(1000), 9999) == "2015: {"1 ".repeat(1000)}>end"
  expect outline("stored a" + " a = 1".repeat(1001), 9999).ends_with(" 1 >1 | 17: 1 >end")
}

test "a step can fill up inside a branch or a loop" {
  ending = `if a { a = 2; if a { a = 3 } } else { a = 4 } while a { a = 5 } a = 6`
  filler = "a = 1 ".repeat(each(990..=1000))
  source =
    each("{filler} {ending}", "while a \{ {filler} if a \{ break } else \{ a = 7 } {ending} }")
  _ = outline("stored a {source}", 9999)  // `cut` panics if its work fails a check.
}

test "every operation in a statement is counted" {
  source = "stored a[4] stored i\na[i % 4] = (i * 2 - a[i / 2] < 3) && i"
  expect outline(source, 99) == "52: 2 >end"  // 7 of that is for saving the element.
}

test "what can't fit in one charge is refused" {
  expect outline("\nvar a = 2 * 3", 20) fails TooCostly { work: :statement(2), needs: 21 }
  expect outline("", 14) fails TooCostly { work: :empty_step, needs: 15 }
  expect outline("", 15) == "15: >end"
}

test "a larger budget doesn't part a statement from the write that spares it a save" {
  source = "stored x stored y\ny = 1 * 1\nx = 0\nx += 1"
  expect outline(source, 20) fails TooCostly { work: :statement(2), needs: 21 }
  expect outline(source, each(21..=25)) == "21: 2 >1 | 21: 3 4 >end"
  expect outline(source, 26) == "23: 2 3 >1 | 26: 4 >end"
}

test "nor does a write in an arm that never reaches the statement hide that one" {
  dead_end = each("x = 0; break", `while true { x = 0 }`)
  source =
    "stored x stored y while true \{ if y \{ y = 1 * 1\nx = 0 } else \{ {dead_end} }\nx += 1 }"
  expect outline(source, 25) == outline(source, 24)
}

test "a branch costs as much as its costlier arm" {
  source = `
    if 1 {
      var a = 1 / 1
    } else { var b = 2 }
    var c = 3
    `
  expect outline(source, 28) == "28: 1( 2 / 3 ) 4 >end"
  expect outline(source, 27) == "26: 1( 2 / 3 ) >1 | 17: 4 >end"
  expect outline(source, 25) == "18: 1( >1 / 3 ) >2 | 25: 2 >2 | 17: 4 >end"
}

test "a reading or an action ends its step" {
  source = "sensor probe cost 20 action chill(on) cost 30\nvar t = read(probe)\nchill(t > 4)"
  expect outline(source, 999) == "37: 2>1 | 47: 3>end"
}

test "each time round a loop is a step of its own" {
  source = `
    stored n var a = 0
    while n < 3 {
      if n { break }
      a = 1
    }
    a = 2
    `
  expect outline(source, 999) == "17: 1 >1 | 22: 2( 3( >2 ) 4 >1 ) >2 | 17: 6 >end"
}

test "code that can never run is left out" {
  expect outline("while true \{ var a = 1 }\nvar b = 2", 99) == "17: 1 >0"
  expect outline("while true \{ break\nvar a = 1 }", 99) == "15: >end"
}

test "a procedure is copied to each call" {
  expect outline("fn f(a) \{\na = 1 }\nf(1)\nf(2)", 99) == "23: 3 2 4 2 >end"
}

// A `wait` costs 2.
fn block_outline(source: Str, budget: Int = 999) -> Text {
  outline("cost gauge 2 stored x stored y action ring() cost 20 {source}", budget)
}

test "a block starts a step unless the current one is empty, and what follows starts another" {
  expect block_outline("x = 1\ntogether \{ x = 2 }\nx = 3") == "17: 1 >1 | 19: w7 2 >2 | 17: 3 >end"
  expect block_outline(`together {} together {}`) == "17: w5 >1 | 17: w5 >end"
  expect block_outline(`while true { together { ring() } }`) == "37: w25 1>0"
  expect block_outline(`together {} while true {}`) == "17: w5 >1 | 15: >1"
  expect block_outline("if x \{ together \{ x = 1 } }\nx = 2")
    == "17: 1( >1 ) >2 | 19: w7 1 >2 | 17: 2 >end"
}

test "a block inside another is just part of it, even through a call" {
  expect block_outline(
    `fn f() { together { y = 2 } } together { x = 1; together { f() } x = 3 } f()`
  ) == "23: w11 1 1 1 >1 | 19: w7 1 >end"
}

test "the wait counts no restoring, but the budget does, and their costliest paths may differ" {
  source = `together { ring(); if x { x += 1; y += 1 } else { y = 1 / 1 / 1 } }`
  expect block_outline(source, 66) == "37: w50 1>1 | 39: 1( 1 1 / 1 ) >end"
  expect block_outline(source, 65) fails TooCostly { work: :block(1), needs: 66 }
}

test "a step in a block still ends when it's full, which may spare a save" {
  source = `together { y = x; x = 0 }`
  expect block_outline(source, 29) == "29: w13 1 1 >end"
  expect block_outline(source, 28) == "20: w15 1 >1 | 17: 1 >end"
  expect block_outline(source, 26) fails TooCostly { work: :block(1), needs: 29 }
}

test "a block that's refused is said to need the same, however small the budget" {
  source = "\ntogether \{\nx = 1\nring() }"
  expect block_outline(source, each(15..39)) fails TooCostly { work: :block(2), needs: 39 }
  expect block_outline(source, 39) == "39: w27 3 4>end"
  expect block_outline(`together {}`, 16) fails TooCostly { work: :block(1), needs: 17 }
}

test "a block's wait covers all of its steps, however long it is" {
  expect block_outline("together \{{" x = 1".repeat(1001)} }", 9999)
    == "2017: w2012 {"1 ".repeat(1000)}>1 | 17: 1 >end"
}

test "a block needs room for its headroom or for restoring, whichever is more" {
  (headroom, needs) = each((0, 28), (3, 28), (4, 28), (5, 29), (100, 124))
  source = "together \{ x += 1 } headroom {headroom}"
  expect block_outline(source, needs) == "28: w{12 + headroom} 1 >end"
  expect block_outline(source, each(15..needs)) fails TooCostly { work: :block(1), needs }
}

test "headroom is counted once in a nested block, and not at all in one that's left out" {
  expect block_outline(`headroom 8 together { together { ring() } x = 1 }`)
    == "37: w40 1>1 | 17: 1 >end"
  expect block_outline(`headroom 5000 fn f() { together {} } while true {} together {}`) == "15: >0"
}

// Cheap statements on a few variables, so that where a step ends often decides what's saved.
fn crowded_statements(edit rng: random.Rng, depth: Int, is_together: Bool) -> Text {
  names = ["x", "y", "z", "a[0]"]
  var text = ""
  for _ in 0..rng.below(3 + depth * 2) {
    target = names[rng.below(names.size)]
    other = names[rng.below(names.size)]
    roll = rng.below(if depth == 0 { 12 } else if is_together { 15 } else { 19 })
    bodies = List.filled_by(if roll < 12 { 0 } else { 2 }, _ => {
      "\{ {crowded_statements(edit rng, depth - 1, is_together or roll >= 16)} }"
    })

    text.add(match roll {
      0..=3 => "{target} = {other}\n"
      4..=6 => "{target} = 0\n"
      7..=9 => "{names[rng.below(3)]} = 0; {names[rng.below(3)]} += 1\n"
      10 => "ring()\n"
      11 => "copy_and_zero()\n"
      12 | 13 => "if {other} {bodies[0]}\n"
      14 => "if {other} {bodies[0]} else {bodies[1]}\n"
      15 => "while {other} \{ if x {bodies[0]} else \{ x = 0; break } if y {bodies[1]} }\n"
      else => "together {bodies[0]}\n"
    })
  }

  text
}

// A statement that one arm of a branch may spare its save, while the other arm leaves the loop.
fn forked_statements(edit rng: random.Rng) -> Text {
  parts = List.filled_by(5, _ => crowded_statements(edit rng, 0, false))
  (going_on, leaving) = ("\{ {parts[0]} x = 0 {parts[1]} }", "\{ {parts[2]} x = 0; break }")
  arms = if rng.below(4) == 0 { "{leaving} else {going_on}" } else { "{going_on} else {leaving}" }
  "while true \{ {parts[3]} if y {arms} {parts[4]} x += 1 }"
}

// Saving may cost next to nothing, or much more than a statement.
fn crowded_program(seed: Int, is_forked: Bool) -> Program {
  var rng = random.new(seed)
  parser.parse("""
    budget 0 headroom {rng.below(2) * rng.below(12)}
    cost load {rng.below(3)}, store {rng.below(4)}, add 1, multiply 1, divide 1, compare 1, logic 1
    cost branch {rng.below(3)}, wake {rng.below(5)}, commit {rng.below(6)}, gauge {rng.below(3)}
    cost save {rng.below(20)}, restore {rng.below(20)}
    stored x stored y stored z stored a[2] action ring() cost 2
    fn copy_and_zero() \{ z = x; y = 1; x = 0 }
    {if is_forked { forked_statements(edit rng) } else { crowded_statements(edit rng, 2, false) }}
    """)
}

fn is_accepted(program: Program) -> Bool {
  _ = cut(program) catch TooCostly(problem) {
    expect problem.needs > program.board.budget
    return false
  }

  true
}

test "a program that's accepted at one budget is accepted at every larger one" (seed: Int) {
  set_time_limit(120s)
  for is_forked in [false, true] {
    var program = crowded_program(seed, is_forked), was_accepted = false
    for budget in 0..120 {
      program.board.budget = budget
      if was_accepted { expect is_accepted(program) } else { was_accepted = is_accepted(program) }
    }
  }
}

test "no budget works that an overrun rules out" (seed: Int, is_forked: Bool) {
  set_time_limit(120s)
  program = crowded_program(seed, is_forked)
  costs = program.board.costs
  var working = List<Int>()
  for budget in costs.of(:wake) + costs.of(:commit)..60 {
    _ = cut_program(program, budget) catch failure {
      expect working.all(smaller => {
        failure is Overrun(overrun) and overrun.least <= smaller <= overrun.most
      })

      continue
    }

    working.push(budget)
  }
}

test "headroom changes no step, unless a smaller budget has to be tried" (seed: Int) {
  var author = Author.new(seed, has_blocks: true)
  var program = parser.parse(with_costs(author.source(), budget: 20 + author.below(200)))
  loop {
    found = cut_program(program, program.board.budget) catch failure {
      program.board.budget = match failure {
        Overrun(overrun) => overrun.problem.needs
        TooCostly(problem) => problem.needs
        TooDeep(too_deep) => fail too_deep
      }

      continue
    }

    var without = copy program
    without.board.headroom = 0
    expect found.has_retried_a_block or cut(without) == cut(program)
    return
  }
}
