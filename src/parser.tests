import ./helpers { with_costs }

pub fn problem(source: Str) -> Text {
  _ = parse(source) catch e { return "{e.line}:{e.column}: {e.message}" }
  "none"
}

// The source starts on line 2, after the costs.
pub fn problem_in(source: Str) -> Text { problem(with_costs("\n{source}")) }

pub fn value_of(expression: Str) -> Word {
  parse(with_costs("stored x = {expression}")).board.variables[0].initial
}

test "declarations describe the board" {
  source = """
    const hours = 24  // a comment
    sensor probe cost 12
    action pay(farmer, litres) cost 40
    action chill() cost 2 * 10 repeatable
    stored litres = -5; stored hourly[hours]
    cost gauge 6
    """
  board = parse(with_costs(source, budget: 90)).board
  expect board.budget == 90
  expect Operation.all.map(operation => board.costs.of(operation))
    == [1, 2, 1, 4, 8, 1, 1, 1, 10, 3, 4, 5, 6]
  expect board.sensors == [Sensor { name: "probe", cost: 12 }]
  expect board.actions == [
    Action { name: "pay", parameters: ["farmer", "litres"], cost: 40, is_repeatable: false },
    Action { name: "chill", parameters: [], cost: 20, is_repeatable: true },
  ]
  expect board.variables == [
    Declared { name: "litres", variable: Variable { id: 0 }, is_stored: true, initial: -5 },
    Declared {
      name: "hourly",
      variable: Variable { id: 1, length: 24 },
      is_array: true,
      is_stored: true,
    },
  ]
}

test "a sensor can be declared unrepeatable" {
  expect parse(with_costs("sensor flow cost 2 * 10 unrepeatable sensor probe cost 5")).board.sensors
    == [
      Sensor { name: "flow", cost: 20, is_unrepeatable: true },
      Sensor { name: "probe", cost: 5, is_unrepeatable: false },
    ]
}

test "`unrepeatable` is a mistake anywhere else" {
  expect problem_in("stored unrepeatable")
    == "2:8: expected a name, but `unrepeatable` is a keyword"
  expect problem_in("action pay() cost 1 unrepeatable") == "2:21: expected a statement"
  expect problem_in("sensor s cost 1 unrepeatable unrepeatable") == "2:30: expected a statement"
  expect problem_in("sensor s cost 1 var x = read(s) unrepeatable") == "2:33: expected a statement"
  expect problem_in("sensor s unrepeatable cost 1")
    == "2:10: expected `cost` and an amount of energy"
  expect problem_in("sensor s cost 1 repeatable") == "2:17: expected a statement"
}

test "operators bind as they do in C" {
  expect value_of("1 + 2 * 3") == 7
  expect value_of("(1 + 2) * 3") == 9
  expect value_of("10 - 3 -2") == 5
  expect value_of("100 / 10 / 5") == 2
  expect value_of("1 < 2 == 3 <= 4") == 1
  expect value_of("true || false && false") == 1
  expect value_of("!0 + -(2 + 1)") == -2
  expect value_of("-2147483648") == -2_147_483_648
}

test "a decrement isn't taken for two minus signs" {
  message = "there's no `--`: write `x -= 1` as a statement, or put a space between the signs"
  expect problem_in("stored n stored y y = --n") == "2:23: {message}"
  expect problem_in("stored n stored y y = n-- - 1") == "2:24: {message}"
  expect value_of("5 - - -3") == 2
}

test "what C would read as octal isn't taken for decimal" {
  expect problem_in("stored x = {each("010", "-0755")}")
    == "2:12: a number can't start with 0, since C would read it as octal"
  expect value_of("0") == 0 and value_of("-0") == 0
}

test "every cost has to be given, once" {
  expect problem("") == "1:1: the energy in one charge is missing, as in `budget 500`"
  expect problem("budget 9 cost load 1, store 1, add 1, multiply 1, divide 1, compare 1, logic 1")
    == "1:79: no cost is given for branch, wake, save, restore, commit"
  expect problem_in("budget 5") == "2:1: the budget is given twice"
  expect problem_in("cost add 5") == "2:6: the cost of add is given twice"
  expect problem_in("cost gauge 1, gauge 1") == "2:15: the cost of gauge is given twice"
  expect problem_in("cost jump 5").starts_with("2:6: expected one of load, store, ")
  expect problem_in("sensor probe cost -1") == "2:19: energy can't be negative"
  expect problem_in("action beep() repeatable") == "2:15: expected `cost` and an amount of energy"
}

test "`headroom` is reserved, and is declared as the budget is" {
  expect parse(with_costs("")).board.headroom == 0
  expect parse(with_costs(`const n = 4 together {} headroom 2 * n cost gauge 1`)).board.headroom
    == 8
  expect problem_in("headroom 0 headroom 0") == "2:12: the headroom is given twice"
  expect problem_in("stored headroom") == "2:8: expected a name, but `headroom` is a keyword"
  expect problem_in(`if 1 { headroom 8 }`) == "2:8: expected a statement"
}

test "a mistake in a declaration is pointed out" {
  expect problem_in("stored x stored x") == "2:17: `x` is already declared"
  expect problem_in("stored if") == "2:8: expected a name, but `if` is a keyword"
  expect problem_in("stored x = y") == "2:12: `y` isn't declared"
  expect problem_in("stored x stored y = x") == "2:21: expected a constant"
  expect problem_in("stored x[0]") == "2:10: an array needs at least one element"
  expect problem_in("stored x = 1 / 0") == "2:12: division by zero"
  expect problem_in("stored x = 2147483648") == "2:12: this number doesn't fit in 32 bits"
  expect problem_in("stored x = 0x10") == "2:12: expected a whole number in decimal"
  expect problem_in("sensor probe cost 0.5") == "2:19: expected a whole number in decimal"
  expect problem_in("stored x = ") == "2:12: expected a value"
  expect problem_in("action pay(a b) cost 1") == "2:14: expected `,` or `)`"
}

fn body_of(source: Str) -> List<Statement> { parse(with_costs(source)).body }

test "statements know their lines" {
  x = Place { variable: Variable { id: 0 } }
  source = `
    sensor probe cost 1 action chill(on) cost 1
    var x = read(probe)
    while x {
      if 1 { chill(2) }
      else if 3 { break }
    }
    `
  last_branch = Statement {
    line: 5,
    kind: :branch(:number(3), [Statement { line: 5, kind: :leave_loop }], []),
  }

  chill = Statement { line: 4, kind: :act(0, [:number(2)]) }
  branch = Statement { line: 4, kind: :branch(:number(1), [chill], [last_branch]) }
  expect body_of(source) == [
    Statement { line: 2, kind: :sense(x, 0) },
    Statement { line: 3, kind: :repeat(:load(x), [branch]) },
  ]
}

test "an update is short for an assignment" {
  symbol = each("+", "-", "*", "/", "%")
  expect body_of("stored a[2] a[1] {symbol}= 2 + 3")
    == body_of("stored a[2] a[1] = a[1] {symbol} (2 + 3)")
}

test "a variable lasts until the end of its block" {
  expect problem_in("if 1 \{ var t = 1 } else \{ var t = 2 } var t = 3") == "none"
  expect problem_in("if 1 \{ var t = 1 } t = 2") == "2:20: `t` isn't declared"
  expect problem_in("var t = 1 if 1 \{ var t = 2 }") == "2:22: `t` is already declared"
  expect problem_in("var t = t") == "2:9: `t` isn't declared"
}

test "a mistake in a statement is pointed out" {
  expect problem_in("break") == "2:1: `break` is only for inside a loop"
  expect problem_in("while 1 \{") == "2:10: expected `}`"
  expect problem_in("}") == "2:1: expected a statement"
  expect problem_in("if 1 \{ stored x }") == "2:8: expected a statement"
  expect problem_in("const n = 1 n = 2") == "2:13: `n` is a constant"
  expect problem_in("stored a[2] a = 1") == "2:13: `a` is an array, and needs an index"
  expect problem_in("stored x x[0] = 1") == "2:10: `x` isn't an array"
  expect problem_in("stored x x = read(x)") == "2:19: `x` isn't a sensor"
  expect problem_in("action pay(a) cost 1 pay()") == "2:22: `pay` takes 1 argument"
  expect problem_in("sensor s cost 1 var x = s") == "2:25: `s` isn't a variable"
}

test "`together` is reserved, and its block has a scope of its own" {
  x = Place { variable: Variable { id: 0 } }
  expect body_of("cost gauge 2\ntogether \{\nvar x = 1 }") == [
    Statement { line: 2, kind: :together([Statement { line: 3, kind: :assign(x, :number(1)) }]) },
  ]
  expect problem_in(`together { var t = 1 } t = 2`) == "2:24: `t` isn't declared"
  expect problem_in("stored together") == "2:8: expected a name, but `together` is a keyword"
  expect problem_in("stored x together x = 1") == "2:19: expected `\{`"
}

test "a `together` block needs the cost of gauge, which may come after it" {
  message = "`together` has to measure the charge, but no cost is given for gauge"
  expect problem_in("together \{}\ntogether \{}") == "2:1: {message}"
  expect problem_in(`fn unused() { together {} }`) == "2:15: {message}"
  expect problem_in(`together {} cost gauge 0`) == "none"
}

test "a loop or a `break` in a `together` block is a mistake at its own line" {
  message = "a loop can't be in a `together` block, even through a call"
  loop_text = each(`while 1 { break }`, `for i in 0..3 {}`)
  expect problem_in("together \{ if 1 \{ together \{}\n{loop_text} } }") == "3:1: {message}"
  expect problem_in("fn f() \{\n{loop_text}\nwhile 0 \{} }\nfn g() \{ f() } together \{ g() }")
    == "3:1: {message}"
  expect problem_in(`together { break }`) == "2:12: `break` can't be in a `together` block"
  expect problem_in("while 1 \{ together \{\nbreak } }")
    == "3:1: `break` can't be in a `together` block"
}

test "a loop may be before, around or after a `together` block" {
  source = `
    cost gauge 2
    while 0 {}
    fn plain() { together {} }
    fn looping() { while 1 { together { plain() } break } }
    together { plain() }
    looping()
    `
  expect problem_in(source) == "none"
}

test "a reading can't be part of an expression" {
  statement = each("x += read(s)", "x = read(s) + 1", "if read(s) \{}", "s()")
  expect problem_in("sensor s cost 1 stored x {statement}").ends_with(reading_stands_alone)
}

test "a procedure can't call itself, or reach into its caller" {
  expect problem_in(`fn f() { f() }`) == "2:10: `f` isn't declared"
  expect problem_in(`fn f() { break } while 1 { f() }`) == "2:10: `break` is only for inside a loop"
  expect problem_in(`fn f(a) {} a = 1`) == "2:12: `a` isn't declared"
  expect problem_in(`fn f(a, b) {} f(1)`) == "2:15: `f` takes 2 arguments"
}

test "a file from a Windows editor is read" {
  expect problem("\u{feff}{with_costs("\r\nstored x\r\nx = 1\r\n")}") == "none"
}
