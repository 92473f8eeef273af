// Tries each limit at its edge: first those on nesting, then the one on operators, and then the one
// on size. The numbers are spelled out here, so that a slip in limits.stet would show.
import server/scenarios { CommandResult }
import ./helpers { with_costs }
import ./main { run_source, run_with_costs }
import ./parser { problem, problem_in, value_of }
import ./scenes/samples { cost_table, gauged_costs }

fn expect_accepted_if(is_allowed: Bool, source: Str) {
  result = run_with_costs("cost gauge 1 stored x stored a[2] {source}", "replay in --budget 99999")
  if is_allowed {
    expect result.exit_code == 0
  } else {
    expect result.exit_code == 1 and result.stderr.ends_with(" nested too deeply\n")
  }
}

table Opening | text: Str {
  branch      | `if 1 {`
  second_arm  | `if 0 {} else {`
  loop_body   | `while x == 0 {`
  together    | `together {`
}

test "braces nest 1,000 deep, and 2,500 with calls and `else if`s" with scenarios {
  set_time_limit(120s)
  opening = each(Opening.all).text
  (braces, else_ifs, calls) =
    each((1, 2499, 0), (1000, 0, 0), (1000, 1500, 0), (1000, 0, 1500), (500, 1000, 1000))

  // Each is tried as it is, and with one more of each kind.
  more = each((0, 0, 0), (1, 0, 0), (0, 1, 0), (0, 0, 1))
  (b, e, c) = (braces + more.0, else_ifs + more.1, calls + more.2)
  callees = List.filled_by(c + 1, at => if at == 0 { "x = 1" } else { "f{at}()" })
  procedures = List.filled_by(c, at => "fn f{at + 1}() \{ {callees[at]} }\n").join("")
  inner = "{opening.repeat(b - 1)} {callees[c]} {"}".repeat(b - 1)}"
  chain = "{"if 0 \{} else ".repeat(e)} if 1 \{ {inner} }"
  expect_accepted_if(b <= 1000 and b + e + c <= 2500, procedures + chain)
}

test "calls alone nest 2,500 deep too" with scenarios {
  procedures = List.filled_by(2999, at => " fn f{at + 2}() \{ f{at + 1}() }").join("")
  depth = each(2500, 2501, 3000)
  result = run_with_costs("fn f1() \{}{procedures} f{depth}()", "compile in")
  if depth <= 2500 {
    expect result.stdout.ends_with("\n\nstep 1 \{  // needs at most 15\n  halt\n}\n")
  } else {
    expect result
      == CommandResult { exit_code: 1, stderr: "in: error: the calls are nested too deeply\n" }
  }
}

test "a table for a 10-bit sensor is accepted" with scenarios {
  arms = List.filled_by(1024, x => "if x == {x} \{ y = {3 * x} }").join("\nelse ")
  source = "{cost_table()}sensor adc cost 5\nstored y\nvar x = read(adc)\n{arms}"
  expect run_source(source, "replay in --readings day", "adc 1023") == CommandResult {
    stdout: """
         uninterrupted  interrupted
      y           3069         3069

      0 power cuts in 1,065 operations.
      Both runs reached the end of the program.
      The stored totals are the same.

      """,
  }
}

test "parentheses nest 1,000 deep, whatever is in or between them" with scenarios {
  depth = each(1000, 1001)
  (open, close) = each(("(", ")"), ("-(", ")"), ("(!", ")"), ("a[(", ")]"), ("(", " * 0)"))
  inner = if open == "(" { each("0", "-x", "!a[!1]") } else { "0" }
  expression = "{open.repeat(depth)}{inner}{close.repeat(depth)}"
  statement = each("x = #", `if 1 { a[#] = 1 }`).replace("#", expression)
  expect_accepted_if(depth <= 1000, statement)
}

test "so do signs and indexes" with scenarios {
  depth = each(1000, 1001)
  (open, close) = each(("- ", ""), ("!", ""), ("a[", "]"))
  expect_accepted_if(depth <= 1000, "x = {open.repeat(depth)}x{close.repeat(depth)}")
}

test "the error points at the value that's inside too many signs" with scenarios {
  source = "{cost_table()}stored x\nx = {"!".repeat(1000)}x\nx = {"!".repeat(1001)}x\n"
  expect run_source(source, "compile in --budget 5000")
    == CommandResult { exit_code: 1, stderr: "in:6:1006: error: this is nested too deeply\n" }
}

test "a thousand nested parentheses are accepted" with scenarios {
  source = "{cost_table()}stored y\ny = {"(".repeat(1000)}1{")".repeat(1000)}"
  expect run_source(source, "compile in") == CommandResult {
    stdout: """
      {cost_table()}stored y = 0

      step 1 \{  // needs at most 17
        y = 1  // line 5
        halt
      }

      """,
  }
}

test "the parser stops at a limit, however far past it the source goes" {
  (start, opening) =
    each(("", "while 1 \{"), ("", "if 1 \{} else "), ("", "together \{"), ("const x = ", "("))
  expect problem_in(start + opening.repeat(5000)).ends_with("this is nested too deeply")
}

test "an expression can have 1,000 operators" {
  expect value_of("0" + " + 1".repeat(1000)) == 1000
  expect problem_in("const x = 0" + " + 1".repeat(1001)).ends_with("at most 1000 operators")
}

test "an index that's assigned to isn't charged for the statement before it" {
  before = "stored a[2] stored x x = 0{" + 1".repeat(1000)}"
  expect problem_in("{before}\na[0 + 1] = 5") == "none"
  expect problem_in("{before}\ncost gauge 1 together \{ a[0 + 1] = 5 }") == "none"
}

// Everywhere that an expression can stand, with # in its place.
table Site    | pattern: Str {
  value       | "x = #"
  update      | "x += #"
  working     | "if 1 \{ var v = # }"
  target      | "a[#] = 1"
  both_sides  | "a[#] += #"
  read_target | "a[#] = read(s)"
  element     | "x = a[#]"
  condition   | "if # \{} else if # \{}"
  loop_test   | "while # \{}"
  loop_range  | "for i in #..# \{}"
  arguments   | "pay(#, #)"
  parameter   | "f(#)"
  in_block    | "together \{ a[#] = read(s) }"
  declaration | "const c@ = #"
}

table Bulk  | operators: Size {
  empty     | 0
  small     | 1
  half      | 501
  full      | 1000
  excessive | 1001
}

test "an expression is refused just for its own operators, whatever comes before it" (
  statements: [(Site, Bulk); 4],
) {
  lines = List.filled_by(statements.size, at => {
    (site, bulk) = statements[at]
    site.pattern.replace("#", "0" + " + 0".repeat(bulk.operators)).replace("@", "{at}")
  })

  head = `cost gauge 1 stored x stored a[2] sensor s cost 1 action pay(b, c) cost 1 fn f(p) {}`
  found = problem_in("{head}\n{lines.join("\n")}")
  if statements.find_where(((_, bulk)) => bulk is :excessive) is some(at) {
    expect found.starts_with("{at + 3}:") and found.ends_with("at most 1000 operators")
  } else {
    expect found == "none"
  }
}

test "a long run of reads into an array is accepted, in a block or outside one" with scenarios {
  head = "{gauged_costs}sensor adc cost 5 stored ring[512] stored head = 3\n"
  reads = List.filled_by(512, at => "ring[(head + {at}) % 512] = read(adc)\n").join("")
  samples = "adc 7{" 0".repeat(499)} 8{" 0".repeat(10)} 9"
  (body, budget, operations) =
    each((reads, 100, "1,025"), ("together \{\n{reads}}", 20_000, "1,026"))
  expect run_source(head + body, "replay in --readings day --budget {budget}", samples)
    == CommandResult {
      stdout: """
                   uninterrupted  interrupted
        ring[2]                9            9
        ring[3]                7            7
        ring[503]              8            8
        head                   3            3

        0 power cuts in {operations} operations.
        Both runs reached the end of the program.
        The stored totals are the same.

        """,
    }
}

test "calls that would fill the memory with copies are refused" {
  var source = "stored x fn f0() \{ x += 1 }"
  for level in 1..=30 {
    source.add("\nfn f{level}() \{ f{level - 1}() f{level - 1}() }")
  }

  expect problem_in("{source} f30()")
    == "24:18: with a copy of `f21` for this call, there would be more than "
      + "10,000,000 statements and values"
}

type Few = Int where 0 <= it <= 40
type Setting = bare | in_branch | in_second_arm | in_loop

// Some calls of the procedure before, and an assignment with some operators.
data Layer { calls: Few, setting: Setting, operators: Few }

test "a program is refused just when its copies would be too large" (
  layers: [Layer; 7],
  last: Few,
) {
  var source = "stored x fn f0(p) \{}", size = 0, largest = 0
  for index, layer in layers {
    calls = "f{index}(x) ".repeat(layer.calls)
    wrapped = match layer.setting {
      :bare => calls
      :in_branch => "if x \{ {calls} }"
      :in_second_arm => "if x \{} else \{ {calls} }"
      :in_loop => "while x \{ {calls} }"
    }

    source.add("\nfn f{index + 1}(p) \{ x = p{" + 1".repeat(layer.operators)}; {wrapped} }")
    size = 2
      + layer.operators
      + layer.calls * (2 + size)
      + if layer.setting is :bare { 0 } else { 2 }
    largest = max(largest, size)
  }

  source.add("\n{"f7(x) ".repeat(last)} {with_costs("")}")
  if max(largest, last * (2 + size)) > 10_000_000 {
    expect problem(source).ends_with("more than 10,000,000 statements and values")
  } else {
    expect problem(source) == "none"
  }
}
