// The limits on how large a program can be, and how deeply it can nest.
import server/scenarios { CommandResult }
import ./main { run_source, run_with_costs }
import ./scenes/samples { cost_table, gauged_costs }

test "a long run of reads into an array is accepted, in a block or outside one" with scenarios {
  head = "{gauged_costs}sensor adc cost 5 stored ring[512] stored head = 3\n"
  reads = List.filled_by(512, at => "ring[(head + {at}) % 512] = read(adc)\n").join("")
  samples = "adc 7{" 0".repeat(499)} 8{" 0".repeat(10)} 9"
  (body, budget, operations) =
    each((reads, 100, "1,025"), ("together \{\n{reads}}", 20_000, "1,026"))
  expect run_source(head + body, "replay in --readings day --budget {budget}", samples)
    == CommandResult {
      stdout: """
                   uninterrupted  interrupted
        ring[2]                9            9
        ring[3]                7            7
        ring[503]              8            8
        head                   3            3

        0 power cuts in {operations} operations.
        Both runs reached the end of the program.
        The stored totals are the same.

        """,
    }
}

test "a table for a 10-bit sensor is accepted" with scenarios {
  arms = List.filled_by(1024, x => "if x == {x} \{ y = {3 * x} }").join("\nelse ")
  source = "{cost_table()}sensor adc cost 5\nstored y\nvar x = read(adc)\n{arms}"
  expect run_source(source, "replay in --readings day", "adc 1023") == CommandResult {
    stdout: """
         uninterrupted  interrupted
      y           3069         3069

      0 power cuts in 1,065 operations.
      Both runs reached the end of the program.
      The stored totals are the same.

      """,
  }
}

test "a thousand nested parentheses are accepted" with scenarios {
  source = "{cost_table()}stored y\ny = {"(".repeat(1000)}1{")".repeat(1000)}"
  expect run_source(source, "compile in") == CommandResult {
    stdout: """
      {cost_table()}stored y = 0

      step 1 \{  // needs at most 17
        y = 1  // line 5
        halt
      }

      """,
  }
}

fn expect_accepted_if(is_allowed: Bool, source: Str) {
  result = run_with_costs("cost gauge 1 stored x stored a[2] {source}", "replay in --budget 99999")
  if is_allowed {
    expect result.exit_code == 0
  } else {
    expect result.exit_code == 1 and result.stderr.ends_with(" nested too deeply\n")
  }
}

table Opening | text: Str {
  branch      | `if 1 {`
  second_arm  | `if 0 {} else {`
  loop_body   | `while x == 0 {`
  together    | `together {`
}

test "blocks nest 1,000 deep, and 2,500 with calls and `else if`s" with scenarios {
  set_time_limit(120s)
  opening = each(Opening.all).text
  (blocks, else_ifs, calls) =
    each((1, 2499, 0), (1000, 0, 0), (1000, 1500, 0), (1000, 0, 1500), (500, 1000, 1000))

  // Each is tried as it is, and with one more of each kind.
  more = each((0, 0, 0), (1, 0, 0), (0, 1, 0), (0, 0, 1))
  (b, e, c) = (blocks + more.0, else_ifs + more.1, calls + more.2)
  callees = List.filled_by(c + 1, at => if at == 0 { "x = 1" } else { "f{at}()" })
  procedures = List.filled_by(c, at => "fn f{at + 1}() \{ {callees[at]} }\n").join("")
  inner = "{opening.repeat(b - 1)} {callees[c]} {"}".repeat(b - 1)}"
  chain = "{"if 0 \{} else ".repeat(e)} if 1 \{ {inner} }"
  expect_accepted_if(b <= 1000 and b + e + c <= 2500, procedures + chain)
}

test "parentheses nest 1,000 deep, whatever is in or between them" with scenarios {
  depth = each(1000, 1001)
  (open, close) = each(("(", ")"), ("-(", ")"), ("(!", ")"), ("a[(", ")]"), ("(", " * 0)"))
  inner = if open == "(" { each("0", "-x", "!a[!1]") } else { "0" }
  expression = "{open.repeat(depth)}{inner}{close.repeat(depth)}"
  statement = each("x = #", `if 1 { a[#] = 1 }`).replace("#", expression)
  expect_accepted_if(depth <= 1000, statement)
}

test "so do signs and indexes" with scenarios {
  depth = each(1000, 1001)
  (open, close) = each(("- ", ""), ("!", ""), ("a[", "]"))
  expect_accepted_if(depth <= 1000, "x = {open.repeat(depth)}x{close.repeat(depth)}")
}

test "the error points at the value that's inside too many signs" with scenarios {
  source = "{cost_table()}stored x\nx = {"!".repeat(1000)}x\nx = {"!".repeat(1001)}x\n"
  expect run_source(source, "compile in --budget 5000")
    == CommandResult { exit_code: 1, stderr: "in:6:1006: error: this is nested too deeply\n" }
}
