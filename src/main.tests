// These tests run the real main on a simulated machine.
import server/scenarios { CommandResult, run_command }
import ./helpers { with_costs }
import ./random_programs { Author }
import ./scenes/samples { cost_table, gauged_costs, gauged_meter, weighing }

// Runs a command on a machine where the file `in` has just this source, and `day` and `night` have
// these readings.
pub fn run_source(
  source: Str,
  arguments: Str,
  readings: Str = "",
  night: Str = "",
) -> CommandResult {
  var result = CommandResult {}
  files = [("in", source), ("day", readings), ("night", night)]
  scenarios.run(main, autostart: false, files: files.map(x => (x.0, x.1.bytes)), () => {
    result = run_command(arguments)
  })

  result
}

// The same, for a source that leaves its budget and costs to `with_costs`.
pub fn run_with_costs(source: Str, arguments: Str, readings: Str = "") -> CommandResult {
  run_source(with_costs(source), arguments, readings)
}

test "compile prints the steps" with scenarios {
  result = run_with_costs("var a = 1\nvar b = 2", "compile in")
  expect result.exit_code == 0 and result.stderr == ""
  expect result.stdout.ends_with(
    "step 1 \{  // needs at most 19\n  a = 1  // line 1\n  b = 2  // line 2\n  halt\n}\n"
  )
}

test "a file that can't be read is reported" with scenarios {
  expect run_with_costs("", "compile x")
    == CommandResult { exit_code: 2, stderr: "blackout: \"x\": no such file or folder\n" }
}

test "bad readings and bad moments are refused" with scenarios {
  stderr = "day:1: error: the program has no sensor named `probe`\n"
  expect run_with_costs(weighing, "replay in --readings day", "probe 1")
    == CommandResult { exit_code: 1, stderr }
  expect run_with_costs(weighing, "replay in --cut {each("0", "1,,2", "soon")}").exit_code == 2
}

test "a comment ends at a carriage return" with scenarios {
  source = "stored x sensor scale cost 1 // litres\rx = read(scale)\r"
  report = run_with_costs(source, "replay in --readings day", "// Monday\rscale 7\r").stdout
  expect report.contains("x              7            7\n")
}

table LineEnd | text: Str {
  unix        | "\n"
  windows     | "\r\n"
  serial      | "\r"
}

// Puts a comment on each line, and ends the lines with each of `ends` in turn.
fn commented(text: Str, ends: [LineEnd]) -> Text {
  var written = ""
  for index, line in text.lines() { written.add("{line} // note{ends[index % ends.size].text}") }
  written
}

test "how lines end makes no difference to either file" (seed: Int, ends: [LineEnd; 3])
    with scenarios {
  var author = Author.new(seed)
  source = author.source()
  readings = author.readings() + if author.below(4) == 0 { "probe cold\n" } else { "" }
  for command in ["compile in", "replay in --readings day --trace --dark"] {
    expect run_with_costs(commented(source, ends), command, commented(readings, ends))
      == run_with_costs(source, command, readings)
  }
}

const both_files = "replay in --readings day --readings night"

test "a second file of readings adds to the first" with scenarios {
  result = run_source(gauged_meter, both_files, "flow 12 7 9", night: "flow 100")
  expect result.exit_code == 0
  expect result.stdout == """
            uninterrupted  interrupted
    litres            128          128

    0 power cuts in 26 operations.
    Both runs ended when `flow` had no more readings.
    The stored totals are the same.

    """
}

test "readings give the same replay however they're shared between files" (seed: Int)
    with scenarios {
  var author = Author.new(seed)
  source = with_costs(author.source())
  lines = author.readings().lines().map(line => "{line}")
  split = author.below(lines.size + 1)
  (day, night) = (lines[..split].join("\n"), lines[split..].join("\n"))

  // The files come in any order, and one may come more than once.
  names =
    List.filled_by(1 + author.below(4), _ => if author.below(2) == 0 { "day" } else { "night" })
  options = names.map(name => "--readings {name}").join(" ")
  whole = names.map(name => if name == "day" { day } else { night }).join("\n")
  expect run_source(source, "replay in --trace {options}", day, night)
    == run_source(source, "replay in --trace --readings day", whole)
}

test "a mistake in either file of readings names its own file and line" with scenarios {
  (day, night, place) =
    each(("\nflow x", "flow y", "day:2"), ("flow 1\nflow 2\n", "flow x", "night:1"))
  result = run_source(gauged_meter, both_files, day, night)
  expect result.exit_code == 1 and result.stdout == ""
  expect result.stderr.ends_with(
    "\n{place}: error: `x` isn't a whole number that fits in 32 bits\n"
  )
}

test "a long run of reads into an array is accepted, in a block or outside one" with scenarios {
  head = "{gauged_costs}sensor adc cost 5 stored ring[512] stored head = 3\n"
  reads = List.filled_by(512, at => "ring[(head + {at}) % 512] = read(adc)\n").join("")
  samples = "adc 7{" 0".repeat(499)} 8{" 0".repeat(10)} 9"
  (body, budget, operations) =
    each((reads, 100, "1,025"), ("together \{\n{reads}}", 20_000, "1,026"))
  expect run_source(head + body, "replay in --readings day --budget {budget}", samples)
    == CommandResult {
      stdout: """
                   uninterrupted  interrupted
        ring[2]                9            9
        ring[3]                7            7
        ring[503]              8            8
        head                   3            3

        0 power cuts in {operations} operations.
        Both runs reached the end of the program.
        The stored totals are the same.

        """,
    }
}

test "a table for a 10-bit sensor is accepted" with scenarios {
  arms = List.filled_by(1024, x => "if x == {x} \{ y = {3 * x} }").join("\nelse ")
  source = "{cost_table()}sensor adc cost 5\nstored y\nvar x = read(adc)\n{arms}"
  expect run_source(source, "replay in --readings day", "adc 1023") == CommandResult {
    stdout: """
         uninterrupted  interrupted
      y           3069         3069

      0 power cuts in 1,065 operations.
      Both runs reached the end of the program.
      The stored totals are the same.

      """,
  }
}

test "a thousand nested parentheses are accepted" with scenarios {
  source = "{cost_table()}stored y\ny = {"(".repeat(1000)}1{")".repeat(1000)}"
  expect run_source(source, "compile in") == CommandResult {
    stdout: """
      {cost_table()}stored y = 0

      step 1 \{  // needs at most 17
        y = 1  // line 5
        halt
      }

      """,
  }
}

fn expect_accepted_if(is_allowed: Bool, source: Str) {
  result = run_with_costs("cost gauge 1 stored x stored a[2] {source}", "replay in --budget 99999")
  if is_allowed {
    expect result.exit_code == 0
  } else {
    expect result.exit_code == 1 and result.stderr.ends_with(" nested too deeply\n")
  }
}

table Opening | text: Str {
  branch      | `if 1 {`
  second_arm  | `if 0 {} else {`
  loop_body   | `while x == 0 {`
  together    | `together {`
}

test "blocks nest 1,000 deep, and 2,500 with calls and `else if`s" with scenarios {
  set_time_limit(120s)
  opening = each(Opening.all).text
  (blocks, else_ifs, calls) =
    each((1, 2499, 0), (1000, 0, 0), (1000, 1500, 0), (1000, 0, 1500), (500, 1000, 1000))

  // Each is tried as it is, and with one more of each kind.
  more = each((0, 0, 0), (1, 0, 0), (0, 1, 0), (0, 0, 1))
  (b, e, c) = (blocks + more.0, else_ifs + more.1, calls + more.2)
  callees = List.filled_by(c + 1, at => if at == 0 { "x = 1" } else { "f{at}()" })
  procedures = List.filled_by(c, at => "fn f{at + 1}() \{ {callees[at]} }\n").join("")
  inner = "{opening.repeat(b - 1)} {callees[c]} {"}".repeat(b - 1)}"
  chain = "{"if 0 \{} else ".repeat(e)} if 1 \{ {inner} }"
  expect_accepted_if(b <= 1000 and b + e + c <= 2500, procedures + chain)
}

test "parentheses nest 1,000 deep, whatever is in or between them" with scenarios {
  depth = each(1000, 1001)
  (open, close) = each(("(", ")"), ("-(", ")"), ("(!", ")"), ("a[(", ")]"), ("(", " * 0)"))
  inner = if open == "(" { each("0", "-x", "!a[!1]") } else { "0" }
  expression = "{open.repeat(depth)}{inner}{close.repeat(depth)}"
  statement = each("x = #", `if 1 { a[#] = 1 }`).replace("#", expression)
  expect_accepted_if(depth <= 1000, statement)
}

test "so do signs and indexes" with scenarios {
  depth = each(1000, 1001)
  (open, close) = each(("- ", ""), ("!", ""), ("a[", "]"))
  expect_accepted_if(depth <= 1000, "x = {open.repeat(depth)}x{close.repeat(depth)}")
}
