// These tests run the real main on a simulated machine.
import server/scenarios { CommandResult, run_command }
import ./helpers { with_costs }
import ./random_programs { Author }
import ./scenes/samples { cost_table, gauged_costs, gauged_meter, weighing }

// Runs a command on a machine where the file `in` has just this source, and `day` and `night` have
// these readings.
pub fn run_source(
  source: Str,
  arguments: Str,
  readings: Str = "",
  night: Str = "",
) -> CommandResult {
  var result = CommandResult {}
  files = [("in", source), ("day", readings), ("night", night)]
  scenarios.run(main, autostart: false, files: files.map(x => (x.0, x.1.bytes)), () => {
    result = run_command(arguments)
  })

  result
}

// The same, for a source that leaves its budget and costs to `with_costs`.
pub fn run_with_costs(source: Str, arguments: Str, readings: Str = "") -> CommandResult {
  run_source(with_costs(source), arguments, readings)
}

test "compile prints the steps" with scenarios {
  result = run_with_costs("var a = 1\nvar b = 2", "compile in")
  expect result.exit_code == 0 and result.stderr == ""
  expect result.stdout.ends_with(
    "step 1 \{  // needs at most 19\n  a = 1  // line 1\n  b = 2  // line 2\n  halt\n}\n"
  )
}

test "--budget replaces the program's own" with scenarios {
  listing = run_with_costs("var a = 1\nvar b = 2", "compile in --budget 18").stdout
  expect listing.contains("budget 18\n") and listing.contains("step 2 \{")
}

test "a program that can't be compiled is refused" with scenarios {
  (source, budget, message) = each(
    ("\n  x = 1", 99, "in:2:3: error: `x` isn't declared"),
    (
      "\nvar x = 1",
      16,
      "in:2: error: a step with just this statement needs 17, but the budget is 16",
    ),
    ("", 14, "in: error: waking up and committing needs 15, but the budget is 14"),
  )
  expect run_with_costs(source, "compile in --budget {budget}")
    == CommandResult { exit_code: 1, stderr: "{message}\n" }
}

test "a file that can't be read is reported" with scenarios {
  expect run_with_costs("", "compile x")
    == CommandResult { exit_code: 2, stderr: "blackout: \"x\": no such file or folder\n" }
}

test "replay sets the two runs side by side" with scenarios {
  stdout = """
                 uninterrupted  interrupted
    total                   11           11
    loads[3]                 1            1
    loads[4]                 2            2
    unused[all]              0            0

    2 power cuts in 27 operations.
    The run was over before a cut at 500.
    Both runs ended when `scale` had no more readings.
    The stored totals are the same.

    """
  expect run_with_costs(weighing, "replay in --readings day --cut 5,500 --cut 12", "scale 4 3 4")
    == CommandResult { stdout }
}

test "without the saves, the same kind of cut corrupts a total" with scenarios {
  result =
    run_with_costs(weighing, "replay in --readings day --cut 4 --without-saves", "scale 4 3 4")
  expect result.exit_code == 3
  expect result.stdout.contains("total                   11           15  CORRUPTED\n")
  expect result.stdout.ends_with("THE RUNS DIFFER.\n")
}

test "--dark runs on one charge at a time" with scenarios {
  result = run_with_costs(weighing, "replay in --readings day --dark --budget 30", "scale 4 3 4")
  expect result.exit_code == 0 and result.stdout.contains("\n8 power cuts in ")
}

test "a fault ends both runs" with scenarios {
  result = run_with_costs("stored x\nx = 1 / x", "replay in")
  expect result.exit_code == 1
  expect result.stdout.contains("Both runs failed on line 2: division by zero.\n")
}

fn given_up(run: Str, limit: Int, exit_code: u8) -> CommandResult {
  problem = "the {run} run is still running after {limit} operations"
  CommandResult {
    exit_code,
    stderr: "in: error: {problem}; raise --max-operations if it does end\n",
  }
}

test "a program that never ends is given up on" with scenarios {
  expect run_with_costs(`while true {}`, "replay in --max-operations 50")
    == given_up("uninterrupted", 50, exit_code: 1)
  expect run_with_costs(
    `stored n while true { n = 1 }`,
    "replay in --without-saves --max-operations 1000",
  ) == given_up("uninterrupted", 1000, exit_code: 1)
}

const counting = `stored n while true { n += 1; if n == 3 { break } }`

test "without the saves, a cut can send a counter past its loop's exit" with scenarios {
  expect run_with_costs(counting, "replay in --without-saves --cut 8 --max-operations 1000")
    == given_up("interrupted", 1000, exit_code: 3)
  expect run_with_costs(counting, "replay in --cut 8 --max-operations 1000").exit_code == 0
}

test "cuts can use up a low limit, which gives 3 only without the saves" with scenarios {
  cuts = List.filled_by(60, at => "{at + 1}").join(",")
  expect run_with_costs(counting, "replay in --cut {cuts} --max-operations 50")
    == given_up("interrupted", 50, exit_code: 1)
  expect run_with_costs(counting, "replay in --cut {cuts} --max-operations 50 --without-saves")
    == given_up("interrupted", 50, exit_code: 3)
}

test "bad readings and bad moments are refused" with scenarios {
  stderr = "day:1: error: the program has no sensor named `probe`\n"
  expect run_with_costs(weighing, "replay in --readings day", "probe 1")
    == CommandResult { exit_code: 1, stderr }
  expect run_with_costs(weighing, "replay in --cut {each("0", "1,,2", "soon")}").exit_code == 2
}

test "--trace numbers the moments that --cut takes" with scenarios {
  source =
    "stored log[2] action show(a, b) cost 1 repeatable\nif 1 \{ log[1] += 5 }\nshow(log[1], 2)"
  expect run_with_costs(source, "replay in --trace --cut 4").stdout.starts_with("""
         1  step 1: wake
         2  step 1: if true  // line 2
         3  step 1: save log[1], which is 0
         4  step 1: log[1] = 5  // line 2
            POWER CUT
         5  step 1: wake
         6  step 1: restore log[1] to 0
         7  step 1: if true  // line 2
         8  step 1: save log[1], which is 0
         9  step 1: log[1] = 5  // line 2
        10  step 1: show(5, 2)  // line 3
        11  step 1: halt


    """)
}

test "a comment ends at a carriage return" with scenarios {
  source = "stored x sensor scale cost 1 // litres\rx = read(scale)\r"
  report = run_with_costs(source, "replay in --readings day", "// Monday\rscale 7\r").stdout
  expect report.contains("x              7            7\n")
}

table LineEnd | text: Str {
  unix        | "\n"
  windows     | "\r\n"
  serial      | "\r"
}

// Puts a comment on each line, and ends the lines with each of `ends` in turn.
fn commented(text: Str, ends: [LineEnd]) -> Text {
  var written = ""
  for index, line in text.lines() { written.add("{line} // note{ends[index % ends.size].text}") }
  written
}

test "how lines end makes no difference to either file" (seed: Int, ends: [LineEnd; 3])
    with scenarios {
  var author = Author.new(seed)
  source = author.source()
  readings = author.readings() + if author.below(4) == 0 { "probe cold\n" } else { "" }
  for command in ["compile in", "replay in --readings day --trace --dark"] {
    expect run_with_costs(commented(source, ends), command, commented(readings, ends))
      == run_with_costs(source, command, readings)
  }
}

const both_files = "replay in --readings day --readings night"

test "a second file of readings adds to the first" with scenarios {
  result = run_source(gauged_meter, both_files, "flow 12 7 9", night: "flow 100")
  expect result.exit_code == 0
  expect result.stdout == """
            uninterrupted  interrupted
    litres            128          128

    0 power cuts in 26 operations.
    Both runs ended when `flow` had no more readings.
    The stored totals are the same.

    """
}

test "readings give the same replay however they're shared between files" (seed: Int)
    with scenarios {
  var author = Author.new(seed)
  source = with_costs(author.source())
  lines = author.readings().lines().map(line => "{line}")
  split = author.below(lines.size + 1)
  (day, night) = (lines[..split].join("\n"), lines[split..].join("\n"))

  // The files come in any order, and one may come more than once.
  names =
    List.filled_by(1 + author.below(4), _ => if author.below(2) == 0 { "day" } else { "night" })
  options = names.map(name => "--readings {name}").join(" ")
  whole = names.map(name => if name == "day" { day } else { night }).join("\n")
  expect run_source(source, "replay in --trace {options}", day, night)
    == run_source(source, "replay in --trace --readings day", whole)
}

test "a mistake in either file of readings names its own file and line" with scenarios {
  (day, night, place) =
    each(("\nflow x", "flow y", "day:2"), ("flow 1\nflow 2\n", "flow x", "night:1"))
  result = run_source(gauged_meter, both_files, day, night)
  expect result.exit_code == 1 and result.stdout == ""
  expect result.stderr.ends_with(
    "\n{place}: error: `x` isn't a whole number that fits in 32 bits\n"
  )
}

const rollover = cost_table(saving: 6, has_gauge: true) + `
  stored litres stored cents stored all_litres stored all_cents
  together {
    all_litres = litres
    all_cents = cents
    litres = 0
    cents = 0
  }
  `

test "a larger capacitor doesn't get a block refused" with scenarios {
  budget = each(32..=43)
  expect run_source(rollover, "compile in --budget {budget}") == CommandResult {
    stdout: """
      {cost_table(budget, saving: 6, has_gauge: true)}stored litres = 0
      stored cents = 0
      stored all_litres = 0
      stored all_cents = 0

      step 1 \{  // needs at most 23
        wait 20  // line 5
        all_litres = litres  // line 6
        all_cents = cents  // line 7
        next 2
      }

      step 2 \{  // needs at most 19
        litres = 0  // line 8
        cents = 0  // line 9
        halt
      }

      """,
  }

  expect run_source(rollover, "compile in --budget 31") == CommandResult {
    exit_code: 1,
    stderr: "in:5: error: this block needs 51, but the budget is 31\n",
  }
}

test "what follows such a block still has the whole charge" with scenarios {
  source = "{rollover}\ncents = 1 / 1 / 1"
  listing = run_source(source, "compile in --budget 41").stdout
  expect listing.contains("wait 20  // line 5\n")
  expect listing.contains("step 3 \{  // needs at most 41\n")
  expect run_source(source, "compile in --budget 40").stderr
    == "in:11: error: a step with just this statement needs 41, but the budget is 40\n"
}

test "a long run of reads into an array is accepted, in a block or outside one" with scenarios {
  head = "{gauged_costs}sensor adc cost 5 stored ring[512] stored head = 3\n"
  reads = List.filled_by(512, at => "ring[(head + {at}) % 512] = read(adc)\n").join("")
  samples = "adc 7{" 0".repeat(499)} 8{" 0".repeat(10)} 9"
  (body, budget, operations) =
    each((reads, 100, "1,025"), ("together \{\n{reads}}", 20_000, "1,026"))
  expect run_source(head + body, "replay in --readings day --budget {budget}", samples)
    == CommandResult {
      stdout: """
                   uninterrupted  interrupted
        ring[2]                9            9
        ring[3]                7            7
        ring[503]              8            8
        head                   3            3

        0 power cuts in {operations} operations.
        Both runs reached the end of the program.
        The stored totals are the same.

        """,
    }
}

test "a table for a 10-bit sensor is accepted" with scenarios {
  arms = List.filled_by(1024, x => "if x == {x} \{ y = {3 * x} }").join("\nelse ")
  source = "{cost_table()}sensor adc cost 5\nstored y\nvar x = read(adc)\n{arms}"
  expect run_source(source, "replay in --readings day", "adc 1023") == CommandResult {
    stdout: """
         uninterrupted  interrupted
      y           3069         3069

      0 power cuts in 1,065 operations.
      Both runs reached the end of the program.
      The stored totals are the same.

      """,
  }
}

test "a thousand nested parentheses are accepted" with scenarios {
  source = "{cost_table()}stored y\ny = {"(".repeat(1000)}1{")".repeat(1000)}"
  expect run_source(source, "compile in") == CommandResult {
    stdout: """
      {cost_table()}stored y = 0

      step 1 \{  // needs at most 17
        y = 1  // line 5
        halt
      }

      """,
  }
}

fn expect_accepted_if(is_allowed: Bool, source: Str) {
  result = run_with_costs("cost gauge 1 stored x stored a[2] {source}", "replay in --budget 99999")
  if is_allowed {
    expect result.exit_code == 0
  } else {
    expect result.exit_code == 1 and result.stderr.ends_with(" nested too deeply\n")
  }
}

table Opening | text: Str {
  branch      | `if 1 {`
  second_arm  | `if 0 {} else {`
  loop_body   | `while x == 0 {`
  together    | `together {`
}

test "blocks nest 1,000 deep, and 2,500 with calls and `else if`s" with scenarios {
  set_time_limit(120s)
  opening = each(Opening.all).text
  (blocks, else_ifs, calls) =
    each((1, 2499, 0), (1000, 0, 0), (1000, 1500, 0), (1000, 0, 1500), (500, 1000, 1000))

  // Each is tried as it is, and with one more of each kind.
  more = each((0, 0, 0), (1, 0, 0), (0, 1, 0), (0, 0, 1))
  (b, e, c) = (blocks + more.0, else_ifs + more.1, calls + more.2)
  callees = List.filled_by(c + 1, at => if at == 0 { "x = 1" } else { "f{at}()" })
  procedures = List.filled_by(c, at => "fn f{at + 1}() \{ {callees[at]} }\n").join("")
  inner = "{opening.repeat(b - 1)} {callees[c]} {"}".repeat(b - 1)}"
  chain = "{"if 0 \{} else ".repeat(e)} if 1 \{ {inner} }"
  expect_accepted_if(b <= 1000 and b + e + c <= 2500, procedures + chain)
}

test "parentheses nest 1,000 deep, whatever is in or between them" with scenarios {
  depth = each(1000, 1001)
  (open, close) = each(("(", ")"), ("-(", ")"), ("(!", ")"), ("a[(", ")]"), ("(", " * 0)"))
  inner = if open == "(" { each("0", "-x", "!a[!1]") } else { "0" }
  expression = "{open.repeat(depth)}{inner}{close.repeat(depth)}"
  statement = each("x = #", `if 1 { a[#] = 1 }`).replace("#", expression)
  expect_accepted_if(depth <= 1000, statement)
}

test "so do signs and indexes" with scenarios {
  depth = each(1000, 1001)
  (open, close) = each(("- ", ""), ("!", ""), ("a[", "]"))
  expect_accepted_if(depth <= 1000, "x = {open.repeat(depth)}x{close.repeat(depth)}")
}
