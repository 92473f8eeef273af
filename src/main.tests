// These tests run the real main on a simulated machine.
import server/scenarios { CommandResult, run_command }
import ./helpers { with_costs }

// Runs a command on a machine that has this source, after the usual costs, in the file `in`.
fn run_on(source: Str, arguments: Str) -> CommandResult {
  var result = CommandResult {}
  scenarios.run(main, autostart: false, files: [("in", with_costs(source))], () => {
    result = run_command(arguments)
  })

  result
}

test "compile prints the steps" with scenarios {
  result = run_on("var a = 1\nvar b = 2", "compile in")
  expect result.exit_code == 0 and result.stderr == ""
  expect result.stdout.ends_with(
    "step 1 \{  // needs at most 19\n  a = 1  // line 1\n  b = 2  // line 2\n  halt\n}\n"
  )
}

test "--budget replaces the program's own" with scenarios {
  listing = run_on("var a = 1\nvar b = 2", "compile in --budget 18").stdout
  expect listing.contains("budget 18\n") and listing.contains("step 2 \{")
}

test "a program that can't be compiled is refused" with scenarios {
  (source, budget, message) = each(
    ("\n  x = 1", 99, "in:2:3: error: `x` isn't declared"),
    (
      "\nvar x = 1",
      16,
      "in:2: error: a step with just this statement needs 17, but the budget is 16",
    ),
    ("", 14, "in: error: waking up and committing needs 15, but the budget is 14"),
  )
  expect run_on(source, "compile in --budget {budget}")
    == CommandResult { exit_code: 1, stderr: "{message}\n" }
}

test "a file that can't be read is reported" with scenarios {
  expect run_on("", "compile x")
    == CommandResult { exit_code: 2, stderr: "blackout: \"x\": no such file or folder\n" }
}

test "an action that isn't declared repeatable is flagged" with scenarios {
  source = `
    action pay() cost 1 action chill() cost 1 repeatable action unused() cost 1
    if 1 { pay() }
    chill()
    pay()
    `
  result = run_on(source, "compile in")
  warning =
    "warning: `pay` isn't declared repeatable, and a power cut just after it would repeat it"
  expect result.exit_code == 0
  expect result.stderr == "in:2: {warning}\nin:4: {warning}\n"
  expect result.stdout.contains("pay()  // line 2, NOT SAFE TO REPEAT\n")
  expect result.stdout.contains("chill()  // line 3\n")
}
