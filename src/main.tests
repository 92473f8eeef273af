// Runs the real main on a simulated machine. The tests that do so are in scenes/, with a file for
// each subject, and in limits.tests.
import server/scenarios { CommandResult, run_command }
import ./helpers { with_costs }

// Runs a command on a machine where the file `in` has just this source, and `day` and `night` have
// these readings.
pub fn run_source(
  source: Str,
  arguments: Str,
  readings: Str = "",
  night: Str = "",
) -> CommandResult {
  var result = CommandResult {}
  files = [("in", source), ("day", readings), ("night", night)]
  scenarios.run(main, autostart: false, files: files.map(x => (x.0, x.1.bytes)), () => {
    result = run_command(arguments)
  })

  result
}

// The same, for a source that leaves its budget and costs to `with_costs`.
pub fn run_with_costs(source: Str, arguments: Str, readings: Str = "") -> CommandResult {
  run_source(with_costs(source), arguments, readings)
}

test "compile prints the steps" with scenarios {
  result = run_with_costs("var a = 1\nvar b = 2", "compile in")
  expect result.exit_code == 0 and result.stderr == ""
  expect result.stdout.ends_with(
    "step 1 \{  // needs at most 19\n  a = 1  // line 1\n  b = 2  // line 2\n  halt\n}\n"
  )
}
