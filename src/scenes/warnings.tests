// Which actions and reads are flagged, and how they're warned of.
import server/scenarios { CommandResult }
import /src/main { run_source, run_with_costs }
import /src/random_programs { Author }
import ./messages { action_warning, sensor_warning }
import ./samples { cost_table, gauged_meter, meter, two_meters, warm }

test "an action that isn't declared repeatable is flagged" with scenarios {
  source = `
    action pay() cost 1 action chill() cost 1 repeatable action unused() cost 1
    if 1 { pay() }
    chill()
    pay()
    `
  result = run_with_costs(source, "compile in")
  expect result.exit_code == 0
  expect result.stderr == action_warning(2, "pay") + action_warning(4, "pay")
  expect result.stdout.contains("pay()  // line 2, NOT SAFE TO REPEAT\n")
  expect result.stdout.contains("chill()  // line 3\n")
}

test "a read of an unrepeatable sensor is flagged" with scenarios {
  stdout = cost_table() + `
    sensor flow cost 20 unrepeatable
    stored litres = 0
    var pulses = 0

    step 1 {  // needs at most 37
      pulses = read(flow)  // line 7, NOT SAFE TO REPEAT
      next 2
    }

    step 2 {  // needs at most 26
      restore litres
      save litres
      litres = litres + pulses  // line 8
      next 1
    }

    `
  expect run_source(meter, "compile in")
    == CommandResult { stdout, stderr: sensor_warning(7, "flow") }
}

test "a read isn't flagged if it's left out, or its sensor lacks the word" with scenarios {
  source = `
    stored x sensor flow cost 1 unrepeatable sensor probe cost 1
    fn unused() { x = read(flow) }
    while x { break; x = read(flow) }
    while true { x = read(probe) }
    x = read(flow)
    `
  result = run_with_costs(source, "compile in")
  expect result.exit_code == 0 and result.stderr == ""
  expect not result.stdout.contains("NOT SAFE")
}

test "warnings are in line order, with actions first and then sensors as declared" with scenarios {
  expect run_with_costs(two_meters, "{each("compile", "replay")} in").stderr
    == sensor_warning(2, "water")
      + action_warning(3, "pay")
      + sensor_warning(3, "milk")
      + sensor_warning(3, "water")
}

test "actions that share a line are in the order of the printed program" with scenarios {
  // A reading ends its step, so `b` is printed in a later one than `a`.
  source = `
    stored x sensor probe cost 1 action b() cost 1 action a() cost 1
    if x { x = read(probe); b() } else { a() }
    `
  expect run_with_costs(source, "compile in").stderr
    == action_warning(2, "a") + action_warning(2, "b")
}

test "a warning in a block says that the charge can't run out there" with scenarios {
  command = each("compile", "replay")
  expect run_source(gauged_meter, "{command} in").stderr
    == sensor_warning(9, "flow", is_in_block: true)
  expect run_source(warm, "{command} in").stderr == action_warning(12, "alarm", is_in_block: true)
}

test "it says so only if every use of that action on that line is in a block" with scenarios {
  (uses, is_in_block) = each(
    (`together { settle() } together { settle() }`, true),
    (`together { settle() } settle()`, false),
    (`settle() together { settle() }`, false),
    (`while true { together { settle() } } settle()`, true),
  )
  source = "cost gauge 2 action pay() cost 1 fn settle() \{ pay() }\n{uses}"
  expect run_with_costs(source, "compile in").stderr == action_warning(1, "pay", is_in_block)
}

test "actions that share a line are told apart" with scenarios {
  source = `cost gauge 2 action a() cost 1 action b() cost 1 together { a() b() } a()`
  expect run_with_costs(source, "compile in").stderr
    == action_warning(1, "a") + action_warning(1, "b", is_in_block: true)
}

// Takes out all that `unrepeatable` should add to standard output.
fn without_sensor_flags(stdout: Str) -> List<Text> {
  added = ["is unrepeatable", "during `scale`"]
  stdout.lines().filter(line => not added.any(words => line.contains(words))).map(line => {
    unmarked = if line.contains("read(") { line.trim_suffix(", NOT SAFE TO REPEAT") } else { line }
    "{unmarked.trim_suffix(" unrepeatable")}"
  })
}

test "`unrepeatable` changes no step, total, verdict or exit code" (seed: Int) with scenarios {
  var author = Author.new(seed)
  source = author.source()
  readings = author.readings()
  marked = source.replace("scale cost 4", "scale cost 4 unrepeatable")
  expect marked != source
  replay = "replay in --readings day --trace --dark --budget 150 --max-operations 2000"
  for command in ["compile in", replay, "{replay} --without-saves"] {
    plain = run_with_costs(source, command, readings)
    flagged = run_with_costs(marked, command, readings)
    expect flagged.exit_code == plain.exit_code
    expect without_sensor_flags(flagged.stdout) == plain.stdout.lines().map(line => "{line}")
  }
}
