// How the source, the files of readings and the moments to cut at are read.
import server/scenarios { CommandResult }
import /src/helpers { with_costs }
import /src/main { run_source, run_with_costs }
import /src/random_programs { Author }
import ./samples { cost_table, gauged_meter, weighing }

test "a file that can't be read is reported" with scenarios {
  expect run_with_costs("", "compile x")
    == CommandResult { exit_code: 2, stderr: "blackout: \"x\": no such file or folder\n" }
}

test "bad readings and bad moments are refused" with scenarios {
  stderr = "day:1: error: the program has no sensor named `probe`\n"
  expect run_with_costs(weighing, "replay in --readings day", "probe 1")
    == CommandResult { exit_code: 1, stderr }
  expect run_with_costs(weighing, "replay in --cut {each("0", "1,,2", "soon")}").exit_code == 2
}

test "every comma in --cut starts another moment" with scenarios {
  source = cost_table() + `
    stored litres = 28
    stored deliveries = 3
    stored owed[4]
    deliveries = 0
    owed[0] = litres / deliveries
    `
  stdout = """
                uninterrupted  interrupted
    litres                 28           28
    deliveries              0            0
    owed[all]               0            0

    1 power cut in 3 operations.
    The run was over before a cut at 50.
    Both runs failed on line 8: division by zero.
    The stored totals are the same.

    """
  expect run_source(source, "replay in --cut 1,050") == CommandResult { exit_code: 1, stdout }
}

test "a comment ends at a carriage return" with scenarios {
  source = "stored x sensor scale cost 1 // litres\rx = read(scale)\r"
  report = run_with_costs(source, "replay in --readings day", "// Monday\rscale 7\r").stdout
  expect report.contains("x              7            7\n")
}

table LineEnd | text: Str {
  unix        | "\n"
  windows     | "\r\n"
  serial      | "\r"
}

// Puts a comment on each line, and ends the lines with each of `ends` in turn.
fn commented(text: Str, ends: [LineEnd]) -> Text {
  var written = ""
  for index, line in text.lines() { written.add("{line} // note{ends[index % ends.size].text}") }
  written
}

test "how lines end makes no difference to either file" (seed: Int, ends: [LineEnd; 3])
    with scenarios {
  var author = Author.new(seed)
  source = author.source()
  readings = author.readings() + if author.below(4) == 0 { "probe cold\n" } else { "" }
  for command in ["compile in", "replay in --readings day --trace --dark"] {
    expect run_with_costs(commented(source, ends), command, commented(readings, ends))
      == run_with_costs(source, command, readings)
  }
}

const both_files = "replay in --readings day --readings night"

test "a second file of readings adds to the first" with scenarios {
  result = run_source(gauged_meter, both_files, "flow 12 7 9", night: "flow 100")
  expect result.exit_code == 0
  expect result.stdout == """
            uninterrupted  interrupted
    litres            128          128

    0 power cuts in 26 operations.
    Both runs ended when `flow` had no more readings.
    The stored totals are the same.

    """
}

test "readings give the same replay however they're shared between files" (seed: Int)
    with scenarios {
  var author = Author.new(seed)
  source = with_costs(author.source())
  lines = author.readings().lines().map(line => "{line}")
  split = author.below(lines.size + 1)
  (day, night) = (lines[..split].join("\n"), lines[split..].join("\n"))

  // The files come in any order, and one may come more than once.
  names =
    List.filled_by(1 + author.below(4), _ => if author.below(2) == 0 { "day" } else { "night" })
  options = names.map(name => "--readings {name}").join(" ")
  whole = names.map(name => if name == "day" { day } else { night }).join("\n")
  expect run_source(source, "replay in --trace {options}", day, night)
    == run_source(source, "replay in --trace --readings day", whole)
}

test "a mistake in either file of readings names its own file and line" with scenarios {
  (day, night, place) =
    each(("\nflow x", "flow y", "day:2"), ("flow 1\nflow 2\n", "flow x", "night:1"))
  result = run_source(gauged_meter, both_files, day, night)
  expect result.exit_code == 1 and result.stdout == ""
  expect result.stderr.ends_with(
    "\n{place}: error: `x` isn't a whole number that fits in 32 bits\n"
  )
}

test "a reading with a fraction is refused" with scenarios {
  source = cost_table() + `sensor probe cost 20 stored last while true { last = read(probe) }`
  stderr = "night:2: error: `3.9` isn't a whole number that fits in 32 bits\n"
  expect run_source(source, both_files, "probe 41\nprobe 39\nprobe 38\n", "probe 40\nprobe 3.9\n")
    == CommandResult { exit_code: 1, stderr }
}
