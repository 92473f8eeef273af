// A replay's table, trace and verdict, and the ways in which its runs can end.
import server/scenarios { CommandResult }
import /src/main { run_source, run_with_costs }
import ./samples { cost_table, weighing }

test "replay sets the two runs side by side" with scenarios {
  stdout = """
                 uninterrupted  interrupted
    total                   11           11
    loads[3]                 1            1
    loads[4]                 2            2
    unused[all]              0            0

    2 power cuts in 27 operations.
    The run was over before a cut at 500.
    Both runs ended when `scale` had no more readings.
    The stored totals are the same.

    """
  expect run_with_costs(weighing, "replay in --readings day --cut 5,500 --cut 12", "scale 4 3 4")
    == CommandResult { stdout }
}

test "without the saves, the same kind of cut corrupts a total" with scenarios {
  result =
    run_with_costs(weighing, "replay in --readings day --cut 4 --without-saves", "scale 4 3 4")
  expect result.exit_code == 3
  expect result.stdout.contains("total                   11           15  CORRUPTED\n")
  expect result.stdout.ends_with("THE RUNS DIFFER.\n")
}

test "only the totals that differ are marked" with scenarios {
  source = cost_table() + "stored litres\nstored loads[3]\nlitres += 12\nloads[1] += 1\n"
  stdout = """
              uninterrupted  interrupted
    litres               12           24  CORRUPTED
    loads[1]              1            1

    1 power cut in 6 operations.
    Both runs reached the end of the program.
    THE RUNS DIFFER.

    """
  expect run_source(source, "replay in --cut 2 --without-saves")
    == CommandResult { exit_code: 3, stdout }
}

test "--dark runs on one charge at a time" with scenarios {
  result = run_with_costs(weighing, "replay in --readings day --dark --budget 30", "scale 4 3 4")
  expect result.exit_code == 0 and result.stdout.contains("\n8 power cuts in ")
}

test "--trace numbers the moments that --cut takes" with scenarios {
  source =
    "stored log[2] action show(a, b) cost 1 repeatable\nif 1 \{ log[1] += 5 }\nshow(log[1], 2)"
  expect run_with_costs(source, "replay in --trace --cut 4").stdout.starts_with("""
         1  step 1: wake
         2  step 1: if true  // line 2
         3  step 1: save log[1], which is 0
         4  step 1: log[1] = 5  // line 2
            POWER CUT
         5  step 1: wake
         6  step 1: restore log[1] to 0
         7  step 1: if true  // line 2
         8  step 1: save log[1], which is 0
         9  step 1: log[1] = 5  // line 2
        10  step 1: show(5, 2)  // line 3
        11  step 1: halt


    """)
}

test "a fault ends both runs" with scenarios {
  result = run_with_costs("stored x\nx = 1 / x", "replay in")
  expect result.exit_code == 1
  expect result.stdout.contains("Both runs failed on line 2: division by zero.\n")
}

fn given_up(run: Str, limit: Int, exit_code: u8) -> CommandResult {
  problem = "the {run} run is still running after {limit} operations"
  CommandResult {
    exit_code,
    stderr: "in: error: {problem}; raise --max-operations if it does end\n",
  }
}

test "a program that never ends is given up on" with scenarios {
  expect run_with_costs(`while true {}`, "replay in --max-operations 50")
    == given_up("uninterrupted", 50, exit_code: 1)
  expect run_with_costs(
    `stored n while true { n = 1 }`,
    "replay in --without-saves --max-operations 1000",
  ) == given_up("uninterrupted", 1000, exit_code: 1)
}

const counting = `stored n while true { n += 1; if n == 3 { break } }`

test "without the saves, a cut can send a counter past its loop's exit" with scenarios {
  expect run_with_costs(counting, "replay in --without-saves --cut 8 --max-operations 1000")
    == given_up("interrupted", 1000, exit_code: 3)
  expect run_with_costs(counting, "replay in --cut 8 --max-operations 1000").exit_code == 0
}

test "cuts can use up a low limit, which gives 3 only without the saves" with scenarios {
  cuts = List.filled_by(60, at => "{at + 1}").join(",")
  expect run_with_costs(counting, "replay in --cut {cuts} --max-operations 50")
    == given_up("interrupted", 50, exit_code: 1)
  expect run_with_costs(counting, "replay in --cut {cuts} --max-operations 50 --without-saves")
    == given_up("interrupted", 50, exit_code: 3)
}
