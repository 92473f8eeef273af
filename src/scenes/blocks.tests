// How `together` blocks are printed, refused and replayed.
import server/scenarios { CommandResult }
import /src/main { run_source }
import ./messages { loss }
import ./samples { cost_table, gauged_costs, gauged_meter, warm }

test "a block's first step waits for what the whole block needs" with scenarios {
  result = run_source(gauged_meter, "compile in")
  expect result.exit_code == 0
  expect result.stdout == cost_table(has_gauge: true) + `
    sensor flow cost 20 unrepeatable
    stored litres = 0
    var pulses = 0

    step 1 {  // needs at most 39
      wait 40  // line 8
      pulses = read(flow)  // line 9, NOT SAFE TO REPEAT
      next 2
    }

    step 2 {  // needs at most 26
      restore litres
      save litres
      litres = litres + pulses  // line 10
      next 1
    }

    `
}

test "the wait comes after restoring, and is for the costliest path" with scenarios {
  result = run_source(warm, "compile in")
  expect result.exit_code == 0
  expect result.stdout.ends_with(`
    var t = 0

    step 1 {  // needs at most 25
      restore rounds
      save rounds
      rounds = rounds + 1  // line 15
      next 2
    }

    step 2 {  // needs at most 39
      restore checks
      wait 64  // line 16
      save checks
      checks = checks + 1  // line 17
      t = read(probe)  // line 18
      next 3
    }

    step 3 {  // needs at most 38
      if t > 40 {  // line 19
        alarm(1)  // line 12, NOT SAFE TO REPEAT
        next 4
      }
      next 5
    }

    step 4 {  // needs at most 25
      restore spells
      save spells
      spells = spells + 1  // line 13
      next 5
    }

    step 5 {  // needs at most 17
      done = 1  // line 21
      halt
    }

    `)
}

test "both commands refuse a block that doesn't fit one charge, or has a loop" with scenarios {
  command = each("compile", "replay")
  expect run_source(warm, "{command} in --budget 81") == CommandResult {
    exit_code: 1,
    stderr: "in:16: error: this block needs 82, but the budget is 81\n",
  }

  looping = gauged_costs + `
    stored sum
    fn add_up() {
      for i in 0..3 { sum += i }
    }
    together {
      add_up()
    }
    `
  stderr = "in:7:3: error: a loop can't be in a `together` block, even through a call\n"
  expect run_source(looping, "{command} in") == CommandResult { exit_code: 1, stderr }
}

test "in the dark, a block sleeps instead of losing readings" with scenarios {
  (options, counts, lost) = each(
    ("--budget 75", "0 power cuts in 26 operations.\nSlept 3 times to recharge.", ""),
    ("--budget 94", "1 power cut in 21 operations.", ""),
    (
      "--budget 75 --cut 3,11",
      "2 power cuts in 29 operations.\nSlept 2 times to recharge.",
      loss("flow", 9, "1 reading"),
    ),
    (
      "--budget 75 --cut 99",
      "0 power cuts in 26 operations.\nSlept 3 times to recharge.\nThe run was over before a cut at 99.",
      "",
    ),
  )
  result = run_source(gauged_meter, "replay in --readings day --dark {options}", "flow 12 7 9\n")
  expect result.exit_code == 0
  expect result.stdout == """
            uninterrupted  interrupted
    litres             28           28

    {counts}
    Both runs ended when `flow` had no more readings.
    {lost}The stored totals are the same.

    """
}

test "the trace shows each wait and each sleep" with scenarios {
  result = run_source(warm, "replay in --readings day --dark --budget 82 --trace", "probe 52\n")
  expect result.exit_code == 0
  expect result.stdout == """
         1  step 1: wake
         2  step 1: save rounds, which is 0
         3  step 1: rounds = 1  // line 15
         4  step 1: next 2
         5  step 2: wait 64  // line 16
            SLEEP
         6  step 2: wake
         7  step 2: wait 64  // line 16
         8  step 2: save checks, which is 0
         9  step 2: checks = 1  // line 17
        10  step 2: t = 52  // line 18
        11  step 2: next 3
        12  step 3: if true  // line 19
        13  step 3: alarm(1)  // line 12
        14  step 3: next 4
        15  step 4: save spells, which is 0
        16  step 4: spells = 1  // line 13
        17  step 4: next 5
        18  step 5: done = 1  // line 21
            POWER CUT
        19  step 5: wake
        20  step 5: done = 1  // line 21
        21  step 5: halt

                   uninterrupted  interrupted
    rounds                     1            1
    checks                     1            1
    spells                     1            1
    done                       1            1
    alarm() calls              1            1

    1 power cut in 21 operations.
    Slept 1 time to recharge.
    Both runs reached the end of the program.
    The stored totals are the same.

    """
}

test "--without-saves keeps each wait and its number" with scenarios {
  options = "--readings day --dark --budget 82 --trace --without-saves"
  expect run_source(warm, "replay in {options}", "probe 52\n").stdout.contains("""
         4  step 2: wait 64  // line 16
            SLEEP
         5  step 2: wake
         6  step 2: wait 64  // line 16
         7  step 2: checks = 1  // line 17
    """)
}
