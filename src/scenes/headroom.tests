// What headroom changes in a listing, a refusal and a replay.
import server/scenarios { CommandResult }
import /src/main { run_source }
import ./messages { action_warning, sensor_warning }
import ./samples { cost_table, gauged_meter, warm }

test "headroom is printed if it's given, and does nothing else without a block" with scenarios {
  amount = each(0, 2_147_483_647)
  source = "{cost_table()}const slack = {amount}\nheadroom slack\nstored done\ndone = 1\n"
  expect run_source(source, "compile in") == CommandResult {
    stdout: """
      budget 100
      headroom {amount}
      cost load 1, store 2, add 1, multiply 4, divide 12, compare 1, logic 1, branch 1
      cost wake 10, save 3, restore 3, commit 5
      stored done = 0

      step 1 \{  // needs at most 17
        done = 1  // line 7
        halt
      }

      """,
  }
}

test "a headroom that's given twice, or is negative, is refused" with scenarios {
  (declared, stderr) = each(
    ("headroom 8\nheadroom 4", "in:5:1: error: the headroom is given twice\n"),
    ("headroom -1", "in:4:10: error: energy can't be negative\n"),
  )
  expect run_source("{cost_table()}{declared}\nstored done\ndone = 1\n", "compile in")
    == CommandResult { exit_code: 1, stderr }
}

const cautious_meter = gauged_meter.replace("budget 100\n", "budget 100\nheadroom 8\n")

test "headroom is added to the wait, and to nothing else" with scenarios {
  result = run_source(cautious_meter, "compile in")
  expect result.exit_code == 0
  expect result.stderr == sensor_warning(10, "flow", is_in_block: true)
  expect result.stdout == `
    budget 100
    headroom 8
    cost load 1, store 2, add 1, multiply 4, divide 12, compare 1, logic 1, branch 1
    cost wake 10, save 3, restore 3, commit 5, gauge 2
    sensor flow cost 20 unrepeatable
    stored litres = 0
    var pulses = 0

    step 1 {  // needs at most 39
      wait 48  // line 9
      pulses = read(flow)  // line 10, NOT SAFE TO REPEAT
      next 2
    }

    step 2 {  // needs at most 26
      restore litres
      save litres
      litres = litres + pulses  // line 11
      next 1
    }

    `
}

test "in the dark, a block sleeps unless its headroom is left too" with scenarios {
  (options, operations, sleeps) = each(
    ("--budget 102", 22, "1 time"),
    ("--budget 101", 26, "3 times"),
    ("--budget 101 --without-saves", 19, "1 time"),
    ("--budget 60", 26, "3 times"),
  )
  result = run_source(cautious_meter, "replay in --readings day --dark {options}", "flow 12 7 9\n")
  expect result.exit_code == 0
  expect result.stderr == sensor_warning(10, "flow", is_in_block: true)
  expect result.stdout == """
            uninterrupted  interrupted
    litres             28           28

    0 power cuts in {operations} operations.
    Slept {sleeps} to recharge.
    Both runs ended when `flow` had no more readings.
    The stored totals are the same.

    """
}

test "the trace has the headroom, even if it's declared after the block" with scenarios {
  source = "{warm}\nheadroom 13\n"
  result = run_source(source, "replay in --readings day --dark --trace", "probe 52\n")
  expect result.exit_code == 0
  expect result.stderr == action_warning(12, "alarm", is_in_block: true)
  expect result.stdout == """
         1  step 1: wake
         2  step 1: save rounds, which is 0
         3  step 1: rounds = 1  // line 15
         4  step 1: next 2
         5  step 2: wait 77  // line 16
            SLEEP
         6  step 2: wake
         7  step 2: wait 77  // line 16
         8  step 2: save checks, which is 0
         9  step 2: checks = 1  // line 17
        10  step 2: t = 52  // line 18
        11  step 2: next 3
        12  step 3: if true  // line 19
        13  step 3: alarm(1)  // line 12
        14  step 3: next 4
        15  step 4: save spells, which is 0
        16  step 4: spells = 1  // line 13
        17  step 4: next 5
        18  step 5: done = 1  // line 21
        19  step 5: halt

                   uninterrupted  interrupted
    rounds                     1            1
    checks                     1            1
    spells                     1            1
    done                       1            1
    alarm() calls              1            1

    0 power cuts in 19 operations.
    Slept 1 time to recharge.
    Both runs reached the end of the program.
    The stored totals are the same.

    """
}

test "a block is refused if a full charge wouldn't pass its wait" with scenarios {
  command = each("compile in", "replay in", "replay in --dark", "replay in --dark --without-saves")
  expect run_source(cautious_meter, "{command} --budget 59") == CommandResult {
    exit_code: 1,
    stderr: "in:9: error: this block needs 60, but the budget is 59\n",
  }

  expect run_source("{gauged_meter}\nheadroom 2147483647", command) == CommandResult {
    exit_code: 1,
    stderr: "in:8: error: this block needs 2147483699, but the budget is 100\n",
  }
}
