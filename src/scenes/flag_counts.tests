// What a replay counts for each flag: repeats, lost readings, and the charge running out partway.
import server/scenarios { CommandResult }
import /src/main { run_source, run_with_costs }
import ./messages { action_warning, loss, ran_out, sensor_warning }
import ./samples { cost_table, meter, two_meters }

test "replay says when a flagged action was repeated" with scenarios {
  source = "action chill() cost 1 repeatable action pay() cost 1\nchill()\npay()"
  report = run_with_costs(source, "replay in --cut 2,6,8").stdout
  expect report.contains("chill() calls              1            2\n")
  expect report.contains("pay() calls                1            3\n")
  expect report.contains("`pay` on line 3 isn't safe to repeat, but had 2 repeats.\n")
  expect not report.contains("`chill`")
  expect not run_with_costs(source, "replay in --cut 2,5,9").stdout.contains("safe to repeat")
}

test "it says so too when a step without its saves takes another path" with scenarios {
  source = `
    stored x action pay() cost 1 fn settle() { x += 1; pay() }
    if x { settle() } else { settle() }
    `
  report = run_with_costs(source, "replay in --without-saves --cut 4").stdout
  expect report.contains("pay() calls              1            2\n")
  expect report.contains("`pay` on line 1 isn't safe to repeat, but had 1 repeat.\n")
}

test "replay counts the readings that a real controller would have lost" with scenarios {
  (options, cuts, lost) = each(
    ("--cut 2,4", "2 power cuts in 20", loss("flow", 7, "2 readings")),
    ("--cut 3,5,11", "3 power cuts in 22", loss("flow", 7, "1 reading")),
    ("--dark --budget 49", "5 power cuts in 32", loss("flow", 7, "2 readings")),
    // The second cut comes before the sensor is read again.
    ("--cut 2,3", "2 power cuts in 19", loss("flow", 7, "1 reading")),
    ("--cut 2 --without-saves", "1 power cut in 15", loss("flow", 7, "1 reading")),
    ("--cut 1,4", "2 power cuts in 18", ""),
  )
  stdout = """
            uninterrupted  interrupted
    litres             28           28

    {cuts} operations.
    Both runs ended when `flow` had no more readings.
    {lost}The stored totals are the same.

    """
  expect run_source(meter, "replay in --readings day {options}", "flow 12 7 9\n")
    == CommandResult { stdout, stderr: sensor_warning(7, "flow") }
}

test "a procedure's lost readings are added up, and come after repeated actions" with scenarios {
  source = cost_table() + `
    sensor flow cost 20 unrepeatable
    sensor probe cost 20
    action pay(cents) cost 30
    stored litres
    stored warmth
    fn pour() {
      var pulses = read(flow)
      litres += pulses
    }
    pour()
    warmth = read(probe)
    pour()
    pay(litres * 42)
    `
  result = run_source(source, "replay in --readings day --cut 2,8,15,21", "flow 12 7\nprobe 38\n")
  expect result.exit_code == 0 and result.stderr.starts_with(sensor_warning(10, "flow"))
  expect result.stdout == """
                 uninterrupted  interrupted
    litres                  19           19
    warmth                  38           38
    pay() calls              1            2

    4 power cuts in 27 operations.
    Both runs reached the end of the program.
    `pay` on line 16 isn't safe to repeat, but had 1 repeat.
    `flow` on line 10 is unrepeatable, so a real controller would have lost 2 readings.
    The stored totals are the same.

    """
}

test "lost readings are listed in the order of the warnings" with scenarios {
  readings = "water 1 2 3\nmilk 4 5"
  report = run_with_costs(two_meters, "replay in --readings day --cut 2,6,10,16", readings).stdout
  expect report.ends_with(
    loss("water", 2, "1 reading")
      + loss("milk", 3, "2 readings")
      + loss("water", 3, "1 reading")
      + "The stored totals are the same.\n"
  )
}

test "repeats are listed as they first came, and lost readings still as the warnings are"
    with scenarios {
  source = cost_table() + `
    sensor flow cost 20 unrepeatable
    action pay() cost 20
    action ring() cost 20
    stored litres
    fn finish() { litres = read(flow); pay() }
    litres = read(flow)
    ring()
    finish()
    `
  stdout = """
                  uninterrupted  interrupted
    litres                    7            7
    pay() calls               1            2
    ring() calls              1            2

    4 power cuts in 17 operations.
    Both runs reached the end of the program.
    `ring` on line 10 isn't safe to repeat, but had 1 repeat.
    `pay` on line 8 isn't safe to repeat, but had 1 repeat.
    {loss("flow", 8, "1 reading")}{loss("flow", 9, "1 reading")}The stored totals are the same.

    """
  stderr = action_warning(8, "pay")
    + sensor_warning(8, "flow")
    + sensor_warning(9, "flow")
    + action_warning(10, "ring")
  expect run_source(source, "replay in --readings day --cut 2,6,10,14", "flow 5 7\n")
    == CommandResult { stdout, stderr }
}

test "a cut between a read's save and the read loses nothing" with scenarios {
  source = `stored x = 1 sensor flow cost 1 unrepeatable if x { x = read(flow) }`
  expect not run_with_costs(source, "replay in --readings day --cut 3", "flow 5").stdout
    .contains("lost")
  expect run_with_costs(source, "replay in --readings day --cut 4", "flow 5").stdout
    .contains(loss("flow", 1, "1 reading"))
}

test "a reading is lost even if a step without its saves never comes back to it" with scenarios {
  source = `stored x sensor flow cost 1 unrepeatable if x == 0 { x = read(flow) }`
  result = run_with_costs(source, "replay in --readings day --without-saves --cut 3", "flow 5")
  expect result.exit_code == 0 and result.stdout.contains(loss("flow", 1, "1 reading"))
}

const chiller: Str = embed "../../examples/chiller.ctl"
const morning: Str = embed "../../examples/morning.txt"

test "replay counts the receipts that the charge ran out in" with scenarios {
  result = run_source(chiller, "replay in --readings day --dark", morning)
  expect result.exit_code == 0
  expect result.stdout == """
                           uninterrupted  interrupted
    litres                            28           28
    owed[0]                          294          294
    owed[2]                          882          882
    deliveries                         3            3
    average_litres                     9            9
    warm_spells                        4            4
    warmest                           85           85
    compressor() calls                 5            6
    print_receipt() calls              3            3

    16 power cuts in 153 operations.
    Both runs ended when `card` had no more readings.
    The charge ran out 3 times during `print_receipt` on line 31, which isn't safe to repeat.
    The stored totals are the same.

    """
}

test "it counts reads too, unless a chosen cut came first or nothing was left" with scenarios {
  (options, cuts, trouble) = each(
    (
      "--budget 71 --cut 2,8",
      "3 power cuts in 20",
      ran_out("1 time", "flow", 7) + loss("flow", 7, "1 reading"),
    ),
    ("--budget 50", "2 power cuts in 18", ""),
    ("--budget 51", "2 power cuts in 18", ran_out("2 times", "flow", 7)),
  )
  result = run_source(meter, "replay in --readings day --dark {options}", "flow 12 7 9\n")
  expect result.exit_code == 0
  expect result.stdout == """
            uninterrupted  interrupted
    litres             28           28

    {cuts} operations.
    Both runs ended when `flow` had no more readings.
    {trouble}The stored totals are the same.

    """
}

test "those counts are in the order of the warnings, whichever came first" with scenarios {
  source = `
    stored x sensor flow cost 20 unrepeatable action ring() cost 20 action pay() cost 20
    for i in 0..2 { x = read(flow); if i { pay() } else { ring() } }
    `
  result = run_with_costs(source, "replay in --readings day --dark --budget 43", "flow 1 2")
  expect result.stderr
    == action_warning(2, "pay") + action_warning(2, "ring") + sensor_warning(2, "flow")
  expect result.stdout.ends_with(
    "Both runs reached the end of the program.\n"
      + ran_out("1 time", "pay", 2)
      + ran_out("1 time", "ring", 2)
      + ran_out("1 time", "flow", 2)
      + loss("flow", 2, "1 reading")
      + "The stored totals are the same.\n"
  )
}

test "two actions on a line aren't listed as they were declared, or as they ran" with scenarios {
  source = cost_table(budget: 41) + `
    action ring() cost 20
    action pay() cost 20
    for i in 0..2 { if i { pay() } else { ring() } }
    `
  stdout = """
                  uninterrupted  interrupted
    ring() calls              1            1
    pay() calls               1            1

    4 power cuts in 27 operations.
    Both runs reached the end of the program.
    {ran_out("1 time", "pay", 6)}{ran_out("1 time", "ring", 6)}The stored totals are the same.

    """
  expect run_source(source, "replay in --dark")
    == CommandResult { stdout, stderr: action_warning(6, "pay") + action_warning(6, "ring") }
}
