// Words the warnings, and the report on a replay.
import unicode
import ./comparison { Comparison }
import ./flags { Flag }
import ./memory { Cell }
import ./program { Board }
import ./runs { Ending }
import ./tally { Pair, Tally }
import ./verdict { is_same_result }

// A flag is in a block only if all of its uses are.
pub fn warning(flag: Flag, is_in_block: Bool, board: Board) -> Text {
  danger = match flag.device {
    :action(_) => "isn't declared repeatable, and a power cut just after it would repeat it"
    :sensor(_) => "is unrepeatable, and a power cut just after reading it would lose the reading"
  }

  ending = if is_in_block { ", but the charge can't run out there" } else { "" }
  "`{flag.name(board)}` {danger}{ending}"
}

pub fn render(runs: Comparison, board: Board) -> Text {
  claim if is_same_result(runs.uninterrupted, runs.interrupted, board) {
    result.ends_with("The stored totals are the same.\n")
  } else {
    result.ends_with("THE RUNS DIFFER.\n")
  }

  last_line = if verdict.runs_agree(runs.uninterrupted, runs.interrupted, board) {
    "The stored totals are the same.\n"
  } else {
    "THE RUNS DIFFER.\n"
  }

  details(runs, board) + last_line
}

fn details(runs: Comparison, board: Board) -> Text {
  side_by_side(runs, board)
    + "\n"
    + power_cuts(runs)
    + endings(runs, board)
    + flag_counts(runs.tally, board)
}

fn side_by_side(runs: Comparison, board: Board) -> Text {
  var rows: List<List<Text>> = [["", "uninterrupted", "interrupted"]]
  for (name, pair) in totals(runs, board) { rows.push(row(name, pair, "CORRUPTED")) }
  for id, action in board.actions {
    rows.push(row("{action.name}() calls", runs.tally.calls[id], ""))
  }

  unicode.format_table(rows, [:left, :right, :right])
}

// Lists every stored variable, and the elements of arrays that aren't 0 in both runs.
fn totals(runs: Comparison, board: Board) -> List<(Text, Pair)> {
  var in_use = Set.of(runs.uninterrupted.memory.nonzero_cells())
  in_use.extend(runs.interrupted.memory.nonzero_cells())
  cells_of = in_use.keys().sorted_by(cell => cell.index).group_by(cell => cell.variable)

  var listed = List<(Text, Pair)>()
  for declared in board.variables {
    if not declared.is_stored { continue }
    cells = cells_of.get(declared.variable) else {
      listed.push((if declared.is_array { "{declared.name}[all]" } else { declared.name }, Pair {}))
      continue
    }

    for cell in cells {
      name = if declared.is_array { "{declared.name}[{cell.index}]" } else { declared.name }
      listed.push((name, values(runs, cell)))
    }
  }

  listed
}

fn values(runs: Comparison, cell: Cell) -> Pair {
  Pair {
    uninterrupted: runs.uninterrupted.memory.get(cell),
    interrupted: runs.interrupted.memory.get(cell),
  }
}

fn row(name: Str, pair: Pair, if_different: Str) -> List<Text> {
  var cells: List<Text> = [name, "{pair.uninterrupted}", "{pair.interrupted}"]
  if pair.uninterrupted != pair.interrupted and not if_different.is_empty() {
    cells.push(if_different)
  }

  cells
}

fn power_cuts(runs: Comparison) -> Text {
  counts = runs.tally
  cuts = counts.cut_count.with_noun("power cut")
  var text = "{cuts} in {counts.operation_count.with_noun("operation")}.\n"
  if counts.sleep_count > 0 {
    text.add("Slept {counts.sleep_count.with_noun("time")} to recharge.\n")
  }

  if not runs.late_cuts.is_empty() {
    moments = runs.late_cuts.map(moment => "{moment}").join(", ")
    text.add("The run was over before a cut at {moments}.\n")
  }

  text
}

fn endings(runs: Comparison, board: Board) -> Text {
  (first, second) = (runs.uninterrupted.ending, runs.interrupted.ending)
  if first == second { return "Both runs {describe(first, board)}.\n" }
  "The uninterrupted run {describe(first, board)}.\n"
    + "The interrupted run {describe(second, board)}.\n"
}

fn describe(ending: Ending, board: Board) -> Text {
  match ending {
    :finished => "reached the end of the program"
    :out_of_readings(sensor) => "ended when `{board.sensors[sensor].name}` had no more readings"
    :fault(line, fault) => "failed on line {line}: {fault.message}"
  }
}

fn flag_counts(counts: Tally, board: Board) -> Text {
  var text = ""
  for flag in counts.in_warning_order {
    times = (counts.half_done.get(flag) else continue).with_noun("time")
    text.add(
      "The charge ran out {times} during {at_line(flag, board)}, which isn't safe to repeat.\n"
    )
  }

  for flag in counts.by_first_repeat {
    repeats = counts.repeats[flag].with_noun("repeat")
    text.add("{at_line(flag, board)} isn't safe to repeat, but had {repeats}.\n")
  }

  for flag in counts.in_warning_order {
    readings = (counts.lost_readings.get(flag) else continue).with_noun("reading")
    loss = "a real controller would have lost {readings}"
    text.add("{at_line(flag, board)} is unrepeatable, so {loss}.\n")
  }

  text
}

fn at_line(flag: Flag, board: Board) -> Text { "`{flag.name(board)}` on line {flag.line}" }
