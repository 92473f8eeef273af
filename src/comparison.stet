// Sets an interrupted run of the compiled program beside an uninterrupted run of the source.
import unicode
import ./blocks
import ./chain { State }
import ./expressions { Variable }
import ./fidelity
import ./machine
import ./meaning
import ./memory { Cell, word_at }
import ./plain
import ./program { Board, Program }
import ./readings { Readings }
import ./replay
import ./runs { Ending, Outcome, TooLong, World, initial_memory }
import ./steps { Step }
import ./supply { Entry, Weather }
import ./tally { Pair, Tally }

pub data Comparison {
  uninterrupted: Outcome,
  interrupted: Outcome,
  tally: Tally,
  late_cuts: List<Int>,  // The run was over before these.
}

pub type Run = uninterrupted | interrupted

// This run reached the limit on operations. The interrupted one is tried only if the other ends.
pub data GivenUp { run: Run }

pub fn compare(
  program: Program,
  steps: [Step],
  readings: Readings,
  weather: Weather,
  max_operations: Size,
  observe: fn(Entry),
) -> Comparison fails GivenUp {
  proved require every step in steps { machine.can_run(step, program.board) }
  proved require blocks.are_sound(steps, program.board)

  // Wherever the cuts fall, the compiled program ends just as its source does with steady power.
  claim if succeeds and fidelity.is_faithful(steps, program) and replay.are_restartable(steps) {
    result.uninterrupted.is_just_like(result.interrupted)
  }

  // The uninterrupted run is blamed just when the source doesn't end within the limit.
  spec start = World { words: initial_memory(program.board).words(), readings: readings.queues() }
  spec source = meaning.after_program(program, start, max_operations)
  claim (fails GivenUp { run: :uninterrupted }) == (source.flow is :unfinished)

  board = program.board
  var tally = Tally.new(board, steps)
  var waiting = Set.of(weather.cuts)
  uninterrupted = plain.run(program, readings, max_operations, call => {
    tally.count_uninterrupted(call)
  }) catch TooLong(_) {
    fail GivenUp { run: :uninterrupted }
  }

  interrupted = replay.run(board, steps, readings, weather, max_operations, entry => {
    tally.count_interrupted(entry, board, steps)
    if entry.happening is :power_cut(_) { waiting.swap_remove(entry.moment) }
    observe(entry)
  }) catch TooLong(_) {
    fail GivenUp { run: :interrupted }
  }

  proof {
    if fidelity.is_faithful(steps, program) and replay.are_restartable(steps) {
      prove fidelity.reaches(steps, start, source)
      replay.is_the_only_outcome(interrupted, steps, start, State {
        world: source.world,
        point: :ended(uninterrupted.ending),
      })
    }
  }

  Comparison { uninterrupted, interrupted, tally, late_cuts: waiting.keys().sorted() }
}

// Lists every stored variable, and the elements of arrays that aren't 0 in both runs.
pub fn Comparison.totals(self, board: Board) -> List<(Text, Pair)> {
  var in_use = Set.of(@uninterrupted.memory.nonzero_cells())
  in_use.extend(@interrupted.memory.nonzero_cells())
  cells_of = in_use.keys().sorted_by(cell => cell.index).group_by(cell => cell.variable)

  var totals = List<(Text, Pair)>()
  for declared in board.variables {
    if not declared.is_stored { continue }
    cells = cells_of.get(declared.variable) else {
      totals.push((if declared.is_array { "{declared.name}[all]" } else { declared.name }, Pair {}))
      continue
    }

    for cell in cells {
      name = if declared.is_array { "{declared.name}[{cell.index}]" } else { declared.name }
      totals.push((name, @values(cell)))
    }
  }

  totals
}

fn Comparison.values(self, cell: Cell) -> Pair {
  Pair {
    uninterrupted: @uninterrupted.memory.get(cell),
    interrupted: @interrupted.memory.get(cell),
  }
}

// True if both runs ended for the same reason, with the same value in every word of every total.
pub spec fn is_same_result(a: Outcome, b: Outcome, board: Board) -> Bool {
  a.ending == b.ending and every cell: Cell {
    if is_total(cell.variable, board) {
      word_at(a.memory.words(), cell) == word_at(b.memory.words(), cell)
    }
  }
}

spec fn is_total(variable: Variable, board: Board) -> Bool {
  any declared in board.variables { declared.is_stored and declared.variable == variable }
}

pub fn Comparison.runs_agree(self, board: Board) -> Bool {
  claim result == is_same_result(@uninterrupted, @interrupted, board)

  changed = @uninterrupted.memory.variables_unlike(@interrupted.memory)
  @uninterrupted.ending == @interrupted.ending
    and not board.variables.any(declared => declared.is_stored and changed.has(declared.variable))
}

pub fn Comparison.exit_code(self, board: Board) -> u8 {
  claim (result == 3) == not is_same_result(@uninterrupted, @interrupted, board)
  claim if result != 3 {
    result == if @uninterrupted.ending is :fault(_, _) { 1 } else { 0 }
  }

  if not @runs_agree(board) { return 3 }
  if @interrupted.ending is :fault(_, _) { 1 } else { 0 }
}

pub fn Comparison.report(self, board: Board) -> Text {
  claim if is_same_result(@uninterrupted, @interrupted, board) {
    result.ends_with("The stored totals are the same.\n")
  } else {
    result.ends_with("THE RUNS DIFFER.\n")
  }

  verdict = if @runs_agree(board) {
    "The stored totals are the same.\n"
  } else {
    "THE RUNS DIFFER.\n"
  }

  @details(board) + verdict
}

fn Comparison.details(self, board: Board) -> Text {
  var rows: List<List<Text>> = [["", "uninterrupted", "interrupted"]]
  for (name, pair) in @totals(board) { rows.push(row(name, pair, "CORRUPTED")) }
  for id, action in board.actions {
    rows.push(row("{action.name}() calls", @tally.calls[id], ""))
  }

  var text = unicode.format_table(rows, [:left, :right, :right])
  cuts = @tally.cut_count.with_noun("power cut")
  text.add("\n{cuts} in {@tally.operation_count.with_noun("operation")}.\n")
  if @tally.sleep_count > 0 {
    text.add("Slept {@tally.sleep_count.with_noun("time")} to recharge.\n")
  }

  if not @late_cuts.is_empty() {
    text.add(
      "The run was over before a cut at {@late_cuts.map(moment => "{moment}").join(", ")}.\n"
    )
  }

  if @uninterrupted.ending == @interrupted.ending {
    text.add("Both runs {describe(@interrupted.ending, board)}.\n")
  } else {
    text.add("The uninterrupted run {describe(@uninterrupted.ending, board)}.\n")
    text.add("The interrupted run {describe(@interrupted.ending, board)}.\n")
  }

  for flag in @tally.in_warning_order {
    count = @tally.half_done.get(flag) else continue
    work = "`{flag.name(board)}` on line {flag.line}, which isn't safe to repeat"
    text.add("The charge ran out {count.with_noun("time")} during {work}.\n")
  }

  for flag in @tally.by_first_repeat {
    count = @tally.repeats[flag]
    name = flag.name(board)
    text.add(
      "`{name}` on line {flag.line} isn't safe to repeat, but had {count.with_noun("repeat")}.\n"
    )
  }

  for flag in @tally.in_warning_order {
    count = @tally.lost_readings.get(flag) else continue
    loss = "a real controller would have lost {count.with_noun("reading")}"
    text.add("`{flag.name(board)}` on line {flag.line} is unrepeatable, so {loss}.\n")
  }

  text
}

fn row(name: Str, pair: Pair, if_different: Str) -> List<Text> {
  var cells: List<Text> = [name, "{pair.uninterrupted}", "{pair.interrupted}"]
  if pair.uninterrupted != pair.interrupted and not if_different.is_empty() {
    cells.push(if_different)
  }

  cells
}

fn describe(ending: Ending, board: Board) -> Text {
  match ending {
    :finished => "reached the end of the program"
    :out_of_readings(sensor) => "ended when `{board.sensors[sensor].name}` had no more readings"
    :fault(line, fault) => "failed on line {line}: {fault.message}"
  }
}
