// Runs one step the way the controller would, starting it again whenever the power fails.
import ./expressions { Expression, Fault, Word }
import ./hazards { has_hazard, is_restartable, mentions, reads }
import ./memory { Cell, Memory, Words, value_of, word_at }
import ./readings { Readings }
import ./runs { ActionCall, Ending }
import ./steady { Finish, are_alike, finish, is_stuck, next_position, words_after, written }
import ./steps { Instruction, Kind }
import ./supply { Effect, Entry, Supply }

part machine/proof

pub type StepEnd = committed(at: Size) | stopped(Ending)

// An entry in the undo log, which survives a power cut as the rest of memory does.
data Saved { cell: Cell, value: Word }

spec fn as_finish(end: StepEnd, memory: Memory) -> Finish {
  Finish { words: memory.words(), exit: if end is :committed(at) { at } else { none } }
}

pub fn run_step(
  code: [Instruction],
  edit memory: Memory,
  readings: Readings,
  edit supply: Supply,
  observe: fn(Entry),
) -> StepEnd {
  // Whenever and however often the power fails, a step that saves enough leaves every word of
  // memory as steady power would, and takes the same exit.
  claim if is_restartable(code) {
    are_alike(as_finish(result, memory), finish(code, 0, (old memory).words(), readings))
  }

  spec start = memory.words()
  var log = List<Saved>()  // A commit empties it.
  loop {
    invariant if is_restartable(code) { can_recover(code, start, readings, log, memory.words()) }

    if not restore(code, edit memory, edit log, edit supply, observe) { continue }
    proof {
      if is_restartable(code) { finish_alike(code, 0, start, memory.words(), readings) }
    }

    if attempt(code, edit memory, edit log, readings, edit supply, observe) is some(end) {
      return end
    }
  }
}

// Undoes the log, newest first, and returns whether the power lasted.
fn restore(
  code: [Instruction],
  edit memory: Memory,
  edit log: List<Saved>,
  edit supply: Supply,
  observe: fn(Entry),
) -> Bool {
  claim if result { log.is_empty() }
  claim every cell: Cell {
    restored(log, memory.words(), cell) == restored(old log, (old memory).words(), cell)
  }

  while log.last() is some(saved) {
    if not supply.power(:restore(saved.cell, saved.value), code, observe) { return false }
    memory.set(saved.cell, saved.value)
    _ = log.pop()
  }

  true
}

// Runs the step from its top. Returns none if the power fails.
fn attempt(
  code: [Instruction],
  edit memory: Memory,
  edit log: List<Saved>,
  readings: Readings,
  edit supply: Supply,
  observe: fn(Entry),
) -> StepEnd? {
  require log.is_empty()

  spec start = (old memory).words()
  claim if result is some(end) {
    are_alike(as_finish(end, memory), finish(code, 0, start, readings))
  }

  claim if is_restartable(code) { can_recover(code, start, readings, log, memory.words()) }

  var at: Size = 0
  loop {
    invariant are_alike(
      finish(code, at, memory.words(), readings),
      finish(code, 0, start, readings),
    )
    invariant if is_restartable(code) { can_recover(code, start, readings, log, memory.words()) }
    invariant if is_restartable(code) {
      every cell: Cell {
        if matters(code, 0, start, readings, cell) and oldest_saved(log, cell) is none {
          is_protected(code, at, memory.words(), readings, cell)
        }
      }
    }

    instruction = code[at]
    effect = effect_of(instruction.kind, memory, readings) catch e {
      return match e {
        Fault(fault) => :stopped(:fault(instruction.line, fault))
        Ending(ending) => :stopped(ending)
      }
    }

    if instruction.saves and effect is some(:write(cell, _)) {
      saved = Saved { cell, value: memory.get(cell) }
      if not supply.power(:save(at, cell, saved.value), code, observe) { return none }
      log.push(saved)
    }

    if effect is some(due) and not supply.power(:perform(at, due), code, observe) { return none }
    if effect is some(:write(cell, value)) { memory.set(cell, value) }

    match instruction.kind {
      :assign(_, _) | :end_branch => at += 1
      :branch(_, skip) => at += if effect is some(:test(true)) { 1 } else { 1 + skip }
      :otherwise(skip) => at += 1 + skip
      :exit(_, _) => return if supply.power(:commit(at), code, observe) {
        :committed(at)
      } else {
        none
      }
    }
  }
}

fn effect_of(kind: Kind, memory: Memory, readings: Readings) -> Effect? {
  claim fails == is_stuck(kind, memory.words(), readings)
  claim if succeeds {
    written(kind, memory.words(), readings)
      == if result is some(:write(cell, value)) { (cell, value) } else { none }
  }

  claim if succeeds and kind is :branch(condition, _) {
    (result is some(:test(true))) == (value_of(memory.words(), condition) != 0)
  }

  match kind {
    :assign(place, value) => :write(memory.locate(place), memory.evaluate(value))
    :branch(condition, _) => :test(memory.evaluate(condition) != 0)
    :exit(:sense(place, sensor), _) =>
      :write(memory.locate(place), readings.peek(sensor) else fail Ending.out_of_readings(sensor))
    :exit(:act(action, arguments), _) =>
      :act(ActionCall { action, arguments: arguments.map(each => memory.evaluate(each)) })
    :otherwise(_) | :end_branch | :exit(:nothing, _) => none
  }
}
