// Runs one step the way the controller would, starting it again whenever the power fails.
import ./expressions { Fault, Word }
import ./memory { Cell, Memory }
import ./readings { Readings }
import ./runs { ActionCall, Ending }
import ./steps { Instruction, Kind }

// What a statement does, given the values in memory.
pub type Effect = write(Cell, Word) | test(Bool) | act(ActionCall)

// One operation, which either happens whole or doesn't happen. `at` is a position in the step.
pub type Event =
  | restore(Cell, Word)
  | save(at: Size, Cell, Word)
  | perform(at: Size, Effect)
  | commit(at: Size)

pub type StepEnd = committed(at: Size) | stopped(Ending)

// An entry in the undo log, which survives a power cut as the rest of memory does.
data Saved { cell: Cell, value: Word }

// `is_powered` is asked before each operation, and returns false if the power fails first.
pub fn run_step(
  code: [Instruction],
  edit memory: Memory,
  readings: Readings,
  is_powered: fn(Event) -> Bool,
) -> StepEnd {
  var log = List<Saved>()  // A commit empties it.
  loop {
    if not restore(edit memory, edit log, is_powered) { continue }
    if attempt(code, edit memory, edit log, readings, is_powered) is some(end) { return end }
  }
}

// Undoes the log, newest first, and returns whether the power lasted.
fn restore(edit memory: Memory, edit log: List<Saved>, is_powered: fn(Event) -> Bool) -> Bool {
  while log.last() is some(saved) {
    if not is_powered(:restore(saved.cell, saved.value)) { return false }
    memory.set(saved.cell, saved.value)
    _ = log.pop()
  }

  true
}

// Runs the step from its top. Returns none if the power fails.
fn attempt(
  code: [Instruction],
  edit memory: Memory,
  edit log: List<Saved>,
  readings: Readings,
  is_powered: fn(Event) -> Bool,
) -> StepEnd? {
  var at: Size = 0
  loop {
    instruction = code[at]
    effect = effect_of(instruction.kind, memory, readings) catch e {
      return match e {
        Fault(fault) => :stopped(:fault(instruction.line, fault))
        Ending(ending) => :stopped(ending)
      }
    }

    if instruction.saves and effect is some(:write(cell, _)) {
      saved = Saved { cell, value: memory.get(cell) }
      if not is_powered(:save(at, cell, saved.value)) { return none }
      log.push(saved)
    }

    if effect is some(due) and not is_powered(:perform(at, due)) { return none }
    if effect is some(:write(cell, value)) { memory.set(cell, value) }

    match instruction.kind {
      :assign(_, _) | :end_branch => at += 1
      :branch(_, skip) => at += if effect is some(:test(true)) { 1 } else { 1 + skip }
      :otherwise(skip) => at += 1 + skip
      :exit(_, _) => return if is_powered(:commit(at)) { :committed(at) } else { none }
    }
  }
}

fn effect_of(kind: Kind, memory: Memory, readings: Readings) -> Effect? {
  match kind {
    :assign(place, value) => :write(memory.locate(place), memory.evaluate(value))
    :branch(condition, _) => :test(memory.evaluate(condition) != 0)
    :exit(:sense(place, sensor), _) =>
      :write(memory.locate(place), readings.peek(sensor) else fail Ending.out_of_readings(sensor))
    :exit(:act(action, arguments), _) =>
      :act(ActionCall { action, arguments: arguments.map(each => memory.evaluate(each)) })
    :otherwise(_) | :end_branch | :exit(:nothing, _) => none
  }
}
