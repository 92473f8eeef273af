part of machine

// Why restarting works. A cell *matters* unless the step overwrites it before reading its variable.
// Two memories that agree on the cells that matter finish alike. And a step that saves enough logs
// each cell that matters before changing it, so restoring gives back such a memory.

spec fn matters(code: [Instruction], at: Int, words: Words, readings: Queues, cell: Cell) -> Bool {
  decreases code.size - at

  instruction = code.get(at) else return true
  kind = instruction.kind
  if reads(kind, cell.variable) or is_stuck(kind, words, readings) { return true }
  if written(kind, words, readings) is some((target, _)) and target == cell { return false }
  if kind is :exit(_, _) { return true }
  matters(code, next_position(kind, at, words), words_after(kind, words, readings), readings, cell)
}

spec fn oldest_saved(log: [Saved], cell: Cell) -> Word? {
  last = try log.last()
  oldest_saved(log[..log.size - 1], cell) else if last.cell == cell { last.value } else { none }
}

// What the cell will hold once the whole log has been undone.
spec fn restored(log: [Saved], words: Words, cell: Cell) -> Word {
  oldest_saved(log, cell) else word_at(words, cell)
}

// True if the rest of the step won't write the cell without saving it.
spec fn is_protected(
  code: [Instruction],
  at: Int,
  words: Words,
  readings: Queues,
  cell: Cell,
) -> Bool {
  not has_hazard(code, at, cell.variable, true)
    or (not has_hazard(code, at, cell.variable, false) and matters(code, at, words, readings, cell))
}

proof fn same_value(expression: Expression, a: Words, b: Words) {
  require every cell: Cell {
    if mentions(expression, cell.variable) { word_at(a, cell) == word_at(b, cell) }
  }

  claim value_of(a, expression) == value_of(b, expression)
  claim fault_in(a, expression) == fault_in(b, expression)

  match expression {
    :number(_) => {}
    :load(place) => if place.index is some(index) { same_value(index, a, b) }
    :binary(_, left, right) => {
      same_value(left, a, b)
      same_value(right, a, b)
    }
  }
}

proof fn same_effect(instruction: Instruction, at: Int, a: Words, b: Words, readings: Queues) {
  spec kind = instruction.kind

  require every cell: Cell {
    if reads(kind, cell.variable) { word_at(a, cell) == word_at(b, cell) }
  }

  claim is_stuck(kind, a, readings) == is_stuck(kind, b, readings)
  claim ending_at(instruction, a) == ending_at(instruction, b)
  claim call_made(instruction, a) == call_made(instruction, b)
  claim written(kind, a, readings) == written(kind, b, readings)
  claim next_position(kind, at, a) == next_position(kind, at, b)

  match kind {
    :assign(place, value) => {
      if place.index is some(index) { same_value(index, a, b) }
      same_value(value, a, b)
    }
    :branch(condition, _) => same_value(condition, a, b)
    :exit(:sense(place, _), _) => if place.index is some(index) { same_value(index, a, b) }
    :exit(:act(_, arguments), _) => {
      prove every argument in arguments {
        value_of(a, argument) == value_of(b, argument)
          and fault_in(a, argument) == fault_in(b, argument)
      } by {
        same_value(argument, a, b)
      }
    }
    else => {}
  }
}

pub proof fn finish_alike(code: [Instruction], at: Int, a: Words, b: Words, readings: Queues) {
  require every cell: Cell {
    if matters(code, at, a, readings, cell) { word_at(a, cell) == word_at(b, cell) }
  }

  decreases code.size - at

  claim are_alike(finish(code, at, a, readings), finish(code, at, b, readings))
  claim saves_on_path(code, at, a, readings) == saves_on_path(code, at, b, readings)
  claim every cell: Cell {
    matters(code, at, a, readings, cell) == matters(code, at, b, readings, cell)
  }

  if code.get(at) is some(instruction) {
    kind = instruction.kind
    same_effect(instruction, at, a, b, readings)
    if not is_stuck(kind, a, readings) and kind is not :exit(_, _) {
      next = next_position(kind, at, a)
      finish_alike(
        code,
        next,
        words_after(kind, a, readings),
        words_after(kind, b, readings),
        readings,
      )
    }
  }
}

proof fn stays_protected(code: [Instruction], at: Int, words: Words, readings: Queues, cell: Cell) {
  about is_protected(code, at, words, readings, cell)

  require 0 <= at < code.size and not is_stuck(code[at].kind, words, readings)

  spec kind = code[at].kind
  claim if is_protected(code, at, words, readings, cell) {
    if written(kind, words, readings) is some((target, _)) and target == cell {
      code[at].saves
    } else if kind is not :exit(_, _) {
      is_protected(
        code,
        next_position(kind, at, words),
        words_after(kind, words, readings),
        readings,
        cell,
      )
    }
  }
}

// True if undoing the log would put back every cell that matters to a step that began at `start`.
spec fn can_recover(
  code: [Instruction],
  start: Words,
  readings: Queues,
  log: [Saved],
  words: Words,
) -> Bool {
  every cell: Cell {
    if matters(code, 0, start, readings, cell) {
      restored(log, words, cell) == word_at(start, cell)
    }
  }
}
