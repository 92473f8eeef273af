// What a step does if the power stays on. This is the standard that the machine is proved to meet,
// so it has no log and ignores saves. None of it is compiled.
import ./expressions { Word }
import ./memory { Cell, Words, cell_of, value_of, word_at }
import ./readings { Readings }
import ./steps { Instruction, Kind }

// True if the instruction has a fault, or needs a reading that isn't there.
pub spec fn is_stuck(kind: Kind, words: Words, readings: Readings) -> Bool {
  match kind {
    :assign(_, _) | :exit(:sense(_, _), _) => written(kind, words, readings) is none
    :branch(condition, _) => value_of(words, condition) is none
    :exit(:act(_, arguments), _) => any argument in arguments { value_of(words, argument) is none }
    :otherwise(_) | :end_branch | :exit(:nothing, _) => false
  }
}

pub spec fn written(kind: Kind, words: Words, readings: Readings) -> (Cell, Word)? {
  match kind {
    :assign(place, value) => (try cell_of(words, place), try value_of(words, value))
    :exit(:sense(place, sensor), _) => (try cell_of(words, place), try readings.next_of(sensor))
    else => none
  }
}

pub spec fn words_after(kind: Kind, words: Words, readings: Readings) -> Words {
  if written(kind, words, readings) is some((cell, value)) {
    words.with_entry(cell, value)
  } else {
    words
  }
}

pub spec fn next_position(kind: Kind, at: Int, words: Words) -> Int {
  claim result > at

  match kind {
    :branch(condition, skip) if value_of(words, condition) == 0 => at + 1 + skip
    :otherwise(skip) => at + 1 + skip
    else => at + 1
  }
}

// `exit` is the position of the exit that commits, or none if the step gets stuck.
pub spec data Finish { words: Words, exit: Int? }

pub spec fn finish(code: [Instruction], at: Int, words: Words, readings: Readings) -> Finish {
  decreases code.size - at

  instruction = code.get(at) else return Finish { words, exit: none }
  kind = instruction.kind
  if is_stuck(kind, words, readings) { return Finish { words, exit: none } }

  changed = words_after(kind, words, readings)
  if kind is :exit(_, _) { return Finish { words: changed, exit: at } }
  finish(code, next_position(kind, at, words), changed, readings)
}

pub spec fn are_alike(a: Finish, b: Finish) -> Bool {
  a.exit == b.exit and every cell: Cell { word_at(a.words, cell) == word_at(b.words, cell) }
}
