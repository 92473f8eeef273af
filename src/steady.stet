// What a step does if the power stays on. This is the standard that the machine is proved to meet,
// so it has no log and ignores saves. None of it is compiled.
import ./expressions { Word }
import ./memory {
  Cell, Words, arguments_fault, cell_of, fault_in, place_fault, value_of, hold_the_same, values_of,
}
import ./readings { Queues, next_of }
import ./runs { Call, Ending }
import ./steps { Instruction, Kind }

// True if the instruction has a fault, or needs a reading that isn't there.
pub spec fn is_stuck(kind: Kind, words: Words, readings: Queues) -> Bool {
  match kind {
    :assign(_, _) | :exit(:sense(_, _), _) => written(kind, words, readings) is none
    :branch(condition, _) => value_of(words, condition) is none
    :exit(:act(_, arguments), _) => any argument in arguments { value_of(words, argument) is none }
    :otherwise(_) | :end_branch | :exit(:nothing, _) => false
  }
}

// How the run ends at an instruction that's stuck.
pub spec fn ending_at(instruction: Instruction, words: Words) -> Ending {
  line = instruction.line
  match instruction.kind {
    :assign(place, _) | :exit(:sense(place, _), _) if cell_of(words, place) is none =>
      :fault(line, place_fault(words, place))
    :assign(_, value) | :branch(value, _) => :fault(line, fault_in(words, value))
    :exit(:sense(_, sensor), _) => :out_of_readings(sensor)
    :exit(:act(_, arguments), _) => :fault(line, arguments_fault(words, arguments))
    :otherwise(_) | :end_branch | :exit(:nothing, _) => :finished
  }
}

pub spec fn written(kind: Kind, words: Words, readings: Queues) -> (Cell, Word)? {
  match kind {
    :assign(place, value) => (try cell_of(words, place), try value_of(words, value))
    :exit(:sense(place, sensor), _) => (try cell_of(words, place), try next_of(readings, sensor))
    else => none
  }
}

pub spec fn words_after(kind: Kind, words: Words, readings: Queues) -> Words {
  if written(kind, words, readings) is some((cell, value)) {
    words.with_entry(cell, value)
  } else {
    words
  }
}

pub spec fn call_made(instruction: Instruction, words: Words) -> Call? {
  :exit(:act(action, arguments), _) = instruction.kind else return none
  Call { line: instruction.line, action, arguments: values_of(words, arguments) }
}

pub spec fn next_position(kind: Kind, at: Int, words: Words) -> Int {
  claim result > at

  match kind {
    :branch(condition, skip) if value_of(words, condition) == 0 => at + 1 + skip
    :otherwise(skip) => at + 1 + skip
    else => at + 1
  }
}

// A step commits at one of its exits, gets stuck, or else runs off its end.
pub spec type Close = committed(at: Int) | stopped(Ending) | lost

pub spec data Finish { words: Words, close: Close, call: Call? = none }

pub spec fn finish(code: [Instruction], at: Int, words: Words, readings: Queues) -> Finish {
  decreases code.size - at
  claim if result.close is :committed(exit) { code.get(exit)?.kind is some(:exit(_, _)) }

  instruction = code.get(at) else return Finish { words, close: :lost }
  kind = instruction.kind
  if is_stuck(kind, words, readings) {
    return Finish { words, close: :stopped(ending_at(instruction, words)) }
  }

  changed = words_after(kind, words, readings)
  if kind is :exit(_, _) {
    return Finish { words: changed, close: :committed(at), call: call_made(instruction, words) }
  }

  finish(code, next_position(kind, at, words), changed, readings)
}

pub spec fn are_alike(a: Finish, b: Finish) -> Bool {
  a.close == b.close and a.call == b.call and hold_the_same(a.words, b.words)
}
