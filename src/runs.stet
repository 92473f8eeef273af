// What the uninterrupted run and the interrupted one have in common.
import ./expressions { Fault, Word }
import ./memory { Cell, Memory, Words, hold_the_same }
import ./program { Board }
import ./readings { Queues, Readings }

pub type Ending = finished | out_of_readings(sensor: Size) | fault(line: Int, Fault)

pub data Outcome {
  memory: Memory,
  ending: Ending,
  unused: Readings,
  calls: ProofOnly<[Call]>,  // An action that's repeated before its commit is listed once.
}

pub data ActionCall { action: Size, arguments: List<Word> }

// An action that was done, as proofs see it.
pub spec data Call { line: Int, action: Size, arguments: [Word] }

// A read of a sensor that was done, as proofs see it.
pub spec data Read { line: Int, sensor: Size }

// All that a run has done so far. `readings` has those that it hasn't used.
pub spec data World { words: Words, readings: Queues, calls: [Call] = [], reads: [Read] = [] }

pub spec fn Outcome.matches(self, world: World) -> Bool {
  hold_the_same(@memory.words(), world.words)
    and @unused.queues() == world.readings
    and @calls == world.calls
}

pub spec fn Outcome.is_just_like(self, other: Outcome) -> Bool {
  @ending == other.ending
    and hold_the_same(@memory.words(), other.memory.words())
    and @unused.queues() == other.unused.queues()
    and @calls == other.calls
}

// A run reached its limit on operations, and may never end.
pub data TooLong {}

// Returns memory as it is when the program has just been flashed.
pub fn initial_memory(board: Board) -> Memory {
  var memory = Memory.new()
  for declared in board.variables {
    if declared.initial != 0 {
      memory.set(Cell { variable: declared.variable }, declared.initial)
    }
  }

  memory
}
