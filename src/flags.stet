// Finds the outside actions and the reads of sensors that a power cut could repeat to ill effect.
import ./chain { Point, State, Ticks, after, first_state, leads_to }
import ./fidelity
import ./meaning { after_program }
import ./program { Board, Program }
import ./runs { World }
import ./steps { Instruction, Step }

pub type Device = action(Size) | sensor(Size)

pub data Flag { line: Int, device: Device }

pub fn Flag.name(self, board: Board) -> Str {
  match @device {
    :action(id) => board.actions[id].name
    :sensor(id) => board.sensors[id].name
  }
}

// The warnings are sorted by this key: by line, with actions first, and then sensors as they're
// declared. Two actions on one line tie, and `in_steps` settles that.
fn Flag.order(self) -> (Int, Int) {
  (@line, if @device is :sensor(id) { 1 + id } else { 0 })
}

pub fn flag_for(instruction: Instruction, board: Board) -> Flag? {
  device: Device = match instruction.kind {
    :exit(:act(id, _), _) if not board.actions[id].is_repeatable => :action(id)
    :exit(:sense(_, id), _) if board.sensors[id].is_unrepeatable => :sensor(id)
    else => return none
  }

  Flag { line: instruction.line, device }
}

// An action is safe to repeat only if it's declared so, and a sensor is unless it's declared not to
// be.
spec fn is_repeatable(board: Board, device: Device) -> Bool {
  match device {
    :action(id) => board.actions.get(id) is some(action) and action.is_repeatable
    :sensor(id) => board.sensors.get(id) is some(sensor) and not sensor.is_unrepeatable
  }
}

spec fn is_in_code(flag: Flag, code: [Instruction]) -> Bool {
  any instruction in code {
    instruction.line == flag.line and match instruction.kind {
      :exit(:act(id, _), _) => flag.device == :action(id)
      :exit(:sense(_, id), _) => flag.device == :sensor(id)
      else => false
    }
  }
}

// True if one of the steps uses the flag's device, from the flag's line of the source.
pub spec fn is_in_steps(flag: Flag, steps: [Step]) -> Bool {
  any step in steps { is_in_code(flag, step.code) }
}

spec fn is_covered(line: Int, device: Device, board: Board, flags: [Flag]) -> Bool {
  is_repeatable(board, device) or any flag in flags { flag.line == line and flag.device == device }
}

// True if each call and each read since `start` is safe to repeat, or is flagged at its line.
spec fn are_covered(world: World, start: World, board: Board, flags: [Flag]) -> Bool {
  (every call in world.calls {
    start.calls.has(call) or is_covered(call.line, :action(call.action), board, flags)
  })
    and every taken in world.reads {
      start.reads.has(taken) or is_covered(taken.line, :sensor(taken.sensor), board, flags)
    }
}

// Returns the flags in the order of their warnings.
pub fn find(steps: [Step], program: Program) -> List<Flag> {
  proved require fidelity.is_faithful(steps, program)

  // No run of the source, however long and with whatever readings, does an action or reads a
  // sensor that's neither safe to repeat nor flagged.
  claim every start: World {
    every limit: Int {
      are_covered(after_program(program, start, limit).world, start, program.board, result)
    }
  }

  // Every action and read in the compiled program that isn't safe to repeat is flagged at its line,
  // and nothing else is.
  claim every flag: Flag {
    result.has(flag) == (is_in_steps(flag, steps) and not is_repeatable(program.board, flag.device))
  }

  flags = in_steps(steps, program.board)
  prove every start: World {
    every limit: Int {
      are_covered(after_program(program, start, limit).world, start, program.board, flags)
    }
  } by {
    source_is_covered(steps, program, flags, start, limit)
  }

  flags
}

// Returns the same flags from the steps alone, which may have had their saves taken out.
pub fn in_steps(steps: [Step], board: Board) -> List<Flag> {
  claim every flag: Flag {
    result.has(flag) == (is_in_steps(flag, steps) and not is_repeatable(board, flag.device))
  }

  var flags = Set<Flag>()
  for index, step in steps {
    invariant every flag: Flag {
      flags.has(flag)
        == (is_in_steps(flag, steps[..index]) and not is_repeatable(board, flag.device))
    }

    add_flags(edit flags, step.code, board)
  }

  // The set has its flags in the order that the steps first use them, and the sort is stable. So of
  // two actions on one line, the one that's printed first comes first.
  flags.keys().sorted_by(flag => flag.order())
}

// Returns the flags that have a use outside any `together` block.
pub fn outside_blocks(steps: [Step], board: Board) -> Set<Flag> {
  claim every flag: Flag {
    result.has(flag) == (is_outside_blocks(flag, steps) and not is_repeatable(board, flag.device))
  }

  var flags = Set<Flag>()
  for step in steps {
    if step.role is :alone { add_flags(edit flags, step.code, board) }
  }

  flags
}

spec fn is_outside_blocks(flag: Flag, steps: [Step]) -> Bool {
  any step in steps { step.role is :alone and is_in_code(flag, step.code) }
}

fn add_flags(edit flags: Set<Flag>, code: [Instruction], board: Board) {
  claim every flag: Flag {
    flags.has(flag)
      == ((old flags).has(flag)
        or (is_in_code(flag, code) and not is_repeatable(board, flag.device)))
  }

  for instruction in code {
    if flag_for(instruction, board) is some(flag) { flags.add(flag) }
  }
}

spec fn has_all(flags: [Flag], steps: [Step], board: Board) -> Bool {
  every flag: Flag {
    flags.has(flag) or is_repeatable(board, flag.device) or not is_in_steps(flag, steps)
  }
}

proof fn steps_are_covered(steps: [Step], board: Board, flags: [Flag], start: World, count: Int) {
  require has_all(flags, steps, board)
  decreases count
  claim are_covered(after(steps, first_state(start), count).world, start, board, flags)

  if count > 0 {
    steps_are_covered(steps, board, flags, start, count - 1)
    if after(steps, first_state(start), count - 1).point is :running(step, at)
        and chain.instruction_at(steps, step, at) is some(instruction) {
      if instruction.kind is :exit(:act(action, _), _) {
        prove is_in_steps(Flag { line: instruction.line, device: :action(action) }, steps)
      }

      if instruction.kind is :exit(:sense(_, sensor), _) {
        prove is_in_steps(Flag { line: instruction.line, device: :sensor(sensor) }, steps)
      }
    }
  }
}

proof fn source_is_covered(
  steps: [Step],
  program: Program,
  flags: [Flag],
  start: World,
  limit: Int,
) {
  spec board = program.board
  spec source = after_program(program, start, limit)

  require has_all(flags, steps, board) and fidelity.reaches(steps, start, source)

  claim are_covered(source.world, start, board, flags)

  prove every ticks: Ticks {
    are_covered(after(steps, first_state(start), ticks.count).world, start, board, flags)
  } by {
    steps_are_covered(steps, board, flags, start, ticks.count)
  }
}
