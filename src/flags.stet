// Finds the outside actions that a power cut could repeat to ill effect.
import ./chain { Point, State, Ticks, after, first_state, leads_to }
import ./fidelity
import ./meaning { after_program }
import ./program { Action, Program }
import ./runs { Call, World }
import ./steps { Instruction, Step }

pub data Flag { line: Int, action: Size }

pub fn flag_for(instruction: Instruction, actions: [Action]) -> Flag? {
  :exit(:act(action, _), _) = instruction.kind else return none
  if actions[action].is_repeatable { none } else { Flag { line: instruction.line, action } }
}

pub spec fn is_repeatable(actions: [Action], action: Size) -> Bool {
  actions.get(action) is some(declared) and declared.is_repeatable
}

spec fn is_in_code(flag: Flag, code: [Instruction]) -> Bool {
  any instruction in code {
    instruction.line == flag.line
      and instruction.kind is :exit(:act(action, _), _)
      and action == flag.action
  }
}

// True if one of the steps has the flag's action, from the flag's line of the source.
pub spec fn is_in_steps(flag: Flag, steps: [Step]) -> Bool {
  any step in steps { is_in_code(flag, step.code) }
}

spec fn is_flagged(call: Call, flags: [Flag]) -> Bool {
  any flag in flags { flag.line == call.line and flag.action == call.action }
}

// True if each call since `start` is of an action that's repeatable, or is flagged at its line.
spec fn are_covered(calls: [Call], start: World, actions: [Action], flags: [Flag]) -> Bool {
  every call in calls {
    start.calls.has(call) or is_repeatable(actions, call.action) or is_flagged(call, flags)
  }
}

// Returns the flags in the order of their lines.
pub fn find(steps: [Step], program: Program) -> List<Flag> {
  proved require fidelity.is_faithful(steps, program)

  // No run of the source, however long and with whatever readings, does an action that's neither
  // repeatable nor flagged.
  claim every start: World {
    every limit: Int {
      are_covered(
        after_program(program, start, limit).world.calls,
        start,
        program.board.actions,
        result,
      )
    }
  }

  // Every action in the compiled program that isn't declared repeatable is flagged at its line, and
  // nothing else is.
  claim every flag: Flag {
    result.has(flag)
      == (is_in_steps(flag, steps) and not is_repeatable(program.board.actions, flag.action))
  }

  actions = program.board.actions
  var flags = Set<Flag>()
  for index, step in steps {
    invariant every flag: Flag {
      flags.has(flag)
        == (is_in_steps(flag, steps[..index]) and not is_repeatable(actions, flag.action))
    }

    add_flags(edit flags, step.code, actions)
  }

  sorted = flags.keys().sorted_by(flag => flag.line)
  prove every start: World {
    every limit: Int {
      are_covered(after_program(program, start, limit).world.calls, start, actions, sorted)
    }
  } by {
    source_is_covered(steps, program, sorted, start, limit)
  }

  sorted
}

fn add_flags(edit flags: Set<Flag>, code: [Instruction], actions: [Action]) {
  claim every flag: Flag {
    flags.has(flag)
      == ((old flags).has(flag)
        or (is_in_code(flag, code) and not is_repeatable(actions, flag.action)))
  }

  for instruction in code {
    if flag_for(instruction, actions) is some(flag) { flags.add(flag) }
  }
}

spec fn has_all(flags: [Flag], steps: [Step], actions: [Action]) -> Bool {
  every flag: Flag {
    flags.has(flag) or is_repeatable(actions, flag.action) or not is_in_steps(flag, steps)
  }
}

proof fn steps_are_covered(
  steps: [Step],
  actions: [Action],
  flags: [Flag],
  start: World,
  count: Int,
) {
  require has_all(flags, steps, actions)
  decreases count
  claim are_covered(after(steps, first_state(start), count).world.calls, start, actions, flags)

  if count > 0 {
    steps_are_covered(steps, actions, flags, start, count - 1)
    if after(steps, first_state(start), count - 1).point is :running(step, at)
        and chain.instruction_at(steps, step, at) is some(instruction)
        and instruction.kind is :exit(:act(action, _), _) {
      prove is_in_steps(Flag { line: instruction.line, action }, steps)
    }
  }
}

proof fn source_is_covered(
  steps: [Step],
  program: Program,
  flags: [Flag],
  start: World,
  limit: Int,
) {
  spec actions = program.board.actions
  spec source = after_program(program, start, limit)

  require has_all(flags, steps, actions) and fidelity.reaches(steps, start, source)

  claim are_covered(source.world.calls, start, actions, flags)

  prove every ticks: Ticks {
    are_covered(after(steps, first_state(start), ticks.count).world.calls, start, actions, flags)
  } by {
    steps_are_covered(steps, actions, flags, start, ticks.count)
  }
}
