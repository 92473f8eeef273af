// Finds the outside actions that a power cut could repeat to ill effect.
import ./program { Action }
import ./steps { Instruction, Step }

pub data Flag { line: Int, action: Size }

pub fn flag_for(instruction: Instruction, actions: [Action]) -> Flag? {
  :exit(:act(action, _), _) = instruction.kind else return none
  if actions[action].is_repeatable { none } else { Flag { line: instruction.line, action } }
}

pub spec fn is_repeatable(actions: [Action], action: Size) -> Bool {
  actions.get(action) is some(declared) and declared.is_repeatable
}

spec fn is_in_code(flag: Flag, code: [Instruction]) -> Bool {
  any instruction in code {
    instruction.line == flag.line
      and instruction.kind is :exit(:act(action, _), _)
      and action == flag.action
  }
}

// True if one of the steps has the flag's action, from the flag's line of the source.
pub spec fn is_in_steps(flag: Flag, steps: [Step]) -> Bool {
  any step in steps { is_in_code(flag, step.code) }
}

// Returns the flags in the order of their lines.
pub fn find(steps: [Step], actions: [Action]) -> List<Flag> {
  // Every action in the compiled program that isn't declared repeatable is flagged at its line, and
  // nothing else is.
  claim every flag: Flag {
    result.has(flag) == (is_in_steps(flag, steps) and not is_repeatable(actions, flag.action))
  }

  var flags = Set<Flag>()
  for index, step in steps {
    invariant every flag: Flag {
      flags.has(flag)
        == (is_in_steps(flag, steps[..index]) and not is_repeatable(actions, flag.action))
    }

    add_flags(edit flags, step.code, actions)
  }

  flags.keys().sorted_by(flag => flag.line)
}

fn add_flags(edit flags: Set<Flag>, code: [Instruction], actions: [Action]) {
  claim every flag: Flag {
    flags.has(flag)
      == ((old flags).has(flag)
        or (is_in_code(flag, code) and not is_repeatable(actions, flag.action)))
  }

  for at, instruction in code {
    invariant every flag: Flag {
      flags.has(flag)
        == ((old flags).has(flag)
          or (is_in_code(flag, code[..at]) and not is_repeatable(actions, flag.action)))
    }

    if flag_for(instruction, actions) is some(flag) { flags.add(flag) }
  }
}
