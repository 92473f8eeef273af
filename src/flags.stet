// Finds the outside actions that a power cut could repeat to ill effect.
import ./program { Action }
import ./steps { Instruction, Step }

pub data Flag { line: Int, action: Size }

pub fn flag_for(instruction: Instruction, actions: [Action]) -> Flag? {
  :exit(:act(action, _), _) = instruction.kind else return none
  if actions[action].is_repeatable { none } else { Flag { line: instruction.line, action } }
}

spec fn is_repeatable(actions: [Action], action: Size) -> Bool {
  actions.get(action) is some(declared) and declared.is_repeatable
}

// Returns the flags in the order of their lines.
pub fn find(steps: [Step], actions: [Action]) -> List<Flag> {
  // Every action in the compiled program that isn't declared repeatable is flagged at its line.
  claim every step in steps {
    every instruction in step.code {
      if instruction.kind is :exit(:act(action, _), _) and not is_repeatable(actions, action) {
        result.has(Flag { line: instruction.line, action })
      }
    }
  }

  claim every flag in result { not is_repeatable(actions, flag.action) }

  var flags = Set<Flag>()
  for step in steps {
    for instruction in step.code {
      if flag_for(instruction, actions) is some(flag) { flags.add(flag) }
    }
  }

  flags.keys().sorted_by(flag => flag.line)
}
