// Words each thing that happens in a replay, so that the engineer can choose moments to cut at.
import ./listing { Names, exit_text, wait_text }
import ./memory { Cell }
import ./steps { Step }
import ./supply { Effect, Entry, Event }

pub fn describe(entry: Entry, steps: [Step], names: Names) -> Text {
  what = match entry.happening {
    :power_cut(_) => return "        POWER CUT"
    :sleep => return "        SLEEP"
    :wake => "wake"
    :operation(event) => describe_event(event, steps[entry.step], names)
  }

  "{"{entry.moment}".pad_start(6)}  step {entry.step + 1}: {what}"
}

fn describe_event(event: Event, step: Step, names: Names) -> Text {
  code = step.code
  match event {
    :restore(cell, value) => "restore {cell_name(cell, names)} to {value}"
    :wait => wait_text(step.role, names.board) else panic("only a block's first step waits")
    :save(_, cell, value) => "save {cell_name(cell, names)}, which is {value}"
    :perform(at, effect) => "{describe_effect(effect, names)}  // line {code[at].line}"
    :commit(at) => {
      :exit(_, next) = code[at].kind else panic("only an exit commits")
      exit_text(next)
    }
  }
}

fn describe_effect(effect: Effect, names: Names) -> Text {
  match effect {
    :write(cell, value) => "{cell_name(cell, names)} = {value}"
    :test(holds) => "if {holds}"
    :act(call) => {
      arguments = call.arguments.map(argument => "{argument}")
      "{names.board.actions[call.action].name}({arguments.join(", ")})"
    }
  }
}

fn cell_name(cell: Cell, names: Names) -> Text {
  name = names.variable(cell.variable)
  if names.board.variables[cell.variable.id].is_array { "{name}[{cell.index}]" } else { name }
}
