// Prints the compiled program.
import ./energy
import ./expressions { Expression, Place, Variable }
import ./flags
import ./program { Board, Operation }
import ./steps { Instruction, Outside, Role, Step }

// Turns ids back into names.
pub type Names { pub board: read Board, variables: List<Text> }

// Variables in different blocks may share a name, so the later ones become `i.2` and so on. A
// stored variable always keeps its own.
pub fn Names.new(board: Board) -> Names {
  var uses_of = Map<Text, Int>(), variables = List<Text>()
  for declared in board.variables {
    if declared.is_stored { uses_of[declared.name] = 1 }
  }

  for declared in board.variables {
    edit count = uses_of.get_or_insert(declared.name, 0)
    if not declared.is_stored { count += 1 }
    variables.push(
      if declared.is_stored or count == 1 { declared.name } else { "{declared.name}.{count}" }
    )
  }

  Names { board, variables }
}

pub fn Names.variable(self, variable: Variable) -> Str { @variables[variable.id] }

fn Names.place(self, place: Place) -> Text {
  name = @variable(place.variable)
  if place.index is some(index) { "{name}[{@expression(index)}]" } else { name }
}

// Adds parentheses if the expression's operator is below `level`.
fn Names.expression(self, expression: Expression, level: Int = 0) -> Text {
  match expression {
    :number(value) => "{value}"
    :load(place) => @place(place)
    :binary(operator, left, right) => {
      text = "{@expression(left, operator.level)} {operator.symbol} {@expression(right, operator.level + 1)}"
      if operator.level < level { "({text})" } else { text }
    }
  }
}

fn Names.outside(self, outside: Outside) -> Text? {
  match outside {
    :nothing => none
    :sense(place, sensor) => "{@place(place)} = read({@board.sensors[sensor].name})"
    :act(action, arguments) =>
      "{@board.actions[action].name}({arguments.map(each => @expression(each)).join(", ")})"
  }
}

// Steps are numbered from 1 for people.
pub fn exit_text(next: Size?) -> Text {
  if next is some(step) { "next {step + 1}" } else { "halt" }
}

pub fn wait_text(role: Role, board: Board) -> Text? {
  :first(line, needs) = role else return none
  "wait {energy.to_wait_for(needs, board)}  // line {line}"
}

pub fn render(board: Board, steps: [Step]) -> Text {
  names = Names.new(board)
  var text = declarations(board, names)
  for index, step in steps {
    needs = energy.worst_case(step, board) else panic("every path through a step commits")
    text.add("\nstep {index + 1} \{  // needs at most {needs}\n")
    var writer = Writer { names }
    writer.restore(step.code)
    if wait_text(step.role, board) is some(wait) { writer.line(wait) }
    for instruction in step.code { writer.instruction(instruction) }
    text.add("{writer.text}}\n")
  }

  text
}

fn declarations(board: Board, names: Names) -> Text {
  var text = "budget {board.budget}\n"
  if board.has_headroom { text.add("headroom {board.headroom}\n") }
  given = Operation.all.filter(operation => operation != :gauge or board.costs.has_gauge)
  for group in given.chunks(8) {
    costs = group.map(operation => "{operation.name} {board.costs.of(operation)}")
    text.add("cost {costs.join(", ")}\n")
  }

  for sensor in board.sensors {
    text.add("sensor {sensor.name} cost {sensor.cost}")
    text.add(if sensor.is_unrepeatable { " unrepeatable\n" } else { "\n" })
  }

  for action in board.actions {
    text.add("action {action.name}({action.parameters.join(", ")}) cost {action.cost}")
    text.add(if action.is_repeatable { " repeatable\n" } else { "\n" })
  }

  for declared in board.variables {
    name = names.variable(declared.variable)
    if declared.is_array {
      text.add("stored {name}[{declared.variable.length}]\n")
    } else {
      text.add("{if declared.is_stored { "stored" } else { "var" }} {name} = {declared.initial}\n")
    }
  }

  text
}

// Writes the body of one step.
type Writer { names: read Names, text: Text = "", depth: Size = 1 }

fn Writer.line(edit self, line: Str) { @text.add("{"  ".repeat(@depth)}{line}\n") }

fn Writer.restore(edit self, code: [Instruction]) {
  var saved = Set<Text>()
  for instruction in code {
    if instruction.saved_place() is some(place) { saved.add(@names.variable(place.variable)) }
  }

  if not saved.is_empty() { @line("restore {saved.keys().join(", ")}") }
}

fn Writer.instruction(edit self, instruction: Instruction) {
  if instruction.saved_place() is some(place) { @line("save {@names.place(place)}") }
  source = "  // line {instruction.line}"
  match instruction.kind {
    :assign(place, value) => @line("{@names.place(place)} = {@names.expression(value)}{source}")
    :branch(condition, _) => {
      @line("if {@names.expression(condition)} \{{source}")
      @depth += 1
    }
    :otherwise(_) => {
      @depth -= 1
      @line("} else \{")
      @depth += 1
    }
    :end_branch => {
      @depth -= 1
      @line("}")
    }
    :exit(outside, next) => {
      is_flagged = flags.flag_for(instruction, @names.board) is not none
      warning = if is_flagged { ", NOT SAFE TO REPEAT" } else { "" }
      if @names.outside(outside) is some(statement) { @line("{statement}{source}{warning}") }
      @line(exit_text(next))
    }
  }
}
