// What instructions and steps cost.
import ./expressions { Expression, Operator, Place }
import ./program { Board, Costs, Operation }
import ./steps { Instruction, Kind }

table operation_for(operator: Operator) -> Operation {
  :either or :both      => :logic
  :equal or :not_equal or :at_most or :at_least or :less or :greater => :compare
  :add or :subtract     => :add
  :multiply             => :multiply
  :divide or :remainder => :divide
}

// Both sides of && and || are counted, though the second may be skipped.
fn of_expression(expression: Expression, costs: Costs) -> Size {
  match expression {
    :number(_) => 0
    :load(place) => of_index(place, costs) + costs.of(:load)
    :binary(operator, left, right) =>
      of_expression(left, costs) + of_expression(right, costs) + costs.of(operation_for(operator))
  }
}

fn of_index(place: Place, costs: Costs) -> Size {
  if place.index is some(index) { of_expression(index, costs) } else { 0 }
}

pub fn of_statement(kind: Kind, board: Board) -> Size {
  costs = board.costs
  match kind {
    :assign(place, value) => of_index(place, costs) + of_expression(value, costs) + costs.of(:store)
    :branch(condition, _) => of_expression(condition, costs) + costs.of(:branch)
    :exit(:sense(place, sensor), _) =>
      of_index(place, costs) + board.sensors[sensor].cost + costs.of(:store)
    :exit(:act(action, arguments), _) =>
      arguments.sum(argument => of_expression(argument, costs)) + board.actions[action].cost
    :otherwise(_) | :end_branch | :exit(:nothing, _) => 0
  }
}

// A path pays for restoring whatever it saves, since the attempt before it took the same path and
// may have been cut off.
pub fn with_saving(instruction: Instruction, costs: Costs) -> Int {
  instruction.energy + if instruction.saves { costs.of(:save) + costs.of(:restore) } else { 0 }
}

// Returns the energy for the costliest path through a step, from waking up to committing.
pub fn worst_case(code: [Instruction], costs: Costs) -> Int {
  var from = List.filled(code.size + 1, 0)
  for at in reverse 0..code.size {
    rest = match code[at].kind {
      :assign(_, _) | :end_branch => from[at + 1]
      :branch(_, skip) => max(from[at + 1], from[at + 1 + skip])
      :otherwise(skip) => from[at + 1 + skip]
      :exit(_, _) => costs.of(:commit)
    }

    from[at] = with_saving(code[at], costs) + rest
  }

  costs.of(:wake) + from[0]
}
