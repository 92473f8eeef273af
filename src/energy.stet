// What instructions and steps cost.
import ./expressions { Expression, Operator, Place }
import ./program { Board, Costs, Operation }
import ./steps { Instruction, Kind }

table operation_for(operator: Operator) -> Operation {
  :either or :both      => :logic
  :equal or :not_equal or :at_most or :at_least or :less or :greater => :compare
  :add or :subtract     => :add
  :multiply             => :multiply
  :divide or :remainder => :divide
}

// Both sides of && and || are counted, though the second may be skipped.
fn of_expression(expression: Expression, costs: Costs) -> Size {
  match expression {
    :number(_) => 0
    :load(place) => of_index(place, costs) + costs.of(:load)
    :binary(operator, left, right) =>
      of_expression(left, costs) + of_expression(right, costs) + costs.of(operation_for(operator))
  }
}

fn of_index(place: Place, costs: Costs) -> Size {
  if place.index is some(index) { of_expression(index, costs) } else { 0 }
}

pub fn of_statement(kind: Kind, board: Board) -> Size {
  costs = board.costs
  match kind {
    :assign(place, value) => of_index(place, costs) + of_expression(value, costs) + costs.of(:store)
    :branch(condition, _) => of_expression(condition, costs) + costs.of(:branch)
    :exit(:sense(place, sensor), _) =>
      of_index(place, costs) + board.sensors[sensor].cost + costs.of(:store)
    :exit(:act(action, arguments), _) =>
      arguments.sum(argument => of_expression(argument, costs)) + board.actions[action].cost
    :otherwise(_) | :end_branch | :exit(:nothing, _) => 0
  }
}

// A path pays for restoring whatever it saves, since the attempt before it took the same path and
// may have been cut off.
pub fn with_saving(instruction: Instruction, costs: Costs) -> Int {
  instruction.energy + if instruction.saves { costs.of(:save) + costs.of(:restore) } else { 0 }
}

// The energy for the rest of one path. `jumps` has the positions of the branches that are false.
spec fn path_energy(code: [Instruction], at: Int, jumps: [Int], costs: Costs) -> Int {
  decreases code.size - at

  instruction = code.get(at) else return 0
  saving = if instruction.saves { costs.of(:save) + costs.of(:restore) } else { 0 }
  rest = match instruction.kind {
    :assign(_, _) | :end_branch => path_energy(code, at + 1, jumps, costs)
    :branch(_, skip) =>
      path_energy(code, if jumps.has(at) { at + 1 + skip } else { at + 1 }, jumps, costs)
    :otherwise(skip) => path_energy(code, at + 1 + skip, jumps, costs)
    :exit(_, _) => costs.of(:commit)
  }

  instruction.energy + saving + rest
}

pub spec fn no_path_exceeds(code: [Instruction], costs: Costs, limit: Int) -> Bool {
  every jumps: List<Int> {
    costs.of(:wake) + path_energy(code, 0, jumps, costs) <= limit
  }
}

// Returns the energy for the costliest path through a step, from waking up to committing.
pub fn worst_case(code: [Instruction], costs: Costs) -> Int {
  claim no_path_exceeds(code, costs, result)

  var from = List.filled(code.size + 1, 0)
  for at in reverse 0..code.size {
    invariant every later in at..=code.size {
      every jumps: List<Int> { path_energy(code, later, jumps, costs) <= from[later] }
    }

    rest = match code[at].kind {
      :assign(_, _) | :end_branch => from[at + 1]
      :branch(_, skip) => max(from[at + 1], from[at + 1 + skip])
      :otherwise(skip) => from[at + 1 + skip]
      :exit(_, _) => costs.of(:commit)
    }

    from[at] = with_saving(code[at], costs) + rest
  }

  costs.of(:wake) + from[0]
}
