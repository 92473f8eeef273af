// What instructions and steps cost.
import ./expressions { Expression, Operator, Place }
import ./program { Board, Costs, Operation }
import ./steps { Instruction, Kind, Needs, Role, Step, have_same_roles, is_unsaved_copy }

// How much of a path to count. The default is for a step by itself.
pub data Span {
  has_restoring: Bool = true,
  steps: [Step] = [],  // The path goes on into any of these that's a later step of a block.
}

table operation_for(operator: Operator) -> Operation {
  :either or :both      => :logic
  :equal or :not_equal or :at_most or :at_least or :less or :greater => :compare
  :add or :subtract     => :add
  :multiply             => :multiply
  :divide or :remainder => :divide
}

// Both sides of && and || are counted, though the second may be skipped.
fn of_expression(expression: Expression, costs: Costs) -> Size {
  claim result == expression_price(expression, costs)

  match expression {
    :number(_) => 0
    :load(place) => of_index(place, costs) + costs.of(:load)
    :binary(operator, left, right) =>
      of_expression(left, costs) + of_expression(right, costs) + costs.of(operation_for(operator))
  }
}

fn of_index(place: Place, costs: Costs) -> Size {
  if place.index is some(index) { of_expression(index, costs) } else { 0 }
}

pub fn of_statement(kind: Kind, board: Board) -> Size {
  claim result == price(kind, board)

  costs = board.costs
  match kind {
    :assign(place, value) => of_index(place, costs) + of_expression(value, costs) + costs.of(:store)
    :branch(condition, _) => of_expression(condition, costs) + costs.of(:branch)
    :exit(:sense(place, sensor), _) =>
      of_index(place, costs) + board.sensors[sensor].cost + costs.of(:store)
    :exit(:act(action, arguments), _) =>
      arguments.sum(argument => of_expression(argument, costs)) + board.actions[action].cost
    :otherwise(_) | :end_branch | :exit(:nothing, _) => 0
  }
}

// A path pays for restoring whatever it saves, since the attempt before it took the same path and
// may have been cut off.
fn for_saving(instruction: Instruction, costs: Costs, span: Span = Span {}) -> Int {
  if not instruction.saves { return 0 }
  costs.of(:save) + if span.has_restoring { costs.of(:restore) } else { 0 }
}

// What's spent before a step's code, apart from restoring.
pub fn for_starting(role: Role, costs: Costs) -> Int {
  costs.of(:wake) + if role is :first(_, _) { costs.of(:gauge) } else { 0 }
}

// The number in a block's `wait`.
pub fn to_wait_for(needs: Needs, board: Board) -> Int { needs.steady + board.headroom }

// What the rest of a block needs after a commit.
fn for_rest_of_block(next: Size?, span: Span) -> Int {
  step = next else return 0
  some(:later(needs)) = span.steps.get(step)?.role else return 0
  if span.has_restoring { needs.with_restoring } else { needs.steady }
}

pub fn with_saving(instruction: Instruction, costs: Costs) -> Int {
  instruction.energy + for_saving(instruction, costs)
}

// What README.md says a statement costs. This is the standard for the functions above, so it calls
// none of them.
pub spec fn price(kind: Kind, board: Board) -> Int {
  claim result >= 0

  costs = board.costs
  match kind {
    :assign(place, value) => store_price(place, costs) + expression_price(value, costs)
    :branch(condition, _) => costs.of(:branch) + expression_price(condition, costs)
    :exit(:sense(place, sensor), _) =>
      store_price(place, costs) + (board.sensors.get(sensor)?.cost else 0)
    :exit(:act(action, arguments), _) => arguments.sum(
      argument => expression_price(argument, costs)
    ) + (board.actions.get(action)?.cost else 0)
    :otherwise(_) | :end_branch | :exit(:nothing, _) => 0
  }
}

spec fn store_price(place: Place, costs: Costs) -> Int {
  costs.of(:store) + if place.index is some(index) { expression_price(index, costs) } else { 0 }
}

spec fn expression_price(expression: Expression, costs: Costs) -> Int {
  claim result >= 0

  match expression {
    :number(_) => 0
    :load(place) => costs.of(:load)
      + if place.index is some(index) { expression_price(index, costs) } else { 0 }
    :binary(operator, left, right) => {
      own = match operator {
        :add | :subtract => costs.of(:add)
        :multiply => costs.of(:multiply)
        :divide | :remainder => costs.of(:divide)
        :equal | :not_equal | :less | :at_most | :greater | :at_least => costs.of(:compare)
        :both | :either => costs.of(:logic)
      }

      own + expression_price(left, costs) + expression_price(right, costs)
    }
  }
}

pub spec fn starting_price(role: Role, costs: Costs) -> Int {
  match role {
    :first(_, _) => costs.of(:wake) + costs.of(:gauge)
    :alone | :later(_) => costs.of(:wake)
  }
}

pub spec fn restoring_price(span: Span, costs: Costs) -> Int {
  if span.has_restoring { costs.of(:restore) } else { 0 }
}

pub spec fn price_beyond(next: Size?, span: Span) -> Int {
  if next is some(index) and span.steps.get(index) is some(step) and step.role is :later(needs) {
    if span.has_restoring { needs.with_restoring } else { needs.steady }
  } else {
    0
  }
}

// The most that any path from `at` costs, up to and including the span's last commit. It's none if
// some path runs off the end of the step, and so never commits.
pub spec fn costliest_path(code: [Instruction], at: Int, board: Board, span: Span) -> Int? {
  decreases code.size - at

  instruction = try code.get(at)
  costs = board.costs
  saving = if instruction.saves { costs.of(:save) + restoring_price(span, costs) } else { 0 }
  rest = match instruction.kind {
    :assign(_, _) | :end_branch => try costliest_path(code, at + 1, board, span)
    :branch(_, skip) => max(
      try costliest_path(code, at + 1, board, span),
      try costliest_path(code, at + 1 + skip, board, span),
    )
    :otherwise(skip) => try costliest_path(code, at + 1 + skip, board, span)
    :exit(_, next) => costs.of(:commit) + price_beyond(next, span)
  }

  price(instruction.kind, board) + saving + rest
}

// True if each instruction carries its true price, and every path commits within one charge.
pub spec fn fits_one_charge(step: Step, board: Board) -> Bool {
  (every instruction in step.code { instruction.energy == price(instruction.kind, board) })
    and costliest_path(step.code, 0, board, Span {}) is some(energy)
    and starting_price(step.role, board.costs) + energy <= board.budget
}

pub fn is_within_budget(step: Step, board: Board) -> Bool {
  claim result == fits_one_charge(step, board)

  step.code.all(instruction => instruction.energy == of_statement(instruction.kind, board))
    and worst_case(step, board) is some(energy)
    and energy <= board.budget
}

// Returns the energy for the costliest path through a step, from waking up to committing, or none
// if some path never commits.
pub fn worst_case(step: Step, board: Board) -> Int? {
  claim if costliest_path(step.code, 0, board, Span {}) is some(energy) {
    result is some(total) and total == starting_price(step.role, board.costs) + energy
  } else {
    result is none
  }

  for_starting(step.role, board.costs) + try worst_path(step.code, board, Span {})
}

// Returns what a block needs from one step's code on, given what its later steps need.
pub fn needs_in_block(code: [Instruction], steps: [Step], board: Board) -> Needs? {
  Needs {
    steady: try worst_path(code, board, Span { has_restoring: false, steps }),
    with_restoring: try worst_path(code, board, Span { steps }),
  }
}

fn worst_path(code: [Instruction], board: Board, span: Span) -> Int? {
  claim result == costliest_path(code, 0, board, span)

  var from = List<Int?>.filled(code.size + 1, none)
  for at in reverse 0..code.size {
    invariant every later in at..=code.size {
      from[later] == costliest_path(code, later, board, span)
    }

    rest: Int? = match code[at].kind {
      :assign(_, _) | :end_branch => from[at + 1]
      :branch(_, skip) => costlier(from[at + 1], from.get(at + 1 + skip) else none)
      :otherwise(skip) => from.get(at + 1 + skip) else none
      :exit(_, next) => board.costs.of(:commit) + for_rest_of_block(next, span)
    }

    if rest is some(energy) {
      from[at] =
        of_statement(code[at].kind, board) + for_saving(code[at], board.costs, span) + energy
    }
  }

  from[0]
}

fn costlier(a: Int?, b: Int?) -> Int? { max(try a, try b) }

pub proof fn no_dearer_without_saves(
  code: [Instruction],
  bare: [Instruction],
  at: Int,
  board: Board,
  span: Span,
  bare_span: Span,
) {
  require is_unsaved_copy(bare, code)
  require bare_span.has_restoring == span.has_restoring
    and have_same_roles(bare_span.steps, span.steps)
  decreases code.size - at

  claim if costliest_path(code, at, board, span) is some(before) {
    costliest_path(bare, at, board, bare_span) is some(after) and after <= before
  }

  if code.get(at) is some(instruction) {
    no_dearer_without_saves(code, bare, at + 1, board, span, bare_span)
    if instruction.kind is :branch(_, skip) | :otherwise(skip) {
      no_dearer_without_saves(code, bare, at + 1 + skip, board, span, bare_span)
    }
  }
}
