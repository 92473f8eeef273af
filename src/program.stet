// A controller program as the engineer wrote it, with its names resolved.
import ./expressions { Expression, Place, Variable, Word }

// An amount of energy, in whatever unit the engineer chose.
pub type Energy = Int where 0 <= it <= 2_147_483_647

// What the processor spends energy on. Sensors and actions have costs of their own.
pub type Operation =
  | load
  | store
  | add
  | multiply
  | divide
  | compare
  | logic
  | branch
  | wake
  | save
  | restore
  | commit
  | gauge  // measuring the charge

// Only a program that waits for charge has to give the cost of `gauge`.
pub data Costs { by_operation: [Energy; 13], has_gauge: Bool }

pub fn Costs.of(self, operation: Operation) -> Energy { @by_operation[Int(operation)] }

pub data Sensor {
  name: Text,
  cost: Energy,
  is_unrepeatable: Bool = false,  // Reading it uses the value up, as with a pulse counter.
}

pub data Action { name: Text, parameters: List<Text>, cost: Energy, is_repeatable: Bool }

pub data Declared {
  name: Text,
  variable: Variable,
  is_array: Bool = false,
  is_stored: Bool = false,  // It's one of the totals that the program exists to keep.
  initial: Word = 0,
}

// Everything that a program declares. An id is a position in one of these lists.
pub data Board {
  budget: Energy,
  headroom: Energy,    // what each `wait` asks for beyond its block's needs
  has_headroom: Bool,  // It was given, even if as 0.
  costs: Costs,
  sensors: List<Sensor>,
  actions: List<Action>,
  variables: List<Declared>,
}

pub data Statement { line: Int, kind: StatementKind }

pub type StatementKind =
  | assign(Place, Expression)
  | sense(Place, sensor: Size)
  | act(action: Size, List<Expression>)
  | branch(Expression, List<Statement>, otherwise: List<Statement>)
  | repeat(Expression, List<Statement>)
  | leave_loop
  | together(List<Statement>)  // It has no loop or `break`, even through a call.
  | call(procedure: Size)      // Its parameters have already been assigned.

pub data Program { board: Board, procedures: List<List<Statement>>, body: List<Statement> }
