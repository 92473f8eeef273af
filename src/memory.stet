// The controller's memory, which survives a power cut, and the values of expressions in it.
import ./expressions { Expression, Fault, Place, Variable, Word, apply, short_circuit }

// One word of memory.
pub data Cell { variable: Variable, index: Int = 0 } where 0 <= index < variable.length

// A cell that was never written holds 0, so a large array takes no room until it's used.
pub type Memory { cells: Map<Cell, Word> }

pub fn Memory.new() -> Memory { Memory { cells: Map() } }

pub fn Memory.get(self, cell: Cell) -> Word { @cells.get(cell) else 0 }

pub fn Memory.set(edit self, cell: Cell, value: Word) { @cells[cell] = value }

pub fn Memory.nonzero_cells(self) -> List<Cell> {
  @cells.filter_map((cell, value) => if value != 0 { cell } else { none })
}

pub fn Memory.locate(self, place: Place) -> Cell fails Fault {
  variable = place.variable
  index = if place.index is some(expression) { @evaluate(expression) } else { 0 }
  if not 0 <= index < variable.length { fail Fault.bad_index }
  Cell { variable, index }
}

pub fn Memory.evaluate(self, expression: Expression) -> Word fails Fault {
  match expression {
    :number(value) => value
    :load(place) => @get(@locate(place))
    :binary(operator, left, right) => {
      first = @evaluate(left)
      short_circuit(operator, first) else apply(operator, first, @evaluate(right))
    }
  }
}

fn element(index: Word) -> Expression {
  :load(Place { variable: Variable { id: 0, length: 3 }, index: :number(index) })
}

test "an array's elements are separate, and start at 0" {
  var memory = Memory.new()
  memory.set(Cell { variable: Variable { id: 0, length: 3 }, index: 2 }, 7)
  expect memory.evaluate(element(2)) == 7
  expect memory.evaluate(element(0)) == 0
  expect memory.evaluate(element(each(-1, 3))) fails :bad_index
}

test "&& and || skip their right side when the left settles the answer" {
  memory = Memory.new()
  expect memory.evaluate(:binary(:both, :number(0), element(9))) == 0
  expect memory.evaluate(:binary(:either, :number(4), element(9))) == 1
  expect memory.evaluate(:binary(:both, :number(1), element(9))) fails :bad_index
  expect memory.evaluate(:binary(:either, :number(0), element(9))) fails :bad_index
}
