// The controller's memory, which survives a power cut, and the values of expressions in it.
import ./expressions { Expression, Fault, Place, Variable, Word, apply, short_circuit }

// One word of memory.
pub data Cell { variable: Variable, index: Int = 0 } where 0 <= index < variable.length

// A cell that was never written holds 0, so a large array takes no room until it's used.
pub type Memory { cells: Map<Cell, Word> }

pub fn Memory.new() -> Memory { Memory { cells: Map() } }

// Memory as proofs see it.
pub type Words = SpecMap<Cell, Word>

pub spec fn Memory.words(self) -> Words { SpecMap.of(@cells) }

pub spec fn word_at(words: Words, cell: Cell) -> Word { words.get(cell) else 0 }

pub spec fn hold_the_same(a: Words, b: Words) -> Bool {
  every cell: Cell { word_at(a, cell) == word_at(b, cell) }
}

pub fn Memory.get(self, cell: Cell) -> Word {
  claim result == word_at(@words(), cell)

  @cells.get(cell) else 0
}

pub fn Memory.set(edit self, cell: Cell, value: Word) {
  claim identical(@words(), (old self).words().with_entry(cell, value))

  @cells[cell] = value
}

pub fn Memory.nonzero_cells(self) -> List<Cell> {
  @cells.filter_map((cell, value) => if value != 0 { cell } else { none })
}

// Returns the variables that have a different value in any of their words.
pub fn Memory.variables_unlike(self, other: Memory) -> Set<Variable> {
  claim every cell: Cell {
    if word_at(@words(), cell) != word_at(other.words(), cell) { result.has(cell.variable) }
  }

  claim every variable in result {
    any cell: Cell {
      cell.variable == variable and word_at(@words(), cell) != word_at(other.words(), cell)
    }
  }

  var variables = Set<Variable>()
  cells = @cells.keys() + other.cells.keys()
  for at, cell in cells {
    invariant every each in cells[..at] {
      if word_at(@words(), each) != word_at(other.words(), each) { variables.has(each.variable) }
    }

    if @get(cell) != other.get(cell) { variables.add(cell.variable) }
  }

  variables
}

// This and the next two are none if there's a fault.
spec fn element_of(variable: Variable, index: Word?) -> Cell? {
  if index is some(n) and 0 <= n < variable.length { Cell { variable, index: n } } else { none }
}

pub spec fn cell_of(words: Words, place: Place) -> Cell? {
  element_of(place.variable, if place.index is some(index) { value_of(words, index) } else { 0 })
}

pub spec fn value_of(words: Words, expression: Expression) -> Word? {
  match expression {
    :number(value) => value
    :load(place) => {
      offset = if place.index is some(index) { value_of(words, index) } else { 0 }
      word_at(words, try element_of(place.variable, offset))
    }
    :binary(operator, left, right) => {
      first = try value_of(words, left)
      if short_circuit(operator, first) is some(answer) { return answer }
      second = try value_of(words, right)
      apply(operator, first, second) catch _ { none }
    }
  }
}

// This and the next two name the fault that comes first, where there is one.
pub spec fn fault_in(words: Words, expression: Expression) -> Fault {
  match expression {
    :number(_) => :overflow
    :load(place) => if place.index is some(index) and value_of(words, index) is none {
      fault_in(words, index)
    } else {
      :bad_index
    }
    :binary(operator, left, right) => {
      if value_of(words, left) is none { return fault_in(words, left) }
      second = value_of(words, right) else return fault_in(words, right)
      if second == 0 and operator is :divide | :remainder { :zero_divisor } else { :overflow }
    }
  }
}

pub spec fn place_fault(words: Words, place: Place) -> Fault { fault_in(words, :load(place)) }

pub spec fn arguments_fault(words: Words, arguments: [Expression]) -> Fault {
  first = arguments.first() else return :overflow
  if value_of(words, first) is none {
    fault_in(words, first)
  } else {
    arguments_fault(words, arguments[1..])
  }
}

pub spec fn values_of(words: Words, arguments: [Expression]) -> [Word] {
  arguments.map(argument => value_of(words, argument) else 0)
}

pub fn Memory.locate(self, place: Place) -> Cell fails Fault {
  claim if succeeds { cell_of(@words(), place) == result } else { cell_of(@words(), place) is none }
  claim if fails fault { fault == place_fault(@words(), place) }

  variable = place.variable
  index = if place.index is some(expression) { @evaluate(expression) } else { 0 }
  if not 0 <= index < variable.length { fail Fault.bad_index }
  Cell { variable, index }
}

pub fn Memory.evaluate(self, expression: Expression) -> Word fails Fault {
  claim if succeeds {
    value_of(@words(), expression) == result
  } else {
    value_of(@words(), expression) is none
  }

  claim if fails fault { fault == fault_in(@words(), expression) }

  match expression {
    :number(value) => value
    :load(place) => @get(@locate(place))
    :binary(operator, left, right) => {
      first = @evaluate(left)
      short_circuit(operator, first) else apply(operator, first, @evaluate(right))
    }
  }
}

pub fn Memory.evaluate_all(self, arguments: [Expression]) -> List<Word> fails Fault {
  claim fails == any argument in arguments { value_of(@words(), argument) is none }
  claim if succeeds { result == values_of(@words(), arguments) }
  claim if fails fault { fault == arguments_fault(@words(), arguments) }

  var values = List<Word>()
  for argument in arguments { values.push(@evaluate(argument)) }

  values
}

fn element(index: Word) -> Expression {
  :load(Place { variable: Variable { id: 0, length: 3 }, index: :number(index) })
}

test "an array's elements are separate, and start at 0" {
  var memory = Memory.new()
  memory.set(Cell { variable: Variable { id: 0, length: 3 }, index: 2 }, 7)
  expect memory.evaluate(element(2)) == 7
  expect memory.evaluate(element(0)) == 0
  expect memory.evaluate(element(each(-1, 3))) fails :bad_index
}

test "&& and || skip their right side when the left settles the answer" {
  memory = Memory.new()
  expect memory.evaluate(:binary(:both, :number(0), element(9))) == 0
  expect memory.evaluate(:binary(:either, :number(4), element(9))) == 1
  expect memory.evaluate(:binary(:both, :number(1), element(9))) fails :bad_index
  expect memory.evaluate(:binary(:either, :number(0), element(9))) fails :bad_index
}
