// The controller's values, variables and expressions.

// The controller works in 32-bit words.
pub type Word = i32

pub type Length = Int where 1 <= it <= 2_147_483_647

// A plain variable is an array of one word, as far as memory goes.
pub data Variable { id: Size, length: Length = 1 }

// What a program reads or writes. The index is none for a plain variable.
pub data Place { variable: Variable, index: Expression? = none }

pub type Expression = number(Word) | load(Place) | binary(Operator, Expression, Expression)

// An operator with a higher level binds more tightly. A symbol comes before any that it starts
// with, since the parser takes the first that matches.
pub table Operator | symbol: Str | level: Int {
  either           | "||"        | 1
  both             | "&&"        | 2
  equal            | "=="        | 3
  not_equal        | "!="        | 3
  at_most          | "<="        | 4
  at_least         | ">="        | 4
  less             | "<"         | 4
  greater          | ">"         | 4
  add              | "+"         | 5
  subtract         | "-"         | 5
  multiply         | "*"         | 6
  divide           | "/"         | 6
  remainder        | "%"         | 6
}

// A mistake that only shows when the program runs.
pub table Fault | message: Str {
  overflow      | "the result doesn't fit in 32 bits"
  zero_divisor  | "division by zero"
  bad_index     | "the index is outside the array"
}

// Returns the answer if the left operand settles it, in which case the right one isn't evaluated.
pub table short_circuit(operator: Operator, left: Word) -> Word? {
  :both   | 0 => 0
  :either | 0 => none
  :either | _ => 1
  _       | _ => none
}

// A short cut is taken just where C takes one, so `n != 0 && total / n > 5` has no fault.
claim every operator: Operator {
  every left: Word {
    (short_circuit(operator, left) is not none)
      == ((operator is :both and left == 0) or (operator is :either and left != 0))
  }
}

spec fn in_c(operator: Operator, a: Int, b: Int) -> Int {
  quotient = if b == 0 { 0 } else { a.sign() * b.sign() * a.abs().floor_div(b.abs()) }
  is_true = match operator {
    :add => return a + b
    :subtract => return a - b
    :multiply => return a * b
    :divide => return quotient
    :remainder => return a - quotient * b
    :either => not (a == 0 and b == 0)
    :both => not (a == 0 or b == 0)
    :equal => a == b
    :not_equal => not a == b
    :less => a < b
    :greater => b < a
    :at_most => not b < a
    :at_least => not a < b
  }

  if is_true { 1 } else { 0 }
}

pub fn apply(operator: Operator, left: Word, right: Word) -> Word {
  claim never panics

  // Every claim about a run takes this function as the meaning of an operator, so it's held to C's
  // rules here. A result is exact, and is refused only if there's none that fits.
  claim if operator is :divide | :remainder and right == 0 {
    fails :zero_divisor
  } else if -2_147_483_648 <= in_c(operator, left, right) <= 2_147_483_647 {
    succeeds and result == in_c(operator, left, right)
  } else {
    fails :overflow
  }

  // A short cut gives the answer that any right operand would.
  claim if short_circuit(operator, left) is some(answer) { succeeds and result == answer }

  if right == 0 and operator is :divide | :remainder { fail Fault.zero_divisor }

  exact: Int = match operator {
    :either => truth(left != 0 or right != 0)
    :both => truth(left != 0 and right != 0)
    :equal => truth(left == right)
    :not_equal => truth(left != right)
    :at_most => truth(left <= right)
    :at_least => truth(left >= right)
    :less => truth(left < right)
    :greater => truth(left > right)
    :add => Int(left) + right
    :subtract => Int(left) - right
    :multiply => Int(left) * right
    :divide => Int(left) / right
    :remainder => Int(left) % right
  }

  i32.of(exact) else fail Fault.overflow
}

fn truth(holds: Bool) -> Int {
  if holds { 1 } else { 0 }
}

test "division rounds toward zero, as in C" {
  expect apply(:divide, -7, 2) == -3
  expect apply(:remainder, -7, 2) == -1
  expect apply(each(:divide, :remainder), 1, 0) fails :zero_divisor
}

test "nothing wraps around" {
  expect apply(:add, 2_147_483_646, 1) == 2_147_483_647
  expect apply(:add, 2_147_483_647, 1) fails :overflow
  expect apply(:subtract, -2_147_483_648, 1) fails :overflow
  expect apply(:multiply, 65_536, 32_768) fails :overflow
  expect apply(:divide, -2_147_483_648, -1) fails :overflow
}

fn truth_table(operator: Operator) -> List<Word> {
  [apply(operator, 0, 0), apply(operator, 0, 5), apply(operator, 5, 0), apply(operator, 5, 5)]
}

test "comparisons and logic give 0 or 1" {
  expect truth_table(:either) == [0, 1, 1, 1]
  expect truth_table(:both) == [0, 0, 0, 1]
  expect truth_table(:equal) == [1, 0, 0, 1]
  expect truth_table(:not_equal) == [0, 1, 1, 0]
  expect truth_table(:at_most) == [1, 1, 0, 1]
  expect truth_table(:at_least) == [1, 0, 1, 1]
  expect truth_table(:less) == [0, 1, 0, 0]
  expect truth_table(:greater) == [0, 0, 1, 0]
}
