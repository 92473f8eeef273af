part of parser

// Every expression is read from here, so none is charged for the operators of the one before.
fn Parser.expression(edit self) -> Expression {
  @operator_count = 0
  @operands_above(0)
}

// Reads an expression whose value is known now.
fn Parser.constant(edit self) -> Word {
  start = @token_start()
  expression = @expression()
  if not is_constant(expression) { fail @input.error_at(start, "expected a constant") }
  Memory.new().evaluate(expression) catch fault { fail @input.error_at(start, fault.message) }
}

fn is_constant(expression: Expression) -> Bool {
  match expression {
    :number(_) => true
    :load(_) => false
    :binary(_, left, right) => is_constant(left) and is_constant(right)
  }
}

// Reads operands for as long as they're joined by operators above this level.
fn Parser.operands_above(edit self, level: Int) -> Expression {
  var left = @operand()
  while @next_operator() is some(operator) and operator.level > level {
    @refuse_decrement()
    @input.expect_token(operator.symbol)
    @operator_count += 1
    if @operator_count > limits.max_operators {
      fail @input.error("an expression can have at most {limits.max_operators} operators")
    }

    left = :binary(operator, left, @operands_above(operator.level))
  }

  left
}

fn Parser.next_operator(edit self) -> Operator? {
  _ = @input.skip_to_token()
  Operator.all.first_where(operator => @input.rest.starts_with(operator.symbol))
}

// In C, `--` changes a variable, so it mustn't pass for two minus signs.
fn Parser.refuse_decrement(self) {
  if @input.rest.starts_with("--") {
    fail @input.error(
      "there's no `--`: write `x -= 1` as a statement, or put a space between the signs"
    )
  }
}

fn Parser.operand(edit self) -> Expression {
  @size += 1
  if @input.skip_to_token() == '(' { @parenthesized() } else { @bare_operand() }
}

fn Parser.parenthesized(edit self) -> Expression {
  max_depth limits.max_parentheses

  @input.expect_token("(")
  inner = @operands_above(0)
  @input.expect_token(")")
  inner
}

fn Parser.bare_operand(edit self) -> Expression {
  max_depth limits.max_signs_and_indexes + 1  // The value inside them is an operand too.

  start = @token_start()
  @refuse_decrement()
  if @input.rest.trim_prefix("-").get(0) is some('0'..='9') { return :number(@number()) }
  if @input.eat("-") { return :binary(:subtract, :number(0), @operand()) }
  if @input.eat("!") { return :binary(:equal, @operand(), :number(0)) }
  if @eat_keyword("true") { return :number(1) }
  if @eat_keyword("false") { return :number(0) }
  if @eat_keyword("read") { fail @input.error_at(start, reading_stands_alone) }
  if not (@input.peek_byte() is some(byte) and word_bytes.has(byte)) {
    fail @input.error("expected a value")
  }

  (name, meaning) = @known_name()
  match meaning {
    :constant(value) => :number(value)
    :variable(id) => :load(@place(id, start, is_target: false))
    :sensor(_) | :action(_) | :procedure(_, _, _, _) =>
      fail @input.error_at(start, "`{name}` isn't a variable")
  }
}

fn Parser.number(edit self) -> Word {
  start = @input.offset()
  _ = @input.eat("-")
  written: Text = @input.eat_while(word_bytes)
  is_decimal = written.bytes.all(byte => digits.has(byte))
  has_fraction = @input.rest.starts_with(".") and not @input.rest.starts_with("..")
  if has_fraction or not is_decimal {
    fail @input.error_at(start, "expected a whole number in decimal")
  }

  if written.size > 1 and written.starts_with("0") {
    fail @input.error_at(start, "a number can't start with 0, since C would read it as octal")
  }

  if @input.text_since(start).to_int() is some(number) and i32.of(number) is some(word) {
    return word
  }

  fail @input.error_at(start, "this number doesn't fit in 32 bits")
}

// Reads what follows the name of a variable, which began at `start`. The index of an assignment's
// target is an expression of its own, and any other is part of the one around it.
fn Parser.place(edit self, id: Size, start: Size, is_target: Bool) -> Place {
  declared = copy @variables[id]
  if @input.eat_token("[") != declared.is_array {
    problem = if declared.is_array { "is an array, and needs an index" } else { "isn't an array" }
    fail @input.error_at(start, "`{declared.name}` {problem}")
  }

  if not declared.is_array { return Place { variable: declared.variable } }
  index = if is_target { @expression() } else { @operands_above(0) }
  @input.expect_token("]")
  Place { variable: declared.variable, index }
}
