part of parser

const reading_stands_alone = "a reading needs a statement of its own, as in `x = read(sensor)`"

// Reads one statement, and adds what it stands for to `body`.
fn Parser.statement(edit self, edit body: List<Statement>) {
  start = @token_start()
  if @input.eat(";") { return }

  @size += 1
  line = @lines.line_at(start)
  kind: StatementKind = if @eat_keyword("if") {
    @branch()
  } else if @eat_keyword("while") {
    @note_loop(start)
    condition = @expression()
    :repeat(condition, @loop_body())
  } else if @eat_keyword("for") {
    @note_loop(start)
    @counting_loop(line, edit body)
  } else if @eat_keyword("break") {
    if @is_together {
      fail @input.error_at(start, "`break` can't be in a `together` block")
    }

    if @loop_depth == 0 {
      fail @input.error_at(start, "`break` is only for inside a loop")
    }

    :leave_loop
  } else if @eat_keyword("together") {
    @together(start)
  } else if @eat_keyword("var") {
    @working_variable()
  } else {
    @named_statement(start, edit body)
  }

  body.push(Statement { line, kind })
}

// The two ways in which the source puts statements inside another.
type Nesting = braces | else_if(line: Int)

fn Parser.nested(edit self, nesting: Nesting) -> List<Statement> {
  max_depth limits.max_nesting

  match nesting {
    :braces => @braces()
    :else_if(line) => [Statement { line, kind: @branch() }]
  }
}

fn Parser.braces(edit self) -> List<Statement> {
  max_depth limits.max_braces

  @input.expect_token("\{")
  outer_names = @names.size
  var body = List<Statement>()
  while not @input.eat_token("}") {
    if @input.is_at_end() { fail @input.error("expected `}`") }
    @statement(edit body)
  }

  @forget_names_after(outer_names)
  body
}

fn Parser.forget_names_after(edit self, count: Size) {
  while @names.size > count { _ = @names.swap_remove(copy @names.key_at(@names.size - 1)) }
}

fn Parser.together(edit self, start: Size) -> StatementKind {
  @first_together = @first_together else start
  was_together = replace(edit @is_together, true)
  body = @nested(:braces)
  @is_together = was_together
  :together(body)
}

// The loop that begins at `start` is either the next statement, or in the procedure that it calls.
fn Parser.note_loop(edit self, start: Size) {
  if @is_together {
    fail @input.error_at(start, "a loop can't be in a `together` block, even through a call")
  }

  @first_loop = @first_loop else start
}

fn Parser.loop_body(edit self) -> List<Statement> {
  @loop_depth += 1
  body = @nested(:braces)
  @loop_depth -= 1
  body
}

// `for i in a..b` stands for `var i = a`, and then `while i < b` with `i += 1` after the body.
fn Parser.counting_loop(edit self, line: Int, edit body: List<Statement>) -> StatementKind {
  name = @new_name()
  if not @eat_keyword("in") { fail @input.error("expected `in`") }
  counter = @add_variable(name)
  body.push(Statement { line, kind: :assign(counter, @expression()) })
  @input.expect_token("..")
  condition = Expression.binary(:less, :load(counter), @expression())

  outer_names = @names.size
  @names[name] = :variable(counter.variable.id)
  var repeated = @loop_body()
  @forget_names_after(outer_names)
  repeated.push(Statement {
    line,
    kind: :assign(counter, :binary(:add, :load(counter), :number(1))),
  })

  :repeat(condition, repeated)
}

fn Parser.branch(edit self) -> StatementKind {
  condition = @expression()
  then = @nested(:braces)
  if not @eat_keyword("else") { return :branch(condition, then, []) }

  line = @lines.line_at(@token_start())
  nesting: Nesting = if @eat_keyword("if") { :else_if(line) } else { :braces }
  :branch(condition, then, @nested(nesting))
}

fn Parser.working_variable(edit self) -> StatementKind {
  name = @new_name()
  @input.expect_token("=")
  place = @add_variable(name)
  kind = @assignment(place)

  // The name comes into scope only now, so that the first value can't depend on it.
  @names[name] = :variable(place.variable.id)
  kind
}

fn Parser.add_variable(edit self, name: Str) -> Place {
  variable = Variable { id: @variables.size }
  @variables.push(Declared { name, variable })
  Place { variable }
}

fn Parser.named_statement(edit self, start: Size, edit body: List<Statement>) -> StatementKind {
  next_word = copy @input.rest[..@input.rest.skip(0, word_bytes)]
  if next_word.is_empty() or keywords.has(next_word) { fail @input.error("expected a statement") }

  (name, meaning) = @known_name()
  match meaning {
    :variable(id) => @update(@place(id, start, is_target: true))
    :action(id) => :act(id, @arguments(name, @actions[id].parameters.size, start))
    :procedure(id, parameters, size, first_loop) => {
      line = @lines.line_at(start)
      for index, argument in @arguments(name, parameters.size, start) {
        body.push(Statement { line, kind: :assign(parameters[index], argument) })
      }

      if first_loop is some(loop_start) { @note_loop(loop_start) }
      @count_copy(name, size, start)
      :call(id)
    }
    :sensor(_) => fail @input.error_at(start, reading_stands_alone)
    :constant(_) => fail @input.error_at(start, "`{name}` is a constant")
  }
}

fn Parser.count_copy(edit self, name: Str, size: Int, start: Size) {
  @size += size
  if @size > limits.max_size {
    excess = "more than {limits.max_size.with_commas()} statements and values"
    fail @input.error_at(start, "with a copy of `{name}` for this call, there would be {excess}")
  }
}

// Reads the rest of `x = …`, `x += …` or the like.
fn Parser.update(edit self, place: Place) -> StatementKind {
  for operator in [Operator.add, :subtract, :multiply, :divide, :remainder] {
    if @input.eat_token("{operator.symbol}=") {
      return :assign(place, :binary(operator, :load(place), @expression()))
    }
  }

  @input.expect_token("=")
  @assignment(place)
}

fn Parser.assignment(edit self, place: Place) -> StatementKind {
  if not @eat_keyword("read") { return :assign(place, @expression()) }

  @input.expect_token("(")
  start = @token_start()
  (name, meaning) = @known_name()
  :sensor(id) = meaning else fail @input.error_at(start, "`{name}` isn't a sensor")
  @input.expect_token(")")
  if @next_operator() is not none { fail @input.error(reading_stands_alone) }
  :sense(place, id)
}

fn Parser.arguments(edit self, name: Str, count: Size, start: Size) -> List<Expression> {
  var arguments = List<Expression>()
  while @has_another_item(arguments.size) { arguments.push(@expression()) }
  if arguments.size != count {
    fail @input.error_at(start, "`{name}` takes {count.with_noun("argument")}")
  }

  arguments
}
