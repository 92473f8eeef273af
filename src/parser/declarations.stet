part of parser

// Reads a declaration if one comes next, and returns whether it did.
fn Parser.declaration(edit self) -> Bool {
  start = @token_start()
  if @eat_keyword("budget") {
    if @budget is not none { fail @input.error_at(start, "the budget is given twice") }
    @budget = @energy()
  } else if @eat_keyword("headroom") {
    if @headroom is not none { fail @input.error_at(start, "the headroom is given twice") }
    @headroom = @energy()
  } else if @eat_keyword("cost") {
    @operation_cost()
    while @input.eat_token(",") { @operation_cost() }
  } else if @eat_keyword("sensor") {
    @sensor()
  } else if @eat_keyword("action") {
    @action()
  } else if @eat_keyword("const") {
    name = @new_name()
    @input.expect_token("=")
    value = @constant()
    @names[name] = :constant(value)
  } else if @eat_keyword("stored") {
    @stored()
  } else if @eat_keyword("fn") {
    @procedure()
  } else {
    return false
  }

  true
}

fn Parser.energy(edit self) -> Energy {
  start = @token_start()
  Energy.of(@constant()) else fail @input.error_at(start, "energy can't be negative")
}

fn Parser.operation_cost(edit self) {
  start = @token_start()
  operation = Operation.from_name(@input.eat_word(word_bytes))
    else fail @input.error_at(start, "expected one of {operation_names(Operation.all)}")
  if @costs.has(operation) {
    fail @input.error_at(start, "the cost of {operation.name} is given twice")
  }

  energy = @energy()
  @costs[operation] = energy
}

fn operation_names(operations: [Operation]) -> Text {
  operations.map(operation => operation.name).join(", ")
}

fn Parser.device_cost(edit self) -> Energy {
  if not @eat_keyword("cost") { fail @input.error("expected `cost` and an amount of energy") }
  @energy()
}

fn Parser.sensor(edit self) {
  name = @new_name()
  cost = @device_cost()
  is_unrepeatable = @eat_keyword("unrepeatable")
  @names[name] = :sensor(@sensors.size)
  @sensors.push(Sensor { name, cost, is_unrepeatable })
}

fn Parser.action(edit self) {
  name = @new_name()
  var parameters = List<Text>()
  while @has_another_item(parameters.size) { parameters.push(@name()) }
  cost = @device_cost()
  is_repeatable = @eat_keyword("repeatable")
  @names[name] = :action(@actions.size)
  @actions.push(Action { name, parameters, cost, is_repeatable })
}

fn Parser.stored(edit self) {
  name = @new_name()
  var declared = Declared { name, variable: Variable { id: @variables.size }, is_stored: true }
  if @input.eat_token("[") {
    start = @token_start()
    declared.is_array = true
    declared.variable.length =
      Length.of(@constant()) else fail @input.error_at(start, "an array needs at least one element")
    @input.expect_token("]")
  } else if @input.eat_token("=") {
    declared.initial = @constant()
  }

  @names[name] = :variable(@variables.size)
  @variables.push(declared)
}

// A procedure's name is declared only after its body. So it can't call itself, and its parameters
// can be ordinary variables.
fn Parser.procedure(edit self) {
  name = @new_name()
  outer_names = @names.size
  var parameters = List<Place>()
  while @has_another_item(parameters.size) {
    parameter = @new_name()
    place = @add_variable(parameter)
    @names[parameter] = :variable(place.variable.id)
    parameters.push(place)
  }

  outer_size = replace(edit @size, 0)
  outer_loop = @first_loop.take()
  body = @nested(:braces)
  size = replace(edit @size, outer_size)
  first_loop = replace(edit @first_loop, outer_loop)
  @forget_names_after(outer_names)
  @names[name] = :procedure(@procedures.size, parameters, size, first_loop)
  @procedures.push(body)
}

// No cost has a default, since a guess that's too low would void the budget.
fn Parser.board(self) -> Board {
  budget = @budget else fail @input.error("the energy in one charge is missing, as in `budget 500`")
  missing = Operation.all.filter(operation => operation != :gauge and not @costs.has(operation))
  if not missing.is_empty() {
    fail @input.error("no cost is given for {operation_names(missing)}")
  }

  if @first_together is some(start) and not @costs.has(:gauge) {
    fail @input.error_at(
      start,
      "`together` has to measure the charge, but no cost is given for gauge",
    )
  }

  var costs = Costs { by_operation: [0; 13], has_gauge: @costs.has(:gauge) }
  for operation, energy in @costs { costs.by_operation[Int(operation)] = energy }
  Board {
    budget,
    headroom: @headroom else 0,
    has_headroom: @headroom is not none,
    costs,
    sensors: @sensors,
    actions: @actions,
    variables: @variables,
  }
}
