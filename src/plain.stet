// Runs a program as the engineer wrote it, with steady power. A replay is judged against this, so
// it knows nothing of steps.
import ./expressions { Fault }
import ./memory { Memory }
import ./program { Program, Statement }
import ./readings { Readings }
import ./runs { ActionCall, Ending, Outcome, TooLong, initial_memory }

type Run { program: read Program, memory: Memory, readings: Readings, operations_left: Size }

type Flow = carry_on | leave_loop

pub fn run(
  program: Program,
  take readings: Readings,
  max_operations: Size,
  on_action: fn(ActionCall),
) -> Outcome fails TooLong {
  var state = Run {
    program,
    memory: initial_memory(program.board),
    readings,
    operations_left: max_operations,
  }

  _ = state.block(program.body, on_action) catch Ending(ending) {
    return Outcome { memory: state.memory, ending, unused: state.readings, calls: proof_only([]) }
  }

  Outcome { memory: state.memory, ending: :finished, unused: state.readings, calls: proof_only([]) }
}

fn Run.block(edit self, body: [Statement], on_action: fn(ActionCall)) -> Flow {
  for statement in body {
    flow = @statement(statement, on_action) catch Fault(fault) {
      fail Ending.fault(statement.line, fault)
    }

    if flow is :leave_loop { return flow }
  }

  :carry_on
}

fn Run.statement(edit self, statement: Statement, on_action: fn(ActionCall)) -> Flow {
  @count_operation()
  match statement.kind {
    :assign(place, value) => {
      cell = @memory.locate(place)
      @memory.set(cell, @memory.evaluate(value))
    }
    :sense(place, sensor) => {
      cell = @memory.locate(place)
      @memory.set(cell, @readings.peek(sensor) else fail Ending.out_of_readings(sensor))
      @readings.consume(sensor)
    }
    :act(action, arguments) => {
      on_action(ActionCall { action, arguments: @memory.evaluate_all(arguments) })
    }
    :branch(condition, then, otherwise) => {
      return @block(if @memory.evaluate(condition) != 0 { then } else { otherwise }, on_action)
    }
    :repeat(condition, body) => {
      while @memory.evaluate(condition) != 0 and @block(body, on_action) is :carry_on {
        @count_operation()
      }
    }
    :leave_loop => return :leave_loop
    :call(procedure) => return @block(@program.procedures[procedure], on_action)
  }

  :carry_on
}

fn Run.count_operation(edit self) {
  if @operations_left == 0 { fail TooLong {} }
  @operations_left -= 1
}
