// Runs a program as the engineer wrote it, with steady power. A replay is judged against this, so
// it knows nothing of steps.
import ./expressions { Fault }
import ./meaning { Progress, after_block, after_program, after_statement }
import ./memory { Memory }
import ./program { Program, Statement }
import ./readings { Readings }
import ./runs { ActionCall, Call, Ending, Outcome, Read, TooLong, World, initial_memory }

type Run {
  program: read Program,
  memory: Memory,
  readings: Readings,
  operations_left: Size,
  calls: ProofOnly<[Call]> = proof_only([]),
  reads: ProofOnly<[Read]> = proof_only([]),
}

type Flow = carry_on | leave_loop

spec fn Run.progress(self, flow: meaning.Flow) -> Progress {
  Progress {
    world: World {
      words: @memory.words(),
      readings: @readings.queues(),
      calls: @calls,
      reads: @reads,
    },
    operations_left: @operations_left,
    flow,
  }
}

spec fn Run.has_reached(self, expected: Progress, flow: Flow) -> Bool {
  identical(expected, @progress(if flow is :carry_on { :carry_on } else { :leave_loop }))
}

pub fn run(
  program: Program,
  take readings: Readings,
  max_operations: Size,
  on_action: fn(ActionCall),
) -> Outcome fails TooLong {
  spec start = World {
    words: initial_memory(program.board).words(),
    readings: (old readings).queues(),
  }

  spec expected = after_program(program, start, max_operations)
  claim if succeeds {
    expected.flow == :ended(result.ending) and result.matches(expected.world)
  } else {
    expected.flow is :unfinished
  }

  var state = Run {
    program,
    memory: initial_memory(program.board),
    readings,
    operations_left: max_operations,
  }

  _ = state.block(program.body, on_action) catch Ending(ending) {
    return Outcome { memory: state.memory, ending, unused: state.readings, calls: state.calls }
  }

  Outcome { memory: state.memory, ending: :finished, unused: state.readings, calls: state.calls }
}

fn Run.block(edit self, body: [Statement], on_action: fn(ActionCall)) -> Flow
    fails Ending | TooLong {
  spec procedures = (old self).program.procedures
  spec before = (old self).progress(:carry_on)
  spec expected = after_block(procedures, body, before)
  claim @program == old @program
  claim if succeeds { @has_reached(expected, result) }
  claim if fails Ending(ending) { identical(expected, @progress(:ended(ending))) }
  claim if fails TooLong(_) { expected.flow is :unfinished }

  for at, statement in body {
    invariant @program == old @program
      and @has_reached(after_block(procedures, body[..at], before), :carry_on)

    proof meaning.rest_is_skipped(procedures, body, at + 1, before)
    flow = @statement(statement, on_action) catch Fault(fault) {
      fail Ending.fault(statement.line, fault)
    }

    if flow is :leave_loop { return flow }
  }

  :carry_on
}

fn Run.statement(edit self, statement: Statement, on_action: fn(ActionCall)) -> Flow
    fails Ending | Fault | TooLong {
  spec procedures = (old self).program.procedures
  spec expected = after_statement(procedures, statement, (old self).progress(:carry_on))
  claim @program == old @program
  claim if succeeds { @has_reached(expected, result) }
  claim if fails Ending(ending) { identical(expected, @progress(:ended(ending))) }
  claim if fails Fault(fault) {
    identical(expected, @progress(:ended(:fault(statement.line, fault))))
  }

  claim if fails TooLong(_) { expected.flow is :unfinished }

  @count_operation()
  match statement.kind {
    :assign(place, value) => {
      cell = @memory.locate(place)
      @memory.set(cell, @memory.evaluate(value))
    }
    :sense(place, sensor) => {
      cell = @memory.locate(place)
      @memory.set(cell, @readings.peek(sensor) else fail Ending.out_of_readings(sensor))
      @readings.consume(sensor)
      @reads = proof_only(@reads + [Read { line: statement.line, sensor }])
    }
    :act(action, arguments) => {
      call = ActionCall { action, arguments: @memory.evaluate_all(arguments) }
      @calls =
        proof_only(@calls + [Call { line: statement.line, action, arguments: call.arguments }])
      on_action(call)
    }
    :branch(condition, then, otherwise) => {
      return @block(if @memory.evaluate(condition) != 0 { then } else { otherwise }, on_action)
    }
    :repeat(condition, body) => {
      while @memory.evaluate(condition) != 0 and @block(body, on_action) is :carry_on {
        // Each time round is like coming to the loop afresh, with its operation already counted.
        invariant @program == old @program
        invariant identical(expected, after_statement(procedures, statement, Progress {
          ..@progress(:carry_on),
          operations_left: @operations_left + 1,
        }))

        @count_operation()
      }
    }
    :leave_loop => return :leave_loop
    :together(body) => return @block(body, on_action)
    :call(procedure) => return @block(@program.procedures[procedure], on_action)
  }

  :carry_on
}

fn Run.count_operation(edit self) {
  if @operations_left == 0 { fail TooLong {} }
  @operations_left -= 1
}
