// What a program's statements mean. The uninterrupted run and the steps are both proved to do this,
// so it knows nothing of either. None of it is compiled.
import ./expressions { Expression, Fault, Place }
import ./memory { arguments_fault, cell_of, fault_in, place_fault, value_of, values_of }
import ./program { Program, Statement }
import ./readings { next_of, without_next }
import ./runs { Call, Ending, Read, World }

// A run is `unfinished` if it has used up its operations. So one that never ends can still be
// followed for as long as we like.
pub spec type Flow = carry_on | leave_loop | ended(Ending) | unfinished

pub spec data Progress { world: World, operations_left: Int, flow: Flow = :carry_on }

pub type Procedures = [List<Statement>]

pub spec fn after_program(program: Program, start: World, max_operations: Int) -> Progress {
  end = after_block(program.procedures, program.body, Progress {
    world: start,
    operations_left: max_operations,
  })

  if end.flow is :carry_on | :leave_loop {
    Progress { ..end, flow: :ended(:finished) }
  } else {
    end
  }
}

pub spec fn after_block(procedures: Procedures, body: [Statement], before: Progress) -> Progress {
  decreases (max(before.operations_left, 0), body.size)
  claim result.operations_left <= before.operations_left

  last = body.last() else return before
  so_far = after_block(procedures, body[..body.size - 1], before)
  if so_far.flow is :carry_on { after_statement(procedures, last, so_far) } else { so_far }
}

pub spec fn after_statement(
  procedures: Procedures,
  statement: Statement,
  before: Progress,
) -> Progress {
  decreases (max(before.operations_left, 0), 0)
  claim result.operations_left <= before.operations_left

  if before.operations_left <= 0 { return Progress { ..before, flow: :unfinished } }
  now = Progress { world: before.world, operations_left: before.operations_left - 1 }
  words = now.world.words
  line = statement.line
  match statement.kind {
    :assign(place, value) => after_assigning(place, value, line, now)
    :sense(place, sensor) => after_sensing(place, sensor, line, now)
    :act(action, arguments) => after_acting(action, arguments, line, now)
    :branch(condition, then, otherwise) => {
      value = value_of(words, condition) else return failed(now, line, fault_in(words, condition))
      after_block(procedures, if value != 0 { then } else { otherwise }, now)
    }
    :repeat(condition, body) => {
      value = value_of(words, condition) else return failed(now, line, fault_in(words, condition))
      if value == 0 { return now }
      round = after_block(procedures, body, now)
      match round.flow {
        :carry_on => after_statement(procedures, statement, round)
        :leave_loop => Progress { ..round, flow: :carry_on }
        :ended(_) | :unfinished => round
      }
    }
    :leave_loop => Progress { ..now, flow: :leave_loop }
    :together(body) => after_block(procedures, body, now)
    :call(procedure) => after_block(procedures, procedures.get(procedure) else [], now)
  }
}

spec fn failed(now: Progress, line: Int, fault: Fault) -> Progress {
  Progress { ..now, flow: :ended(:fault(line, fault)) }
}

spec fn after_assigning(
  place: Place,
  expression: Expression,
  line: Int,
  now: Progress,
) -> Progress {
  words = now.world.words
  cell = cell_of(words, place) else return failed(now, line, place_fault(words, place))
  value = value_of(words, expression) else return failed(now, line, fault_in(words, expression))
  Progress { ..now, world: World { ..now.world, words: words.with_entry(cell, value) } }
}

spec fn after_sensing(place: Place, sensor: Size, line: Int, now: Progress) -> Progress {
  world = now.world
  cell = cell_of(world.words, place) else return failed(now, line, place_fault(world.words, place))
  value = next_of(world.readings, sensor)
    else return Progress { ..now, flow: :ended(:out_of_readings(sensor)) }
  words = world.words.with_entry(cell, value)
  readings = without_next(world.readings, sensor)
  reads = world.reads + [Read { line, sensor }]
  Progress { ..now, world: World { ..world, words, readings, reads } }
}

spec fn after_acting(action: Size, arguments: [Expression], line: Int, now: Progress) -> Progress {
  words = now.world.words
  if any argument in arguments { value_of(words, argument) is none } {
    return failed(now, line, arguments_fault(words, arguments))
  }

  call = Call { line, action, arguments: values_of(words, arguments) }
  Progress { ..now, world: World { ..now.world, calls: now.world.calls + [call] } }
}

// Once a statement has stopped the run or left its loop, the rest of its block is skipped.
pub proof fn rest_is_skipped(
  procedures: Procedures,
  body: [Statement],
  count: Int,
  before: Progress,
) {
  require 0 <= count <= body.size
  decreases body.size

  spec so_far = after_block(procedures, body[..count], before)
  claim so_far.flow is :carry_on or identical(after_block(procedures, body, before), so_far)

  if count < body.size {
    rest_is_skipped(procedures, body[..body.size - 1], count, before)
  }
}
