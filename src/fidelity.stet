// Checks that the steps do what the source does. It walks the source and the steps side by side,
// and shares nothing with the cutter.
import ./expressions { Expression }
import ./program { Program, Statement }
import ./steps { Instruction, Kind, Step }

type Position = at(step: Size, at: Size) | halted

// Where the steps have got to when some statements end, and when they `break`. Each is none if that
// can't happen.
data Ends { next: Position? = none, on_break: Position? = none }

data Arms { if_true: Position, if_false: Position? }

type Mismatch {}

type Walk { steps: [Step], procedures: [List<Statement>] }

pub fn follows_source(steps: [Step], program: Program) -> Bool {
  walk = Walk { steps, procedures: program.procedures }
  ends = walk.block(program.body, walk.land(:at(0, 0))) catch _ { return false }
  ends.on_break is none and (ends.next else :halted) is :halted
}

fn Walk.block(self, body: [Statement], from: Position) -> Ends fails Mismatch {
  var ends = Ends { next: from }
  for statement in body {
    position = ends.next else break  // The rest can never run.
    last = @statement(statement, position)
    ends = Ends { next: last.next, on_break: meet(ends.on_break, last.on_break) }
  }

  ends
}

fn Walk.statement(self, statement: Statement, from: Position) -> Ends fails Mismatch {
  match statement.kind {
    :assign(_, _) | :sense(_, _) | :act(_, _) => Ends { next: @plain_statement(statement, from) }
    :branch(condition, then, otherwise) => {
      arms = @condition(condition, statement.line, from)
      first = @block(then, arms.if_true)
      second = @block(otherwise, arms.if_false else fail Mismatch {})
      Ends { next: meet(first.next, second.next), on_break: meet(first.on_break, second.on_break) }
    }
    :repeat(condition, body) => {
      arms = @loop_condition(condition, statement.line, from)
      round = @block(body, arms.if_true)
      if round.next is some(back) and @land(back) != from { fail Mismatch {} }
      Ends { next: meet(arms.if_false, round.on_break) }
    }
    :leave_loop => Ends { on_break: from }
    :call(procedure) => @block(@procedures[procedure], from)
  }
}

// Paths that meet in the source have to meet in the steps.
fn meet(a: Position?, b: Position?) -> Position? fails Mismatch {
  if a is not none and b is not none and a != b { fail Mismatch {} }
  a else b
}

// Checks an assignment, a reading or an action, and returns what comes after it.
fn Walk.plain_statement(self, statement: Statement, from: Position) -> Position fails Mismatch {
  :at(step, at) = from else fail Mismatch {}
  instruction = @instruction(step, at) else fail Mismatch {}
  if not stands_for(instruction, statement) { fail Mismatch {} }
  if instruction.kind is :exit(_, next) { @land_from(step, next) } else { @land(:at(step, at + 1)) }
}

fn stands_for(instruction: Instruction, statement: Statement) -> Bool {
  instruction.line == statement.line and match statement.kind {
    :assign(place, value) =>
      instruction.kind is :assign(target, source) and target == place and source == value
    :sense(place, sensor) =>
      instruction.kind is :exit(:sense(target, source), _) and target == place and source == sensor
    :act(action, arguments) => instruction.kind is :exit(:act(called, passed), _)
      and called == action
      and passed == arguments
    :branch(_, _, _) | :repeat(_, _) | :leave_loop | :call(_) => false
  }
}

fn Walk.condition(self, condition: Expression, line: Int, from: Position) -> Arms fails Mismatch {
  :at(step, at) = from else fail Mismatch {}
  instruction = @instruction(step, at) else fail Mismatch {}
  :branch(tested, skip) = instruction.kind else fail Mismatch {}
  if tested != condition or instruction.line != line { fail Mismatch {} }
  Arms { if_true: @land(:at(step, at + 1)), if_false: @land(:at(step, at + 1 + skip)) }
}

// `while true` has no test in the steps.
fn Walk.loop_condition(self, condition: Expression, line: Int, from: Position) -> Arms
    fails Mismatch {
  if condition is :number(value) and value != 0 { return Arms { if_true: from, if_false: none } }
  @condition(condition, line, from)
}

// Goes past the instructions that stand for no statement. It stops after a jump back to the top of
// a loop, since the loop may have nothing else in it.
fn Walk.land(self, from: Position) -> Position {
  var position = from
  while position is :at(step, at) and @instruction(step, at) is some(instruction) {
    match instruction.kind {
      :end_branch => position = :at(step, at + 1)
      :otherwise(skip) => position = :at(step, at + 1 + skip)
      :exit(:nothing, next) => {
        is_back = goes_back(step, next)
        position = top_of(next)
        if is_back { break }
      }
      else => break
    }
  }

  position
}

fn Walk.land_from(self, step: Size, next: Size?) -> Position {
  if goes_back(step, next) { top_of(next) } else { @land(top_of(next)) }
}

fn goes_back(step: Size, next: Size?) -> Bool { next is some(following) and following <= step }

fn top_of(next: Size?) -> Position {
  if next is some(step) { :at(step, 0) } else { :halted }
}

fn Walk.instruction(self, step: Size, at: Size) -> read Instruction? {
  (try @steps.get(step)).code.get(at)
}
