// Checks that the steps do what the source does. It walks the source and the steps side by side,
// and shares nothing with the cutter.
import ./chain {
  Point, State, first_state, instruction_at, leads_on, leads_through, leads_to, leads_to_itself,
  tick,
}
import ./expressions { Expression }
import ./meaning { Progress, after_block, after_program, after_statement, rest_is_skipped }
import ./memory { fault_in, value_of }
import ./program { Program, Statement }
import ./runs { World }
import ./steps { Instruction, Step }

part fidelity/proof

// True if, from any memory and with any readings, the steps do all that the source does. If the
// source ends, they end in the same way. If it's still running after some operations, they get as
// far.
pub spec fn is_faithful(steps: [Step], program: Program) -> Bool {
  every start: World {
    every limit: Int { reaches(steps, start, after_program(program, start, limit)) }
  }
}

pub spec fn reaches(steps: [Step], start: World, source: Progress) -> Bool {
  if source.flow is :ended(ending) {
    leads_to(steps, first_state(start), State { world: source.world, point: :ended(ending) })
  } else {
    any point: Point {
      leads_to(steps, first_state(start), State { world: source.world, point })
    }
  }
}

type Position = at(step: Size, at: Size) | halted

// Where the steps have got to when some statements end, and when they `break`. Each is none if that
// can't happen.
data Ends { next: Position? = none, on_break: Position? = none }

data Arms { if_true: Position, if_false: Position? }

type Mismatch {}

type Walk { steps: [Step], procedures: [List<Statement>] }

pub fn follows_source(steps: [Step], program: Program) -> Bool {
  claim if result { is_faithful(steps, program) }

  walk = Walk { steps, procedures: program.procedures }
  first = walk.land(:at(0, 0))
  ends = walk.block(program.body, first) catch _ { return false }
  if ends.on_break is not none or ends.next is some(:at(_, _)) { return false }
  proof program_is_done(walk, program, first, ends)
  true
}

fn Walk.block(self, body: [Statement], from: Position) -> Ends fails Mismatch {
  claim if succeeds { @does_block(body, from, result) }

  var ends = Ends { next: from }
  for count, statement in body {
    invariant @does_block(body[..count], from, ends)  // The steps have kept up so far.

    position = ends.next else {
      proof rest_never_runs(self, body, count, from, ends)
      return ends
    }

    last = @statement(statement, position)
    whole = Ends { next: last.next, on_break: meet(ends.on_break, last.on_break) }
    proof block_grows(self, body[..count + 1], from, ends, last, whole)
    ends = whole
  }

  ends
}

fn Walk.statement(self, statement: Statement, from: Position) -> Ends fails Mismatch {
  claim if succeeds { @does_statement(statement, from, result) }

  match statement.kind {
    :assign(_, _) | :sense(_, _) | :act(_, _) => Ends { next: @plain_statement(statement, from) }
    :branch(condition, then, otherwise) => {
      arms = @condition(condition, statement.line, from)
      first = @block(then, arms.if_true)
      second = @block(otherwise, arms.if_false else fail Mismatch {})
      ends = Ends {
        next: meet(first.next, second.next),
        on_break: meet(first.on_break, second.on_break),
      }

      proof branch_is_done(self, statement, from, arms, first, second, ends)
      ends
    }
    :repeat(condition, body) => {
      arms = @loop_condition(condition, statement.line, from)
      round = @block(body, arms.if_true)
      if round.next is some(back) and @land(back) != from { fail Mismatch {} }
      ends = Ends { next: meet(arms.if_false, round.on_break) }
      proof loop_is_done(self, statement, from, arms, round, ends)
      ends
    }
    :leave_loop => Ends { on_break: from }
    :together(body) => @block(body, from)
    :call(procedure) => {
      ends = @block(@procedures[procedure], from)
      ends
    }
  }
}

// Paths that meet in the source have to meet in the steps.
fn meet(a: Position?, b: Position?) -> Position? fails Mismatch {
  if a is not none and b is not none and a != b { fail Mismatch {} }
  a else b
}

// Checks an assignment, a reading or an action, and returns what comes after it.
fn Walk.plain_statement(self, statement: Statement, from: Position) -> Position fails Mismatch {
  claim if succeeds { @does_statement(statement, from, Ends { next: result }) }

  :at(step, at) = from else fail Mismatch {}
  instruction = @instruction(step, at) else fail Mismatch {}
  if not stands_for(instruction, statement) { fail Mismatch {} }
  next: Position = if instruction.kind is :exit(_, following) {
    top_of(following)
  } else {
    :at(step, at + 1)
  }

  to = if goes_back(instruction, step) { next } else { @land(next) }
  proof plain_statement_is_done(self, statement, step, at, next, to)
  to
}

fn stands_for(instruction: Instruction, statement: Statement) -> Bool {
  instruction.line == statement.line and match statement.kind {
    :assign(place, value) =>
      instruction.kind is :assign(target, source) and target == place and source == value
    :sense(place, sensor) =>
      instruction.kind is :exit(:sense(target, source), _) and target == place and source == sensor
    :act(action, arguments) => instruction.kind is :exit(:act(called, passed), _)
      and called == action
      and passed == arguments
    :branch(_, _, _) | :repeat(_, _) | :leave_loop | :together(_) | :call(_) => false
  }
}

fn Walk.condition(self, condition: Expression, line: Int, from: Position) -> Arms fails Mismatch {
  claim if succeeds { @tests(condition, line, from, result) }

  :at(step, at) = from else fail Mismatch {}
  instruction = @instruction(step, at) else fail Mismatch {}
  :branch(tested, skip) = instruction.kind else fail Mismatch {}
  if tested != condition or instruction.line != line { fail Mismatch {} }
  if_true = @land(:at(step, at + 1))
  if_false = @land(:at(step, at + 1 + skip))
  prove every world: World {
    @tests_in(world, condition, line, from, Arms { if_true, if_false })
  } by {
    // The branch goes one way or the other.
    ticks_and_slides(self, state_at(from, world), :at(step, at + 1), if_true)
    ticks_and_slides(self, state_at(from, world), :at(step, at + 1 + skip), if_false)  // It jumps.
  }

  Arms { if_true, if_false }
}

// `while true` has no test in the steps.
fn Walk.loop_condition(self, condition: Expression, line: Int, from: Position) -> Arms
    fails Mismatch {
  claim if succeeds { @tests(condition, line, from, result) }

  if condition is :number(value) and value != 0 { return Arms { if_true: from, if_false: none } }
  @condition(condition, line, from)
}

// Goes past the instructions that stand for no statement. It stops after a jump back to the top of
// a loop, since the loop may have nothing else in it.
fn Walk.land(self, from: Position) -> Position {
  claim @slides(from, result)

  var position = from
  while position is :at(step, at) and @instruction(step, at) is some(instruction) {
    next: Position = match instruction.kind {
      :end_branch => :at(step, at + 1)
      :otherwise(skip) => :at(step, at + 1 + skip)
      :exit(:nothing, following) => top_of(following)
      else => break
    }

    proof slides_on(self, from, position, next)
    if goes_back(instruction, step) { return next }
    position = next
  }

  position
}

fn goes_back(instruction: Instruction, step: Size) -> Bool {
  instruction.kind is :exit(_, some(next)) and next <= step
}

fn top_of(next: Size?) -> Position {
  if next is some(step) { :at(step, 0) } else { :halted }
}

fn Walk.instruction(self, step: Size, at: Size) -> read Instruction? {
  (try @steps.get(step)).code.get(at)
}
