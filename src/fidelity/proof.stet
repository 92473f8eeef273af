part of fidelity

// Why the check is enough. Each part of it shows that, whatever memory and the readings hold, the
// steps lead from one position to wherever that piece of the source gets, in the same world.

spec fn state_at(position: Position, world: World) -> State {
  State {
    world,
    point: match position {
      :at(step, at) => :running(step, at)
      :halted => :ended(:finished)
    },
  }
}

spec fn Walk.gets_to(self, from: State, position: Position?, world: World) -> Bool {
  position is some(to) and leads_to(@steps, from, state_at(to, world))
}

spec fn Walk.keeps_up(self, from: State, source: Progress, ends: Ends) -> Bool {
  match source.flow {
    :carry_on => @gets_to(from, ends.next, source.world)
    :leave_loop => @gets_to(from, ends.on_break, source.world)
    :ended(ending) => leads_to(@steps, from, State { world: source.world, point: :ended(ending) })
    :unfinished => any point: Point { leads_to(@steps, from, State { world: source.world, point }) }
  }
}

spec fn Walk.does_block(self, body: [Statement], from: Position, ends: Ends) -> Bool {
  opaque

  every before: Progress {
    if before.flow is :carry_on {
      @keeps_up(state_at(from, before.world), after_block(@procedures, body, before), ends)
    }
  }
}

spec fn Walk.does_statement(self, statement: Statement, from: Position, ends: Ends) -> Bool {
  opaque

  every before: Progress {
    @keeps_up(state_at(from, before.world), after_statement(@procedures, statement, before), ends)
  }
}

spec fn Walk.tests_in(
  self,
  world: World,
  condition: Expression,
  line: Int,
  from: Position,
  arms: Arms,
) -> Bool {
  start = state_at(from, world)
  if value_of(world.words, condition) is some(value) {
    @gets_to(start, if value != 0 { arms.if_true } else { arms.if_false }, world)
  } else {
    leads_to(@steps, start, State {
      world,
      point: :ended(:fault(line, fault_in(world.words, condition))),
    })
  }
}

spec fn Walk.tests(self, condition: Expression, line: Int, from: Position, arms: Arms) -> Bool {
  opaque

  every world: World { @tests_in(world, condition, line, from, arms) }
}

// True if the steps go from one position to the other without doing anything.
spec fn Walk.slides(self, from: Position, to: Position) -> Bool {
  opaque

  every world: World { leads_to(@steps, state_at(from, world), state_at(to, world)) }
}

spec fn is_within(inner: Position?, outer: Position?) -> Bool { inner is none or inner == outer }

proof fn slides_on(walk: Walk, a: Position, b: Position, c: Position) {
  require walk.slides(a, b)
  require every world: World {
    identical(tick(walk.steps, state_at(b, world)), state_at(c, world))
  }

  claim walk.slides(a, c)

  prove every world: World { leads_to(walk.steps, state_at(a, world), state_at(c, world)) } by {
    leads_on(walk.steps, state_at(b, world))
    leads_through(walk.steps, state_at(a, world), state_at(b, world), state_at(c, world))
  }
}

// One instruction, and then any that do nothing.
proof fn ticks_and_slides(walk: Walk, start: State, next: Position, to: Position) {
  require walk.slides(next, to)

  spec ticked = tick(walk.steps, start)
  claim leads_to(walk.steps, start, ticked)
  claim if ticked.point == state_at(next, ticked.world).point {
    walk.gets_to(start, to, ticked.world)
  }

  leads_on(walk.steps, start)
  if ticked.point == state_at(next, ticked.world).point {
    leads_through(walk.steps, start, ticked, state_at(to, ticked.world))
  }
}

// Steps that keep up from `b` also keep up from anywhere that leads there.
proof fn keeps_up_from(walk: Walk, a: State, b: State, source: Progress, ends: Ends) {
  require leads_to(walk.steps, a, b) and walk.keeps_up(b, source, ends)
  claim walk.keeps_up(a, source, ends)

  prove every c: State {
    if leads_to(walk.steps, b, c) { leads_to(walk.steps, a, c) }
  } by {
    leads_through(walk.steps, a, b, c)
  }
}

proof fn block_grows(
  walk: Walk,
  body: [Statement],
  from: Position,
  ends: Ends,
  last: Ends,
  whole: Ends,
) {
  require body.size > 0 and walk.does_block(body[..body.size - 1], from, ends)
  require ends.next is some(position) and walk.does_statement(body[body.size - 1], position, last)
  require whole.next == last.next
    and is_within(ends.on_break, whole.on_break)
    and is_within(last.on_break, whole.on_break)
  claim walk.does_block(body, from, whole)

  prove every before: Progress {
    if before.flow is :carry_on {
      walk.keeps_up(state_at(from, before.world), after_block(walk.procedures, body, before), whole)
    }
  } by {
    so_far = after_block(walk.procedures, body[..body.size - 1], before)
    if so_far.flow is :carry_on and ends.next is some(position) {
      source = after_statement(walk.procedures, body[body.size - 1], so_far)
      keeps_up_from(
        walk,
        state_at(from, before.world),
        state_at(position, so_far.world),
        source,
        last,
      )
    }
  }
}

proof fn rest_never_runs(walk: Walk, body: [Statement], count: Int, from: Position, ends: Ends) {
  require 0 <= count <= body.size
    and ends.next is none
    and walk.does_block(body[..count], from, ends)
  claim walk.does_block(body, from, ends)
}

proof fn plain_statement_is_done(
  walk: Walk,
  statement: Statement,
  step: Size,
  at: Size,
  next: Position,
  to: Position,
) {
  require instruction_at(walk.steps, step, at) is some(instruction)
    and stands_for(instruction, statement)
    and if instruction.kind is :exit(_, following) {
      next == top_of(following)
    } else {
      next is :at(same, later) and same == step and later == at + 1
    }

  require walk.slides(next, to)
  claim walk.does_statement(statement, :at(step, at), Ends { next: to })

  prove every before: Progress {
    walk.keeps_up(
      state_at(:at(step, at), before.world),
      after_statement(walk.procedures, statement, before),
      Ends { next: to },
    )
  } by {
    leads_to_itself(walk.steps, state_at(:at(step, at), before.world))
    ticks_and_slides(walk, state_at(:at(step, at), before.world), next, to)
  }
}

proof fn branch_is_done(
  walk: Walk,
  statement: Statement,
  from: Position,
  arms: Arms,
  first: Ends,
  second: Ends,
  ends: Ends,
) {
  require statement.kind is :branch(condition, then, otherwise)
    and walk.tests(condition, statement.line, from, arms)
    and walk.does_block(then, arms.if_true, first)
    and arms.if_false is some(if_false)
    and walk.does_block(otherwise, if_false, second)
  require is_within(first.next, ends.next) and is_within(first.on_break, ends.on_break)
  require is_within(second.next, ends.next) and is_within(second.on_break, ends.on_break)
  claim walk.does_statement(statement, from, ends)

  prove every before: Progress {
    walk.keeps_up(
      state_at(from, before.world),
      after_statement(walk.procedures, statement, before),
      ends,
    )
  } by {
    start = state_at(from, before.world)
    if before.operations_left > 0
        and statement.kind is :branch(condition, then, otherwise)
        and arms.if_false is some(if_false) {
      now = Progress { world: before.world, operations_left: before.operations_left - 1 }
      if value_of(now.world.words, condition) is some(value) {
        if value != 0 {
          keeps_up_from(
            walk,
            start,
            state_at(arms.if_true, now.world),
            after_block(walk.procedures, then, now),
            first,
          )
        } else {
          // The other arm is alike.
          keeps_up_from(
            walk,
            start,
            state_at(if_false, now.world),
            after_block(walk.procedures, otherwise, now),
            second,
          )
        }
      }
    }
  }
}

spec fn Walk.is_loop(
  self,
  statement: Statement,
  from: Position,
  arms: Arms,
  round: Ends,
  ends: Ends,
) -> Bool {
  statement.kind is :repeat(condition, body)
    and @tests(condition, statement.line, from, arms)
    and @does_block(body, arms.if_true, round)
    and (if round.next is some(back) { @slides(back, from) } else { true })
    and is_within(arms.if_false, ends.next)
    and is_within(round.on_break, ends.next)
}

proof fn loop_keeps_up(
  walk: Walk,
  statement: Statement,
  from: Position,
  arms: Arms,
  round: Ends,
  ends: Ends,
  before: Progress,
) {
  require walk.is_loop(statement, from, arms, round, ends)
  decreases max(before.operations_left, 0)

  spec start = state_at(from, before.world)
  claim walk.keeps_up(start, after_statement(walk.procedures, statement, before), ends)

  if before.operations_left > 0 and statement.kind is :repeat(condition, body) {
    if value_of(before.world.words, condition) is some(value) and value != 0 {
      now = Progress { world: before.world, operations_left: before.operations_left - 1 }
      later = after_block(walk.procedures, body, now)

      // The steps keep up for one time round.
      keeps_up_from(walk, start, state_at(arms.if_true, now.world), later, round)
      if later.flow is :carry_on and round.next is some(back) {
        top = state_at(from, later.world)

        // The steps are back at the top, and the source has fewer operations left.
        leads_through(walk.steps, start, state_at(back, later.world), top)
        loop_keeps_up(walk, statement, from, arms, round, ends, later)
      }
    }
  }
}

proof fn loop_is_done(
  walk: Walk,
  statement: Statement,
  from: Position,
  arms: Arms,
  round: Ends,
  ends: Ends,
) {
  require walk.is_loop(statement, from, arms, round, ends)
  claim walk.does_statement(statement, from, ends)

  prove every before: Progress {
    walk.keeps_up(
      state_at(from, before.world),
      after_statement(walk.procedures, statement, before),
      ends,
    )
  } by {
    loop_keeps_up(walk, statement, from, arms, round, ends, before)
  }
}

proof fn program_is_done(walk: Walk, program: Program, first: Position, ends: Ends) {
  require walk.procedures == program.procedures and walk.slides(:at(0, 0), first)
  require walk.does_block(program.body, first, ends)
  require ends.on_break is none and is_within(ends.next, :halted)
  claim is_faithful(walk.steps, program)

  prove every start: World {
    every limit: Int {
      reaches(walk.steps, start, after_program(program, start, limit))
    }
  } by {
    source = after_block(program.procedures, program.body, Progress {
      world: start,
      operations_left: limit,
    })

    keeps_up_from(walk, first_state(start), state_at(first, start), source, ends)
  }
}
