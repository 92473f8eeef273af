// What the whole compiled program does if the power stays on, one instruction at a time. A replay
// is proved to match it. None of it is compiled.
import ./readings { without_next }
import ./runs { Ending, Read, World }
import ./steady { call_made, ending_at, finish, is_stuck, next_position, words_after }
import ./steps { Instruction, Kind, Step }

pub spec type Point = running(step: Int, at: Int) | ended(Ending)

pub spec data State { world: World, point: Point }

pub spec fn first_state(world: World) -> State { State { world, point: :running(0, 0) } }

pub spec fn instruction_at(steps: [Step], step: Int, at: Int) -> Instruction? {
  current = try steps.get(step)
  current.code.get(at)
}

// Runs one instruction. A run that has ended, or has left the steps, stays as it is.
pub spec fn tick(steps: [Step], state: State) -> State {
  :running(step, at) = state.point else return state
  instruction = instruction_at(steps, step, at) else return state
  kind = instruction.kind
  world = state.world
  if is_stuck(kind, world.words, world.readings) {
    return State { world, point: :ended(ending_at(instruction, world.words)) }
  }

  State {
    world: World {
      words: words_after(kind, world.words, world.readings),
      readings: if kind is :exit(:sense(_, sensor), _) {
        without_next(world.readings, sensor)
      } else {
        world.readings
      },
      calls: if call_made(instruction, world.words) is some(call) {
        world.calls + [call]
      } else {
        world.calls
      },
      reads: reads_after(instruction, world.reads),
    },
    point: if kind is :exit(_, next) {
      top_of(next)
    } else {
      :running(step, next_position(kind, at, world.words))
    },
  }
}

spec fn reads_after(instruction: Instruction, reads: [Read]) -> [Read] {
  :exit(:sense(_, sensor), _) = instruction.kind else return reads
  reads + [Read { line: instruction.line, sensor }]
}

pub spec fn top_of(next: Size?) -> Point {
  if next is some(step) { :running(step, 0) } else { :ended(:finished) }
}

// A number with no upper limit.
pub spec data Ticks { count: Int }

pub spec fn after(steps: [Step], state: State, count: Int) -> State {
  decreases count

  if count <= 0 { state } else { tick(steps, after(steps, state, count - 1)) }
}

pub spec fn leads_to(steps: [Step], from: State, to: State) -> Bool {
  opaque

  any ticks: Ticks {
    ticks.count >= 0 and identical(after(steps, from, ticks.count), to)
  }
}

pub proof fn leads_in(steps: [Step], from: State, ticks: Ticks) {
  require ticks.count >= 0
  claim leads_to(steps, from, after(steps, from, ticks.count))
}

pub proof fn leads_to_itself(steps: [Step], state: State) { claim leads_to(steps, state, state) }

pub proof fn leads_on(steps: [Step], state: State) {
  claim leads_to(steps, state, tick(steps, state))

  leads_in(steps, state, Ticks { count: 1 })
}

proof fn ticks_add_up(steps: [Step], state: State, first: Int, second: Int) {
  require first >= 0 and second >= 0
  decreases second
  claim identical(
    after(steps, after(steps, state, first), second),
    after(steps, state, first + second),
  )

  if second > 0 { ticks_add_up(steps, state, first, second - 1) }
}

pub proof fn leads_through(steps: [Step], a: State, b: State, c: State) {
  require leads_to(steps, a, b) and leads_to(steps, b, c)
  claim leads_to(steps, a, c)

  prove every first: Ticks {
    every second: Ticks {
      if first.count >= 0
          and second.count >= 0
          and identical(after(steps, a, first.count), b)
          and identical(after(steps, b, second.count), c) {
        leads_to(steps, a, c)
      }
    }
  } by {
    ticks_add_up(steps, a, first.count, second.count)
  }
}

proof fn stays_ended(steps: [Step], state: State, first: Int, second: Int) {
  require 0 <= first <= second and after(steps, state, first).point is :ended(_)
  decreases second
  claim identical(after(steps, state, second), after(steps, state, first))

  if first < second { stays_ended(steps, state, first, second - 1) }
}

pub proof fn ends_only_one_way(steps: [Step], from: State, a: State, b: State) {
  require leads_to(steps, from, a) and a.point is :ended(_)
  require leads_to(steps, from, b) and b.point is :ended(_)
  claim identical(a, b)

  prove every first: Ticks {
    every second: Ticks {
      if first.count >= 0
          and second.count >= 0
          and identical(after(steps, from, first.count), a)
          and identical(after(steps, from, second.count), b) {
        identical(a, b)
      }
    }
  } by {
    stays_ended(steps, from, min(first.count, second.count), max(first.count, second.count))
  }
}

// Where the rest of one step leaves the run, going by `finish`.
pub spec fn after_step(steps: [Step], step: Int, at: Int, world: World) -> State {
  current = steps.get(step) else return State { world, point: :running(step, at) }
  code = current.code
  steady = finish(code, at, world.words, world.readings)
  calls = if steady.call is some(call) { world.calls + [call] } else { world.calls }
  changed = World { ..world, words: steady.words, calls }
  if steady.close is :stopped(ending) { return State { world: changed, point: :ended(ending) } }
  if steady.close is :committed(exit) and code.get(exit)?.kind is some(:exit(outside, next)) {
    readings = if outside is :sense(_, sensor) {
      without_next(world.readings, sensor)
    } else {
      world.readings
    }

    reads = reads_after(code[exit], world.reads)
    return State { world: World { ..changed, readings, reads }, point: top_of(next) }
  }

  State { world, point: :running(step, at) }
}

pub proof fn leads_through_step(steps: [Step], step: Int, at: Int, world: World) {
  require 0 <= step < steps.size
  require finish(steps[step].code, at, world.words, world.readings).close is not :lost
  decreases steps[step].code.size - at

  spec state = State { world, point: :running(step, at) }
  claim leads_to(steps, state, after_step(steps, step, at, world))

  leads_on(steps, state)
  kind = steps[step].code[at].kind
  if not is_stuck(kind, world.words, world.readings) and kind is not :exit(_, _) {
    next = tick(steps, state)
    next_at = next_position(kind, at, world.words)
    leads_through_step(steps, step, next_at, next.world)
    leads_through(steps, state, next, after_step(steps, step, next_at, next.world))
  }
}
