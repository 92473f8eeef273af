// Runs one step the way the controller would, starting it again whenever the power fails.
import ./blocks
import ./energy { Span, costliest_path, fits_one_charge, price_beyond, restoring_price }
import ./expressions { Expression, Fault, Word }
import ./hazards { has_hazard, is_restartable, mentions, reads }
import ./memory {
  Cell, Memory, Words, arguments_fault, fault_in, hold_the_same, value_of, values_of, word_at,
}
import ./program { Board }
import ./readings { Queues, Readings }
import ./runs { ActionCall, Ending }
import ./steady {
  Close, Finish, are_alike, call_made, ending_at, finish, is_stuck, next_position, words_after,
  written,
}
import ./steps { Instruction, Kind, Step }
import ./supply { Effect, Entry, Supply, with_call }

part machine/proof, machine/spending

pub type StepEnd = committed(at: Size) | stopped(Ending)

// An entry in the undo log, which survives a power cut as the rest of memory does.
data Saved { cell: Cell, value: Word }

pub spec fn is_as_steady(end: StepEnd, memory: Memory, steady: Finish) -> Bool {
  close: Close = match end {
    :committed(at) => :committed(at)
    :stopped(ending) => :stopped(ending)
  }

  close == steady.close and hold_the_same(memory.words(), steady.words)
}

// A step without its saves may go wrong, but it still has to keep to the budget.
pub spec fn can_run(step: Step, board: Board) -> Bool {
  fits_one_charge(step, board) and (is_restartable(step.code) or saves_nothing(step.code))
}

pub spec fn saves_nothing(code: [Instruction]) -> Bool {
  every instruction in code { not instruction.saves }
}

// Only the proofs look at the other `steps`, for what the rest of a block needs.
pub fn run_step(
  step: Step,
  steps: [Step],
  edit memory: Memory,
  readings: Readings,
  edit supply: Supply,
  observe: fn(Entry),
) -> StepEnd {
  spec code = step.code
  proved require can_run(step, supply.board)
  proved require supply.has_committed or supply.is_full()
  proved require blocks.is_sound(step, steps, supply.board) and has_enough_for(step, supply)

  spec steady = finish(code, 0, (old memory).words(), readings.queues())
  claim if result is :committed(_) { supply.has_committed and supply.record.uncommitted is none }

  // Whenever and however often the power fails, a step that saves enough leaves every word of
  // memory as steady power would, and takes the same exit or stops for the same reason.
  claim if is_restartable(code) { is_as_steady(result, memory, steady) }

  // It also does the action that steady power would, with the same arguments, and no other.
  claim if is_restartable(code) {
    supply.record.calls == with_call(old supply.record, steady.call).calls
  }

  // It's started again only for a chosen cut, or once because earlier steps had used some of the
  // charge. A step that waits may also sleep once after each chosen cut, if restoring has used
  // some. So it gets done even on one charge at a time.
  spec late_sleeps = if step.role is :first(_, _) { (old supply).cuts.size } else { 0 }
  claim restore.calls.size <= 1 + (old supply).cuts_to_come() + late_sleeps

  // Once a block's statements have begun, only a chosen cut makes any of them start again. And each
  // commit leaves enough for the rest of the block.
  claim if step.role is not :alone {
    attempt.calls.size <= 1 + (old supply).cuts.size - supply.cuts.size
  }

  claim if result is :committed(at) { leaves_enough(step, at, steps, supply) }

  // In the dark, each commit in a block leaves the headroom too, unless a chosen cut has come since
  // its `wait` passed.
  claim if result is :committed(_) and step.role is not :alone {
    has_no_cut = supply.cuts.size == old supply.cuts.size
    supply.is_uncut == (step.role is :first(_, _) or (old supply.is_uncut and has_no_cut))
      and if supply.is_dark and supply.is_uncut { supply.charge >= supply.board.headroom }
  }

  spec start = memory.words()
  var log = List<Saved>()  // A commit empties it.
  loop {
    invariant if is_restartable(code) {
      can_recover(code, start, readings.queues(), log, memory.words())
    }

    // An attempt that was cut off has done the steady run's action, or none.
    invariant if is_restartable(code) {
      supply.record == old supply.record
        or supply.record == with_call(old supply.record, steady.call)
    }

    invariant supply.has_committed or supply.is_full()
    invariant log.size <= saves_on_path(code, 0, start, readings.queues())
    invariant supply.is_full() or (log.is_empty() and has_enough_for(step, supply))
    invariant restore.calls.size + restarts_to_come(step, log, supply)
      <= (old supply).cuts_to_come() + late_sleeps
    invariant step.role is :alone or attempt.calls.size + supply.cuts.size <= old supply.cuts.size
    invariant if step.role is :later(_) {
      supply.is_uncut == (old supply.is_uncut and supply.cuts.size == old supply.cuts.size)
        and if supply.is_uncut { log.is_empty() and has_enough_for(step, supply) }
    }

    proof path_pays_for_restoring(code, 0, start, readings.queues(), supply.board, Span {})
    if not restore(step, edit memory, edit log, edit supply, observe) { continue }
    if step.role is :first(_, needs) {
      number = energy.to_wait_for(needs, supply.board)
      if not supply.wait(number, step.code, observe) { continue }
    }

    proof {
      if is_restartable(code) {
        finish_alike(code, 0, start, memory.words(), readings.queues())
      }
    }

    if attempt(step, steps, edit memory, edit log, readings, edit supply, observe) is some(end) {
      return end
    }
  }
}

// Undoes the log, newest first, and returns whether the power lasted.
fn restore(
  step: Step,
  edit memory: Memory,
  edit log: List<Saved>,
  edit supply: Supply,
  observe: fn(Entry),
) -> Bool {
  spec cost = (old supply).board.costs.of(:restore)
  proved require fits_one_charge(step, supply.board) and supply.can_pay(log.size * cost)

  claim if result {
    log.is_empty()
      and supply.can_pay(old supply.charge - old log.size * cost)
      and supply.has_committed == old supply.has_committed
      and supply.cuts_to_come() == (old supply).cuts_to_come()
  } else {
    log.size <= old log.size and was_cut(old supply, supply)
  }

  claim if (old log).is_empty() { result and identical(supply, old supply) }
  claim if not result and not old supply.has_committed { supply.cuts.size < old supply.cuts.size }
  claim supply.is_dark == old supply.is_dark and supply.cuts.size <= old supply.cuts.size
  claim supply.is_uncut == (old supply.is_uncut and supply.cuts.size == old supply.cuts.size)
  claim supply.record == old supply.record
  claim every cell: Cell {
    restored(log, memory.words(), cell) == restored(old log, (old memory).words(), cell)
  }

  while log.last() is some(saved) {
    invariant supply.can_pay(old supply.charge - (old log.size - log.size) * cost)
    invariant log.size <= old log.size and supply.has_committed == old supply.has_committed

    if not supply.power(:restore(saved.cell, saved.value), step.code, observe) { return false }
    memory.set(saved.cell, saved.value)
    _ = log.pop()
  }

  true
}

// Runs the step from its top. Returns none if the power fails.
fn attempt(
  step: Step,
  steps: [Step],
  edit memory: Memory,
  edit log: List<Saved>,
  readings: Readings,
  edit supply: Supply,
  observe: fn(Entry),
) -> StepEnd? {
  spec code = step.code
  require log.is_empty()
  proved require fits_one_charge(step, supply.board)
  proved require can_finish(code, 0, memory.words(), readings.queues(), supply)
  proved require lasts_the_block(step, 0, memory.words(), readings.queues(), steps, supply)

  spec start = (old memory).words()
  spec steady = finish(code, 0, start, readings.queues())
  spec with_action = with_call(old supply.record, steady.call)
  claim if result is some(end) {
    is_as_steady(end, memory, steady) and supply.record.calls == with_action.calls
  } else {
    supply.record == old supply.record or supply.record == with_action
  }

  claim if is_restartable(code) {
    can_recover(code, start, readings.queues(), log, memory.words())
  }

  claim if result is some(:committed(_)) {
    supply.has_committed and supply.record.uncommitted is none
  }

  claim if result is none {
    log.size <= saves_on_path(code, 0, start, readings.queues()) and was_cut(old supply, supply)
  }

  // In a block, the power fails only for a chosen cut.
  claim if result is none and step.role is not :alone { supply.cuts.size < old supply.cuts.size }
  claim if result is some(:committed(exit)) { leaves_enough(step, exit, steps, supply) }
  claim supply.is_dark == old supply.is_dark and supply.cuts.size <= old supply.cuts.size
  claim supply.is_uncut == (old supply.is_uncut and supply.cuts.size == old supply.cuts.size)
  claim if result is not none { supply.cuts.size == old supply.cuts.size }

  var at: Size = 0
  loop {
    invariant are_alike(finish(code, at, memory.words(), readings.queues()), steady)
    invariant supply.record == old supply.record
    invariant if is_restartable(code) {
      can_recover(code, start, readings.queues(), log, memory.words())
    }

    invariant if is_restartable(code) {
      every cell: Cell {
        if matters(code, 0, start, readings.queues(), cell) and oldest_saved(log, cell) is none {
          is_protected(code, at, memory.words(), readings.queues(), cell)
        }
      }
    }

    invariant can_finish(code, at, memory.words(), readings.queues(), supply)
    invariant lasts_the_block(step, at, memory.words(), readings.queues(), steps, supply)
    invariant supply.cuts_to_come() == (old supply).cuts_to_come()
    invariant supply.is_dark == old supply.is_dark and supply.cuts.size == old supply.cuts.size
    invariant supply.is_uncut == old supply.is_uncut
    invariant log.size + saves_on_path(code, at, memory.words(), readings.queues())
      <= saves_on_path(code, 0, start, readings.queues())

    proof {
      words = memory.words()
      pays_for_one_instruction(code, at, words, readings.queues(), supply.board, Span {})
      pays_for_one_instruction(code, at, words, readings.queues(), supply.board, Span { steps })
      pays_for_one_instruction(code, at, words, readings.queues(), supply.board, Span {
        has_restoring: false,
        steps,
      })
    }

    instruction = step.code[at]
    effect = effect_of(instruction, memory, readings) catch ending { return :stopped(ending) }

    if instruction.saves and effect is some(:write(cell, _)) {
      saved = Saved { cell, value: memory.get(cell) }
      if not supply.power(:save(at, cell, saved.value), step.code, observe) { return none }
      log.push(saved)
    }

    if effect is some(due) and not supply.power(:perform(at, due), step.code, observe) {
      return none
    }

    if effect is some(:write(cell, value)) { memory.set(cell, value) }

    match instruction.kind {
      :assign(_, _) | :end_branch => at += 1
      :branch(_, skip) => at += if effect is some(:test(true)) { 1 } else { 1 + skip }
      :otherwise(skip) => at += 1 + skip
      :exit(_, _) => return if supply.power(:commit(at), step.code, observe) {
        :committed(at)
      } else {
        none
      }
    }
  }
}

fn effect_of(instruction: Instruction, memory: Memory, readings: Readings) -> Effect? fails Ending {
  spec kind = instruction.kind
  claim if fails ending { ending == ending_at(instruction, memory.words()) }
  claim fails == is_stuck(kind, memory.words(), readings.queues())
  claim if succeeds {
    written(kind, memory.words(), readings.queues())
      == if result is some(:write(cell, value)) { (cell, value) } else { none }
  }

  claim if succeeds {
    (result is none) == (kind is :otherwise(_) | :end_branch | :exit(:nothing, _))
  }

  claim if succeeds {
    if call_made(instruction, memory.words()) is some(due) {
      result is some(:act(call)) and call.action == due.action and call.arguments == due.arguments
    } else {
      result is not some(:act(_))
    }
  }

  claim if succeeds and kind is :branch(condition, _) {
    (result is some(:test(true))) == (value_of(memory.words(), condition) != 0)
  }

  match instruction.kind {
    :assign(place, value) => :write(memory.locate(place), memory.evaluate(value))
    :branch(condition, _) => :test(memory.evaluate(condition) != 0)
    :exit(:sense(place, sensor), _) =>
      :write(memory.locate(place), readings.peek(sensor) else fail Ending.out_of_readings(sensor))
    :exit(:act(action, arguments), _) =>
      :act(ActionCall { action, arguments: memory.evaluate_all(arguments) })
    :otherwise(_) | :end_branch | :exit(:nothing, _) => none
  } catch Fault(fault) {
    fail Ending.fault(instruction.line, fault)
  }
}
