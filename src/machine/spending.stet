part of machine

// Why one charge is enough. Every attempt at a step takes the same path, so the log never holds
// more words than that path saves. And the path's price includes restoring each of them.

spec fn saves_on_path(code: [Instruction], at: Int, words: Words, readings: Queues) -> Int {
  decreases code.size - at
  claim result >= 0
  claim if saves_nothing(code) { result == 0 }

  instruction = code.get(at) else return 0
  kind = instruction.kind
  if is_stuck(kind, words, readings) { return 0 }

  own = if instruction.saves { 1 } else { 0 }
  if kind is :exit(_, _) { return own }
  own + saves_on_path(
    code,
    next_position(kind, at, words),
    words_after(kind, words, readings),
    readings,
  )
}

// What's enough for the rest of the span, once the log has been restored.
spec fn still_needs(
  code: [Instruction],
  at: Int,
  words: Words,
  readings: Queues,
  board: Board,
  span: Span,
) -> Int {
  (costliest_path(code, at, board, span) else 0)
    - saves_on_path(code, at, words, readings) * restoring_price(span, board.costs)
}

spec fn can_finish(
  code: [Instruction],
  at: Int,
  words: Words,
  readings: Queues,
  supply: Supply,
) -> Bool {
  costliest_path(code, at, supply.board, Span {}) is not none
    and supply.can_pay(still_needs(code, at, words, readings, supply.board, Span {}))
}

// True if the charge is enough to get from `at` to the end of the step's block, if it has to be.
// After a `wait`, the number without restoring shows that, and the headroom is kept. After a cut,
// the one with restoring may have to.
spec fn lasts_the_block(
  step: Step,
  at: Int,
  words: Words,
  readings: Queues,
  steps: [Step],
  supply: Supply,
) -> Bool {
  not supply.is_dark
    or step.role is :alone
    or lasts(step.code, at, words, readings, supply, Span { has_restoring: false, steps })
    or (not supply.is_uncut and lasts(step.code, at, words, readings, supply, Span { steps }))
}

spec fn lasts(
  code: [Instruction],
  at: Int,
  words: Words,
  readings: Queues,
  supply: Supply,
  span: Span,
) -> Bool {
  costliest_path(code, at, supply.board, span) is not none
    and still_needs(code, at, words, readings, supply.board, span) <= spendable(supply)
}

// From a `wait` until a chosen cut, a block leaves the headroom alone.
spec fn spendable(supply: Supply) -> Int {
  supply.charge - if supply.is_uncut { supply.board.headroom } else { 0 }
}

// In the dark, a later step of a block relies on what the steps before it have left.
pub spec fn has_enough_for(step: Step, supply: Supply) -> Bool {
  if supply.is_dark and step.role is :later(needs) { needs.steady <= spendable(supply) }
}

pub spec fn leaves_enough(step: Step, exit: Int, steps: [Step], supply: Supply) -> Bool {
  if supply.is_dark
      and step.role is not :alone
      and step.code.get(exit)?.kind is some(:exit(_, next)) {
    price_beyond(next, Span { has_restoring: false, steps }) <= spendable(supply)
  }
}

// A step that waits may sleep whenever it has had something to restore.
spec fn restarts_to_come(step: Step, log: [Saved], supply: Supply) -> Int {
  sleeps = supply.cuts.size + if log.is_empty() { 0 } else { 1 }
  supply.cuts_to_come() + if step.role is :first(_, _) { sleeps } else { 0 }
}

spec fn was_cut(before: Supply, after: Supply) -> Bool {
  after.is_full() and after.cuts_to_come() < before.cuts_to_come()
}

proof fn path_pays_for_restoring(
  code: [Instruction],
  at: Int,
  words: Words,
  readings: Queues,
  board: Board,
  span: Span,
) {
  require costliest_path(code, at, board, span) is not none
  decreases code.size - at

  claim still_needs(code, at, words, readings, board, span) >= 0

  kind = code[at].kind
  if kind is not :exit(_, _) {
    path_pays_for_restoring(
      code,
      next_position(kind, at, words),
      words_after(kind, words, readings),
      readings,
      board,
      span,
    )
  }
}

proof fn pays_for_one_instruction(
  code: [Instruction],
  at: Int,
  words: Words,
  readings: Queues,
  board: Board,
  span: Span,
) {
  spec is_priced = costliest_path(code, at, board, span) is not none

  require 0 <= at < code.size

  spec kind = code[at].kind
  spec next = next_position(kind, at, words)
  spec own = energy.price(kind, board) + if code[at].saves { board.costs.of(:save) } else { 0 }
  spec rest = if kind is :exit(_, following) {
    board.costs.of(:commit) + price_beyond(following, span)
  } else {
    still_needs(code, next, words_after(kind, words, readings), readings, board, span)
  }

  claim not is_priced or kind is :exit(_, _) or costliest_path(code, next, board, span) is not none
  claim not is_priced
    or is_stuck(kind, words, readings)
    or (rest >= 0 and own + rest <= still_needs(code, at, words, readings, board, span))

  if is_priced and kind is not :exit(_, _) {
    path_pays_for_restoring(code, next, words_after(kind, words, readings), readings, board, span)
  }
}
