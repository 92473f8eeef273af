part of machine

// Why one charge is enough. Every attempt at a step takes the same path, so the log never holds
// more words than that path saves. And the path's price includes restoring each of them.

spec fn saves_on_path(code: [Instruction], at: Int, words: Words, readings: Queues) -> Int {
  decreases code.size - at
  claim result >= 0
  claim if saves_nothing(code) { result == 0 }

  instruction = code.get(at) else return 0
  kind = instruction.kind
  if is_stuck(kind, words, readings) { return 0 }

  own = if instruction.saves { 1 } else { 0 }
  if kind is :exit(_, _) { return own }
  own + saves_on_path(
    code,
    next_position(kind, at, words),
    words_after(kind, words, readings),
    readings,
  )
}

// What's enough for the rest of the step, once the log has been restored.
spec fn still_needs(
  code: [Instruction],
  at: Int,
  words: Words,
  readings: Queues,
  board: Board,
) -> Int {
  (costliest_path(code, at, board, Span {}) else 0)
    - saves_on_path(code, at, words, readings) * board.costs.of(:restore)
}

spec fn can_finish(
  code: [Instruction],
  at: Int,
  words: Words,
  readings: Queues,
  supply: Supply,
) -> Bool {
  costliest_path(code, at, supply.board, Span {}) is not none
    and supply.can_pay(still_needs(code, at, words, readings, supply.board))
}

spec fn was_cut(before: Supply, after: Supply) -> Bool {
  after.is_full() and after.cuts_to_come() < before.cuts_to_come()
}

proof fn path_pays_for_restoring(
  code: [Instruction],
  at: Int,
  words: Words,
  readings: Queues,
  board: Board,
) {
  require costliest_path(code, at, board, Span {}) is not none
  decreases code.size - at

  claim still_needs(code, at, words, readings, board) >= 0

  kind = code[at].kind
  if kind is not :exit(_, _) {
    path_pays_for_restoring(
      code,
      next_position(kind, at, words),
      words_after(kind, words, readings),
      readings,
      board,
    )
  }
}

proof fn pays_for_one_instruction(
  code: [Instruction],
  at: Int,
  words: Words,
  readings: Queues,
  board: Board,
) {
  require costliest_path(code, at, board, Span {}) is not none

  spec kind = code[at].kind
  spec next = next_position(kind, at, words)
  spec own = energy.price(kind, board) + if code[at].saves { board.costs.of(:save) } else { 0 }
  spec rest = if kind is :exit(_, _) {
    board.costs.of(:commit)
  } else {
    still_needs(code, next, words_after(kind, words, readings), readings, board)
  }

  claim kind is :exit(_, _) or costliest_path(code, next, board, Span {}) is not none
  claim is_stuck(kind, words, readings)
    or (rest >= 0 and own + rest <= still_needs(code, at, words, readings, board))

  if kind is not :exit(_, _) {
    path_pays_for_restoring(code, next, words_after(kind, words, readings), readings, board)
  }
}
