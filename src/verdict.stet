// Decides whether the two runs of a replay agree, and what the command exits with.
import ./expressions { Variable }
import ./memory { Cell, word_at }
import ./program { Board }
import ./runs { Outcome }

// True if both runs ended for the same reason, with the same value in every word of every total.
pub spec fn is_same_result(a: Outcome, b: Outcome, board: Board) -> Bool {
  a.ending == b.ending and every cell: Cell {
    if is_total(cell.variable, board) {
      word_at(a.memory.words(), cell) == word_at(b.memory.words(), cell)
    }
  }
}

spec fn is_total(variable: Variable, board: Board) -> Bool {
  any declared in board.variables { declared.is_stored and declared.variable == variable }
}

pub fn runs_agree(a: Outcome, b: Outcome, board: Board) -> Bool {
  claim result == is_same_result(a, b, board)

  changed = a.memory.variables_unlike(b.memory)
  a.ending == b.ending
    and not board.variables.any(declared => declared.is_stored and changed.has(declared.variable))
}

pub fn exit_code(uninterrupted: Outcome, interrupted: Outcome, board: Board) -> u8 {
  claim (result == 3) == not is_same_result(uninterrupted, interrupted, board)
  claim if result != 3 {
    result == if uninterrupted.ending is :fault(_, _) { 1 } else { 0 }
  }

  if not runs_agree(uninterrupted, interrupted, board) { return 3 }
  if interrupted.ending is :fault(_, _) { 1 } else { 0 }
}
