// Checks that a charge that passes a block's `wait` is enough for the whole block. Each step says
// what's needed from there on, so it's enough to check each one against those that it leads to.
import ./energy { Span, costliest_path, starting_price }
import ./program { Board }
import ./steps { Instruction, Step, have_same_roles, is_unsaved_copy }

pub spec fn are_sound(steps: [Step], board: Board) -> Bool {
  every step in steps { is_sound(step, steps, board) }
}

// True if the step can't enter a block except at its `wait`. In a block, what it says it needs has
// to cover every path to the block's end, and fit one charge. A full charge has to pass its `wait`.
pub spec fn is_sound(step: Step, steps: [Step], board: Board) -> Bool {
  match step.role {
    :alone => every instruction in step.code {
      if instruction.kind is :exit(_, some(next)) and next < steps.size {
        steps[next].role is not :later(_)
      }
    }
    :first(_, needs) | :later(needs) => {
      left = board.budget - starting_price(step.role, board.costs)
      needs.with_restoring <= left
        and (step.role is :later(_) or needs.steady + board.headroom <= left)
        and covers(needs.with_restoring, step.code, board, Span { steps })
        and covers(needs.steady, step.code, board, Span { has_restoring: false, steps })
    }
  }
}

spec fn covers(amount: Int, code: [Instruction], board: Board, span: Span) -> Bool {
  costliest_path(code, 0, board, span) is some(most) and most <= amount
}

fn stays_in_block(instruction: Instruction, steps: [Step]) -> Bool {
  instruction.kind is :exit(_, some(next)) and steps.get(next)?.role is some(:later(_))
}

pub fn waits_for_enough(step: Step, steps: [Step], board: Board) -> Bool {
  claim if result { is_sound(step, steps, board) }

  match step.role {
    :alone => not step.code.any(instruction => stays_in_block(instruction, steps))
    :first(_, needs) | :later(needs) => {
      left = board.budget - energy.for_starting(step.role, board.costs)
      energy.needs_in_block(step.code, steps, board) == needs
        and needs.with_restoring <= left
        and (step.role is :later(_) or energy.to_wait_for(needs, board) <= left)
    }
  }
}

pub proof fn stays_sound_without_saves(steps: [Step], bare: [Step], at: Int, board: Board) {
  require have_same_roles(bare, steps) and 0 <= at < steps.size
  require is_unsaved_copy(bare[at].code, steps[at].code) and is_sound(steps[at], steps, board)
  claim is_sound(bare[at], bare, board)

  code = steps[at].code
  energy.no_dearer_without_saves(
    code,
    bare[at].code,
    0,
    board,
    Span { steps },
    Span { steps: bare },
  )
  energy.no_dearer_without_saves(
    code,
    bare[at].code,
    0,
    board,
    Span { has_restoring: false, steps },
    Span { has_restoring: false, steps: bare },
  )
}
