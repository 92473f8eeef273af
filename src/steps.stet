// The compiled program. A step has no loops, and every path through it ends with an exit, which
// commits the step's work and names the step that comes next.
import ./expressions { Expression, Place }

pub data Step { code: List<Instruction> = [], role: Role = :alone }

// A step's part in a `together` block. The first step begins with a `wait`, before its code. A
// commit leaves the block unless it leads to a `later` step.
pub type Role = alone | first(line: Int, Needs) | later(Needs)

// The energy for the costliest path from a step's code through the commit that leaves its block.
pub data Needs {
  steady: Int = 0,  // The number in a `wait` is this and the headroom.
  with_restoring: Int = 0,
} where 0 <= steady <= with_restoring

pub spec fn is_unsaved_copy(bare: [Instruction], code: [Instruction]) -> Bool {
  bare.size == code.size
    and every at, instruction in code { bare[at] == Instruction { ..instruction, saves: false } }
}

pub spec fn have_same_roles(a: [Step], b: [Step]) -> Bool {
  a.size == b.size and every at, step in a { step.role == b[at].role }
}

pub fn Step.remove_saves(edit self) {
  claim is_unsaved_copy(@code, old @code)

  for edit instruction in @code { instruction.saves = false }
}

pub data Instruction {
  kind: Kind,
  line: Int,            // in the source
  energy: Size,         // for the statement itself, without saving or committing
  saves: Bool = false,  // The word that it overwrites is first added to the undo log.
}

// Each instruction is one line of the listing. `skip` counts the instructions that are jumped over.
pub type Kind =
  | assign(Place, Expression)
  | branch(Expression, skip: Size)  // jumps if the condition is false
  | otherwise(skip: Size)           // ends the first arm, and jumps over the second
  | end_branch
  | exit(Outside, next: Size?)  // the program is over if `next` is none

// The outside world can only be reached just before a commit. So a restarted step never meets a
// reading that could send it down another path, and it never redoes more than one action.
pub type Outside = nothing | sense(Place, sensor: Size) | act(action: Size, List<Expression>)

// Returns what the instruction writes to.
pub fn Kind.target(self) -> read Place? {
  match self {
    :assign(place, _) | :exit(:sense(place, _), _) => place
    :branch(_, _) | :otherwise(_) | :end_branch | :exit(:nothing | :act(_, _), _) => none
  }
}

pub fn Instruction.saved_place(self) -> read Place? {
  if @saves { @kind.target() } else { none }
}
