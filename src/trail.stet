// The way that leads to the next statement, as far as it's the same however the code is cut. It
// decides nothing about the steps, and only tells the search which budgets are too small to try.
//
// Each of its numbers is a lower bound. One that's too low wastes attempts, but one that's too high
// would get a program refused that a smaller budget accepts.
import ./steps { Instruction }

pub type Trail {
  // The energy of the costliest path so far, for just its statements: no waking, saving or commits.
  pub readonly spent: Int = 0,
  writes: List<Write> = [],  // of whole variables, in the order that they were cut
}

type Write { variable_id: Size, spent_before: Int }

// Where an arm of a branch starts.
pub type Fork { spent: Int, write_count: Size }

pub fn Trail.new() -> Trail { Trail {} }

pub fn Trail.add(edit self, instruction: Instruction) {
  if instruction.kind is :assign(place, _) and place.variable.length == 1 {
    @writes.push(Write { variable_id: place.variable.id, spent_before: @spent })
  }

  @spent += instruction.energy
}

pub fn Trail.spend(edit self, energy: Int) { @spent += energy }

pub fn Trail.fork(self) -> Fork { Fork { spent: @spent, write_count: @writes.size } }

// Goes back to the start of an arm, and returns what the arm adds to the way past its branch. An
// arm that doesn't lead there, such as one that ends with `break`, adds no energy and no writes.
pub fn Trail.end_arm(edit self, fork: Fork, goes_on: Bool) -> Int {
  energy = replace(edit @spent, fork.spent) - fork.spent
  if goes_on { return energy }
  @writes.truncate(fork.write_count)
  0
}

// Returns the least that the statements before this one could cost, in a step that spares it its
// save, or none if no step could.
//
// Such a step has written the whole variable on every path to here, so it starts no later than the
// last write, and holds all that has been spent since. The last write may be in the other arm of
// this branch. The step then starts before the branch, and holds even more.
pub fn Trail.least_to_spare(self, instruction: Instruction) -> Int? {
  variable = (try instruction.kind.target()).variable
  last = try @writes.last_where(write => write.variable_id == variable.id)
  max(@spent - last.spent_before, 0)
}
