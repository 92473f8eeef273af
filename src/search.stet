// Looks for a smaller budget at which some code can be cut.
//
// A step that ends sooner can spare a save, so a cut for a smaller budget may work where one for a
// larger budget doesn't. Its steps fit the larger charge too, so nothing is refused until those
// budgets have been tried.

// What exceeds the budget: a step with no statement or with just one, or a whole `together` block.
pub type Work = empty_step | statement(line: Int) | block(line: Int)

// No smaller budget would help, so the program is refused.
pub data TooCostly { work: Work, needs: Int }

// One cut has failed. Of the smaller budgets, only those from `least` to `most` might work.
pub data Overrun { problem: TooCostly, least: Int, most: Int }

// Returns the cut for the largest smaller budget that works, if there is one.
pub fn retry<T>(overrun: Overrun, cut_for: fn(Int) -> T fails Overrun | TooCostly | TooDeep) -> T? {
  var least = overrun.least, most = overrun.most
  while least <= most {
    return cut_for(most) catch failure {
      Overrun(next) = failure else return none  // No budget would cure the other failures.
      least = max(least, next.least)
      most = next.most
      continue
    }
  }

  none
}
