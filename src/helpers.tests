// What the tests of several modules share.

// Puts costs on the source's first line, so that its line numbers stay the same. Waking and
// committing take 15 of the budget, and a save with its restore takes 7.
pub fn with_costs(source: Str, budget: Int = 1000) -> Text {
  "budget {budget} cost load 1, store 2, add 1, multiply 4, divide 8, compare 1, logic 1, "
    + "branch 1, wake 10, save 3, restore 4, commit 5; {source}"
}
