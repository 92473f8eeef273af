# Notes

## Open questions
None.

## Rules that must always hold
1. **Totals.** Given the same readings, a run with power cuts ends with the same stored totals as a
   run of the program as I wrote it, wherever the cuts fall and however many there are. Adding a
   `together` block or headroom changes no stored total.
2. **Actions.** A power cut never skips an action, changes its arguments or reorders it. At worst,
   the action that had just been done is done again.
3. **Energy.** No path through a step needs more energy than one charge holds, counting waking up,
   restoring, saving and committing, and a controller with a full charge never sleeps. So it makes
   progress even if it only ever gets one charge at a time.
4. **Blocks.** Once a `together` block's `wait` has passed, the charge never runs out before the
   block's last commit, on any path, even after a chosen cut. So darkness alone never repeats its
   actions or loses its readings. In the dark, a block that no chosen cut falls in ends with at
   least the headroom left.
5. **Flags.** Every outside action that can run and isn't declared safe to repeat is flagged, and so
   is every read that can run of an unrepeatable sensor. A replay counts every reading that it would
   have lost, and every flagged action or read that the charge ran out during.
6. **Saves.** Nothing is saved unless some path through its step reads it and then overwrites it.
7. **The listing.** The program that's printed is the one that's replayed.
8. **The verdict.** A replay says that the totals are the same only if both runs ended for the same
   reason and agree on every stored word. If both ended and they differ, it exits with 3. One that's
   given up on says which run didn't end, and never that the totals are the same. It exits with 3 if
   that was only the interrupted run and `--without-saves` was given, and otherwise with 1.
9. **Budgets.** A program that's accepted at one budget is accepted at every larger one.
10. **Expressions.** Whether an expression is within the limits never depends on the statements
    before it.

## Other rules

### The source
- Both kinds of file are UTF-8, and a line ends with LF, CR LF or CR.
- `--`, and a number with a leading 0, are refused, since C gives them meanings that this language
  lacks. In a file of readings, `010` is ten.
- `together` and `unrepeatable` are reserved, and `gauge` isn't. `unrepeatable` can only follow a
  sensor's cost.
- A reading needs a statement of its own. Only a stored variable can be an array. A name can't hide
  another that's in scope.
- A `for` loop's end is worked out again each time round, as in C.
- Every branch is taken to go either way, except `while` on a nonzero constant. Code after such a
  loop with no `break`, or after a `break`, can't run, and nor can a procedure that's never called.
- A loop or a `break` in a block, or a block without `cost gauge`, is a mistake even in code that
  can't run.

### Limits
- An expression has at most 1,000 operators. The index of an element that's assigned to is an
  expression of its own.
- Parentheses nest at most 1,000 deep. So do `-x`, `!x` and indexes, which are counted together, and
  aren't among the 1,000 operators.
- Each call gets its own copy of the procedure. A call is refused if that would take the program, or
  the procedure that it's in, past 10,000,000 statements and values.

### Steps, saves and energy
- A step ends when the next statement wouldn't fit, just after a reading or an action, at the top of
  every loop, and where paths from different steps meet. So each time round a loop costs a commit.
  It also ends once it's about 1,000 lines long, however large the budget is.
- A block starts a new step, unless the current one is empty, and whatever follows it starts
  another. An empty block still has its `wait` and a commit.
- Reading any element of an array counts as reading all of it. Only the elements that are then
  overwritten are saved, each time that they're written.
- A statement is charged for both sides of `&&` and `||`. A constant is free. `-x` is compiled as
  `0 - x`, `!x` as `x == 0`, and `a[i] += 1` as `a[i] = a[i] + 1`, so its index is charged twice. A
  save reuses the index of its write for free.

### What's too costly
- A statement is never split. One that has to start a step, and can't fit in it, is refused with
  what it needs there. If it's in a block, the block is refused instead.
- A step that ends sooner can spare a save. So before a block is refused, it gets the steps of the
  largest smaller budget at which it's accepted, if there is one, and the code around it keeps the
  whole budget. Before a statement is refused, the same is tried for the whole program. If that
  fails too, the refusal is the one for the budget that was given.
- A block that's refused is said to need what it would if no step in it ended for lack of charge.
  Besides waking and paying for its `wait`, that's the larger of the `wait`'s number, headroom
  included, and its costliest path with restoring, not both. So after a chosen cut, a block may end
  with less than the headroom.

### Warnings
- A warning is given once for each line and action or sensor. A use that can't run gets none, and
  doesn't count towards a warning's ending.
- Warnings come in line order. On a shared line, actions come first, in the order that the printed
  program first has them on that line, and then sensors as they're declared.

### Replays
- Waking up is an operation, and the first one. So is each save, each restored word, each `wait`,
  each statement and each commit. A statement that ends the run isn't counted, and nor is its save.
  A sleep is neither an operation nor a power cut, but waking from it is an operation.
- The uninterrupted run goes first. If it's given up on, the interrupted one isn't tried.
- A `wait` that the charge can't pay for is an ordinary power cut. A chosen cut just after a `wait`
  takes the place of any sleep there.
- The report lists only the elements of an array that aren't 0 in both runs, or `name[all]` if there
  are none. The counts in its sentences have commas, as in `1,000 readings`.
- After how the runs ended, it gives the flags that the charge ran out during, in the order of the
  warnings. Then come the flagged actions that were repeated, in the order of their first repeats,
  and then the lost readings, in the order of the warnings. None of these changes the exit code.
- Running out during a read's save, or during a commit, isn't running out during the read or action.
- After a reading is lost, a second cut loses another only if the sensor has been read again.
