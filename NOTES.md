# Notes

## Open questions
- **Is flagging an action enough, or should it stop the build?** The spec says "flagged", so it's a
  warning and the exit code stays 0. No cutting can make such an action happen exactly once, since
  power can fail between doing it and recording that it was done.
- **What are "the same readings" when a step restarts?** A reading that power cuts off before it's
  committed is taken again, and the replay gives it the same value. A sensor that resets when it's
  read, such as a pulse counter, would lose that value on real hardware. Nothing warns of that.
- **Should a replay exit with 3 if only the interrupted run fails to end?** With `--without-saves`, a
  cut can send a counter past its loop's exit. The replay then gives up with 1, as it does for an
  endless source, and doesn't say which run it was. It can't know that the run would never end.
- **Should `--max-operations` limit the work done?** It counts a statement as one, however long, so
  an endless loop over 900 operators takes about 8 minutes to give up. The source's run also counts
  calls and `break`s, and the replay looks only at a commit, so the limit isn't the report's count.

## Rules that must always hold
1. Given the same readings, a run with power cuts ends with the same stored totals as a run of the
   program as I wrote it, wherever the cuts fall and however many there are.
2. No path through a step needs more energy than one charge holds, counting waking up, restoring,
   saving and committing. So the controller makes progress even if it only ever gets one charge at
   a time.
3. Every outside action that can run and isn't declared safe to repeat is flagged.
4. Nothing is saved unless some path through its step reads it and then overwrites it.
5. A power cut never skips an action, changes its arguments or reorders it. At worst, the action
   that had just been done is done again.
6. The program that's printed is the one that's replayed.
7. A replay says that the totals are the same only if both runs ended for the same reason and agree
   on every stored word. If both ended and they differ, it exits with 3.

## Other rules
- A step ends when the next statement wouldn't fit, just after a reading or an action, at the top of
  every loop, and where paths from different steps meet. So each time round a loop costs a commit.
  It also ends once it's about 1,000 lines long, however large the budget is.
- A statement is never split. One that can't fit in a step of its own is refused, with what it needs.
- Every branch is taken to go either way, except `while` on a nonzero constant. Code after such a
  loop with no `break`, or after a `break`, is left out, as is a procedure that's never called. An
  action there isn't flagged.
- Reading any element of an array counts as reading all of it. Only the elements that are then
  overwritten are saved, each time that they're written.
- A statement is charged for both sides of `&&` and `||`. A constant is free. `-x` is compiled as
  `0 - x`, `!x` as `x == 0`, and `a[i] += 1` as `a[i] = a[i] + 1`, so its index is charged twice. A
  save reuses the index of its write for free.
- A `for` loop's end is worked out again each time round, as in C.
- `--`, and a number with a leading 0, are refused, since C gives them meanings that this language
  lacks. In a file of readings, `010` is ten.
- Both kinds of file are UTF-8, and a line ends with LF, CR LF or CR.
- A reading needs a statement of its own. Only a stored variable can be an array. A name can't hide
  another that's in scope.
- An expression has at most 1,000 operators. Blocks and parentheses nest at most 1,000 deep, and
  blocks and calls together 2,500, so that the compiler's stack can't overflow.
- Each call gets its own copy of the procedure. A call is refused if that would take the program, or
  the procedure that it's in, past 10,000,000 statements and values.
- In a replay, waking up is an operation, and the first one. So is each save, each restored word,
  each statement and each commit.
- A replay lists only the elements of an array that aren't 0 in both runs, or `name[all]` if there
  are none. Repeating a flagged action is reported, and doesn't change the exit code.
