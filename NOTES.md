# Notes

## Open questions
- **Is flagging an action enough, or should it stop the build?** The spec says "flagged", so it's a
  warning and the exit code stays 0. No cutting can make such an action happen exactly once, since
  power can fail between doing it and recording that it was done.
- **What are "the same readings" when a step restarts?** A reading that power cuts off before it's
  committed is taken again, and the replay gives it the same value. A sensor that resets when it's
  read, such as a pulse counter, would lose that value on real hardware. Nothing warns of that.

## Rules that must always hold
1. Given the same readings, a run with power cuts ends with the same stored totals as a run of the
   program as I wrote it, wherever the cuts fall and however many there are.
2. No path through a step needs more energy than one charge holds, counting waking up, restoring,
   saving and committing. So the controller makes progress even if it only ever gets one charge at
   a time.
3. Every outside action that can run and isn't declared safe to repeat is flagged.
4. Nothing is saved unless some path through its step reads it and then overwrites it.
5. A power cut never skips an action, changes its arguments or reorders it. At worst, the action
   that had just been done is done again.
6. The program that's printed is the one that's replayed.
