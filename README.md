# blackout

A compiler for controllers that lose power but keep their memory. You write ordinary code and say
what each operation costs. It cuts the code into steps that each fit one charge of the backup
capacitor, saves the values that a restarted step would corrupt, and flags the outside actions and
reads of sensors that aren't safe to repeat. Then it replays the result with power cuts wherever you
like.

Build it with `stet build -o tmp/blackout`.

## Compiling

    tmp/blackout compile examples/chiller.ctl

This prints the new program, and warns that `print_receipt` isn't declared repeatable. Here is one
of its steps:

    step 3 {  // needs at most 78
      restore litres, owed, deliveries
      farmer = farmer.2  // line 38
      poured = poured.2  // line 38
      cents = poured * 42  // line 26
      save litres
      litres = litres + poured  // line 27
      save owed[farmer]
      owed[farmer] = owed[farmer] + cents  // line 28
      save deliveries
      deliveries = deliveries + 1  // line 29
      average_litres = litres / deliveries  // line 30
      next 4
    }

- `save` adds one word's old value to an undo log.
- `next` and `halt` commit: in one move, they empty the log and record which step comes next.
- After a power cut, the controller wakes at the top of the recorded step. `restore` undoes whatever
  is in the log, newest first.
- `farmer.2` is the second variable in the source that's named `farmer`.

An action that isn't declared `repeatable`, or a read of an `unrepeatable` sensor, gets a warning
from both commands, and its comment says `NOT SAFE TO REPEAT`. That doesn't change the exit code.

`--budget 150` tries another size of capacitor. A larger one never gets a program refused: if longer
steps would need too many saves, the compiler keeps the steps of a smaller budget.

## Replaying

    tmp/blackout replay examples/chiller.ctl --readings examples/morning.txt --cut 13,28

This runs your source with steady power, and the steps with cuts after operations 13 and 28:

                           uninterrupted  interrupted
    litres                            28           28
    owed[0]                          294          294
    owed[2]                          882          882
    deliveries                         3            3
    average_litres                     9            9
    warm_spells                        4            4
    warmest                           85           85
    compressor() calls                 5            5
    print_receipt() calls              3            4

    2 power cuts in 115 operations.
    Both runs ended when `card` had no more readings.
    `print_receipt` on line 31 isn't safe to repeat, but had 1 repeat.
    The stored totals are the same.

A restarted step is given the same reading again, even by an `unrepeatable` sensor. If the power
failed between such a read and its commit, the report says so just before the verdict:

    `flow` on line 7 is unrepeatable, so a real controller would have lost 2 readings.

With `--dark`, the charge may run out partway through a flagged action or read. The report counts
each time that one couldn't be paid for though at least one unit was left, unless a chosen cut came
first:

    The charge ran out 3 times during `print_receipt` on line 31, which isn't safe to repeat.

A replay can't tell what such a half-done operation did: a real printer may have printed part of a
receipt, and a real meter may have used up its reading. The trace, the other counts, the verdict and
the exit code all take it that the operation never began. A `together` block prevents this.

| Option | Effect |
|-|-|
| `--readings FILE` | Each line has a sensor's name and some values. A run ends when it needs one that isn't there. Give it again to add another file, whose lines follow those of the one before. |
| `--cut 13,28` | Cuts the power after those operations, counting the ones that are redone. |
| `--trace` | Prints every operation with its number. |
| `--dark` | Gives the controller one charge at a time, and cuts the power whenever it runs out. |
| `--without-saves` | Shows what the saves prevent. With `--cut 13`, the 28 litres become 40. |
| `--max-operations N` | Gives up on a run that doesn't end, and says which run it was. It's 100,000,000 by default. A statement counts as one however long it is, and the limit is only roughly the report's count. |

The exit code is 0 for success, 1 for a mistake in the program or the readings or for a run that's
given up on, 2 for a bad option or a file that can't be read or written, and 3 if the two runs
differ. It's also 3 if, with `--without-saves`, only the interrupted run is given up on, since a cut
can send a counter past its loop's exit. Too low a `--max-operations` can cause that 3 as well.

## Work that must be done on one charge

In the dark, a step starts on whatever charge is left, so it may print a receipt twice or act on a
reading from before a blackout. If your board can measure its capacitor, give `cost gauge` and put
that work in a block, as examples/meter.ctl does:

    together {
      var pulses = read(flow)
      litres += pulses
    }

The block gets steps of its own, and the first one waits for enough charge:

    step 1 {  // needs at most 39
      wait 40  // line 8
      pulses = read(flow)  // line 9, NOT SAFE TO REPEAT
      next 2
    }

    step 2 {  // needs at most 26
      restore litres
      save litres
      litres = litres + pulses  // line 10
      next 1
    }

- 40 is the costliest path from just after the `wait` through the commit that leaves the block,
  counting saves and commits but no restoring.
- A `wait` costs `gauge`. If less than its number is then left, the controller sleeps, and wakes at
  the top of the step with a full charge. A replay sleeps only with `--dark`. Its trace shows
  `SLEEP`, and its report says `Slept 3 times to recharge.` `--without-saves` keeps each `wait`.
- Every path through the block has to fit one charge, counting one waking, the `wait` and a restore
  for each save. With `--budget 54`, this one is refused:
  `this block needs 55, but the budget is 54`.

**If your gauge can read high,** declare `headroom 8`, and it may read up to 8 too high. That's added
to the number in every `wait`, so this one becomes `wait 48`. It's never spent, and `--budget` and
`--without-saves` leave it as it is. A full charge still has to pass the `wait`, or the controller
would sleep for ever. So this block then needs 60: 10 to wake, 2 to measure and 48. Headroom changes
no step, save or `needs at most`, unless the block is only accepted with a smaller budget's steps.

**What a block can't prevent** is a sudden failure, which is what `--cut` stands for. That can still
fall inside a block, and then only the current step restarts. It can repeat an action, lose a
reading, or leave a later step to use a reading from before the failure. So flagged actions and
reads stay flagged. If every use on that line is in a block, the warning ends with
`, but the charge can't run out there`.

## The language

Declare each name before you use it. Semicolons are optional, and `//` starts a comment.

| Write | For |
|-|-|
| `budget 100` | The energy in one charge, as a whole number of any unit. |
| `headroom 8` | How far too high the gauge may read. It's added to the number in every `wait`, and is 0 if you don't give it. |
| `cost load 1, store 2` | What operations cost. Give all of `load`, `store`, `add` (and subtract), `multiply`, `divide` (and remainder), `compare`, `logic`, `branch`, `wake`, `save`, `restore` and `commit`. |
| `cost gauge 2` | What it costs to measure the charge. Only a program with a `together` block has to give it. |
| `sensor probe cost 20` | An input, which is read by `t = read(probe)`. Add `unrepeatable` if reading it uses the value up, as with a pulse counter. A sensor without that word is taken to be safe to read again. |
| `action pay(who, cents) cost 60` | An output, which is called as `pay(1, 500)`. Add `repeatable` if doing it twice is harmless. |
| `const price = 42` | A constant. |
| `stored litres`, `stored low = 99`, `stored owed[4]` | The totals to keep. They start at 0 unless you say otherwise. |
| `var cents = poured * price` | A working variable, until the end of its block. |
| `fn accept(farmer, poured) { … }` | A procedure. It has no result, and can't call itself. |
| `if … { … } else { … }`, `while … { … }`, `for i in 0..n { … }`, `break` | Branches and loops. `for` stops before `n`. |
| `together { … }` | Work that must be done on one charge. It has its own scope, and can't hold a loop or a `break`, even through a call. A block inside another is just part of the outer one. |
| `= += -= *= /= %=` | Assignments. |
| `+ - * / % == != < <= > >= && \|\| !`, `true`, `false` | Expressions, as in C, on 32-bit integers. Overflow, division by zero or a bad index ends the run. |

Blocks nest at most 1,000 deep. An `else if` doesn't count towards that, but blocks, `else if`s and
calls together nest at most 2,500 deep. So a chain that's in no other block can have 2,500 arms.

## How far it can be trusted

The proofs start from the parsed program and readings, and src/meaning.stet says what its statements
mean. They're about a replay, so they carry over to a real board only as far as the assumptions at
the end hold.

**Checked on every compile.** The code that cuts a program into steps isn't proved, so four proved
functions check its work. If a check failed, the compiler would stop, and print no program.
- The steps do what the source does, with any readings. They reach the same memory, by the same
  readings and actions, and end in the same way if the source ends.
- Every path through a step ends in a commit, and none exceeds the budget, counting waking,
  restoring, waiting, saving and committing. The check prices each statement again from your costs.
- If a step reads a value from before it began and then overwrites it, it saves that value first.
- The number in a `wait` covers every path through its block's steps, and each such path fits one
  charge, counting waking, the `wait` and restoring. A full charge passes the `wait`, headroom
  included. No step outside leads into the middle of a block.

Here and in what's proved, a block is a `wait` and the steps that the compiler put under it. That
each `together` gets a `wait`, with all of its statements under it and no others, is only tested.

**Proved,** for every program that passes those checks. A chosen cut is one that you ask for with
`--cut`, and "in the dark" means with `--dark`. `--without-saves` gives up only the first two rules.
- Wherever and however often the power fails, even while values are being restored, a replay that
  ends has the same value in every word of memory as a run of the source. It has used the same
  readings, and it ends for the same reason. Blocks and headroom make no difference to the source's
  run.
- It has also done the same actions, in the same order and with the same arguments. The only extra
  ones are exact repeats of an action that wasn't yet committed.
- From waking up to the next commit, a replay never asks for more energy than one charge holds,
  restoring included.
- A step is started again at most once for each chosen cut, and once more for lack of charge. A
  block's first step may also sleep once after each chosen cut, since restoring uses some charge.
- Once a block's `wait` has passed, only a chosen cut can make any of the block start again. So
  darkness alone never repeats its actions or reads.
- In the dark, a block ends with at least the headroom left, unless a chosen cut has come since its
  `wait` passed.
- A `wait` lets the step go on unless a chosen cut comes first, or it's dark and less than its
  number would be left. With a full charge, enough is always left.
- The power fails only for a chosen cut, or in the dark when an operation needs more than is left.
  Being one unit short is enough.
- Every action that can run and isn't `repeatable` is flagged at its line, and so is every read that
  can run of an `unrepeatable` sensor. Nothing is flagged but such actions and reads in the steps.
  A flag counts as being in a block only if all of its uses are. Printing the flags is only tested.
- If both runs end for the same reason and agree on every stored word, the report says "The stored
  totals are the same." If both end but they disagree, it says "THE RUNS DIFFER." and the exit code
  is 3. Only `--without-saves` can cause that.
- A replay that's given up on gives no verdict. It blames the uninterrupted run if the source
  doesn't end within the limit, and otherwise the interrupted one. The exit code is 3 if it blames
  the interrupted run and `--without-saves` was given, and otherwise 1.
- Each operator gives C's answer, or a fault if there's none that fits in 32 bits. `&&` and `||`
  skip their right side just when C does.

**Only tested,** mostly on made-up programs. The Python in test/ shares no code with the compiler,
and works out for itself what a source should do, and what a printed program does and costs.
- The parser, including how `for`, `+=`, `-x`, `!x` and arguments become plain statements, the
  variables' first values, looking up a cost, and reading the files of readings.
- A program within the limits here and in NOTES.md whose statements and blocks each fit a charge is
  accepted, and passes the four checks. The time that compiling takes grows in step with the
  program's length, calls written out.
- A program that's accepted at one budget is accepted at every larger one. To that end, code that's
  too costly is cut again for each smaller budget that might help, which can take longer.
- A `wait` asks for no more than the costliest path and the headroom. A block that's refused is told
  a budget that's enough for it, though a smaller one may do. A loop or a `break` in a block is
  refused. A program has the same totals with its blocks as without them. Headroom changes no step
  or save, unless a smaller budget has to be tried.
- Nothing is saved unless some path reads its variable first, and no action or read is flagged that
  NOTES.md says is left out.
- A replay ends if the source does, given enough `--max-operations`. It asks for power for each of
  its operations, and `--budget`, `--cut`, `--dark` and `--max-operations` are read and passed on
  correctly.
- A replay counts every reading of an unrepeatable sensor that it would have lost, and the word
  changes no step, total, verdict or exit code.
- A replay counts every flagged action or read that the charge ran out during, and no other.
- The printed program is the one that's replayed, and the flags are printed, once each and in
  order, with the right ending. The trace, the messages and the rest of the report, including its
  table and its count of sleeps, are right.

**Assumed of the hardware**
- Writing one word, adding or removing one log entry, and committing each happen whole or not at all.
- An action or a read that the charge runs out during does nothing. A real one may be half done.
- Your costs aren't too low, and the controller wakes only when it has a full charge.
- A restarted step gets the same reading again. A real `unrepeatable` sensor would lose it, so the
  real totals can differ even when a replay says that they're the same.
- The gauge never reads too high by more than the headroom, and never so low that a full charge
  fails a `wait`, which would leave the controller asleep for ever. A replay's gauge is exact, so
  nothing is proved or tested with one that's wrong.
