# blackout

`blackout` is a compiler for controllers that can lose power at any moment but keep their memory,
such as the one on a solar milk chiller. You write ordinary code and say how much energy each
operation costs. It divides the code into steps that each fit one charge of the backup capacitor,
and saves the values that a restarted step would corrupt. It warns you of outside actions and reads
of sensors that aren't safe to repeat. It can then replay the result with power cuts wherever you
like, to show that the totals come out the same.

## A first example

Build the command from the top of this project:

    stet build -o tmp/blackout

The program in examples/litres.ctl keeps one total. Its `budget` is the energy in one charge.

    // Adds up the litres of milk that are poured onto a scale.
    budget 100
    cost load 1, store 2, add 1, multiply 4, divide 12, compare 1, logic 1, branch 1
    cost wake 10, save 3, restore 3, commit 5
    sensor scale cost 30
    stored litres
    while true {
      var poured = read(scale)
      litres += poured
    }

Compile it:

    tmp/blackout compile examples/litres.ctl

That prints the declarations again, and then these steps:

    step 1 {  // needs at most 47
      poured = read(scale)  // line 8
      next 2
    }

    step 2 {  // needs at most 26
      restore litres
      save litres
      litres = litres + poured  // line 9
      next 1
    }

After a power cut, the controller wakes at the top of the step that it was in. Step 2 could then add
the same milk twice, so the compiler has protected it.
- `save` adds one word's old value to an undo log.
- `restore` undoes whatever is in the log, newest first.
- `next` commits the step. In one move, it empties the log and records which step comes next. `halt`
  does the same at the end of a program.

Now replay it with the readings in examples/litres.txt, which are `scale 12 7 9`. The fifth
operation is the first write to `litres`, so cut the power just after that:

    tmp/blackout replay examples/litres.ctl --readings examples/litres.txt --cut 5

The report sets your source, run with steady power, beside the steps, run with the cut:

            uninterrupted  interrupted
    litres             28           28

    1 power cut in 20 operations.
    Both runs ended when `scale` had no more readings.
    The stored totals are the same.

To see what the save prevents, leave it out. The write is then the fourth operation:

    tmp/blackout replay examples/litres.ctl --readings examples/litres.txt --cut 4 --without-saves

The first 12 litres are now counted twice:

            uninterrupted  interrupted
    litres             28           40  CORRUPTED

    1 power cut in 15 operations.
    Both runs ended when `scale` had no more readings.
    THE RUNS DIFFER.

If two variables in a source have the same name, such as `farmer`, the second is printed as
`farmer.2`.

## Options and exit codes

`compile` takes only `--budget`, and `replay` takes all of these.

| Option | Effect |
|-|-|
| `--budget 150` | Tries another size of capacitor. A larger one never gets a program refused: if longer steps would need too many saves, the compiler keeps the steps of a smaller budget. |
| `--readings FILE` | Gives the sensors their values. Each line has a sensor's name and some values, and a run ends when it needs one that isn't there. Give it again to add another file, whose lines follow those of the one before. |
| `--cut 13,28` | Cuts the power after those operations, counting the ones that are redone. Every comma starts another number, so `--cut 1,050` is two cuts, at 1 and 50. |
| `--trace` | Prints every operation with its number. |
| `--dark` | Gives the controller one charge at a time, and cuts the power whenever it runs out. |
| `--without-saves` | Shows what the saves prevent. The report compares totals, so an action's corrupted arguments show only in the trace. |
| `--max-operations N` | Gives up on a run that doesn't end, and says which run it was. It's 100,000,000 by default. A statement counts as one however long it is, and the limit is only roughly the report's count. |

On this page, a *chosen cut* is one that you ask for with `--cut`, and *in the dark* means with
`--dark`.

| Exit code | Meaning |
|-|-|
| 0 | The command succeeded. |
| 1 | There's a mistake in the program or the readings, or a run was given up on. |
| 2 | An option is bad, or a file can't be read or written. |
| 3 | The two runs differ. |

The code is also 3 if, with `--without-saves`, only the interrupted run is given up on, since a cut
can send a counter past its loop's exit. Too low a `--max-operations` can cause that 3 as well.

## Actions and reads that aren't safe to repeat

A save can't undo a printed receipt, or give a pulse counter its pulses back. So the compiler flags
each action that isn't declared `repeatable`, and each read of an `unrepeatable` sensor. Both
commands print a warning for it, and its comment in the steps says `NOT SAFE TO REPEAT`. That
doesn't change the exit code.

The whole chiller, in examples/chiller.ctl, has such an action:

    tmp/blackout replay examples/chiller.ctl --readings examples/morning.txt --cut 13,28

The totals survive those two cuts, but the report ends by saying that a receipt was printed twice:

    `print_receipt` on line 31 isn't safe to repeat, but had 1 repeat.
    The stored totals are the same.

A restarted step is given the same reading again, even by an `unrepeatable` sensor. If the power
failed between such a read and its commit, the report says so just before the verdict:

    `flow` on line 7 is unrepeatable, so a real controller would have lost 2 readings.

With `--dark`, the charge may run out partway through a flagged action or read. The report counts
each time that one couldn't be paid for though at least one unit was left, unless a chosen cut came
first:

    The charge ran out 3 times during `print_receipt` on line 31, which isn't safe to repeat.

A replay can't tell what such a half-done operation did: a real printer may have printed part of a
receipt, and a real meter may have used up its reading. The trace, the other counts, the verdict and
the exit code all take it that the operation never began. A `together` block, which is described
next, prevents this.

## Work that must be done on one charge

In the dark, a step starts on whatever charge is left, so it may print a receipt twice or act on a
reading from before a blackout. If your board can measure its capacitor, give `cost gauge` and put
that work in a `together` block, as examples/meter.ctl does. On this page, a *block* is always one
of these, and never just any pair of braces.

    together {
      var pulses = read(flow)
      litres += pulses
    }

The block gets steps of its own, and the first one waits for enough charge:

    step 1 {  // needs at most 39
      wait 40  // line 8
      pulses = read(flow)  // line 9, NOT SAFE TO REPEAT
      next 2
    }

    step 2 {  // needs at most 26
      restore litres
      save litres
      litres = litres + pulses  // line 10
      next 1
    }

- The 40 is the energy for the costliest path from just after the `wait` through the commit that
  leaves the block, counting saves and commits but no restoring.
- A `wait` costs `gauge`. If less than its number is then left, the controller sleeps, and wakes at
  the top of the step with a full charge. A replay sleeps only with `--dark`. Its trace shows
  `SLEEP`, and its report says `Slept 3 times to recharge.` `--without-saves` keeps each `wait`.
- Every path through the block has to fit one charge, counting one waking, the `wait` and a restore
  for each save. With `--budget 54`, this one is refused:
  `this block needs 55, but the budget is 54`.

**If your gauge can read high,** declare `headroom 8`, and it may read up to 8 too high. That's added
to the number in every `wait`, so this one becomes `wait 48`. It's never spent, and `--budget` and
`--without-saves` leave it as it is. A full charge still has to pass the `wait`, or the controller
would sleep for ever. So this block then needs 60: 10 to wake, 2 to measure and 48. Headroom changes
no step, save or `needs at most`, unless the block is only accepted with a smaller budget's steps.

**What a block can't prevent** is a sudden failure, which is what `--cut` stands for. That can still
fall inside a block, and then only the current step restarts. It can repeat an action, lose a
reading, or leave a later step to use a reading from before the failure. So flagged actions and
reads stay flagged. If every use on that line is in a block, the warning ends with
`, but the charge can't run out there`.

## The language

Declare each name before you use it. Semicolons are optional, and `//` starts a comment.

| Write | For |
|-|-|
| `budget 100` | The energy in one charge, as a whole number of any unit. |
| `headroom 8` | How far too high the gauge may read. It's added to the number in every `wait`, and is 0 if you don't give it. |
| `cost load 1, store 2` | What operations cost. Give all of `load`, `store`, `add` (and subtract), `multiply`, `divide` (and remainder), `compare`, `logic`, `branch`, `wake`, `save`, `restore` and `commit`. |
| `cost gauge 2` | What it costs to measure the charge. Only a program with a `together` block has to give it. |
| `sensor probe cost 20` | An input, which is read by `t = read(probe)`. Add `unrepeatable` if reading it uses the value up, as with a pulse counter. A sensor without that word is taken to be safe to read again. The word changes no step, save or energy. |
| `action pay(who, cents) cost 60` | An output, which is called as `pay(1, 500)`. Add `repeatable` if doing it twice is harmless. |
| `const price = 42` | A constant. |
| `stored litres`, `stored low = 99`, `stored owed[4]` | The totals to keep. They start at 0 unless you say otherwise. |
| `var cents = poured * price` | A working variable, which lasts until the braces around it close. |
| `fn accept(farmer, poured) { … }` | A procedure. It has no result, and can't call itself. |
| `if … { … } else { … }`, `while … { … }`, `for i in 0..n { … }`, `break` | Branches and loops. `for` stops before `n`. |
| `together { … }` | Work that must be done on one charge. It has its own scope, and can't hold a loop or a `break`, even through a call. A block inside another is just part of the outer one. |
| `= += -= *= /= %=` | Assignments. |
| `+ - * / % == != < <= > >= && \|\| !`, `true`, `false` | Expressions, as in C, on 32-bit integers. Overflow, division by zero or a bad index ends the run. |

Braces nest at most 1,000 deep. An `else if` doesn't count towards that, but braces, `else if`s and
calls together nest at most 2,500 deep. So a chain that's inside no braces can have 2,500 arms.

Code that can't run, such as whatever follows an endless loop, is dropped with no warning. NOTES.md
says which code that is, and gives the finer rules and the other limits.

## What's proved, and what's only tested

These four things are proved for every program that compiles.
- A replay that ends has the same totals as an uninterrupted run, wherever the power cuts fall,
  unless you leave out the saves. It does the same actions too, though it may repeat one that wasn't
  yet committed.
- No path through a step needs more energy than one charge holds.
- Every action or read that can run and isn't safe to repeat is found, to be flagged.
- Once a block's `wait` has passed, the charge doesn't run out before the block ends.

The code that makes the steps isn't proved itself. Instead, proved checks judge its work on every
compile. It's only tested that a program which should compile does, and that each block gets its
`wait`. Reading the source and the readings is only tested too, and so is printing the steps, the
warnings and all of the report but its verdict.

The proofs start from the parsed program and readings, and src/meaning.stet says what its statements
mean. They're about a replay, so they carry over to a real board only as far as the assumptions at
the end of this page hold. The rest of this part gives the exact terms.

### Checked on every compile

Four proved functions check the steps. If a check failed, the compiler would stop, and print no
program.
- The steps do what the source does, with any readings. They reach the same memory, by the same
  readings and actions, and end in the same way if the source ends.
- Every path through a step ends in a commit, and none exceeds the budget, counting waking,
  restoring, waiting, saving and committing. The check prices each statement again from your costs.
- If a step reads a value from before it began and then overwrites it, it saves that value first.
- The number in a `wait` covers every path through its block's steps, and each such path fits one
  charge, counting waking, the `wait` and restoring. A full charge passes the `wait`, headroom
  included. No step outside leads into the middle of a block.

Here and in what's proved, a block is a `wait` and the steps that the compiler put under it. That
each `together` gets a `wait`, with all of its statements under it and no others, is only tested.

### Proved

These rules hold for every program that passes those checks. `--without-saves` gives up only the
first two, which are on totals and actions.
- Wherever and however often the power fails, even while values are being restored, a replay that
  ends has the same value in every word of memory as a run of the source. It has used the same
  readings, and it ends for the same reason. Blocks and headroom make no difference to the source's
  run.
- That replay has also done the same actions, in the same order and with the same arguments. The
  only extra ones are exact repeats of an action that wasn't yet committed.
- From waking up to the next commit, a replay never asks for more energy than one charge holds,
  restoring included.
- The power fails only for a chosen cut, or in the dark when an operation needs more than is left.
  Being one unit short is enough.
- A step is started again at most once for each chosen cut, and once more for lack of charge. A
  block's first step may also sleep once after each chosen cut, since restoring uses some charge.

These are about blocks.
- Once a block's `wait` has passed, only a chosen cut can make any of the block start again. So
  darkness alone never repeats its actions or reads.
- In the dark, a block ends with at least the headroom left, unless a chosen cut has come since its
  `wait` passed.
- A `wait` lets the step go on unless a chosen cut comes first, or it's dark and less than its
  number would be left. With a full charge, enough is always left.

These are about the flags, the verdict and the arithmetic.
- Every action that can run and isn't `repeatable` is flagged at its line, and so is every read that
  can run of an `unrepeatable` sensor. Nothing is flagged but such actions and reads in the steps.
  A flag counts as being in a block only if all of its uses are. Printing the flags is only tested.
- If both runs end for the same reason and agree on every stored word, the report says "The stored
  totals are the same." If both end but they disagree, it says "THE RUNS DIFFER." and the exit code
  is 3. Only `--without-saves` can cause that.
- A replay that's given up on gives no verdict. It blames the uninterrupted run if the source
  doesn't end within the limit, and otherwise the interrupted one. The exit code is 3 if it blames
  the interrupted run and `--without-saves` was given, and otherwise 1.
- Each operator gives C's answer, or a fault if there's none that fits in 32 bits. `&&` and `||`
  skip their right side just when C does.

### Only tested

Most of these are tested on made-up programs. The Python in test/ shares no code with the compiler,
and works out for itself what a source should do, and what a printed program does and costs.
- The source is parsed correctly, and `for`, `+=`, `-x`, `!x` and arguments become the right plain
  statements. Variables get their first values, each cost is looked up correctly, and the files of
  readings are read correctly.
- A program within the limits here and in NOTES.md whose statements and blocks each fit a charge is
  accepted, and passes the four checks. The time that compiling takes grows in step with the
  program's length, calls written out.
- A program that's accepted at one budget is accepted at every larger one. To that end, code that's
  too costly is cut again for each smaller budget that might help, which can take longer.
- A `wait` asks for no more than the costliest path and the headroom. A block that's refused is told
  a budget that's enough for it, though a smaller one may do. A loop or a `break` in a block is
  refused. A program has the same totals with its blocks as without them. Headroom changes no step
  or save, unless a smaller budget has to be tried.
- Nothing is saved unless some path reads its variable first, and no action or read is flagged that
  NOTES.md says can't run.
- A replay ends if the source does, given enough `--max-operations`. It asks for power for each of
  its operations, and `--budget`, `--cut`, `--dark` and `--max-operations` are read and passed on
  correctly.
- A replay counts every reading of an unrepeatable sensor that it would have lost, and the word
  changes no step, total, verdict or exit code.
- A replay counts every flagged action or read that the charge ran out during, and no other.
- The printed program is the one that's replayed, and the flags are printed, once each and in
  order, with the right ending. The trace, the messages and the rest of the report, including its
  table and its count of sleeps, are right.

### Assumed of the hardware

Neither the proofs nor the tests can show that a real board does these things.
- Writing one word, adding or removing one log entry, and committing each happen whole or not at all.
- An action or a read that the charge runs out during does nothing. A real one may be half done.
- Your costs aren't too low, and the controller wakes only when it has a full charge.
- A restarted step gets the same reading again. A real `unrepeatable` sensor would lose it, so the
  real totals can differ even when a replay says that they're the same.
- The gauge never reads too high by more than the headroom, and never so low that a full charge
  fails a `wait`, which would leave the controller asleep for ever. A replay's gauge is exact, so
  nothing is proved or tested with one that's wrong.

## Changing the compiler

`stet prove --thorough` proves the claims, and `stet test --thorough --scripts` runs the tests. A
module's tests are beside it in src/, those of the whole command are in src/scenes/ by subject, and
the scripts in test/ try the built program. NOTES.md has the rules that a change has to keep.
