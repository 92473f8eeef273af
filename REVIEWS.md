# Reviews

Each review describes the program as it was at that commit. The three bugs below have since been
fixed. So has the second `--readings`, and a replay now counts the flagged actions and reads that
the charge ran out during.

## 2027-01-09, at 199eb15

I found two programs that are wrongly refused, and no wrong total, missing flag, overspent charge or
crash.

**What I tried**
- 20,000 made-up programs of nested loops, `break`s, calls and blocks, with costs from 0 up and some
  headroom. Each ran in the dark at three budgets, with chosen cuts and `--without-saves` too.
- 2,500 made-up blocks at every budget near the one they need, and the chiller with 440 pairs of cuts.
- The chiller cut short at every byte, C that the language lacks, names like `next` and `wait`,
  byte-order marks, links, pipes, a full disk, repeated options, and the output fed back in.
- The limits on nesting and size, one at a time and together, and a table of 5,000,000 totals.

### Bugs

**1. A block that compiles is refused when the capacitor gets larger.**

    budget 100
    cost load 1, store 2, add 1, multiply 4, divide 12, compare 1, logic 1, branch 1
    cost wake 10, save 6, restore 6, commit 5, gauge 2
    stored litres stored cents stored all_litres stored all_cents
    together {
      all_litres = litres
      all_cents = cents
      litres = 0
      cents = 0
    }

- Input: `compile` on this, with `--budget 40`.
- Right answer: it compiles. With `--budget 32` it does, and replays in the dark at 36 with no cut.
  Steps that fit a charge of 32 fit one of 40, and README.md says that a program whose statements
  and blocks each fit a charge is accepted.
- What it did: it accepted budgets 32 to 36, refused 37 to 43, and accepted 44 to 54. At 40 it exits
  with 1 and `this block needs 51, but the budget is 40`. NOTES.md allows for the 51, but not for
  the refusal. It also happens with `save 4, restore 4`. I didn't see it with the examples' costs.

**2. An `else if` chain with more than 1,000 arms is refused.** This one is minor.
- Input: a table for a 10-bit sensor, `if x == 0 { y = 0 } else if x == 1 { y = 1 } …` up to 1023.
- Right answer: it compiles, or NOTES.md gives this limit. It limits how deeply blocks and
  parentheses nest, and as this is written, no block is inside another.
- What it did: it exits with 1 and `this is nested too deeply`, at arm 1,001. It also refuses
  exactly 1,000 nested parentheses, which NOTES.md allows.

### For the owner to decide
These look deliberate, but could hurt a user.
1. **A gauge that reads low can stop the controller for good.** With `headroom 8`, the flow meter
   compiles at budget 60, where a full charge leaves exactly the 48 that it waits for. A gauge that
   reads 1 low would never pass, and there's no warning. Should there be a margin on that side too?
2. **The controller has to wake with a full charge.** Only a block's first step measures it. On a
   board that wakes earlier, a later step could run out, and repeat an action whose warning says
   that the charge can't run out there. A replay can't show this, or a low gauge.
3. **Lost readings don't change the verdict.** The flow meter with `flow 12 7 9` and `--cut 3` says
   that a reading would be lost, then `The stored totals are the same.`, and exits with 0. A real
   meter would be 12 litres short, and a script that checks the exit code wouldn't know.
4. **A second `--readings` silently replaces the first,** though a second `--cut` adds to the first.
   Files of `flow 12 7 9` and `flow 100` give 100 litres.
5. **Code that can't run is dropped without a word.** `while true { x = 1 } pay()` never pays.
6. **Exit code 3 can mean just that the limit was low.** The chiller's morning gives it with
   `--without-saves --max-operations 80` and no cut at all.
7. **A huge budget slows a huge program.** 98,000 assignments of 100 values each, near the size
   limit, compile in 3 s at budget 1,000, and in 67 s at 2,000,000,000. I doubt that anyone has one.

## 2027-01-09, second review, at 6cb6e23

I found one more kind of program that's wrongly refused, and no wrong total or crash. The code
hasn't changed since the review above, so its findings stand.

**What I tried**
- 5,000 made-up programs against the same programs in C, built with gcc. They had mixed operators,
  arrays, calls and loops, with odd spacing and comments, and ran in the dark with chosen cuts too.
- Compiling about 249,000 arrangements of up to five statements, made from an assignment, an
  action, `if`, `while`, `break` and `together`. Then 300,000 deeper ones, many with empty bodies.
- What one statement leaves behind for the next, and the charge running out during a read or action.
- Odd numbers and spaces in readings and options, 150,000 chosen cuts, 300,000 warnings, a table of
  900 arms called 100 times, widely spaced array elements, and an endless loop that fills an array.

### Bugs

**1. A long run of reads into an array is refused for having too many operators.** This fills a
ring buffer without a loop, as a `together` block would have to:

    {
      grep -E '^(budget|cost)' examples/meter.ctl
      echo 'sensor adc cost 5 stored ring[512] stored head'
      seq 0 511 | sed 's/.*/ring[(head + &) % 512] = read(adc)/'
    } > ring.ctl

- Input: `compile ring.ctl`.
- Right answer: it compiles. NOTES.md allows 1,000 operators in an expression, and none here has
  more than two. Each statement needs 36 of the budget's 100.
- What it did: it exits with 1 and `ring.ctl:505:13: error: an expression can have at most 1000
  operators`. The first 500 reads compile by themselves, and so do all 512 if each goes through a
  variable. It's the same inside a `together` block.
- Likewise, `a[0 + 1] = 5` is refused if the statement before it has exactly 1,000 operators.
- README.md says that there are two known exceptions to what's accepted. This is a third.

### For the owner to decide
These look deliberate, but could hurt a user.
1. **In the dark, a read or an action that can't be paid for in full never starts.** A real board
   would start it, and die partway. So a replay can report no loss or repeat where a board would
   have one, and README.md's assumptions on the hardware don't cover this. The warnings still show.
   - Take the flow meter without its block, with `flow 12 7 9` and `--dark --budget 71`. It comes to
     the second read with 21 left, which pays for the sensor's 20 but not for storing the value. No
     reading is said to be lost. At 72, two are.
   - With `--dark`, the chiller's morning comes to its first receipt with 28 left of the 62 that it
     needs. The report has three receipts and no repeat, though a printer would have begun a fourth.
2. **`--without-saves` doesn't report an action's corrupted arguments.** With `stored paid`,
   `var cents = 100` and `while paid < 1 { cents += 50; pay(cents); paid += 1 }`, `--cut 5` pays 200
   in place of 150. Only the trace shows it. The report's columns match, and it exits with 0.
3. **`--cut 1,050` cuts at 1 and at 50,** though the report writes its count of operations with such
   commas. If both moments fall within the run, the only sign is that it counts two cuts.
