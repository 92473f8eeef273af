#!/usr/bin/env python3
"""Checks that a program eight times as long takes about eight times the work, whatever the budget."""
import pathlib
import resource

from command import blackout

HEAD = """
budget 100
cost load 1, store 2, add 1, multiply 4, divide 12, compare 1, logic 1, branch 1
cost wake 10, save 3, restore 3, commit 5, gauge 2
sensor probe cost 5 action pay(cents) cost 5 stored total stored log[8]
fn add(amount) { total += amount }
"""

# Each is repeated, with its number in place of #. All of the first lines come before the second.
SHAPES = [
    ["var v# = total"],
    ["var v# = total; v# += 1"],
    ["var v# = 1", "v# += total"],
    ["stored s#", "s# += 1"],
    ["stored s#", "if s# { total = 1 }"],
    ["var v# = total % 2; if v# { total += 3 } else { total += 1 }"],
    ["var v# = log[# % 8]; log[v# % 8] += 1"],
    ["var v# = 1; if total < 0 { break }"],
    ["var v# = 1; if total < 0 { pay(v#) }"],
    ["var v# = 1; if total < 0 { v# = read(probe) }"],
    ["var v# = 1; add(v#)"],
    ["for i in 0..2 { total += i }"],
    ["together { var v# = 1; add(v#); if total < 0 { pay(v#) } }"],
]


def seconds(shape, count, budget):
    """Counts the processor's time, which other work on the machine hardly changes."""
    lines = [line.replace("#", str(number)) for line in shape for number in range(count)]
    stored = [line for line in lines if line.startswith("stored")]
    body = [line for line in lines if not line.startswith("stored")]
    pathlib.Path("in").write_text("\n".join([HEAD, *stored, "while true {", *body, "break }"]))

    before = resource.getrusage(resource.RUSAGE_CHILDREN).ru_utime
    for command in ("compile", "replay"):
        blackout(command, "in", "--budget", budget, check=True)
    return resource.getrusage(resource.RUSAGE_CHILDREN).ru_utime - before


too_slow = []
for shape in SHAPES:
    for budget in (100, 2**31 - 1):
        short, long = seconds(shape, 2_500, budget), seconds(shape, 20_000, budget)

        # Work that grows with the square would take 64 times as long. Tiny times are mostly noise.
        if long > 24 * max(short, 0.04):
            too_slow.append(f"{shape} with a budget of {budget}: {short:.2f} s, and then {long:.2f} s")

assert not too_slow, "\n".join(too_slow)
