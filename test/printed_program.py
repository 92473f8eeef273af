#!/usr/bin/env python3
"""Reads what `compile` prints, as a stranger would, using none of the compiler's code.

It prices every path from the printed text, and runs that text with a cut at each moment. Both have
to agree with what the built program says.
"""
import pathlib
import re

from command import blackout
from listing import Listing

EXAMPLES = pathlib.Path(__file__).resolve().parent.parent / "examples"
SORTER = """
budget 99
cost load 2, store 3, add 1, multiply 5, divide 7, compare 1, logic 1, branch 2
cost wake 9, save 4, restore 6, commit 8
sensor probe cost 11
action show(value) cost 13 repeatable
stored sample[4] stored swaps stored score = -3
fn swap(i, j) { var kept = sample[i]; sample[i] = sample[j]; sample[j] = kept; swaps += 1 }
for i in 0..4 { sample[i] = read(probe) }
while true {
  var before = swaps
  for i in 1..4 {
    if sample[i - 1] > sample[i] { swap(i - 1, i) }
    else if !(i % 2) || score < 0 && i > 2 { score = score - (i - 7) / 2 }
    else { score *= -2 }
  }
  if swaps == before { break }
}
show(sample[0] - (score - swaps))
"""


def check(source, readings_file, budget):
    listing = Listing(blackout("compile", source, "--budget", budget, check=True).stdout)
    listing.check_prices(budget)

    readings = [line for line in readings_file.read_text().splitlines() if not line.startswith("//")]
    steady = listing.run(readings)
    for cut in range(1, steady.operations):
        outcome = listing.run(readings, cut)
        assert outcome.memory == steady.memory, cut
        options = "--budget", budget, "--readings", readings_file, "--cut", cut
        report = blackout("replay", source, *options, check=True).stdout
        assert f"1 power cut in {outcome.operations} operations" in report, report
        totals = re.findall(r"^(\w+)(?:\[(\d+)\])? +(-?\d+) +(-?\d+)$", report, re.MULTILINE)
        assert len(totals) >= 6, report
        for name, index, uninterrupted, interrupted in totals:
            assert outcome.memory[name, int(index or 0)] == int(uninterrupted) == int(interrupted), report


for budget in (77, 100, 1000):
    check(EXAMPLES / "chiller.ctl", EXAMPLES / "morning.txt", budget)

pathlib.Path("sorter.ctl").write_text(SORTER)
pathlib.Path("samples.txt").write_text("probe 7 -2 9 3\n")
for budget in (43, 60, 1000):
    check("sorter.ctl", pathlib.Path("samples.txt"), budget)
