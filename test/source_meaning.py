#!/usr/bin/env python3
"""Checks the built program against what made-up source should do, worked out by made_up.py.

Both columns of a replay share the parser and the arithmetic, so only this can see a slip in those.
"""
import collections
import os
import pathlib
import re

from command import blackout
from listing import Listing
from made_up import ACTIONS, Author, Run, TooLong, reachable_devices


def compile_tightly(author, slack):
    """Returns `slack` more than the budget that was last asked for, and what `compile` does with it."""
    budget = 0
    while (compiled := blackout("compile", "in", "--budget", budget)).returncode != 0:
        needs = int(re.fullmatch(r"in.*: error: .* needs (\d+), but the budget is \d+\n", compiled.stderr)[1])
        assert needs > budget
        if refusal := re.match(r"in:(\d+): error: this block", compiled.stderr):
            ample = Listing(blackout("compile", "in").stdout)
            assert needs == ample.check_blocks(author)[int(refusal[1])], compiled
        budget = needs
    return budget + slack, blackout("compile", "in", "--budget", budget + slack)


def calls_in(trace):
    """Leaves out each call that repeats the one before it, with no commit between them."""
    calls, pending = [], None
    for event in re.findall(r"^ *\d+  step \d+: (.*?)(?:  //.*)?$", trace, re.MULTILINE):
        if match := re.fullmatch(r"(\w+)\((.*)\)", event):
            call = match[1], [int(each) for each in match[2].split(", ") if each]
            if call != pending:
                calls.append(pending := call)
        elif re.fullmatch(r"next \d+|halt", event):
            pending = None
    return calls


def check_lost_readings(expected, report):
    """A line that reads `scale` more often than the source does has lost the extra readings."""
    needed = collections.Counter(line for line, sensor in expected.reads if sensor == "scale")
    taken = collections.Counter(int(line) for line in re.findall(r" = -?\d+  // line (\d+)$", report, re.MULTILINE))
    losses = [(line, taken[line] - needed[line]) for line in sorted(needed) if taken[line] != needed[line]]
    assert re.findall(r"^.* is unrepeatable.*$", report, re.MULTILINE) == [
        f"`scale` on line {line} is unrepeatable, so a real controller would have lost {count:,} reading{'s' * (count != 1)}."
        for line, count in losses
    ], report


def check_replay(expected, *options):
    replayed = blackout("replay", "in", "--readings", "day", "--trace", *options)
    report = replayed.stdout
    assert replayed.returncode == (1 if expected.ending.startswith("failed") else 0), replayed
    assert f"\nBoth runs {expected.ending}.\n" in report, (expected.ending, report)
    assert calls_in(report) == expected.calls, (expected.calls, report)
    check_lost_readings(expected, report)

    rows = re.findall(r"^(\S+|\S+ calls) +(-?\d+) +(-?\d+)$", report, re.MULTILINE)
    columns = {name: (int(left), int(right)) for name, left, right in rows}
    for name, value in expected.totals.items():
        is_listed = value != 0 or "[" not in name
        assert columns.get(name) == ((value, value) if is_listed else None), (name, value, report)
    for action in ACTIONS:
        assert columns[f"{action}() calls"][0] == sum(name == action for name, _ in expected.calls), report
    return report


def check_flags(author, compiled):
    repeats = "isn't declared repeatable, and a power cut just after it would repeat it"
    loses = "is unrepeatable, and a power cut just after reading it would lose the reading"
    warnings = {"pay": repeats, "ring": repeats, "scale": loses}
    uses = reachable_devices(author)
    expected = sorted({(line, name) for line, name, _ in uses if name in warnings})
    endings = {flag: "" if (*flag, False) in uses else ", but the charge can't run out there" for flag in expected}
    assert compiled.stderr == "".join(
        f"in:{line}: warning: `{name}` {warnings[name]}{endings[line, name]}\n" for line, name in expected
    ), compiled
    calls = re.findall(r"^ *(\w+)\(.*// line (\d+)(.*)$", compiled.stdout, re.MULTILINE)
    reads = re.findall(r" = read\((\w+)\)  // line (\d+)(.*)$", compiled.stdout, re.MULTILINE)
    for name, line, mark in calls + reads:
        assert mark == (", NOT SAFE TO REPEAT" if (int(line), name) in expected else ""), compiled.stdout


def check_printed_run(listing, author, readings, expected):
    """Runs the printed text with steady power, and with a cut at each of a few moments."""
    length = listing.run(readings).operations
    for cut in [None, *(author.rng.randint(1, length) for _ in range(10))]:
        memory = listing.run(readings, cut).memory
        for total, value in expected.totals.items():
            name, _, index = total.rstrip("]").partition("[")
            assert memory.get((name, int(index or 0)), 0) == value, (total, cut)


def check_dark_cuts(listing, readings, report, cut=None):
    """The printed text, run on one charge at a time, has to lose power and sleep at the same moments,
    and during the same flagged actions and reads."""
    outcome = listing.run(readings, cut, is_dark=True)
    assert re.findall(r"^The charge ran out.*$", report, re.MULTILINE) == [
        f"The charge ran out {count:,} time{'s' * (count != 1)} during `{name}` on line {line}, which isn't safe to repeat."
        for (line, name), count in sorted(collections.Counter(outcome.half_done).items())
    ], report
    traced = re.findall(r"^ *(\d+)  step .*\n +(POWER CUT|SLEEP)$", report, re.MULTILINE)
    assert [(int(moment), what) for moment, what in traced] == outcome.stops, report
    sleeps = sum(stop.kind == "SLEEP" for stop in outcome.stops)
    cuts, operations = len(outcome.stops) - sleeps, outcome.operations
    slept = f"Slept {sleeps:,} time{'s' * (sleeps != 1)} to recharge.\n" if sleeps else "(?!Slept)"
    assert re.search(rf"^{cuts:,} power cuts? in {operations:,} operations?\.\n{slept}", report, re.MULTILINE), report
    return operations


def check_darkness_harms_no_block(author, report):
    uses = reachable_devices(author)
    for name, line in re.findall(r"`(\w+)` on line (\d+)", report):
        assert (int(line), name, False) in uses, report


def check(author):
    """Returns a word for how the program's run ended."""
    pathlib.Path("in").write_text(author.source())
    readings = [" ".join(map(str, [name, *values])) for name, values in author.readings.items()]
    pathlib.Path("day").write_text("\n".join(readings))
    budget, compiled = compile_tightly(author, author.rng.choice([0, 0, 30, 1000]))
    assert compiled.returncode == 0, compiled
    check_flags(author, compiled)
    listing = Listing(compiled.stdout)
    listing.check_prices(budget)
    listing.check_blocks(author)
    try:
        expected = Run(author)
    except TooLong:
        return "endless"

    cuts = ",".join(str(moment) for moment in range(1, 400) if author.rng.randrange(6) == 0)
    dark_report = check_replay(expected, "--budget", budget, "--dark")
    check_darkness_harms_no_block(author, dark_report)
    check_replay(expected, "--budget", budget, "--cut", cuts)
    if not expected.ending.startswith("failed"):  # The listing's interpreter knows no faults.
        check_printed_run(listing, author, readings, expected)
        length = check_dark_cuts(listing, readings, dark_report)
        for cut in [author.rng.randint(1, length) for _ in range(5 if author.has_blocks else 2)]:
            check_dark_cuts(listing, readings, check_replay(expected, "--budget", budget, "--dark", "--cut", cut), cut)
    return expected.ending.split()[-1]


endings = collections.Counter()
seeds = int(os.environ.get("SEEDS", 600))
for seed in range(seeds + seeds // 2):
    author = Author(seed, has_blocks=seed >= seeds)
    try:
        endings[check(author)] += 1
    except Exception as error:
        raise AssertionError(f"seed {seed}:\n{author.source()}") from error

# The programs have to end in every way that there is, and most of them without a fault.
assert all(endings[word] >= 5 for word in ("program", "readings", "zero", "bits", "array")), endings
assert endings["program"] + endings["readings"] > endings.total() / 2, endings
