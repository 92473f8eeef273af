"""Prices and runs the text that `compile` prints, using none of the compiler's code."""
import contextlib
import re
from dataclasses import dataclass
from typing import NamedTuple

# Each operator's level, the name of its cost, and what it does.
OPERATORS = {
    "||": (1, "logic", lambda a, b: bool(a or b)), "&&": (2, "logic", lambda a, b: bool(a and b)),
    "==": (3, "compare", int.__eq__), "!=": (3, "compare", int.__ne__),
    "<": (4, "compare", int.__lt__), "<=": (4, "compare", int.__le__),
    ">": (4, "compare", int.__gt__), ">=": (4, "compare", int.__ge__),
    "+": (5, "add", int.__add__), "-": (5, "add", int.__sub__), "*": (6, "multiply", int.__mul__),
    "/": (6, "divide", lambda a, b: int(a / b)), "%": (6, "divide", lambda a, b: a - int(a / b) * b),
}


def expression(text):
    """Returns a number, a (name, index) pair or an (operator, left, right) triple."""
    tokens = re.findall(r"-?\d+|[\w.]+|[=!<>]=|&&|\|\||\S", text)

    def above(level):
        token = tokens.pop(0)
        if token == "(":
            left, _ = above(0), tokens.pop(0)
        elif re.fullmatch(r"-?\d+", token):
            left = int(token)
        elif tokens[:1] == ["["]:
            _, left, _ = tokens.pop(0), (token, above(0)), tokens.pop(0)
        else:
            left = (token, 0)
        while tokens and tokens[0] in OPERATORS and OPERATORS[tokens[0]][0] > level:
            symbol = tokens.pop(0)
            left = (symbol, left, above(OPERATORS[symbol][0]))
        return left

    return above(0)


class Statement(NamedTuple):
    """One line of a step. It has just the fields that its word calls for."""
    word: str  # "set", "read", "act", or else the word that the line starts with
    place: tuple | None = None  # what's written or saved
    values: tuple = ()  # the value that's written, the condition or the arguments
    arms: tuple = ()  # the two lists of statements under an `if`
    device: str | None = None  # the sensor or the action
    flagged_line: int | None = None  # its line in the source, if it's marked NOT SAFE TO REPEAT
    number: int | None = None  # what follows `wait` or `next`
    names: tuple = ()  # what follows `restore`


def statements(lines):
    """Reads statements up to a closing brace, and returns them and whether an `else` follows."""
    body = []
    while not (commented := next(lines)).startswith("}"):
        line, _, comment = commented.partition("  // ")
        flagged_line = int(mark[1]) if (mark := re.fullmatch(r"line (\d+), NOT SAFE TO REPEAT", comment)) else None
        word, _, rest = line.partition(" ")
        if match := re.fullmatch(r"if (.*) \{", line):
            then, has_else = statements(lines)
            otherwise, _ = statements(lines) if has_else else ([], False)
            body.append(Statement("if", values=(expression(match[1]),), arms=(then, otherwise)))
        elif match := re.fullmatch(r"(.*) = read\((\w+)\)", line):
            body.append(Statement("read", place=expression(match[1]), device=match[2], flagged_line=flagged_line))
        elif match := re.fullmatch(r"(.*) = (.*)", line):
            body.append(Statement("set", place=expression(match[1]), values=(expression(match[2]),)))
        elif match := re.fullmatch(r"(\w+)\((.*)\)", line):
            arguments = tuple(expression(each) for each in match[2].split(", ") if each)
            body.append(Statement("act", values=arguments, device=match[1], flagged_line=flagged_line))
        elif word == "save":
            body.append(Statement(word, place=expression(rest)))
        elif word == "restore":
            body.append(Statement(word, names=tuple(rest.split(", "))))
        else:
            body.append(Statement(word, number=None if word == "halt" else int(rest)))
    return body, "else" in commented


class Listing:
    def __init__(self, text):
        head = text[:text.index("\nstep ")]
        self.costs = {name: int(n) for name, n in re.findall(r"(\w+)(?:\(.*\))?(?: cost)? (\d+)", head)}
        self.initial = {(name, 0): int(n) for name, n in re.findall(r"([\w.]+) = (-?\d+)", head)}
        self.stated = [int(n) for n in re.findall(r"needs at most (\d+)", text)]
        self.waits = [  # Each is a step, its number and the block's line.
            tuple(map(int, wait))
            for wait in re.findall(r"^step (\d+) .*\n(?:  restore .*\n)?  wait (\d+)  // line (\d+)$", text, re.MULTILINE)
        ]
        lines = map(str.strip, text.splitlines())
        self.steps = []
        for line in lines:
            if line.startswith("step "):
                body, _ = statements(lines)
                self.steps.append(body)

    def price(self, node):
        if isinstance(node, int):
            return 0
        own = self.costs["load"] if len(node) == 2 else self.costs[OPERATORS[node[0]][1]]
        return own + sum(map(self.price, node[1:]))

    def energy(self, statement):
        """Returns what one operation takes."""
        costs = self.costs
        values = sum(map(self.price, statement.values))
        if statement.word in ("set", "read"):
            _, index = statement.place
            return self.price(index) + (costs[statement.device] if statement.word == "read" else values) + costs["store"]
        return values + costs[{
            "restore": "restore", "wait": "gauge", "save": "save", "if": "branch", "act": statement.device,
            "next": "commit", "halt": "commit",
        }[statement.word]]

    def paths(self, body):
        """Returns the energy of every path from here to a commit."""
        statement, *rest = body
        own = self.energy(statement)
        if statement.word in ("next", "halt"):
            return [own]
        if statement.word == "if":
            return [own + path for arm in statement.arms for path in self.paths(arm + rest)]
        own = {"restore": 0, "save": own + self.costs["restore"]}.get(statement.word, own)
        return [own + path for path in self.paths(rest)]

    def check_prices(self, budget):
        for body, stated in zip(self.steps, self.stated, strict=True):
            assert self.costs["wake"] + max(self.paths(body)) == stated <= budget, body

    def block_paths(self, body, source, procedures):
        """Returns the energy and the saves of every path through the commit that follows the last
        of the source's statements. So it's the source that says where a block ends."""
        while source and source[0][0] in ("together", "call"):
            (word, _, *parts), *source = source
            inner = parts[0] if word == "together" else [("set",)] * len(parts[1]) + procedures[parts[0]][1]
            source = inner + source

        statement, *rest = body
        word = statement.word
        if word == "restore":
            return self.block_paths(rest, source, procedures)
        if word in ("next", "halt"):
            ways = [(self.steps[statement.number - 1], source)] if source else []
        elif word == "save":
            ways = [(rest, source)]
        else:
            assert source and source[0][0] == word, (source, body)
            arms = zip(statement.arms, source[0][3:]) if word == "if" else [([], [])]
            ways = [(arm + rest, source_arm + source[1:]) for arm, source_arm in arms]
        later = {path for way in ways for path in self.block_paths(*way, procedures)} or {(0, 0)}
        return {(self.energy(statement) + energy, saves + (word == "save")) for energy, saves in later}

    def check_blocks(self, author):
        """Checks the number of each wait, and returns the charge that the block on each line needs."""
        costs, needs = self.costs, {}
        assert costs.get("headroom") == author.headroom
        assert len(self.waits) == str(self.steps).count("'wait'")
        for step, number, line in self.waits:
            body = self.steps[step - 1]
            paths = self.block_paths(body[body.index(Statement("wait", number=number)) + 1:], author.blocks[line], author.procedures)
            assert number == max(energy for energy, _ in paths) + (author.headroom or 0), (step, paths)
            with_restoring = max(energy + saves * costs["restore"] for energy, saves in paths)
            needs[line] = costs["wake"] + costs["gauge"] + max(with_restoring, number)
            assert needs[line] <= costs["budget"], step
        return needs

    def run(self, readings, cut=None, is_dark=False):
        """Runs the steps to their end, with a power cut just after the operation `cut`."""
        controller = Controller(self, readings, cut, is_dark)
        controller.run()
        return Outcome(controller.memory, controller.operations, controller.stops, controller.half_done)


class Stop(NamedTuple):
    moment: int  # the number of the operation before it
    kind: str  # "POWER CUT" or "SLEEP", as in a trace


@dataclass
class Outcome:
    memory: dict  # by name and index
    operations: int
    stops: list[Stop]
    half_done: list  # the line and name of each flagged action or read that was begun and not finished


class Restart(Exception):
    """The controller has woken, from a power cut or a sleep, at the top of its step."""


class Controller:
    def __init__(self, listing, readings, cut, is_dark):
        self.listing, self.cut, self.is_dark = listing, cut, is_dark
        self.readings = {name: list(map(int, values)) for name, *values in map(str.split, readings)}
        self.memory, self.undo_log = dict(listing.initial), []
        self.operations, self.stops, self.half_done = 0, [], []
        self.wake()

    def wake(self):
        self.operations += 1
        self.charge = self.listing.costs["budget"] - self.listing.costs["wake"]

    def stop(self, kind):
        self.stops.append(Stop(self.operations, kind))
        self.wake()
        raise Restart

    def pay_for(self, statement):
        """Counts one operation, unless the power fails before it's done."""
        energy = self.listing.energy(statement)
        if self.operations == self.cut:
            self.stop("POWER CUT")
        if self.is_dark and energy > self.charge:
            if self.charge > 0 and statement.flagged_line is not None:
                self.half_done.append((statement.flagged_line, statement.device))
            self.stop("POWER CUT")
        self.operations += 1
        self.charge -= energy

    def cell(self, place):
        name, index = place
        return name, self.value(index)

    def value(self, node):
        match node:
            case int():
                return node
            case (_, _):
                return self.memory.get(self.cell(node), 0)
            case (symbol, left, right):
                first = self.value(left)
                if symbol == ("||" if first else "&&"):
                    return int(bool(first))
                _, _, calculate = OPERATORS[symbol]
                return int(calculate(first, self.value(right)))

    def restore(self, statement):
        while self.undo_log:
            self.pay_for(statement)
            (name, index), old_value = self.undo_log.pop()
            assert name in statement.names
            self.memory[name, index] = old_value

    def run(self):
        step = 1
        while step is not None:
            with contextlib.suppress(Restart):
                step = self.run_step(self.listing.steps[step - 1])

    def run_step(self, body):
        """Returns the number of the next step, or None if the run is over."""
        rest, sensor = body, None
        while True:
            statement, *rest = rest
            if statement.word == "restore":
                self.restore(statement)
                continue

            # A read that has no reading ends the run, and neither it nor its save is an operation.
            coming = rest[0] if statement.word == "save" else statement
            if coming.word == "read" and not self.readings[coming.device]:
                return None

            self.pay_for(statement)
            match statement.word:
                case "wait" if self.is_dark and self.charge < statement.number:
                    self.stop("POWER CUT" if self.operations == self.cut else "SLEEP")
                case "if":
                    then, otherwise = statement.arms
                    rest = (then if self.value(*statement.values) else otherwise) + rest
                case "save":
                    self.undo_log.append((self.cell(statement.place), self.value(statement.place)))
                case "set":
                    self.memory[self.cell(statement.place)] = self.value(*statement.values)
                case "read":
                    sensor = statement.device
                    self.memory[self.cell(statement.place)] = self.readings[sensor][0]
                case "next" | "halt":
                    self.undo_log.clear()
                    if sensor:
                        self.readings[sensor].pop(0)
                    return statement.number
