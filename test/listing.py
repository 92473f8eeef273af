"""Prices and runs the text that `compile` prints, using none of the compiler's code."""
import re

# Each operator's level, the name of its cost, and what it does.
OPERATORS = {
    "||": (1, "logic", lambda a, b: bool(a or b)), "&&": (2, "logic", lambda a, b: bool(a and b)),
    "==": (3, "compare", int.__eq__), "!=": (3, "compare", int.__ne__),
    "<": (4, "compare", int.__lt__), "<=": (4, "compare", int.__le__),
    ">": (4, "compare", int.__gt__), ">=": (4, "compare", int.__ge__),
    "+": (5, "add", int.__add__), "-": (5, "add", int.__sub__), "*": (6, "multiply", int.__mul__),
    "/": (6, "divide", lambda a, b: int(a / b)), "%": (6, "divide", lambda a, b: a - int(a / b) * b),
}


def expression(text):
    """Returns a number, a (name, index) pair or an (operator, left, right) triple."""
    tokens = re.findall(r"-?\d+|[\w.]+|[=!<>]=|&&|\|\||\S", text)

    def above(level):
        token = tokens.pop(0)
        if token == "(":
            left, _ = above(0), tokens.pop(0)
        elif re.fullmatch(r"-?\d+", token):
            left = int(token)
        elif tokens[:1] == ["["]:
            _, left, _ = tokens.pop(0), (token, above(0)), tokens.pop(0)
        else:
            left = (token, 0)
        while tokens and tokens[0] in OPERATORS and OPERATORS[tokens[0]][0] > level:
            symbol = tokens.pop(0)
            left = (symbol, left, above(OPERATORS[symbol][0]))
        return left

    return above(0)


def block(lines):
    """Reads statements up to a closing brace, and returns them with that line."""
    body = []
    while not (commented := next(lines)).startswith("}"):
        line, _, comment = commented.partition("  // ")
        flagged_line = int(mark[1]) if (mark := re.fullmatch(r"line (\d+), NOT SAFE TO REPEAT", comment)) else None
        if match := re.fullmatch(r"if (.*) \{", line):
            then, closing = block(lines)
            otherwise = block(lines)[0] if "else" in closing else []
            body.append(("if", expression(match[1]), then, otherwise))
        elif match := re.fullmatch(r"(.*) = read\((\w+)\)", line):
            body.append(("read", expression(match[1]), match[2], flagged_line))
        elif match := re.fullmatch(r"(.*) = (.*)", line):
            body.append(("set", expression(match[1]), expression(match[2])))
        elif match := re.fullmatch(r"(\w+)\((.*)\)", line):
            body.append(("act", match[1], [expression(each) for each in match[2].split(", ") if each], flagged_line))
        else:
            word, _, rest = line.partition(" ")
            body.append((word, expression(rest) if word == "save" else rest))
    return body, commented


class PowerCut(Exception):
    pass


class Listing:
    def __init__(self, text):
        head = text[:text.index("\nstep ")]
        self.costs = {name: int(n) for name, n in re.findall(r"(\w+)(?:\(.*\))?(?: cost)? (\d+)", head)}
        self.initial = {(name, 0): int(n) for name, n in re.findall(r"([\w.]+) = (-?\d+)", head)}
        self.stated = [int(n) for n in re.findall(r"needs at most (\d+)", text)]
        self.waits = [  # Each is a step, its number and the block's line.
            tuple(map(int, wait))
            for wait in re.findall(r"^step (\d+) .*\n(?:  restore .*\n)?  wait (\d+)  // line (\d+)$", text, re.MULTILINE)
        ]
        lines = map(str.strip, text.splitlines())
        self.steps = [block(lines)[0] for line in lines if line.startswith("step ")]

    def price(self, node):
        if isinstance(node, int):
            return 0
        own = self.costs["load"] if len(node) == 2 else self.costs[OPERATORS[node[0]][1]]
        return own + sum(map(self.price, node[1:]))

    def energy(self, word, parts):
        """Returns what one operation takes."""
        costs = self.costs
        return {
            "restore": lambda: costs["restore"],
            "wait": lambda: costs["gauge"],
            "save": lambda: costs["save"],
            "if": lambda: self.price(parts[0]) + costs["branch"],
            "set": lambda: self.price(parts[0][1]) + self.price(parts[1]) + costs["store"],
            "read": lambda: self.price(parts[0][1]) + costs[parts[1]] + costs["store"],
            "act": lambda: costs[parts[0]] + sum(map(self.price, parts[1])),
            "next": lambda: costs["commit"],
            "halt": lambda: costs["commit"],
        }[word]()

    def paths(self, body):
        """Returns the energy of every path from here to a commit."""
        (word, *parts), rest, costs = body[0], body[1:], self.costs
        if word in ("next", "halt"):
            return [costs["commit"]]
        if word == "if":
            own = self.energy(word, parts)
            return [own + path for arm in parts[1:] for path in self.paths(arm + rest)]
        own = {"restore": 0, "save": costs["save"] + costs["restore"]}.get(word, self.energy(word, parts))
        return [own + path for path in self.paths(rest)]

    def check_prices(self, budget):
        for body, stated in zip(self.steps, self.stated, strict=True):
            assert self.costs["wake"] + max(self.paths(body)) == stated <= budget, body

    def block_paths(self, body, source, procedures):
        """Returns the energy and the saves of every path through the commit that follows the last
        of the source's statements. So it's the source that says where a block ends."""
        while source and source[0][0] in ("together", "call"):
            (word, _, *parts), *source = source
            inner = parts[0] if word == "together" else [("set",)] * len(parts[1]) + procedures[parts[0]][1]
            source = inner + source

        (word, *parts), rest = body[0], body[1:]
        if word == "restore":
            return self.block_paths(rest, source, procedures)
        if word in ("next", "halt"):
            ways = [(self.steps[int(parts[0]) - 1], source)] if source else []
        elif word == "save":
            ways = [(rest, source)]
        else:
            assert source and source[0][0] == word, (source, body)
            arms = zip(parts[1:], source[0][3:]) if word == "if" else [([], [])]
            ways = [(arm + rest, source_arm + source[1:]) for arm, source_arm in arms]
        later = {path for way in ways for path in self.block_paths(*way, procedures)} or {(0, 0)}
        return {(self.energy(word, parts) + energy, saves + (word == "save")) for energy, saves in later}

    def check_blocks(self, author):
        """Checks the number of each wait, and returns the charge that the block on each line needs."""
        costs, needs = self.costs, {}
        assert costs.get("headroom") == author.headroom
        assert len(self.waits) == str(self.steps).count("'wait'")
        for step, number, line in self.waits:
            body = self.steps[step - 1]
            paths = self.block_paths(body[body.index(("wait", str(number))) + 1:], author.blocks[line], author.procedures)
            assert number == max(energy for energy, _ in paths) + (author.headroom or 0), (step, paths)
            with_restoring = max(energy + saves * costs["restore"] for energy, saves in paths)
            needs[line] = costs["wake"] + costs["gauge"] + max(with_restoring, number)
            assert needs[line] <= costs["budget"], step
        return needs

    def run(self, readings, cut, is_dark=False):
        """Returns the memory at the end, the number of operations, each cut or sleep with its moment,
        and the line and name of each flagged action or read that was begun and not finished."""
        memory, log, step, moment, cuts, half_done = dict(self.initial), [], 1, 1, [], []
        charge = full = self.costs["budget"] - self.costs["wake"]
        waiting = {name: list(map(int, values)) for name, *values in map(str.split, readings)}

        def cell(place):
            return place[0], value(place[1])

        def value(node):
            if isinstance(node, int):
                return node
            if len(node) == 2:
                return memory.get(cell(node), 0)
            left = value(node[1])
            if node[0] == ("||" if left else "&&"):
                return int(bool(left))
            return int(OPERATORS[node[0]][2](left, value(node[2])))

        def operate(word, parts):
            nonlocal moment, charge
            moment += 1
            has_begun = charge > 0 and moment - 1 != cut
            charge -= self.energy(word, parts)
            if moment - 1 == cut or (is_dark and charge < 0):
                if has_begun and word in ("act", "read") and parts[2]:
                    half_done.append((parts[2], parts[0] if word == "act" else parts[1]))
                cuts.append((moment - 1, "POWER CUT"))
                charge = full
                raise PowerCut  # The moment that was just counted goes to waking up.

        while True:
            rest, sensor = list(self.steps[step - 1]), None
            try:
                while True:
                    word, *parts = rest.pop(0)
                    if word == "restore":
                        while log:
                            operate(word, parts)
                            assert log[-1][0][0] in parts[0].split(", ")
                            memory.update([log.pop()])
                        continue
                    statement = rest[0] if word == "save" else (word, *parts)
                    if statement[0] == "read" and not waiting[statement[2]]:
                        return memory, moment, cuts, half_done
                    operate(word, parts)
                    if word == "wait" and is_dark and charge < int(parts[0]):
                        cuts.append((moment, "POWER CUT" if moment == cut else "SLEEP"))
                        moment, charge = moment + 1, full
                        raise PowerCut
                    if word == "if":
                        rest = parts[1 if value(parts[0]) else 2] + rest
                    elif word == "save":
                        log.append((cell(parts[0]), value(parts[0])))
                    elif word == "set":
                        memory[cell(parts[0])] = value(parts[1])
                    elif word == "read":
                        sensor = parts[1]
                        memory[cell(parts[0])] = waiting[sensor][0]
                    elif word == "halt":
                        return memory, moment, cuts, half_done
                    elif word == "next":
                        step, log = int(parts[0]), []
                        if sensor:
                            waiting[sensor].pop(0)
                        break
            except PowerCut:
                pass
