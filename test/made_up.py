"""Makes up programs as trees, writes them out as source, and says what README.md means by them.

Nothing here parses, and no statement is rewritten as another: `for`, `+=`, `-x` and calls are each
run directly, with a new set of working variables for every call.
"""
import random
from fractions import Fraction

OPERATIONS = "load store add multiply divide compare logic branch wake save restore commit".split()
LEVELS = [["||"], ["&&"], ["==", "!="], ["<", "<=", ">", ">="], ["+", "-"], ["*", "/", "%"]]
LEVEL_OF = {symbol: level for level, symbols in enumerate(LEVELS) for symbol in symbols}
TOTALS = {"x": 5, "y": -3, "z": 0}
ARRAYS = {"a": 3, "one": 1}
ACTIONS = {"chill": 1, "pay": 2, "ring": 0}  # Only `chill` is repeatable.
LARGEST = 2**31 - 1


class Author:
    """Each method returns a tree, and the text for it or else adds that to `lines`."""

    def __init__(self, seed, has_blocks):
        self.rng = rng = random.Random(seed)
        self.has_blocks, self.is_together = has_blocks, False
        self.blocks = {}  # the statements of the `together` on each line
        self.readings = {name: [rng.randint(-4, 9) for _ in range(rng.randrange(30))] for name in ("probe", "scale")}
        self.lines = [
            "budget 100000",
            "cost " + ", ".join(f"{name} {rng.randint(1, 9)}" for name in OPERATIONS),
            "sensor probe cost 11; sensor scale cost 6 unrepeatable; const two = 7 - 5",
            "action chill(on) cost 13 repeatable action pay(who, cents) cost 17 action ring() cost 2",
            *(f"stored {name} = {value}" for name, value in TOTALS.items()),
            *(f"stored {name}[{length}]" for name, length in ARRAYS.items()),
        ]
        if has_blocks:
            self.lines.append(f"cost gauge {rng.randrange(9)}")
        self.procedures = {}
        for name in ["f", "g", "h"][:rng.randrange(4)]:
            parameters = ["p", "q", "r"][:rng.randrange(4)]
            self.lines.append(f"fn {name}({', '.join(parameters)}) {{")
            self.procedures[name] = parameters, self.block(parameters, 1, False)
        self.body = self.statements([], 3, False, rng.randint(5, 14))
        self.headroom = rng.choice([None, None, 0, rng.randrange(10), rng.randrange(100)]) if has_blocks else None
        if self.headroom is not None:
            self.write(f"headroom {self.headroom}")

    def source(self):
        return "\n".join(self.lines) + "\n"

    def place(self, scope):
        roll = self.rng.randrange(100)
        if roll < 75:
            name = self.rng.choice([*TOTALS, *scope, *scope])
            return ("load", name, None), name
        if roll < 80:
            return ("load", "one", 0), "one[0]"
        index, text = self.expression(scope, 1, LEVEL_OF["%"])
        if roll < 99:  # The rest may be out of range.
            index, text = ("%", ("+", ("%", index, 3), 3), 3), f"({text} % 3 + 3) % 3"
        return ("load", "a", index), f"a[{text}]"

    def expression(self, scope, depth, level=0):
        """The text has parentheses only where C needs them."""
        roll = self.rng.randrange(10 if depth else 4)
        if roll == 0:
            number = self.rng.randint(-3, 9) if self.rng.randrange(40) else LARGEST
            return self.rng.choice([(number, str(number))] * 4 + [(2, "two"), (1, "true"), (0, "false")])
        if roll < 4:
            return self.place(scope)
        if roll == 4:
            symbol = self.rng.choice("-!")
            operand, text = self.expression(scope, depth - 1, len(LEVELS))
            is_number = symbol == "-" and text.isdigit()
            return -operand if is_number else (symbol, operand), (symbol + text).replace("--", "- -")
        symbol = self.rng.choice([*LEVEL_OF, *"++--*"])
        left, left_text = self.expression(scope, depth - 1, LEVEL_OF[symbol])
        right, right_text = self.operand_for(symbol, scope, depth - 1, LEVEL_OF[symbol] + 1)
        text = f"{left_text} {symbol} {right_text}"
        return (symbol, left, right), f"({text})" if LEVEL_OF[symbol] < level else text

    def operand_for(self, symbol, scope, depth, level=0):
        if symbol in ("/", "%") and self.rng.randrange(12):  # Few runs should end by dividing by 0.
            divisor = self.rng.choice([2, 3, -2, 5])
            return divisor, str(divisor)
        return self.expression(scope, depth, level)

    def write(self, text):
        self.lines.append(text)
        return len(self.lines)

    def statements(self, scope, depth, is_in_loop, count):
        scope = list(scope)
        return [self.statement(scope, depth, is_in_loop) for _ in range(count)]

    def block(self, scope, depth, is_in_loop):
        body = self.statements(scope, depth, is_in_loop, self.rng.randrange(5))
        self.write("}")
        return body

    def branch(self, scope, depth, is_in_loop, keyword="if"):
        condition, text = self.expression(scope, 2)
        line = self.write(f"{keyword} {text} {{")
        then, otherwise = self.block(scope, depth - 1, is_in_loop), []
        if (roll := self.rng.randrange(4)) == 0:
            otherwise = [self.branch(scope, depth, is_in_loop, "else if")]
        elif roll == 1:
            self.write("else {")
            otherwise = self.block(scope, depth - 1, is_in_loop)
        return "if", line, condition, then, otherwise

    def together(self, scope, depth):
        line = self.write("together {")
        was_together, self.is_together = self.is_together, True
        self.blocks[line] = self.block(scope, depth - 1, False)
        self.is_together = was_together
        return "together", line, self.blocks[line]

    def has_loop(self, body):
        return any(
            word in ("while", "for")
            or (word == "if" and self.has_loop(parts[1] + parts[2]))
            or (word == "call" and self.has_loop(self.procedures[parts[0]][1]))
            for word, _, *parts in body
        )

    def reading(self, place, text):
        sensor = self.rng.choice(list(self.readings))
        return "read", self.write(f"{text} = read({sensor})"), place, sensor

    def statement(self, scope, depth, is_in_loop):
        rng = self.rng
        if self.has_blocks and depth and rng.randrange(5) == 0:
            return self.together(scope, depth)
        roll = rng.randrange(15 if not depth else 19 if self.is_together else 23)
        fresh = f"v{len(scope)}"  # So blocks that don't overlap use the same names.
        if roll == 0:
            return self.reading(*self.place(scope))
        if roll == 1 and is_in_loop:
            return "break", self.write("break")
        if 2 <= roll <= 5:
            allowed = [name for name, (_, body) in self.procedures.items() if not (self.is_together and self.has_loop(body))]
            is_action = roll <= 3 or not allowed
            name = rng.choice(list(ACTIONS if is_action else allowed))
            count = ACTIONS[name] if is_action else len(self.procedures[name][0])
            arguments = [self.expression(scope, 2) for _ in range(count)]
            line = self.write(f"{name}({', '.join(text for _, text in arguments)})")
            return "act" if is_action else "call", line, name, [tree for tree, _ in arguments]
        if roll in (6, 7):
            value, text = self.expression(scope, 2)
            scope.append(fresh)
            if rng.randrange(4) == 0:
                return self.reading(("load", fresh, None), f"var {fresh}")
            return "set", self.write(f"var {fresh} = {text}"), ("load", fresh, None), "", value
        if 15 <= roll <= 18:
            return self.branch(scope, depth, is_in_loop)
        if roll in (19, 20):
            first = rng.randint(-2, 2)
            end, text = self.expression(scope, 1, LEVEL_OF["%"])
            line = self.write(f"for {fresh} in {first}..{text} % 3 + 2 {{")
            return "for", line, fresh, first, ("+", ("%", end, 3), 2), self.block([*scope, fresh], depth - 1, True)
        if roll >= 21:
            condition, text = (1, "true") if roll == 21 else self.expression(scope, 1)
            line = self.write(f"while {text} {{")
            reading = [self.reading(*self.place(scope))] if rng.randrange(4) else []
            return "while", line, condition, reading + self.block(scope, depth - 1, True)
        symbol = rng.choice(["", "", "+", "+", "-", "*", "/", "%"])
        place, place_text = self.place(scope)
        value, text = self.operand_for(symbol, scope, 3)
        return "set", self.write(f"{place_text} {symbol}= {text}{rng.choice(['', ';'])}"), place, symbol, value


class Ended(Exception):
    """Holds the report's words for how a run ended."""


class Break(Exception):
    pass


class TooLong(Exception):
    pass


class Run:
    """One run of an Author's program with steady power."""

    def __init__(self, author):
        self.procedures, self.line, self.rounds = author.procedures, None, 0
        self.waiting = {name: list(values) for name, values in author.readings.items()}
        self.totals = TOTALS | {f"{name}[{i}]": 0 for name, length in ARRAYS.items() for i in range(length)}
        self.calls = []  # Each is an action's name and arguments.
        self.reads = []  # Each is a line and a sensor's name.
        try:
            self.block(author.body, {})
            self.ending = "reached the end of the program"
        except Ended as ended:
            self.ending = str(ended)

    def fail(self, why):
        raise Ended(f"failed on line {self.line}: {why}")

    def locate(self, place, frame):
        _, name, index = place
        if index is None:
            return self.totals if name in TOTALS else frame, name
        at = self.value(index, frame)
        if not 0 <= at < ARRAYS[name]:
            self.fail("the index is outside the array")
        return self.totals, f"{name}[{at}]"

    def calculate(self, symbol, a, b):
        if symbol in ("/", "%"):
            if b == 0:
                self.fail("division by zero")
            quotient = int(Fraction(a, b))
            exact = quotient if symbol == "/" else a - quotient * b
        else:
            exact = {
                "+": a + b, "-": a - b, "*": a * b,
                "==": a == b, "!=": a != b, "<": a < b, "<=": a <= b, ">": a > b, ">=": a >= b,
            }[symbol]
        if not -LARGEST - 1 <= exact <= LARGEST:
            self.fail("the result doesn't fit in 32 bits")
        return int(exact)

    def value(self, tree, frame):
        match tree:
            case int():
                return tree
            case ("load", _, _):
                store, key = self.locate(tree, frame)
                return store[key]
            case ("-", operand):
                return self.calculate("*", -1, self.value(operand, frame))
            case ("!", operand):
                return int(not self.value(operand, frame))
            case ("&&", left, right):
                return int(bool(self.value(left, frame) and self.value(right, frame)))
            case ("||", left, right):
                return int(bool(self.value(left, frame) or self.value(right, frame)))
            case (symbol, left, right):
                return self.calculate(symbol, self.value(left, frame), self.value(right, frame))

    def block(self, body, frame):
        for word, self.line, *parts in body:
            getattr(self, f"run_{word}")(frame, *parts)

    def run_set(self, frame, place, symbol, value):
        store, key = self.locate(place, frame)
        operand = self.value(value, frame)
        store[key] = self.calculate(symbol, store[key], operand) if symbol else operand

    def run_read(self, frame, place, sensor):
        store, key = self.locate(place, frame)
        if not self.waiting[sensor]:
            raise Ended(f"ended when `{sensor}` had no more readings")
        store[key] = self.waiting[sensor].pop(0)
        self.reads.append((self.line, sensor))

    def run_act(self, frame, name, arguments):
        self.calls.append((name, [self.value(each, frame) for each in arguments]))

    def run_call(self, frame, name, arguments):
        parameters, body = self.procedures[name]
        self.block(body, dict(zip(parameters, [self.value(each, frame) for each in arguments], strict=True)))

    def run_if(self, frame, condition, then, otherwise):
        self.block(then if self.value(condition, frame) else otherwise, frame)

    def run_together(self, frame, body):
        self.block(body, frame)

    def run_break(self, _frame):
        raise Break

    def run_round(self, frame, body):
        """Runs a loop's body once, and returns whether the loop goes on."""
        self.rounds += 1
        if self.rounds > 300:
            raise TooLong
        line = self.line
        try:
            self.block(body, frame)
        except Break:
            return False
        self.line = line
        return True

    def run_while(self, frame, condition, body):
        while self.value(condition, frame) and self.run_round(frame, body):
            pass

    def run_for(self, frame, name, first, end, body):
        frame[name] = first
        while frame[name] < self.value(end, frame) and self.run_round(frame, body):
            frame[name] = self.calculate("+", frame[name], 1)


def reachable_devices(author):
    """Returns the line and name of each action and read that can run, by the rule in NOTES.md, and
    whether that use is in a `together` block."""
    found = set()

    def exits_of(body, is_together):
        """Returns the ways in which the statements can be left, of "end" and "break"."""
        exits = set()
        for word, line, *parts in body:
            ways = {"end"}
            if word == "act":
                found.add((line, parts[0], is_together))
            elif word == "read":
                found.add((line, parts[1], is_together))
            elif word == "break":
                ways = {"break"}
            elif word == "call":
                ways = exits_of(author.procedures[parts[0]][1], is_together)
            elif word == "together":
                ways = exits_of(parts[0], True)
            elif word == "if":
                ways = exits_of(parts[1], is_together) | exits_of(parts[2], is_together)
            elif word in ("while", "for") and "break" not in exits_of(parts[-1], is_together):
                if word == "while" and isinstance(parts[0], int) and parts[0] != 0:
                    ways = set()
            exits |= ways - {"end"}
            if "end" not in ways:
                return exits
        return exits | {"end"}

    exits_of(author.body, False)
    return found
