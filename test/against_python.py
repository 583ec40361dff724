#!/usr/bin/env python3
"""Checks the built program, $PROGRAM, against Python itself.

It makes up classes, and runs each method on every path, with every set of figures remembered at the
start. A method is faulty if it gets a wrong answer from a figure, or leaves one behind. The program
has to report each such method, and its unnecessary clearings have to be safe to take out. On simple
methods it must also raise no false alarm.
"""
import functools
import itertools
import os
import random
import re
import subprocess
import sys

CLASS_COUNT = int(sys.argv[1]) if len(sys.argv) > 1 else 150
FIELDS, FIGURES = ["a", "b", "c"], ["x", "y", "z"]
MAX_COINS = 6

# Each style has its definition, a use and a clearing. $ is the name, and CALC the calculation.
STYLES = [
    (["@functools.cached_property", "def $(self): return CALC"], "self.$", "self.__dict__.pop('$', None)"),
    (["@functools.lru_cache", "def $(self): return CALC"], "self.$()", "self.$.cache_clear()"),
    (["def $(self):", "    if self._$ is None: self._$ = CALC", "    return self._$"], "self.$()", "self._$ = None"),
    (["def $(self):", "    if '$' not in self._c: self._c['$'] = CALC", "    return self._c['$']"],
     "self.$()", "self._c.pop('$', None)"),
    (["def $(self):", "    if self._$_dirty:", "        self._$ = CALC", "        self._$_dirty = False",
      "    return self._$"], "self.$()", "self._$_dirty = True"),
]
CHANGES = ["self.$.append(1)", "self.$ = self.$ + [1]", "self.$[0] += 1", "self.$ += [1]"]


def indented(lines):
    return ["    " + line for line in lines]


def without(numbers, lines):
    return [re.sub(r"\S.*", "pass", line) if at in numbers else line for at, line in enumerate(lines, 1)]


class Sample:
    def __init__(self, name, rng):
        self.name, self.rng = name, rng
        self.styles = {figure: rng.choice(STYLES) for figure in FIGURES}
        self.inputs = {figure: rng.sample(FIELDS + FIGURES[:at], rng.randint(1, 2)) for at, figure in enumerate(FIGURES)}
        self.lines = [f"class {name}:", "    def __init__(self):", "        self._c = {}"]
        self.lines += [f"        self.{field} = [1]" for field in FIELDS]
        self.lines += [f"        self._{figure}, self._{figure}_dirty = None, True" for figure in FIGURES]
        for figure, inputs in self.inputs.items():
            calculation = " + ".join(f"sum(self.{each})" if each in FIELDS else self.use(each) for each in inputs)
            self.lines += indented(line.replace("$", figure).replace("CALC", calculation) for line in self.styles[figure][0])
        self.lines += indented(["def _help(self):", *indented(self.block(1, False, False))])
        self.lines += indented(["def m0(self):", *indented(self.block(0, False, False, count=5))])
        for method in ("m1", "m2", "m3"):
            body = self.block(2, False, True) + ["self.m1()"] * (method == "m3")
            # Most methods would forget something, so some end by clearing nearly everything.
            if rng.random() < 0.6:
                cleanup = [self.clear(figure) for figure in FIGURES if rng.random() < 0.9] or ["pass"]
                body = rng.choice([body + cleanup, cleanup + body, ["try:", *indented(body), "finally:", *indented(cleanup)]])
            self.lines += indented([f"def {method}(self):", *indented(body)])

    def use(self, figure):
        return self.styles[figure][1].replace("$", figure)

    def clear(self, figure):
        return self.styles[figure][2].replace("$", figure)

    def block(self, depth, is_in_loop, may_call, count=3):
        return [line for _ in range(self.rng.randint(1, count)) for line in self.statement(depth, is_in_loop, may_call)]

    def statement(self, depth, is_in_loop, may_call):
        rng, figure = self.rng, self.rng.choice(FIGURES)

        def inner(is_loop=is_in_loop):
            return indented(self.block(depth - 1, is_loop, may_call, count=2))

        match rng.randrange(12 if depth else 6):
            case 0 | 1:
                return [rng.choice(CHANGES).replace("$", rng.choice(FIELDS))]
            case 2 | 3 | 4:
                return [self.clear(figure)]
            case 5:
                return [f"expect({self.use(figure)}, '{figure}')"]
            case 6:
                return ["if coin():", *inner(), "else:", *inner()]
            case 7:
                return ["while coin():", *inner(True)]
            case 8:
                return ["try:", *inner(), rng.choice(["except ValueError:", "except Exception:", "finally:"]), *inner()]
            case 9 if may_call:
                return ["self._help()"]
        exits = ["return", "raise ValueError"] + ["break", "continue"] * is_in_loop
        return [f"if coin(): {rng.choice(exits)}"]

    def right_answer(self, member, name):
        if name in FIELDS:
            return sum(getattr(member, name))
        return sum(self.right_answer(member, each) for each in self.inputs[name])

    def is_faulty(self, lines, method):
        """Runs the method in every way that it can go in MAX_COINS tosses."""
        names = {"functools": functools}
        exec("\n".join(lines), names)
        uses = {figure: eval(f"lambda self: {self.use(figure)}") for figure in FIGURES}
        clears = {figure: compile(self.clear(figure), "", "exec") for figure in FIGURES}
        for remembered in itertools.product([True, False], repeat=len(FIGURES)):
            pending = [[]]
            while pending:
                planned, tossed, wrong = pending.pop(), [], []

                def coin():
                    if len(planned) <= len(tossed) < MAX_COINS:
                        pending.append(tossed + [True])
                    tossed.append(len(tossed) < len(planned) and planned[len(tossed)])
                    return tossed[-1]

                def expect(answer, figure):
                    wrong.append(answer != self.right_answer(member, figure))

                names.update(coin=coin, expect=expect)
                member = names[self.name]()
                for figure in FIGURES:
                    uses[figure](member)
                for figure, is_kept in zip(FIGURES, remembered):
                    if not is_kept:
                        exec(clears[figure], {"self": member})
                try:
                    getattr(member, method)()
                except ValueError:
                    pass
                for figure in FIGURES:
                    expect(uses[figure](member), figure)
                if any(wrong):
                    return True
        return False


samples = [Sample(f"C{seed}", random.Random(seed)) for seed in range(CLASS_COUNT)]
os.makedirs("samples", exist_ok=True)
for sample in samples:
    with open(f"samples/{sample.name}.py", "w") as file:
        file.write("\n".join(sample.lines) + "\n")
run = subprocess.run([os.environ["PROGRAM"], "samples"], capture_output=True, text=True)
assert run.returncode == 1 and not run.stderr, run.stderr
reports = {part.split()[0]: part for part in re.split(r"^(?=C\d+ )", run.stdout, flags=re.MULTILINE) if part}

counts = dict.fromkeys(["faulty", "sound", "doubted", "unnecessary"], 0)
for sample in samples:
    report = reports[sample.name]
    for method in ("m0", "m1", "m2", "m3"):
        context = f"{method} in\n" + "\n".join(sample.lines) + f"\n{report}"
        is_reported = re.search(rf"^    {method} (leaves|uses)", report, re.MULTILINE) is not None
        if sample.is_faulty(sample.lines, method):
            assert is_reported, f"a fault was missed: {context}"
            counts["faulty"] += 1
            continue

        # The program also follows paths that these runs don't, such as a call that fails.
        assert not (is_reported and method == "m0"), f"a false alarm: {context}"
        counts["doubted" if is_reported else "sound"] += 1
        spare = {int(line) for line in re.findall(rf"^    line (\d+) +{method} clears", report, re.MULTILINE)}
        assert not sample.is_faulty(without(spare, sample.lines), method), f"a clearing was needed: {context}"
        counts["unnecessary"] += len(spare)

        # A reader would delete every line in the class that's listed, unless told to keep it.
        listed = {int(line) for line in re.findall(r"^    line (\d+) +\w+ clears [^(\n]*$", report, re.MULTILINE)}
        assert not sample.is_faulty(without(listed, sample.lines), method), f"a line was needed: {context}"

print(counts)
assert min(counts["faulty"], counts["sound"], counts["unnecessary"]) > CLASS_COUNT / 2, "too few cases of some kind"
assert counts["doubted"] < counts["sound"] / 10, "too many false alarms"
