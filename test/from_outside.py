#!/usr/bin/env python3
"""Checks the built program, $PROGRAM, against Python itself, with --outside.

It makes up functions that work on several objects of a made-up class, and runs each on every path. One that gets
a wrong answer, or leaves one behind, has to be reported, even after the lines that are called unnecessary are taken
out. A simple one must raise no false alarm.
"""
import itertools
import random
import re
import sys
from collections import Counter
from concurrent.futures import ProcessPoolExecutor

from made_up import FIELDS, FIGURES, Sample, indented
from program import lines_to_delete, numbered, report_on, write
from trials import coins, without

CLASS_COUNT = int(sys.argv[1]) if len(sys.argv) > 1 else 150
FUNCTIONS = ["f0", "f1", "f2", "f3"]
# In these, $ is a known name, and @ is another.
TAKINGS = ["$ = items.pop()", "$ = find()", "$ = make()", "$ = @", "$ = @ if coin() else find()", "$, @ = @, $"]
DETOURS = ["same = $\nsame", "(lambda: $)()", "[$][0]", "self._same($)"]


class Corrected(Sample):
    """Its own methods are sound, and one clears a figure for nothing. An importer's methods work on it."""

    def __init__(self, name, rng):
        super().__init__(name, rng)
        self.lines = self.lines[:self.lines.index("    def m0(self):")]
        self.define("reset", map(self.clear, FIGURES))
        self.define("correct", [*self.change(), "self.reset()"])
        self.define("show", [self.expect(rng.choice(FIGURES))])
        self.define("rename", ["self.name = 1", *(f"drop_{figure}(self)" for figure in FIGURES)])
        self.define("tidy", ["self._help()", "self.reset()"])
        for figure in FIGURES:
            self.lines += [f"def drop_{figure}(self):", "    " + self.clear(figure)]
        self.lines += [f"def find() -> {name}: return primed()", f"class Importer{name}:"]
        self.lines += indented(["def _same(self, one): return one"])
        self.lines += indented([f"def _edit(self, one: {name}):", *indented(self.on("one", self.change()))])
        for function in FUNCTIONS:
            body = self.outside(0, False, ["a"], 5) if function == "f0" else self.outside(2, False, ["a", "b"], 4)
            signature = f"def {function}(self, a: {name}, b: '{name} | None', items: list[{name}]):"
            self.lines += indented([signature, *indented(body)])

    def expect(self, figure):
        """Unknown code that's given the object itself is taken to recalculate any figure."""
        return f"expect({self.use(figure)}, id(self), '{figure}')"

    def statement(self, depth, is_in_loop, may_call):
        """The class's private helper only changes and clears."""
        return self.rng.choice([self.change(), [self.clear(self.rng.choice(FIGURES))]])

    def on(self, name, lines):
        return [re.sub(r"\bself\b", name, line) for line in lines]

    def outside(self, depth, is_in_loop, names, count=2):
        return [line for _ in range(self.rng.randint(1, count)) for line in self.step(depth, is_in_loop, names)]

    def step(self, depth, is_in_loop, names):
        rng = self.rng
        name, figure = rng.choice(names), rng.choice(FIGURES)

        def inner(is_loop=is_in_loop, more=()):
            return indented(self.outside(depth - 1, is_loop, [*names, *more, *more]))

        match rng.randrange(15 if depth else 9 if len(names) > 1 else 6):
            case 0:
                return self.on(name, self.change())
            case 1:
                change = rng.choice([self.on(name, self.change()), [f"self._edit({name})"], [f"{name}._help()"]])
                cleanup = rng.choice([[f"{name}.reset()"], [f"drop_{each}({name})" for each in FIGURES]])
                return rng.choice([change + cleanup, cleanup + change])
            case 2:
                return self.on(name, [self.expect(figure)])
            case 3:
                return rng.choice([self.on(name, [self.clear(figure)]), [f"drop_{figure}({name})"]])
            case 4 | 5:
                return [f"{name}.{rng.choice(['reset', 'reset', 'correct', 'show'])}()"]
            case 6 | 7:
                taking = rng.choice(TAKINGS if name in "ab" else ["$ = find()", "$ = make()"])
                taking = taking.replace("make", self.name).replace("@", "b" if name == "a" else "a")
                return [taking.replace("$", name)]
            case 8:
                return f"{rng.choice(DETOURS)}.{rng.choice(['reset', 'show'])}()".replace("$", name).split("\n")
            case 9:
                return ["if coin():", *inner(), "else:", *inner()]
            case 10:
                return ["while coin():", *inner(True)]
            case 11 | 12:
                return ["for m in items:", *inner(True, ["m"])]
            case 13:
                return ["try:", *inner(), rng.choice(["except ValueError:", "finally:"]), *inner()]
        return [f"if coin(): {rng.choice(['return', 'raise ValueError'] + ['break', 'continue'] * is_in_loop)}"]


class Items:
    """Each loop and each pop gets objects that no other name holds."""

    def __init__(self, make):
        self.pop = make

    def __iter__(self):
        return iter([self.pop(), self.pop()])


def is_faulty(sample, function, deleted=()):
    """Runs the function, without the deleted lines, in each way that the coins can send it."""
    names = {}
    exec("import functools", names)
    exec("\n".join(without(deleted, sample.lines)), names)
    cls = names[sample.name]
    reads = {name: eval(f"lambda self: {sample.read(name)}") for name in FIELDS + FIGURES}
    objects, start = {}, cls.__init__
    cls.__init__ = lambda member: start(objects.setdefault(id(member), member))

    def right_answer(member, name):
        if name in FIELDS:
            return reads[name](member)
        return sum(right_answer(member, each) for each in sample.inputs[sample.name][name])

    def primed():
        member = cls()
        for figure in FIGURES:
            reads[figure](member)
        return member

    for coin in coins():
        wrong = []

        def expect(answer, key, figure):
            wrong.append(answer != right_answer(objects[key], figure))

        objects.clear()
        names.update(coin=coin, expect=expect, primed=primed)
        try:
            getattr(names[f"Importer{sample.name}"](), function)(primed(), primed(), Items(primed))
        except ValueError:
            pass
        for key, figure in itertools.product(objects, FIGURES):
            expect(reads[figure](objects[key]), key, figure)
        if any(wrong):
            return True
    return False


def check(seed):
    sample, counts = Corrected(f"C{seed}", random.Random(seed)), Counter()
    write(f"{sample.name}.py", "\n".join(sample.lines) + "\n")
    report = report_on("--outside", f"{sample.name}.py")
    context, listed = f"{numbered(sample.lines)}\n{report}", lines_to_delete(report)
    counts.update(deleted=len(listed), kept=report.count("(keep the line for Importer"))
    for function in FUNCTIONS:
        is_reported = re.search(rf"^    Importer\w+\.{function}\(\w+\) (leaves|uses)", report, re.MULTILINE)
        if is_faulty(sample, function):
            assert is_reported, f"a fault was missed: {function} in\n{context}"
            counts["faulty"] += 1
        elif is_reported:
            assert function != "f0", f"a false alarm: {function} in\n{context}"
            counts["doubted"] += 1
        else:
            assert not is_faulty(sample, function, listed), f"a line was needed: {function} in\n{context}"
            counts["sound"] += 1
    return counts


if __name__ == "__main__":
    with ProcessPoolExecutor(3) as pool:
        counts = sum(pool.map(check, range(CLASS_COUNT)), Counter())
    print(dict(counts))
    assert min(counts[each] for each in ("faulty", "sound", "kept")) > CLASS_COUNT / 2, "too few cases of some kind"
    assert counts["deleted"] > CLASS_COUNT / 10, "too few lines to delete"
    assert counts["doubted"] < counts["sound"] / 5, "too many false alarms"
