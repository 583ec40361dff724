"""Tries the classes that made_up.py draws, both in Python itself and through the built program."""
import itertools
import re

from made_up import FIELDS, FIGURES
from program import report_on, write

MAX_COINS = 6


def coins():
    """Yields a coin for each way that some code can go in MAX_COINS tosses. The code has to be run with each one
    before the next is asked for."""
    pending = [[]]
    while pending:
        planned, tossed = pending.pop(), []

        def coin():
            if len(planned) <= len(tossed) < MAX_COINS:
                pending.append(tossed + [True])
            tossed.append(len(tossed) < len(planned) and planned[len(tossed)])
            return tossed[-1]

        yield coin


def without(numbers, lines):
    return [re.sub(r"\S.*", "pass", line) if at in numbers else line for at, line in enumerate(lines, 1)]


def is_faulty(sample, cls, method, deleted=()):
    """Runs the method, without the deleted lines, in every way that it can go in MAX_COINS tosses."""
    names = {"tick": itertools.count(10).__next__}
    exec("import bisect, collections, contextlib, functools, types, typing", names)
    exec("\n".join(without(deleted, sample.lines)), names)
    reads = {name: eval(f"lambda self: {sample.read(name)}", names) for name in FIELDS + FIGURES}
    clears = {figure: compile(sample.clear(figure), "", "exec") for figure in FIGURES}

    def right_answer(name):
        return reads[name](member) if name in FIELDS else sum(map(right_answer, sample.inputs[cls][name]))

    for remembered in itertools.product([True, False], repeat=len(FIGURES)):
        for coin in coins():
            wrong = []

            def expect(answer, figure):
                wrong.append(answer != right_answer(figure))

            member = object.__new__(names[cls])
            names.update(coin=coin, expect=expect, twin=names[sample.name]())
            if method != "__init__":
                names[sample.name].__init__(member)
                for figure in FIGURES:
                    reads[figure](member)
                for figure, is_kept in zip(FIGURES, remembered):
                    if not is_kept:
                        exec(clears[figure], {"self": member})
            try:
                getattr(member, method)()
            except ValueError:
                pass
            for figure in FIGURES:
                expect(reads[figure](member), figure)
            if any(wrong):
                return True
    return False


def reports_on(samples, folder):
    """Returns the program's report on each class, by its name."""
    for sample in samples:
        write(f"{folder}/{sample.name}.py", "\n".join(sample.lines) + "\n")
    whole = report_on(folder, exit_codes=[1])
    reports = {part.split()[0]: part for part in re.split(r"^(?=C\w+ \()", whole, flags=re.MULTILINE) if part}
    for name, report in reports.items():
        if same := re.search(r"The same as (\w+)", report):
            reports[name] = reports[same[1]]
    return reports
