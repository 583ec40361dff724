#!/usr/bin/env python3
"""Checks the built program, $PROGRAM, against Python itself.

It makes up classes, and runs each method on every path, with every set of figures remembered at the
start. A method is faulty if it gets a wrong answer from a figure, or leaves one behind. The program
has to report each such method, and its unnecessary clearings have to be safe to take out. On simple
methods it must also raise no false alarm.
"""
import itertools
import random
import re
import sys
from collections import Counter
from concurrent.futures import ProcessPoolExecutor

from made_up import FIELDS, FIGURES, METHODS, Accompanied, Enclosed, Inherited, Nested, Sample
from program import lines_to_delete, numbered, report_on, write

CLASS_COUNT = int(sys.argv[1]) if len(sys.argv) > 1 else 150
KINDS = [Sample, Nested, Enclosed, Inherited, Accompanied]
MAX_COINS = 6


def without(numbers, lines):
    return [re.sub(r"\S.*", "pass", line) if at in numbers else line for at, line in enumerate(lines, 1)]


def is_faulty(sample, cls, method, deleted=()):
    """Runs the method, without the deleted lines, in every way that it can go in MAX_COINS tosses."""
    names = {"tick": itertools.count(10).__next__}
    exec("import bisect, collections, contextlib, functools, types, typing", names)
    exec("\n".join(without(deleted, sample.lines)), names)
    reads = {name: eval(f"lambda self: {sample.read(name)}", names) for name in FIELDS + FIGURES}
    clears = {figure: compile(sample.clear(figure), "", "exec") for figure in FIGURES}

    def right_answer(name):
        return reads[name](member) if name in FIELDS else sum(map(right_answer, sample.inputs[cls][name]))

    for remembered in itertools.product([True, False], repeat=len(FIGURES)):
        pending = [[]]
        while pending:
            planned, tossed, wrong = pending.pop(), [], []

            def coin():
                if len(planned) <= len(tossed) < MAX_COINS:
                    pending.append(tossed + [True])
                tossed.append(len(tossed) < len(planned) and planned[len(tossed)])
                return tossed[-1]

            def expect(answer, figure):
                wrong.append(answer != right_answer(figure))

            member = object.__new__(names[cls])
            names.update(coin=coin, expect=expect, twin=names[sample.name]())
            if method != "__init__":
                names[sample.name].__init__(member)
                for figure in FIGURES:
                    reads[figure](member)
                for figure, is_kept in zip(FIGURES, remembered):
                    if not is_kept:
                        exec(clears[figure], {"self": member})
            try:
                getattr(member, method)()
            except ValueError:
                pass
            for figure in FIGURES:
                expect(reads[figure](member), figure)
            if any(wrong):
                return True
    return False


def reports_on(samples, folder):
    """Returns the program's report on each class, by its name."""
    for sample in samples:
        write(f"{folder}/{sample.name}.py", "\n".join(sample.lines) + "\n")
    whole = report_on(folder, exit_codes=[1])
    reports = {part.split()[0]: part for part in re.split(r"^(?=C\w+ \()", whole, flags=re.MULTILINE) if part}
    for name, report in reports.items():
        if same := re.search(r"The same as (\w+)", report):
            reports[name] = reports[same[1]]
    return reports


def check(sample, reports):
    counts = Counter()
    whole = "".join(reports[cls] for cls in sample.inputs)
    code, listed = numbered(sample.lines), lines_to_delete(whole)
    constructors = [(cls, "__init__") for cls in sample.inputs if cls != sample.name]
    for cls, method in [*itertools.product(sample.inputs, METHODS), *constructors]:
        report, context = reports[cls], f"{cls}.{method} in\n{code}\n{whole}"
        is_reported = re.search(rf"^    {method} (leaves|uses)", report, re.MULTILINE) is not None
        if is_faulty(sample, cls, method):
            assert is_reported, f"a fault was missed: {context}"
            counts["faulty"] += 1
            continue

        # The program also follows paths that these runs don't, such as a call that fails.
        assert not (is_reported and method == "m0"), f"a false alarm: {context}"
        counts["doubted" if is_reported else "sound"] += 1
        spare = {int(line) for line in re.findall(rf"^    line (\d+) +{method} clears", report, re.MULTILINE)}
        if re.search(r"^  C\w+\.\w +@cached_property", report, re.MULTILINE):
            spare &= listed  # One line clears both an overriding figure and the inherited one.
        assert not is_faulty(sample, cls, method, spare), f"a clearing was needed: {context}"
        counts["unnecessary"] += len(spare)
        assert not is_faulty(sample, cls, method, listed), f"a line was needed: {context}"
    return counts


def check_kind(kind):
    samples = [kind(f"C{seed}", random.Random(seed)) for seed in range(CLASS_COUNT // kind.class_count)]
    reports = reports_on(samples, kind.__name__)
    counts = sum((check(sample, reports) for sample in samples), Counter())
    print(kind.__name__, dict(counts), flush=True)
    assert min(counts["faulty"], counts["sound"], counts["unnecessary"]) > CLASS_COUNT / 2, "too few cases of some kind"
    assert counts["doubted"] < counts["sound"] / 10, "too many false alarms"


if __name__ == "__main__":
    with ProcessPoolExecutor(3) as pool:
        list(pool.map(check_kind, KINDS))
