#!/usr/bin/env python3
"""Checks the built program, $PROGRAM, against Python itself.

It makes up classes, and runs each method on every path, with every set of figures remembered at the
start. A method is faulty if it gets a wrong answer from a figure, or leaves one behind. The program
has to report each such method, and its unnecessary clearings have to be safe to take out. On simple
methods it must also raise no false alarm.
"""
import itertools
import random
import re
import sys
from collections import Counter
from concurrent.futures import ProcessPoolExecutor

from made_up import KINDS, METHODS
from program import lines_to_delete, numbered
from trials import is_faulty, reports_on

CLASS_COUNT = int(sys.argv[1]) if len(sys.argv) > 1 else 150


def check(sample, reports):
    counts = Counter()
    whole = "".join(reports[cls] for cls in sample.inputs)
    code, listed = numbered(sample.lines), lines_to_delete(whole)
    constructors = [(cls, "__init__") for cls in sample.inputs if cls != sample.name]
    for cls, method in [*itertools.product(sample.inputs, METHODS), *constructors]:
        report, context = reports[cls], f"{cls}.{method} in\n{code}\n{whole}"
        is_reported = re.search(rf"^    {method} (leaves|uses)", report, re.MULTILINE) is not None
        if is_faulty(sample, cls, method):
            assert is_reported, f"a fault was missed: {context}"
            counts["faulty"] += 1
            continue

        # The program also follows paths that these runs don't, such as a call that fails.
        assert not (is_reported and method == "m0"), f"a false alarm: {context}"
        counts["doubted" if is_reported else "sound"] += 1
        spare = {int(line) for line in re.findall(rf"^    line (\d+) +{method} clears", report, re.MULTILINE)}
        if re.search(r"^  C\w+\.\w +@cached_property", report, re.MULTILINE):
            spare &= listed  # One line clears both an overriding figure and the inherited one.
        assert not is_faulty(sample, cls, method, spare), f"a clearing was needed: {context}"
        counts["unnecessary"] += len(spare)
        assert not is_faulty(sample, cls, method, listed), f"a line was needed: {context}"
    return counts


def check_kind(kind):
    samples = [kind(f"C{seed}", random.Random(seed)) for seed in range(CLASS_COUNT // kind.class_count)]
    reports = reports_on(samples, kind.__name__)
    counts = sum((check(sample, reports) for sample in samples), Counter())
    print(kind.__name__, dict(counts), flush=True)
    assert min(counts["faulty"], counts["sound"], counts["unnecessary"]) > CLASS_COUNT / 2, "too few cases of some kind"
    assert counts["doubted"] < counts["sound"] / 10, "too many false alarms"


if __name__ == "__main__":
    with ProcessPoolExecutor(3) as pool:
        list(pool.map(check_kind, KINDS))
