#!/usr/bin/env python3
"""Checks the built program, $PROGRAM, on made-up classes that have `stale-ok:` marks.

With marks on any lines, the report may only differ as they say. And if some changes are marked for every figure, a
method has to be reported if Python itself gets a wrong answer from it without those changes.
"""
import copy
import random
import re
import sys
from collections import Counter
from concurrent.futures import ProcessPoolExecutor

from made_up import FIGURES, KINDS, METHODS, Sample
from trials import is_faulty, reports_on

CLASS_COUNT = int(sys.argv[1]) if len(sys.argv) > 1 else 100
ROW = re.compile(r"^  (\w+) +(\S.*?)  +line (\d+)  +(\S.*?)  +(\S.*)$", re.MULTILINE)


def marked(sample, marks):
    twin = copy.copy(sample)
    twin.lines = [line + f"  # stale-ok: {', '.join(marks[at])}" if at in marks else line
                  for at, line in enumerate(sample.lines, 1)]
    return twin


def section(report, title):
    return "".join(re.findall(rf"^  {title}\n((?:    .*\n)+)", report, re.MULTILINE))


def faults_in(report):
    """Returns each path that's shown, with its method and one of its figures."""
    paths = re.findall(r"^    (\w+) (?:leaves (.*) stale|uses the stale (.*)):\n((?:      .*\n)+)", report, re.MULTILINE)
    return {(method, name, path) for method, left, used, path in paths for name in (left or used).split(", ")}


def compare(plain, report, marks):
    rows, forgotten = [], set()
    for method, changed, line, must_clear, forgets in ROW.findall(plain):
        names, given = forgets.split(", "), marks.get(int(line), [])
        rows.append((method, changed, line, must_clear, ", ".join(n + " (accepted)" * (n in given) for n in names)))
        forgotten |= {(method, name) for name in names if name not in [*given, "-"]}

    context = f"{marks}\n{plain}\n{report}"
    assert ROW.findall(report) == rows, context
    assert faults_in(report) <= faults_in(plain) and {fault[:2] for fault in faults_in(report)} == forgotten, context
    for title in "Unnecessary clearings", "Not followed":
        assert section(report, title) == section(plain, title), context
    return Counter(accepted=report.count("(accepted)"), forgotten=len(forgotten))


def check_reports(kind):
    rng, names = random.Random(0), FIGURES + ["other"]
    samples = [kind(f"C{seed}", random.Random(seed)) for seed in range(CLASS_COUNT // kind.class_count)]
    marks = [{at: rng.sample(names, rng.randrange(5)) for at in range(1, len(each.lines) + 1)} for each in samples]
    plain = reports_on(samples, kind.__name__)
    reports = reports_on(list(map(marked, samples, marks)), kind.__name__)
    pairs = [(cls, given) for sample, given in zip(samples, marks) for cls in sample.inputs]
    counts = sum((compare(plain[cls], reports[cls], given) for cls, given in pairs), Counter())
    print(kind.__name__, dict(counts), flush=True)
    assert min(counts["accepted"], counts["forgotten"]) > CLASS_COUNT / 2, "too few cases of some kind"


def check_runs():
    rng, counts = random.Random(0), Counter()
    samples = [Sample(f"C{seed}", random.Random(seed)) for seed in range(CLASS_COUNT)]
    marks = [
        {at: FIGURES for at, line in enumerate(each.lines, 1)
         if at > each.lines.index("    def _help(self):") and re.match(r" *self\.[abc]\b", line) and rng.random() < 0.5}
        for each in samples
    ]
    reports = reports_on(list(map(marked, samples, marks)), "runs")
    for sample, given in zip(samples, marks):
        report = reports[sample.name]
        context = "\n".join(marked(sample, given).lines) + "\n" + report
        for method in METHODS:
            is_reported = any(fault[0] == method for fault in faults_in(report))
            if is_faulty(sample, sample.name, method, given):
                assert is_reported, f"a fault was missed: {method} in\n{context}"
                counts["faulty"] += 1
            elif method == "m0":
                assert not is_reported, f"a false alarm: {method} in\n{context}"
                counts["excused"] += is_faulty(sample, sample.name, method)
    print(dict(counts), flush=True)
    assert min(counts["faulty"], counts["excused"]) > CLASS_COUNT / 20, "too few cases of some kind"


if __name__ == "__main__":
    with ProcessPoolExecutor(3) as pool:
        list(pool.map(check_reports, KINDS))
    check_runs()
