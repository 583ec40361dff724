#!/usr/bin/env python3
"""Checks the built program, $PROGRAM, on every way of writing something that ways.py can think of.

Python itself says which cases go stale: the figure's last answer mustn't depend on whether it was
asked for earlier. Each of those has to be reported, and deleting the lines that are called
unnecessary mustn't make any other case go stale. To run just some families, name them.
"""
import itertools
import re
import sys

from program import lines_to_delete, report_on, write
from ways import CLEAR, FAMILIES, HEADER, Demand


def without_clearing(line):
    return line.replace(CLEAR, "None") if CLEAR in line else re.sub(r"\S.*", "pass", line)


def goes_stale(case, deleted=()):
    lines = (HEADER + case.code).split("\n")
    names = {}
    exec("\n".join(without_clearing(line) if at in deleted else line for at, line in enumerate(lines, 1)), names)
    answers = {False: set(), True: set()}
    for coin, *is_asked_before in itertools.product([False, True], repeat=1 + len(case.steps)):
        names.update(c=names["C"](), coin=coin)
        for is_asked, step in zip(is_asked_before, case.steps):
            exec(f"c.total\n{step}" if is_asked else step, names)
        answers[coin].add(names["c"].total)
    return any(len(each) > 1 for each in answers.values())


def reports_on(cases, folder):
    """Returns the program's report on each case's class C."""
    for at, case in enumerate(cases):
        write(f"{folder}/case{at}.py", HEADER + case.code)
    reports = dict(re.findall(r"^C \(.*case(\d+)\.py:\d+\)\n((?:\n|  .*\n)*)", report_on(folder), re.MULTILINE))
    return [reports.get(str(at), "") for at in range(len(cases))]


def fault_in(case, report):
    is_reported = "Paths that forget" in report
    if goes_stale(case):
        is_mentioned = case.demand == Demand.MENTION and "Not followed" in report
        return None if is_reported or is_mentioned or case.demand == Demand.SAFE_ADVICE else "a fault was missed"
    if is_reported and case.demand == Demand.EXACT:
        return "a false alarm"
    return "a line was needed" if goes_stale(case, lines_to_delete(report)) else None


failures = []
for family in [each for each in FAMILIES if each.__name__ in sys.argv[1:]] or FAMILIES:
    cases = list(family())
    reports = reports_on(cases, family.__name__)
    faults = [f"{fault}: {case.steps}\n{case.code}\n{report}"
              for case, report in zip(cases, reports) if (fault := fault_in(case, report))]
    print(f"{family.__name__}: {len(faults)} of {len(cases)} cases are wrong", flush=True)
    assert any(map(goes_stale, cases)), "no case goes stale"
    failures += faults
assert not failures, "\n".join(failures[:3])
