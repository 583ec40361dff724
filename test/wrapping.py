#!/usr/bin/env python3
"""Runs the built program, $PROGRAM, on short files whose functions wrap one another again and again.

Each run has a time limit, since one that doesn't end takes all of the machine's memory.
"""
import itertools
import re
import sys
import tempfile
import textwrap
from concurrent.futures import ThreadPoolExecutor

from program import report_on, write

SECONDS = int(sys.argv[1]) if len(sys.argv) > 1 else 60  # Most take a fraction of one, and the worst a few.


def report_in_time(code, *options):
    folder = tempfile.mkdtemp(dir=".")
    write(f"{folder}/member.py", code)
    return report_on(*options, "member.py", exit_codes=[1], folder=folder, seconds=SECONDS)


LOOP = """\
from functools import cached_property


def logged(step):
    return lambda x: step(x)


class Member:
    @cached_property
    def benefit(self):
        return self.salary / 60

    def adjust(self, rules):
        step = lambda x: x + 10
        for rule in rules:
            step = logged(step)
        self.salary = step(self.salary)
"""
assert report_in_time(LOOP) == """\
Member (member.py:8)

  Figure   Kept by           Built on  And through those
  benefit  @cached_property  salary

  Method  Changes  At       Must clear  Forgets
  adjust  salary   line 17  benefit     benefit

  Paths that forget
    adjust leaves benefit stale:
      line 17  changes salary
      line 17  adjust returns

1 remembered figure in 1 class: 1 method forgets, 0 clearings are unnecessary.
"""

# Each of these wraps `f`. There are several copies, with a number in the place of N.
WRAPPERS = [
    "def wrap_N(f): return lambda: f()",
    "def wrap_N(f): return lambda: (f(), f())[0]",
    "def wrap_N(f): return lambda inner=f: inner()",
    "def wrap_N(f):\n    def wrapper(*given): return inner(*given)\n    inner = f\n    return wrapper",
    "def wrap_N(f):\n    note = lambda: 0\n    return lambda: (note(), f())[1]",
    "def wrap_N(*fs): return lambda: [f() for f in fs]",
    "def wrap_N(f):\n    def make(): return lambda: f()\n    return make()",
    "def wrap_N(f):\n    f()\n    return lambda: f()",
]


def times(count, code):
    """Repeats the code, with each number for N, and the next one for M."""
    return "\n".join(code.replace("_N", f"_{n}").replace("_M", f"_{n + 1}") for n in range(count))


# Each has some more functions, and the statements that wrap `$` and then run it by `CALL`.
SHAPES = [
    ("", "for _ in x: $ = wrap_0($)\nCALL"),
    ("", "while x:\n    for _ in x:\n        CALL\n        $ = wrap_0(wrap_1($))"),
    ("", "for _ in x:\n" + times(8, "    if x[0]: $ = wrap_N($)") + "\nCALL"),
    ("", "".join(f"{' ' * n}for _ in x:\n{' ' * n} $ = wrap_{n}($)\n" for n in range(7)) + "CALL"),
    ("", times(20, "$ = wrap_0($)") + "\nCALL"),
    ("", times(20, "if x[0]: $ = wrap_0($)") + "\nCALL"),
    ("", "[$ := wrap_0($) for _ in x]\nCALL"),
    ("def both(f, g): return lambda: (f(), g())[0]", "for _ in x: $ = both($, wrap_0($))\nCALL"),
    ("def deep(f, n): return deep(wrap_0(f), n - 1) if n else f", "$ = deep($, x)\nCALL"),
    ("def many(f, x):\n    for _ in x: f = wrap_0(f)\n    return f", "for _ in x: $ = many($, x)\nCALL"),
    (times(24, "def up_N(f): return up_M(up_M(f))") + "\ndef up_24(f): return wrap_0(f)", "$ = up_0($)\nCALL"),
    (times(24, "def down_N(f, x): return down_M(wrap_0(f), x) if x else down_M(wrap_1(lambda: f()), x)")
     + "\ndef down_24(f, x): return f", "$ = down_0($, x)\nCALL"),
    (times(24, "def run_N(f): run_M(wrap_0(f)); run_M(wrap_1(f))") + "\ndef run_24(f): f()", "run_0($)"),
]
CLEAR = "vars(self).pop('benefit', 0)"
# Only `changes` and `rehires` forget. `waits` runs a harmless function after it has cleared.
MEMBER = f"""
class Member:
    @cached_property
    def benefit(self):
        f = lambda: self.salary
        RUN(f)
    def changes(self, x):
        f = lambda: self.salary.append(1)
        RUN(f)
    def clears(self, x):
        f = lambda: (self.salary.append(1), {CLEAR})
        RUN(f)
    def waits(self, x):
        f, g = lambda: self.salary.append(1), lambda: self.name
        RUN(f)
        {CLEAR}
        RUN(g)
def rehires(self: Member, x):
    f = lambda: self.salary.append(1)
    RUN(f)
"""


def check(functions, shape, wrapper):
    def run(match):
        indent, name = match.groups()
        return textwrap.indent(shape.replace("$", name).replace("CALL", f"{name}()"), indent)

    code = f"{times(8, wrapper)}\n{functions}\n" + re.sub(r"( +)RUN\((\w)\)", run, MEMBER)
    report = report_in_time(code, "--outside")
    found = set(re.findall(r"^    (\S+) leaves benefit stale", report, re.MULTILINE))
    assert found == {"changes", "rehires(self)"}, f"{code}\n{report}"


with ThreadPoolExecutor(2) as pool:
    list(pool.map(lambda case: check(*case[0], case[1]), itertools.product(SHAPES, WRAPPERS)))
