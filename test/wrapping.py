#!/usr/bin/env python3
"""Runs the built program, $PROGRAM, on short files whose functions wrap one another again and again.

Each run has a time limit, since one that doesn't end takes all of the machine's memory.
"""
import os
import signal
import subprocess
import sys

SECONDS = int(sys.argv[1]) if len(sys.argv) > 1 else 20  # None takes more than about one.


def report_on(code, *options):
    with open("member.py", "w") as file:
        file.write(code)
    command = [os.environ["PROGRAM"], *options, "member.py"]
    with subprocess.Popen(command, stdout=subprocess.PIPE, text=True, start_new_session=True) as run:
        try:
            report, _ = run.communicate(timeout=SECONDS)
        except subprocess.TimeoutExpired:
            os.killpg(run.pid, signal.SIGKILL)
            sys.exit(f"no report after {SECONDS} s on:\n{code}")
    assert run.returncode == 1, code
    return report


LOOP = """\
from functools import cached_property


def logged(step):
    return lambda x: step(x)


class Member:
    @cached_property
    def benefit(self):
        return self.salary / 60

    def adjust(self, rules):
        step = lambda x: x + 10
        for rule in rules:
            step = logged(step)
        self.salary = step(self.salary)
"""
assert report_on(LOOP) == """\
Member (member.py:8)

  Figure   Kept by           Built on  And through those
  benefit  @cached_property  salary

  Method  Changes  At       Must clear  Forgets
  adjust  salary   line 17  benefit     benefit

  Paths that forget
    adjust leaves benefit stale:
      line 17  changes salary
      line 17  adjust returns

1 remembered figure in 1 class: 1 method forgets, 0 clearings are unnecessary.
"""
