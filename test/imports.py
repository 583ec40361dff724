#!/usr/bin/env python3
"""Checks the built program, $PROGRAM, on made-up packages that pass a class on from module to module.

Several modules have a class called Member, each with a figure of its own. Python itself says which
one reaches the last module. The subclass and the annotation there have to get that class's findings,
wherever the program is run and however the files are named to it.
"""
import os
import random
import re
import subprocess
import sys
from pathlib import Path

from program import report_on, write

COUNT = int(sys.argv[1]) if len(sys.argv) > 1 else 30
PACKAGES = ["hr", "hr.staff", "payroll", "payroll.staff"]
MEMBER = """\
import functools
class Member:
    @functools.cached_property
    def FIGURE(self): return self.salary
    @functools.cache
    def bonus(self): return self.salary
    def _forget(self): self.__dict__.pop("FIGURE", None)
"""
USER = """
class Officer(BASE):
    def bonus(self): return BASE.bonus(self)
    def promote(self): self.salary = 1
    def demote(self): self.salary = 0; BASE._forget(self); BASE.bonus.cache_clear()
def correct(m: BASE): m.salary = 2
"""
# This fails if a circle of imports took a class from a module which then went on to replace it.
PROBE = """
import builtins, sys
taken, plain_import = [], builtins.__import__
def noting_import(name, importer=None, _=None, names=(), level=0):
    module = plain_import(name, importer, None, names, level)
    if vars(module) is not importer:
        taken.extend((module, *each) for each in vars(module).items() if each[0] in ("Member", "Person", "Base"))
    return module
builtins.__import__ = noting_import
officer = plain_import(sys.argv[1], fromlist=["Officer"]).Officer
assert all(getattr(module, name) is value for module, name, value in taken)
print(*(name for name in dir(officer) if name.startswith("total")))
"""


def spellings(importer, source):
    """Returns the absolute and any relative name of a module, each as its package and its last name."""
    home, parts = importer.split(".")[:-1], source.removesuffix(".__init__").split(".")
    shared = len(os.path.commonprefix([home, parts]))
    found = [(".".join(parts[:-1]), parts[-1])]
    if shared:
        dots, rest = "." * (len(home) - shared + 1), parts[shared:]
        found.append((dots + ".".join(rest[:-1]), "".join(rest[-1:])))
    return found


def import_of(name, source, importer, draw):
    """Returns the lines that bring in a module's name, and what it's then called."""
    package, last = draw.choice(spellings(importer, source))
    module = package + "." * (package[-1:] not in ("", ".")) + last
    ways = [
        (f"from {module} import {name}", name), (f"from {module} import {name} as Person", "Person"),
        (f"from {module} import *", name), (f"from {module} import {name}\nBase = {name}", "Base"),
        (f"try: from {module} import {name}\nexcept ImportError: {name} = None", name),
    ]
    if package and last:
        ways.append((f"from {package} import {last} as source", f"source.{name}"))
    if not module.startswith("."):
        ways += [(f"import {module}", f"{module}.{name}"), (f"import {module} as source", f"source.{name}")]
    return draw.choice(ways)


def made_up(draw):
    """Returns each module's code, and the name of the one that uses the class."""
    modules = {f"{package}.__init__": "" for package in PACKAGES}
    modules |= {f"{package}.models": MEMBER.replace("FIGURE", f"total{at}") for at, package in enumerate(PACKAGES)}
    homes = [f"{package}.models" for package in PACKAGES]
    source, name = draw.choice(homes), "Member"
    passers = draw.sample([f"{package}.{each}" for package in PACKAGES for each in ("api", "__init__")], 3)
    user = f"{draw.choice(PACKAGES)}.officer"
    for importer in [*passers[:draw.randrange(4)], user]:
        lines, called = import_of(name, source, importer, draw)
        if "." in called and importer != user:
            lines, called = f"{lines}\nMember = {called}", "Member"
        decoy = draw.choice(homes)
        before = draw.choice(["", "", "class Member: pass", f"from {decoy} import *", f"from {decoy} import Member"])
        itself = importer.removesuffix(".__init__")
        after = draw.choice(["", "", "", f"from {decoy} import *", f"from {itself} import *"])
        modules[importer] = "\n".join([before, lines, USER.replace("BASE", called) if importer == user else after, ""])
        source, name = importer, called
    if draw.random() < 0.3:
        modules[draw.choice(homes)] += "__all__ = ['functools']\n"
    return modules, user


def real_figure(top, user):
    """Returns the figure that Officer inherits, "" if it has none, or None if the files don't settle that."""
    run = subprocess.run([sys.executable, "-BS", "-c", PROBE, user], cwd=top, capture_output=True, text=True)
    return None if run.returncode else run.stdout.strip()


def findings(folder, paths):
    whole = report_on("--outside", *paths, folder=folder, seconds=60)
    report = "".join(re.findall(r"^Officer \(.*\n((?:\n|  .*\n)*)", whole, re.MULTILINE))
    paths = re.findall(r"^    (\S+) leaves (.*) stale", report, re.MULTILINE)
    return {(method, *sorted(figures.split(", "))) for method, figures in paths}


checked, faults = 0, []
for seed in range(COUNT):
    draw, top = random.Random(seed), Path(f"case{seed}").absolute()
    modules, user = made_up(draw)
    paths = [name.replace(".", "/") + ".py" for name in modules]
    for path, code in zip(paths, modules.values()):
        write(top / path, code)
    runs = [(top, ["hr", "payroll"]), (top / "hr", [".", "../payroll"]), (top / "payroll/staff", [top / "hr", ".."]),
            (top / "hr/staff", [os.path.relpath(top / path, top / "hr/staff") for path in reversed(paths)])]
    found = [findings(folder, named) for folder, named in runs]
    expected = found[0]  # Whatever Python says, the runs have to agree.
    if (figure := real_figure(top, user)) is not None:
        checked += len(runs)
        expected = {(method, "Member.bonus", figure) for method in ("promote", "correct(m)") if figure}
    faults += [f"in {run[0]}, got {each} and not {expected}" for run, each in zip(runs, found) if each != expected]
print(f"{len(faults)} of {checked} runs are wrong")
assert checked > COUNT * 2, "too few packages can be imported"
assert not faults, "\n".join(faults[:3])
