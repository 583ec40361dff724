#!/usr/bin/env python3
"""Checks what the built program, $PROGRAM, says of changes outside an object's own fields.

It makes up modules in which figures read other objects and the module's variables, and methods
change them, each by some roundabout way. Running them in Python shows which method makes which
figure stale. The clearings that the report says to delete must be safe to delete, and each change
that's left uncleared must be mentioned.
"""
import ast
import itertools
import random
import re
import sys
from concurrent.futures import ThreadPoolExecutor

from made_up import indented
from program import lines_to_delete, numbered, report_on, write

SAMPLE_COUNT = int(sys.argv[1]) if len(sys.argv) > 1 else 120
FIGURES, METHODS = ["x", "y"], [f"m{n}" for n in range(8)]

# `p` is a period. These are two names of each kind, with the expression that holds the value.
NUMBERS = {"a": "p", "b": "p", "e": "p.owner", "f": "p.owner"}
LISTS = {"c": "p.c", "d": "p.d", "T": "T['k']", "U": "U['k']"}
RECORDS = {"r": "p.r", "R": "R"}
VARIABLES = ["G", "H"]
NAMES = [*NUMBERS, *LISTS, *RECORDS, *VARIABLES]

HEADER = """\
import bisect, functools, operator, types
G, H = 1, 1
T = {'k': [1]}
U = {'k': [1]}
R = types.SimpleNamespace(n=1)"""
PERIOD = """\
class Period:
    def __init__(self):
        self.a, self.b, self.c, self.d = 1, 1, [1], [1]
        self.r = types.SimpleNamespace(n=1)"""
MEMBER = """\
class Member:
    def __init__(self):
        self.e, self.f, self.audit = 1, 1, []
        self.current = Period()
        self.current.owner = self
        self.periods, self.by_id = [self.current], {1: self.current}"""


class Sample:
    def __init__(self, seed):
        self.rng = rng = random.Random(seed)
        self.module, self.period, self.member = HEADER.split("\n"), PERIOD.split("\n"), MEMBER.split("\n")
        self.count = 0
        # A vague sample may have computed names and special methods, so the program has to guess more.
        self.is_vague = seed % 4 == 0
        self.specials = ["__len__", "__getitem__", "__neg__", "__call__"] if self.is_vague else []
        self.through_specials = set()

        read = rng.sample(NAMES, 2)
        for figure, name, behind in zip(FIGURES, read, ["", rng.choice(["", " + self.x"])]):
            unused = len(self.specials)
            answer = f"sum({self.read(name, rng.randrange(4), True)} for p in self.periods){behind}"
            if len(self.specials) < unused or (behind and self.through_specials):
                self.through_specials.add(figure)
            self.member += indented(["@functools.cached_property", f"def {figure}(self): return {answer}"])

        self.changed, self.cleared = {}, {}
        for method in METHODS:
            name = rng.choice(read + [rng.choice(NAMES)])
            self.changed[method] = name
            self.cleared[method] = [figure for figure in FIGURES if rng.random() < 0.6]
            body = [rng.choice(["pass", "p = self.current", "p = self.by_id[1]"])]
            body += self.change(name, rng.randrange(4), True) + ["self.audit.append(1)"]
            body += [f"self.__dict__.pop('{figure}', None)" for figure in self.cleared[method]]
            self.member += indented([f"def {method}(self, p):", *indented(body)])
        self.lines = self.module + self.period + self.member

        # A subclass may need the clearings that its base doesn't.
        self.classes = ["Member"] + ["Officer"] * (seed % 4 == 1)
        if "Officer" in self.classes:
            answer = f"sum({self.read(rng.choice(NAMES), 0, True)} for p in self.periods)"
            figure = ["@functools.cached_property", f"def x(self): return {answer}"]
            self.lines += ["class Officer(Member):", *indented(figure)]

    def define(self, scope, parameters, body, name=None, decorators=()):
        """Adds a function to the module or to a class, and returns its name."""
        self.count += 1
        name = name or f"_h{self.count}"
        lines = [*decorators, f"def {name}({parameters}):", *indented(body)]
        scope += lines if scope is self.module else indented(lines)
        return name

    def read(self, name, depth, has_self):
        """Returns an expression that reads the name, through as many calls as `depth` says."""
        rng = self.rng
        if depth == 0:
            if name in NUMBERS:
                ways = ["@.$", "getattr(@, '$')", "vars(@)['$']", "operator.attrgetter('$')(@)"]
                ways += ["getattr(@, '$'.strip())"] * self.is_vague
                return rng.choice(ways).replace("@", NUMBERS[name]).replace("$", name)
            if name in RECORDS:
                return f"len(repr({RECORDS[name]}))"
            return f"sum({LISTS[name]})" if name in LISTS else name

        def inner(is_own=False):
            return [f"return {self.read(name, depth - 1, is_own)}"]

        match rng.randrange(7):
            case 0 if has_self:
                return f"self.{self.define(self.member, 'self, p', inner(True))}(p)"
            case 1:
                return f"p.{self.define(self.period, 'self', ['p = self', *inner()])}()"
            case 2:
                return f"p.{self.define(self.period, 'p', inner(), decorators=['@property'])}"
            case 3:
                return f"(lambda p: {self.read(name, depth - 1, has_self)})(p)"
            case 4:
                return f"sum(map({self.define(self.module, 'p', inner())}, [p]))"
            case 5 if self.specials:
                special = self.define(self.period, "p, *_", name=self.specials.pop(), body=inner())
                return {"__len__": "len(p)", "__getitem__": "p[0]", "__neg__": "(-p)", "__call__": "p()"}[special]
        return f"{self.define(self.module, 'p', inner())}(p)"

    def change(self, name, depth, has_self):
        """Returns statements that change the name, through as many calls as `depth` says."""
        rng = self.rng
        if depth == 0:
            return self.plain_change(name, has_self)

        def inner(is_own=False):
            return self.change(name, depth - 1, is_own)

        match rng.randrange(7):
            case 0 if has_self:
                return [f"self.{self.define(self.member, 'self, p', inner(True))}(p)"]
            case 1:
                return [f"p.{self.define(self.period, 'self', ['p = self', *inner()])}()"]
            case 2:
                body = inner()
                getter = self.define(self.period, "p", ["return 0"], decorators=["@property"])
                return [f"p.{self.define(self.period, 'p, _', body, getter, [f'@{getter}.setter'])} = 1"]
            case 3:
                return ["def inner(p):", *indented(inner(has_self)), "inner(p)"]
            case 4:
                return [f"list(map({self.define(self.module, 'p', inner())}, [p]))"]
            case 5:
                return [f"Period.{self.define(self.period, 'p', inner(), decorators=['@staticmethod'])}(p)"]
        return [f"{self.define(self.module, 'p', inner())}(p)"]

    def plain_change(self, name, has_self):
        rng = self.rng
        if name in VARIABLES:
            return [f"global {name}", rng.choice([f"{name} += 1", f"{name} = 5"])]
        if name in RECORDS:
            return [f"{RECORDS[name]}.n = 100"]
        if name in NUMBERS:
            owner = "self" if has_self and NUMBERS[name] == "p.owner" else NUMBERS[name]
            ways = ["@.$ = 5", "@.$ += 1", "_, @.$ = 0, 5", "setattr(@, '$', 5)", "@.__dict__['$'] = 5",
                    "vars(@).update($=5)", "for @.$ in [5]: pass"]
            ways += [f"setattr({NUMBERS[name]}, '$'.strip(), 5)"] * self.is_vague
            return [rng.choice(ways).replace("@", owner).replace("$", name)]

        rows = LISTS[name]
        match rng.randrange(7):
            case 0:
                rows = f"{self.define(self.module, 'p', [f'return {rows}'])}(p)"
            case 1:
                rows = f"p.{self.define(self.period, 'p', [f'return {rows}'], decorators=['@property'])}"
            case 2:
                rows = f"{self.define(self.module, 'groups', ['return groups[0]'])}([{rows}])"
        way = rng.choice(["@.append(1)", "@[0] += 1", "del @[0]", "bisect.insort(@, 1)", "@.pop()", "@[:] = []"])
        body = [way.replace("@", "rows")]
        match rng.randrange(7):
            case 0:
                return [f"rows = {rows}", *body]
            case 1:
                return [f"{self.define(self.module, 'rows', body)}({rows})"]
            case 2 if has_self:
                return [f"self.{self.define(self.member, 'self, rows', body)}(rows={rows})"]
            case 3:
                return [f"p.{self.define(self.period, 'self, rows', body)}({rows})"]
        return [way.replace("@", rows)]

    def lines_run_by(self, method):
        """Returns the numbers of the method's lines, and those of the helpers that it leads to."""
        functions = [node for node in ast.walk(ast.parse("\n".join(self.lines))) if isinstance(node, ast.FunctionDef)]
        names, numbers = [method], set()
        for name in names:
            for function in (each for each in functions if each.name == name):
                numbers.update(range(function.lineno, function.end_lineno + 1))
                names += set(re.findall(r"_h\d+", ast.unparse(function))).difference(names)
        return numbers

    def stale_after(self, cls, method, deleted):
        """Runs the method without the deleted lines, and returns the figures that it leaves wrong."""
        names = {}
        exec("\n".join(line for at, line in enumerate(self.lines, 1) if at not in deleted), names)
        member = names[cls]()
        for figure in FIGURES:
            getattr(member, figure)
        getattr(member, method)(member.current)
        kept = {figure: vars(member).pop(figure) for figure in FIGURES if figure in vars(member)}
        return {figure for figure, answer in kept.items() if answer != getattr(member, figure)}


def check(seed):
    sample = Sample(seed)
    write(f"other{seed}.py", "\n".join(sample.lines) + "\n")
    whole = report_on(f"other{seed}.py", exit_codes=[0])
    context = f"{numbered(sample.lines)}\n{whole}"
    assert "No method changes an ingredient" in whole, context

    listed = lines_to_delete(whole)
    clearings = {at for at, line in enumerate(sample.lines, 1) if "self.__dict__.pop" in line}
    reports = dict(zip(sample.classes, whole.split("\nOfficer (")))
    needed = forgotten = 0
    for cls, method in itertools.product(sample.classes, METHODS):
        stale = sample.stale_after(cls, method, [])
        assert sample.stale_after(cls, method, listed) == stale, f"{method} needs a line:\n{context}"
        report = reports["Member" if "The same as" in reports[cls] else cls]
        changed = sample.stale_after(cls, method, clearings)
        needed += len(changed.intersection(sample.cleared[method]))
        spare = set(re.findall(rf"^    line \d+ +{method} clears (\w+)", report, re.MULTILINE))
        assert sample.is_vague or spare == set(sample.cleared[method]) - changed, f"{method} can spare more:\n{context}"

        own = sample.lines_run_by(method)
        mentions = re.findall(r"line (\d+) +`(.+)` changes here, and (\w+) may be built on it\n", report)
        mentioned = {(name, figure) for line, name, figure in mentions if int(line) in own}
        expected = {(sample.changed[method], figure) for figure in changed.difference(sample.cleared[method])}
        forgotten += len(expected)
        # What's only read through a special method is outside the rule on mentions.
        for name, figure in (each for each in expected if each[1] not in sample.through_specials):
            assert mentioned & {(name, figure), ("any field", figure)}, f"{method} isn't mentioned:\n{context}"
        assert sample.is_vague or mentioned == expected, f"{method} is mentioned in error:\n{context}"
    return needed, forgotten, len(listed)


with ThreadPoolExecutor(4) as pool:
    counts = [sum(each) for each in zip(*pool.map(check, range(SAMPLE_COUNT)))]
print(counts)
assert min(counts) > SAMPLE_COUNT, "too few cases of some kind"
