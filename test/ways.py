"""The families of cases for every_way.py. Each case defines a class C, whose figure is `total`."""
import contextlib
import inspect
import itertools
import keyword
import re
import textwrap
from enum import Enum
from typing import NamedTuple

HEADER = """\
import asyncio, bisect, builtins, collections, contextlib, copy, functools, heapq, itertools, operator, random, types
"""
# Advice always has to be safe. A stale case may also need a MENTION or a REPORT, and EXACT allows no false alarm.
Demand = Enum("Demand", "SAFE_ADVICE MENTION REPORT EXACT")
CLEAR = "self.__dict__.pop('total', None)"


class Case(NamedTuple):
    code: str
    demand: Demand
    steps: tuple = ("c.change()",)  # what the caller does with `c`, an object of the class, and a `coin`


def define(signature, *body):
    return f"{signature}:\n" + textwrap.indent("\n".join(body), "    ")


def with_rows(*members):
    return define(
        "class C",
        "def __init__(self): self.rows = [[[1]]]",
        "@functools.cached_property",
        "def total(self): return repr(self.rows)",
        *members,
    ) + "\n"


def numbered(code, number):
    """Puts the number in each name that ends in `_N`, or the program would link the cases by their names."""
    return code.replace("_N", f"_{number}")


def spellings(function, given):
    """Yields the arguments as they are, and then with the last ones given by keyword, in each way."""
    yield given
    try:
        parameters = list(inspect.signature(function).parameters)
    except (TypeError, ValueError):
        parameters = ["iterable"]  # Python doesn't say, and this is the usual name.
    values = given.split(", ")
    for first in range(len(values)) if len(values) <= len(parameters) else ():
        keywords = [f"{name}={value}" for name, value in zip(parameters[first:], values[first:])]
        yield ", ".join([*values[:first], *reversed(keywords)])
        yield ", ".join([*values[:first], f"**dict({', '.join(keywords)})"])


def library_functions():
    """Finds each call in these modules that changes a list, or hands back a part of one."""
    names = {}
    exec(HEADER, names)
    modules = ["bisect", "builtins", "collections", "copy", "heapq", "itertools", "operator", "random"]
    with_effects = {"breakpoint", "copyright", "credits", "exit", "help", "input", "license", "open", "print", "quit"}
    functions = [f"{module}.{name}" for module in modules for name in dir(names[module])
                 if not name.startswith("_") and name not in with_effects and not keyword.iskeyword(name)]
    arguments = ["@", "@, 0", "@, 1", "1, @", "@, [[2]]", "[], @", "@, []", "@, 0, [2]", "bool, @", "callable, @",
                 "operator.add, @", "dict(enumerate(@))"]
    uses = ["$", "$.append(2)", "next(iter($)).append(2)", "next(iter(next(iter($)))).append(2)", "$[0].append(2)"]
    functions += ["itertools.chain.from_iterable", "functools.reduce"]
    calls = [f"{function}({spelled})" for function, given in itertools.product(functions, arguments)
             for spelled in spellings(eval(function, names), given)]
    for call, use in itertools.product(calls, uses):
        statement = use.replace("$", call)
        names["rows"] = [[[1]]]
        try:
            exec(statement.replace("@", "rows"), names)
        except Exception:
            continue
        if names["rows"] != [[[1]]]:
            yield Case(with_rows(define("def change(self)", statement.replace("@", "self.rows"))), Demand.REPORT)
            elsewhere = with_rows(define("def change(self, m)", statement.replace("@", "m.rows")))
            yield Case(elsewhere, Demand.MENTION, ("c.change(c)",))


def local_collections():
    """Puts a row in each kind of place that a local variable can lead to, in each way, and then changes it."""
    places = [("[]", "box"), ("[[]]", "box[0]"), ("{0: []}", "box.get(0)"), ("{}", "box.setdefault(0, [])"),
              ("collections.defaultdict(list)", "box[0]"), ("[{0: []}]", "box[0][0]"),
              ("collections.UserList()", "box.data")]
    puts = ["$.append(@)", "$.insert(0, @)", "$.extend([@])", "$[:] = [@]", "$.append(0); $[0] = @", "$ += [@]",
            "heapq.heappush($, @)", "bisect.insort($, @)", "list.append($, @)", "bisect.insort($, x=@)",
            "bisect.insort(x=@, a=$)"]
    for (start, place), put in itertools.product(places, puts):
        if not (place.endswith(")") and "+=" in put):
            filling = [f"box = {start}", put.replace("$", place).replace("@", "self.rows[0]")]
            yield Case(with_rows(define("def change(self)", *filling, f"{place}[0].append(2)")), Demand.REPORT)
            yield Case(with_rows(define("def change(self)", *filling, f"{place}.append(2)")), Demand.EXACT)


def context_managers():
    """Leaves a `with` in each way, with a change and a clearing in each two places in and around it."""
    def manager(name, *body):
        return "@contextlib.contextmanager\n" + define(f"def {name}(self)", *body)

    managers = [
        [manager("_outer", "A", "yield", "B")],
        [manager("_outer", "A", "try: yield", "finally: B")],
        [manager("_outer", "A", "try: yield", "except ValueError: B")],
        [manager("_outer", "A", "with self._inner():", "    yield", "    return"), manager("_inner", "yield", "B")],
    ]
    exits = ["pass", "return", "break", "continue", "raise ValueError"]
    places = itertools.permutations("ABDEF", 2)
    for helpers, leave, (changed, cleared) in itertools.product(managers, exits, places):
        loop = define("for _ in ['once']", define("with self._outer()", "D", f"if is_early: {leave}"), "E")
        code = with_rows(*helpers, define("def change(self, is_early)", loop, "F"))
        parts = {changed: "self.rows = [2]", cleared: CLEAR}
        code = re.sub(r"\b[ABDEF]\b", lambda place: parts.get(place[0], "pass"), code)
        yield Case(code, Demand.EXACT, ("with contextlib.suppress(ValueError): c.change(coin)",))


def generators():
    """Stops each kind of generator in each way, with a change and a clearing in each two places in and after it."""
    def manager(*body):
        return "@contextlib.contextmanager\n" + define("def _editing(self)", *body)

    inside_with = ["A", "with self._editing(): yield", "D"]
    shapes = [
        (["A", "yield", "B", "yield", "D"], ""),
        (["for _ in ['once']:", "    A", "    yield", "    B", "D"], ""),
        (["A", "try: yield; B", "finally: D"], ""),
        (["A", "yield from [1]", "B", "yield", "D"], ""),
        (["A", "yield from self._inner()", "D"], define("def _inner(self)", "yield", "B")),
        (inside_with, manager("yield", "B")),
        (inside_with, manager("try: yield", "finally: B")),
    ]
    homes = [("def _steps(self)", "self._steps()"), ("def steps(self)", "steps(self)")]
    stops = ["next(@)", "for _ in @: break", "list(itertools.islice(@, 1))", "g = @; next(g); g.close()", "list(@)"]
    places = itertools.permutations("ABDE", 2)
    for (body, helper), (signature, call), stop, (changed, cleared) in itertools.product(shapes, homes, stops, places):
        generator, change = define(signature, *body), define("def change(self)", stop.replace("@", call), "E")
        is_method = call.startswith("self")
        code = with_rows(helper, change, generator * is_method) + generator * (not is_method) + "\n"
        parts = {changed: "self.rows = [2]", cleared: CLEAR}
        yield Case(re.sub(r"\b[ABDE]\b", lambda place: parts.get(place[0], "pass"), code), Demand.REPORT)


def callbacks():
    """Lets each kind of function out of a method in each way. The caller runs it later."""
    makers = ["def f(): @", "f = lambda: @", "def g(n): @\nf = functools.partial(g, 1)", "f = self._made()",
              "self._run()\nCLEAR\nf = self._run"]
    ways_out = [
        ("$\nreturn f", "later = c.change(box)"), ("$\nreturn 1, {0: f}", "later = c.change(box)[1][0]"),
        ("$\nyield f", "later = next(c.change(box))"), ("$\nyield from [f]", "later = next(c.change(box))"),
        ("$\nbox.append(f)", "c.change(box); [later] = box"), ("$\nself.f = f", "c.change(box); later = c.f"),
        ("$\n@box.append\ndef registered(): f()", "c.change(box); [later] = box"),
        ("$\nglobal later\nlater = f", "c.change(box)"),
    ]
    for maker, (way, step), effect in itertools.product(makers, ways_out, ["CHANGE", "(CHANGE, CLEAR)"]):
        body = way.replace("$", maker.replace("@", effect))
        helpers = {"_made": f"return lambda: {effect}", "_run": effect}
        used = [define(f"def {name}(self)", helper) for name, helper in helpers.items() if name in body]
        code = with_rows(define("def change(self, box)", body), *used)
        code = code.replace("CHANGE", "self.rows.append(2)").replace("CLEAR", CLEAR)
        yield Case(code, Demand.EXACT, (f"box = []; {step}", "later()"))


def flags():
    """After a correction, calls a method that does any few things to the flag and the answer."""
    kinds = [("_dirty", True, False, "self._dirty"), ("_valid", False, True, "not self._valid")]
    for flag, stale, fresh, test in kinds:
        reset, redo = f"self.{flag} = {fresh}", "self._total = repr(self.rows)"
        getter = ["@property", define("def total(self)", define(f"if {test}", redo, reset), "return self._total")]
        helpers = {"_reset": reset, "_redo": redo}
        actions = [reset, redo, "self.total", "self._reset()", "self._redo()", "pass"]
        bodies = [*itertools.product(actions, repeat=2), [define(f"if {test}", "self._n = len(self.rows)", reset)]]
        for body in bodies:
            code = define(
                "class C",
                f"def __init__(self): self.rows, self._total = [1], None; self.{flag} = {stale}",
                *getter,
                f"def change(self): self.rows = [2]; self.{flag} = {stale}",
                define("def other(self)", *body),
                *(f"def {name}(self): {helper}" for name, helper in helpers.items() if f"self.{name}()" in body),
            )
            yield Case(code + "\n", Demand.EXACT, ("c.change()", "c.other()"))


def members():
    """Reads, changes and clears through each kind of member, in the class itself or in its base."""
    def inheriting(base, own):
        return define("class B", *base, "pass") + "\n" + define("class C(B)", *own, "pass") + "\n"

    start, change = "def __init__(self): self.rows = [1]", "def change(self): self.rows = [2]"
    figure = "@functools.cached_property\ndef total(self): return repr(self.$)"
    readers = [
        ("x = property(lambda self: self.rows)", "x"), ("x = property(fget=lambda self: self.rows)", "x"),
        ("x = property(operator.attrgetter('rows'))", "x"), ("x = lambda self: self.rows", "x()"),
        ("@property\ndef y(self): return self.rows\nx = y", "x"), ("def y(self): return self.rows\nz = x = y", "x()"),
        ("def y(self, n): return self.rows[n]\nx = functools.partialmethod(y, 0)", "x()"),
        ("def __getattr__(self, name): return self.rows", "x"),
        ("def __getattr__(self, name): return getattr(self.rows, name)", "copy()"),
    ]
    changers = [
        "def _put(self): @\nchange = _put", "change = lambda self: @",
        "def _put(self, n): @\nchange = functools.partialmethod(_put, 1)",
        "if True:\n    def change(self): @\nelse:\n    def change(self): pass",
        "@functools.singledispatchmethod\ndef put(self, n): pass\n@put.register\ndef _(self, n: int): @\n"
        "@put.register\ndef _(self, n: str): pass\ndef change(self): self.put(1)",
    ]
    clearers = ["def _drop(self): @\ndrop = _drop", "drop = lambda self: @",
                "def _drop(self, name): self.__dict__.pop(name, None)\ndrop = functools.partialmethod(_drop, 'total')"]
    plain = figure.replace("$", "rows")
    samples = [(reader, [figure.replace("$", use), change]) for reader, use in readers]
    for changer, effect in itertools.product(changers, ["self.rows.append(2)", f"(self.rows.append(2), {CLEAR})"]):
        user = [f"def careful(self): self.change(); {CLEAR}"]
        samples.append((re.sub(r"@$", effect, changer, flags=re.MULTILINE), [plain, *user]))
    samples += [(clearer.replace("@", CLEAR), [plain, f"{change}; self.drop()"]) for clearer in clearers]
    samples.append(("total = functools.cached_property(lambda self: repr(self.rows))", [change]))
    for member, rest in samples:
        yield Case(inheriting([], [start, member, *rest]), Demand.EXACT)
        yield Case(inheriting([member], [start, *rest]), Demand.EXACT)

    for inherited, use, own in [
        ("@property\ndef x(self): raise NotImplementedError", "x", "x = None"),
        ("@property\ndef x(self): return 1\n@x.setter\ndef x(self, n): pass", "x", "x: object = None"),
        ("@functools.cached_property\ndef x(self): return 1", "x", "x = None"),
        ("def x(self): return 1", "x()", ""),
    ]:
        for clearing in ["pass", CLEAR]:
            replace = f"def change(self): self.x = str; {clearing}"
            yield Case(inheriting([inherited, figure.replace("$", use)], [own, replace]), Demand.EXACT)


def the_object_itself():
    """Uses `self` and its __dict__ with each operator, and in each other place where no field is named."""
    binary = {
        "+": "add", "-": "sub", "*": "mul", "@": "matmul", "/": "truediv", "//": "floordiv", "%": "mod", "**": "pow",
        "<<": "lshift", ">>": "rshift", "&": "and", "|": "or", "^": "xor",
    }
    compared = {"<": "lt", "<=": "le", ">": "gt", ">=": "ge", "==": "eq", "!=": "ne"}
    uses = [*(f"self {sign} 1" for sign in binary | compared), *(f"1 {sign} self" for sign in binary | compared)]
    uses += ["-self", "+self", "~self", "not self", "1 if self else 0", "(self or 5) is self", "bool(self)", "self()",
             "'%s' % self", "'%r' % (self,)", "abs(self)", "len(self)", "len([*self])", "1 in self", "self[0]"]
    specials = [*binary.values(), *(f"r{name}" for name in binary.values()), *compared.values(),
                "neg", "pos", "invert", "len", "call", "abs", "contains", "getitem"]
    answers = dict.fromkeys(specials, "len(self.rows)") | {
        "bool": "bool(self.rows)", "str": "str(self.rows)", "repr": "str(self.rows)", "iter": "iter(self.rows)"}

    def reading(use, *members):
        code = with_rows(*members, "def change(self): self.rows = []")
        return code.replace("def total(self): return repr(self.rows)", f"def total(self): return {use}")

    for use, (special, answer) in itertools.product(uses, answers.items()):
        code, names = reading(use, f"def __{special}__(self, *_): return {answer}"), {}
        exec(HEADER + code, names)
        if special == "getitem" and use != "self[0]":
            continue  # Python would iterate by it for ever.
        with contextlib.suppress(TypeError):
            if "0x" not in str(names["C"]().total):  # An address differs from run to run.
                yield Case(code, Demand.REPORT)

    for use in ["'%(rows)s' % self.__dict__", "str({**vars(self)}['rows'])", "str((vars(self) | {})['rows'])",
                "f'{vars(self)}'[:11]", "str(list(self.__dict__.values())[0])"]:
        yield Case(reading(use), Demand.REPORT)

    changes = [
        "self.__dict__ |= {'rows': 2}", "self.__dict__ = self.__dict__ | {'rows': 2}",
        "v = vars(self); v |= {'rows': 2}", "self.__dict__.update(rows=2)", "super().__setattr__('rows', 2)",
        "match self:\n    case C(rows=rows): rows.append(2)", "match self:\n    case C(rows=[row]): row.append(2)",
        "match self:\n    case C() as me: me.rows = 2", "try: raise self._failure()\nexcept Exception: pass",
    ]
    clearings = ["pass", CLEAR, "if 'total' in vars(self): object.__delattr__(self, 'total')",
                 "with contextlib.suppress(AttributeError): super().__delattr__('total')"]
    helpers = ["def _failure(self): self.rows = 2; return ValueError()", f"def careful(self): self._failure(); {CLEAR}"]
    for change, clearing in itertools.product(changes, clearings):
        yield Case(with_rows(define("def change(self)", change, clearing), *helpers), Demand.EXACT)


def unknown_code():
    """Calls code that makes a change out of the program's sight, from each kind of place."""
    hidden = "exec(" + repr("""
class Rows(list):
    def record(self): self.append(2); return 1
def fix(member=None, **named): (member or named['of']).rows = [2]; return 1
class Fix:
    def __init__(self, member): self.apply = lambda: fix(member)
async def soon(call, *given): return call(*given)
""") + ")\n"
    calls = ["fix(self)", "fix(of=self)", "Fix(self).apply()", "self.rows.record()", "getattr(self, 'ON'.lower())()"]
    places = ["@", "n = @", "if @: pass", "str(@)", "[@ for _ in [0]]", "assert @",
              "with contextlib.nullcontext(@): pass"]
    statements = [place.replace("@", call) for place, call in itertools.product(places, calls)]
    for statement in [*statements, "await soon(fix, self)", "n = await soon(fix, self)"]:
        code = with_rows(
            "def on(self): self.rows = [2]; return 1",
            define("async def change(self)", statement, "self.name = 1", CLEAR),
        )
        steps = ("c.rows = Rows(); c.__dict__.pop('total', 0)", "asyncio.run(c.change())")
        yield Case(code + hidden, Demand.SAFE_ADVICE, steps)
        # A call is only mentioned if its result is ignored, and that of `Fix(self)` isn't.
        if (statement in calls and "Fix" not in statement) or statement.startswith("await"):
            unmended = code.replace(CLEAR, "pass").replace("return 1", f"{CLEAR}; return 1")
            yield Case(unmended + hidden, Demand.MENTION, steps)


def perhaps_the_object():
    """Makes each kind of change through each kind of variable that's only sometimes `self`."""
    namings = [
        "m = other or self\n@", "m = self if not other else other\n@", "m = other\nif not m: m = self\n@",
        "for m in (self, C()): @", "for m in [self] + [C() for _ in [0]]: @", "m = {0: self}[0]\n@",
        "m = self\nwhile m: @; m = other", "pending = [self]\nwhile pending: m = pending.pop(); @",
        "for _, m in enumerate([self]): @", "m = self._pick(other)\n@",
    ]
    changes = [
        "m.rows = 2", "del m.rows[0]", "m.rows.append(2)", "m.rows[0].append(2)", "setattr(m, 'rows', 2)", "m._put()",
    ]
    helpers = ["def _pick(self, other): return other or self", "def _put(self): self.rows = 2",
               f"def careful(self): self._put(); {CLEAR}"]
    for naming, change, clearing in itertools.product(namings, changes, ["pass", CLEAR]):
        method = define("def change(self, other=None)", naming.replace("@", change), "self.name = 1", clearing)
        yield Case(with_rows(method, *helpers), Demand.MENTION)


def memos():
    """Puts each test for a missing answer in each shape of memo, with each way to work the answer out."""
    tests = [("self._t is None", "self._t is not None"), ("not self._t", "self._t"),
             ("getattr(self, '_t', None) is None", "getattr(self, '_t', None) is not None")]
    blocks = ["@", "with contextlib.nullcontext():\n    @", "if not self.rows: return 0\nelse:\n    @",
              "try:\n    @\nfinally: pass", "if self.rows:\n    @"]
    shapes = [
        ("if MISSING: FILL", "return self._t"), ("if THERE: return self._t", "FILL\nreturn self._t"),
        ("self._t = CALC if MISSING else self._t", "return self._t"),
        ("self._t = self._t if THERE else CALC", "return self._t"), ("self._t = self._t or CALC", "return self._t"),
        ("self.load()", "return self._t"), ("self._load()", "return self._t"),
    ]
    fills = ["self._t = CALC", "self._store()", "self._refresh()"]
    helpers = {"load": "if MISSING: FILL", "_load": "if MISSING: FILL", "_refresh": "self._store()", "_store": fills[0]}
    codes = set()
    for (missing, there), block, (guard, rest), fill, clearing in itertools.product(
        tests, blocks, shapes, fills, ["pass", "self._t = None"],
    ):
        code = "@property\n" + define("def total(self)", block.replace("@", guard), rest).replace("FILL", fill)
        for name, body in helpers.items():
            if f"self.{name}()" in code:
                code += "\n" + define(f"def {name}(self)", body.replace("FILL", fill))
        code = code.replace("MISSING", missing).replace("THERE", there).replace("CALC", "repr(self.rows)")
        change = define("def change(self)", "self.rows = [2]", clearing)
        codes.add(define("class C", "def __init__(self): self.rows, self._t = [1], None", code, change) + "\n")
    return [Case(code, Demand.EXACT) for code in sorted(codes)]


def old_looks():
    """Keeps what's stored in a variable, does any two things, and only then decides whether to clear."""
    styles = [
        ("self._t = None", "if self._t is None: self._t = CALC", "self._t", "was is not None", "self._t = None"),
        ("self._c = {}", "if 't' not in self._c: self._c['t'] = CALC", "self._c.get('t')", "was is not None",
         "self._c.clear()"),
        ("self._dirty = True", "if self._dirty: self._t = CALC; self._dirty = False", "self._dirty", "not was",
         "self._dirty = True"),
    ]
    for start, guard, look, test, clearing in styles:
        answer = "self._c['t']" if "_c" in start else "self._t"
        for actions in itertools.product(["pass", clearing, "self.total", "self.peek()", guard], repeat=2):
            body = [f"was = {look}", *actions, "self.rows = [2]", define(f"if {test}", clearing)]
            code = define(
                "class C",
                f"def __init__(self): self.rows = [1]; {start}",
                "@property", define("def total(self)", guard, f"return {answer}"),
                "def peek(self): self.total",
                define("def change(self)", *body),
            )
            yield Case(code.replace("CALC", "repr(self.rows)") + "\n", Demand.REPORT)


def other_references():
    """Makes each kind of change to a field through another reference to the object, from each kind of place."""
    readers = ["repr(self.rows)", "repr(self.all_N())", "'%s' % [getattr(self, 'ROWS'.lower())]", "self.inner"]
    references = ["m = p.member", "[m] = p.members", "m = p.find_N()"]
    changes = [
        "m.rows = 2", "m.rows += [2]", "del m.rows[0]", "m.rows[0].append(2)", "r = m.rows; r.append(2)",
        "bisect.insort(m.rows, [[2]])", "setattr(m, 'ROWS'.lower(), 2)", "vars(m).update(rows=2)", "put_N(m.rows)",
        "assign_N(m, 'rows')", "m.all_N().append(2)", "m.view_N.append(2)", "m.field_N('rows').append(2)",
        "m.rows[0][1].note = 2",
    ]
    places = ["$", "self._own_N(p)", "plain_N(p)", "p.fix_N()", "Fix_N(p)", "def f(): $\nf()"]
    rest = """
class Period:
    def __init__(self, member): self.member, self.members = member, [member]
    def find_N(self): return self.member
    def fix_N(self): p = self; $
class Fix_N:
    def __init__(self, p): $
def plain_N(p): $
def put_N(rows): rows.append(2)
def assign_N(target, name): setattr(target, name, 2)
"""
    choices = itertools.product(changes, places, readers, ["pass", CLEAR])
    for at, (change, place, reader, clearing) in enumerate(choices):
        is_nested = reader == "self.inner"
        code = define(
            "class C",
            "def __init__(self): self.rows = [[[1], types.SimpleNamespace()]]",
            "@functools.cached_property", f"def total(self): return {reader}",
            "@functools.cached_property\ndef inner(self): return repr(self.rows)" * is_nested,
            "def all_N(self): return self.rows",
            "view_N = property(all_N)",
            "def field_N(self, name): return getattr(self, name)",
            "def _own_N(self, p): $" * ("_own" in place),
            # A method that only clears isn't judged, and one that set a field would be in some figure's table.
            "unit = functools.cached_property(lambda self: 1)",
            define("def change(self, p)", place, "self.unit", clearing, "vars(self).pop('inner', 0)" * is_nested),
        )
        code = (code + rest).replace("$", f"{references[at % 3]}; {change}")
        yield Case(numbered(code, at), Demand.MENTION, ("c.change(Period(c))",))


def callers():
    """Has each kind of caller make a change, and then count on each kind of member to clear, in each way."""
    # The line that starts with @ is another method, for which the same clearing really is unnecessary.
    members = [
        ("def go_N(self): self.name = 1; CLEAR", "m.go_N()"),
        ("def go_N(self): self.name = 1; self._drop_N()\ndef _drop_N(self): CLEAR\n@ self._drop_N()", "m.go_N()"),
        ("def go_N(self): self.rename()\n@ CLEAR", "m.go_N()"),
        ("def _go_N(self): CLEAR\n@ self._go_N()", "m._go_N()"),
        ("def _go_N(self, name):\n    self.__dict__.pop(name, None)\n@ self._go_N('total')", "m._go_N('total')"),
        ("def go_N(self, name): self._drop_N(name)\ndef _drop_N(self, name):\n    self.__dict__.pop(name, None)\n"
         "@ self._drop_N('total')", "m.go_N('total')"),
        ("def _go_N(self, is_full):\n    if is_full: self._drop_N()\ndef _drop_N(self): CLEAR\n"
         "@ self._go_N(False); self._drop_N()", "m._go_N(True)"),
        ("def _go_N(self, n): self.name = n; CLEAR\ngo_N = property(fset=_go_N)", "m.go_N = 1"),
        ("def _go_N(self): self.name = 1; CLEAR\nalso_N = _go_N", "m._go_N()"),
        ("if True:\n    def go_N(self): self._drop_N()\nelse:\n    def go_N(self): pass\n"
         "def _drop_N(self): self.name = 1; CLEAR", "m.go_N()"),
        ("def go_N(self): self.name = 1; CLEAR", "C.go_N(m)"),
        ("def go_N(self): self.name = 1; CLEAR", "list(map(operator.methodcaller('go_N'), [m]))"),
    ]
    changes = ["p.rate = 2", "m.salary = 2", "p.set_N()", "setattr(p, name, 2)"]
    ways = ["CALL", "tell_N(m)", "p.tell_N(m)", "(lambda: tell_N(m))()", "with Batch_N(m): pass"]
    places = [
        "def amend(p, m, name): BODY",
        "class Office:\n    def amend(self, p, m, name): BODY\namend = Office().amend",
        "class amend:\n    def __init__(self, p, m, name): BODY",
        "class Officer(C):\n    def _amend(self, p, m, name): BODY\namend = Officer()._amend",
    ]
    rest = """
class Plan:
    rate = 1
    def set_N(self): self.rate = 2
    def tell_N(self, m): self._tell_N(m)
    def _tell_N(self, m): CALL
def tell_N(m): CALL
"""
    batch = """
class Batch_N:
    def __init__(self, m): self.m = m
    def __enter__(self): pass
    def __exit__(self, *_): m = self.m; CALL
"""
    steps = ("amend(c.plan, c, 'rate')",)
    for at, ((member, call), change, way, place) in enumerate(itertools.product(members, changes, ways, places)):
        code = define(
            "class C",
            "def __init__(self): self.salary, self.plan = 1, Plan()",
            "@functools.cached_property", "def total(self): return self.salary * self.plan.rate",
            member.replace("@", "def rename(self): self.name = 1;"),
        )
        code += rest + batch * ("Batch" in way)
        code += re.sub(r"( *)(def .*): BODY", rf"\1\2:\n\1    {change}\n\1    {way}", place) + "\n"
        code = numbered(code.replace("CALL", call), at)
        yield Case(code.replace("CLEAR", CLEAR), Demand.SAFE_ADVICE, steps)
    # This shows that the steps do harm once the clearing is gone.
    yield Case(code.replace("CLEAR", "pass"), Demand.SAFE_ADVICE, steps)


def lent_fields():
    """Hands a field in each way to a function that lives in each kind of place, and that may change it."""
    static, of_class = "@staticmethod\ndef put_N(rows): $", "@classmethod\ndef put_N(cls, rows): $"
    plain = "def put_N(_, rows): $"
    passing_on = "@classmethod\ndef put_N(cls, rows): return cls._put_N(rows)\n"
    followed = [
        (define("class Rules", static), "Rules.put_N("), (define("class Rules", of_class), "Rules.put_N("),
        (define("class Base", static) + "\nclass Rules(Base): pass", "Rules.put_N("),
        (define("class Rules", static) + "\nAlias = Rules", "Alias.put_N("),
        (define("class Rules", define("class Inner", static)), "Rules.Inner.put_N("),
        (define("class Rules", static), "(rules := Rules).put_N("),
        (define("class Base", passing_on, "@staticmethod\ndef _put_N(rows): pass") + "\n"
         + define("class Rules(Base)", static.replace("put", "_put")), "Rules.put_N("),
        (define("class Base", of_class) + "\n"
         + define("class Rules(Base)", of_class.replace("$", "return super().put_N(rows)")), "Rules.put_N("),
        # Another class's method of the same name has nothing to do with it.
        (define("class Rules", static) + "\nclass Other:\n    def put_N(self, rows): rows.pop()", "Rules.put_N("),
    ]
    guessed = [
        (define("class Rules", plain), "self.rules.put_N("), (define("class Rules", plain), "Rules().put_N("),
        (define("class Rules", static), "self.rules.put_N("), (define("class Rules", plain), "Rules.put_N(None, "),
        (define("class Rules", "def put_N(rows): $"), "Rules.put_N("),
        (define("class Rules", passing_on, of_class.replace("put", "_put")), "self.rules.put_N("),
        ("class Rules: pass\n" + define("class Put_N", plain.replace("put_N", "__init__")), "Put_N("),
    ]
    effects = ["rows.append(2)", "rows[0][0].append(2)", "len(rows)"]
    ways = ["@self.rows)", "self.n = @rows=self.rows)", "mine = self.rows; self.n = @mine)",
            "self.n = self._lend_N(self.rows)"]
    choices = itertools.product(followed + guessed, effects, ways, ["pass", CLEAR])
    for at, ((home, call), effect, way, clearing) in enumerate(choices):
        code = with_rows(
            "rules = functools.cached_property(lambda self: Rules())",
            f"def _lend_N(self, rows): return {call}rows)" * ("_lend" in way),
            define("def change(self)", way.replace("@", call), "self.name = 1", clearing),
        )
        code += home.replace("$", effect) + "\n"
        yield Case(numbered(code, at), Demand.EXACT if (home, call) in followed else Demand.MENTION)


def memo_inputs():
    """Gets a field to a memo in each way. Changing it has to be reported just if the answer goes stale."""
    # `rows` ends up in the answer. `other` is only looked at, or is in the key.
    local = [
        "def get(): return repr(self.rows)", "def inner(): return self.rows\ndef get(): return repr(inner())",
        "def get(rows=self.rows): return repr(rows)", "def inner(): return repr(self.rows)\nget = inner",
        "def check(): assert self.other\ncheck()\ndef get(): return repr(self.rows)",
        "text = None\ndef load():\n    nonlocal text\n    text = repr(self.rows)\nload()\nget = lambda: text",
        "parts = []\ndef load(): parts.extend(self.rows)\nload()\nget = parts.__repr__",
    ]
    helpers = [
        ("", "if self._t is None: self._t = repr(x)\nreturn self._t", "self._t = None"),
        ("", "if self._t: return self._t\ny = x\nself._t = repr(y)\nreturn self._t if z else 0", "self._t = None"),
        ("", "def get(): return repr(x)\nif not self._t: self._t = get()\nreturn self._t", "self._t = None"),
        ("", "if self._t is None: self._t = repr(x() if callable(x) else x)\nreturn self._t", "self._t = None"),
        ("", "if z not in self._c: self._c[z] = repr(x)\nreturn self._c[z]", "self._c.clear()"),
        ("", "k = repr(x), z\nif k not in self._c: self._c[k] = repr(x)\nreturn self._c[k]", "self._c.clear()"),
        ("", "if self._t is None or self._x != x: self._x = x; self._t = repr(x)\nreturn self._t", "self._t = None"),
        ("", "return self._memo('t', lambda: repr(x))", "self._c.clear()"),
        ("@remembered", "return repr(x)", "self._t = None"),
    ]
    calls = [
        "return self._on(self.rows, self.other)", "return self._on(z=self.other, x=len(self.rows))",
        "return self._on(*[self.rows])", "return self._on(**{'x': self.rows})", "return C._on(self, self.rows)",
        "on = self._on\nreturn on(self.rows)", "return functools.partial(self._on, self.rows)()",
        "a, b = self.rows, self.other\nassert b\nreturn self._on(a)", "return self._via(self.other, self.rows)",
        "n = 0\nfor _ in self.rows: n += 1\nreturn self._on(n)", "n = 0\nif self.rows: n = 1\nreturn self._on(n)",
        "n = 0\nfor _ in [1]:\n    if self.rows: break\n    n += 1\nreturn self._on(n)",
        "if self.other:\n    n = self.rows\n    return self._on(n)",
        "n = self.rows\nt = self._on(n)\nn = self.other\nreturn t",
        "if self.rows: return self._on(1)\nreturn self._on(2)",
        "box = []\nbox.extend(self.rows)\nreturn self._on(box)",
        "box = []\nput = box.extend\nput(self.rows)\nreturn self._on(box)",
        "box = []\nself._fill(box)\nreturn self._on(box)", "return [self._on(n) for n in [self.rows]][0]",
        "def f(n): return self._on(n)\nreturn f(self.rows)", "return list(map(lambda n: self._on(n), [self.rows]))[0]",
        "def f(n): return n\nf(self.other)\nreturn self._on(f(self.rows))", "return self._on(self._all())",
        "match self:\n    case C(rows=n): return self._on(n)",
        "with contextlib.nullcontext(self.rows) as n: return self._on(n)",
    ]
    others = {
        "_via": "def _via(self, a, b): return self._on(b) if a else 0", "_all": "def _all(self): return self.rows",
        "_fill": "def _fill(self, box): box.extend(self.rows)",
        "_memo": define("def _memo(self, k, work)", "if k not in self._c: self._c[k] = work()", "return self._c[k]"),
    }
    remembered = define(
        "def remembered(work)",
        define("def wrapper(self, *rest, **named)", "if self._t is None: self._t = work(self, *rest, **named)",
               "return self._t"),
        "return wrapper",
    )
    samples = [(f"{each}\nif self._t is None: self._t = get()\nreturn self._t", "", "self._t = None") for each in local]
    for decorator, body, clearing in helpers:
        helper = f"{decorator}\n" + define("def _on(self, x, z=1)", body)
        handed = ["return self._on(lambda: self.rows)", "return self._on(self._all)"] * ("callable" in body)
        samples += [(call, helper, clearing) for call in calls + handed]
    for (getter, helper, clearing), change in itertools.product(samples, ["self.rows = []", "self.other = 2"]):
        for ending in ["pass", clearing][:1 + ("rows" in change)]:
            code = define(
                "class C",
                "def __init__(self): self.rows, self.other, self._t, self._c = [1], 1, None, {}",
                "@property", define("def total(self)", getter), helper,
                *(other for name, other in others.items() if f"self.{name}" in getter + helper),
                define("def change(self)", change, ending),
            )
            yield Case(f"{remembered}\n" * ("remembered" in code) + code + "\n", Demand.EXACT)


def properties():
    """Makes a property in each way, from functions that are written in each kind of place."""
    around = """\
def get(m): return m.rows
def put(m, rows): EFFECT
def remember(m):
    if m._x is None: m._x = list(m.rows)
    return m._x
@functools.cache
def cached(m): return list(m.rows)
class Rules:
    @staticmethod
    def get(m): return m.rows
    put = staticmethod(put)
exec("def hidden(m): return m.rows")
class A:
    _x = None
    def _get(self): return self.rows
    @property
    def x(self): return self.other
    @x.setter
    def x(self, rows): EFFECT
    y = property(get)
class B(A):
    @A.x.getter
    def x(self): return self.rows
"""
    setter = "def x(self, rows): EFFECT"
    settable = [
        ("A", "@A.x.getter\ndef x(self): return self.rows"), ("B", ""), ("B", f"@B.x.setter\n{setter}"),
        ("A", f"@A.y.setter\n{setter}"), ("object", f"@B.x.setter\n{setter}"), ("A", "x = A.x.getter(get)"),
        ("A", "x = B.x"), ("object", "x = property(get, put)"), ("object", "x = property(fset=put, fget=get)"),
        ("object", f"x = property(get)\n@x.setter\n{setter}"), ("object", "x = property().getter(get).setter(put)"),
        ("object", "x = property(None, put)\n@x.getter\ndef x(self): return self.rows"),
        ("object", "z = property(get, put)\nx = z"), ("A", "x = property(A._get, A.x.fset)"),
        ("A", "x = property(B.x.fget, put)"), ("object", "x = property(Rules.get, Rules.put)"),
        ("object", "def get(self): return self.other\nx = property(Rules.get, put)"),
    ]
    start = "def __init__(self): self.rows, self.other = [1], 1"
    figure = "@functools.cached_property\ndef total(self): return repr(self.x)"

    def case(base, member, change, effect, demand=Demand.EXACT, step="c.change()"):
        code = around + define(f"class C({base})", start, member, figure, define("def change(self)", change)) + "\n"
        code = code.replace("m, rows): EFFECT", f"m, rows): {effect.replace('self', 'm')}").replace("EFFECT", effect)
        return Case(code, demand, (step,))

    clearing = f"self.rows = rows; {CLEAR}"
    changes = ["self.rows = [2]", f"self.rows = [2]; {CLEAR}", "self.other = 2"]
    for base, member in settable:
        yield from (case(base, member, change, clearing) for change in changes)
        yield from (case(base, member, "pass", effect, step="c.x = [2]") for effect in ["self.rows = rows", clearing])
    for made, forget in [("property(remember)", "self._x = None"), ("property(cached)", "cached.cache_clear()"),
                         ("functools.cached_property(get)", "vars(self).pop('x', 0)")]:
        for ending in ["pass", forget]:
            yield case("A", f"x = {made}", f"self.rows = [2]; {CLEAR}; {ending}", "pass")
    for getter, change in itertools.product(["hidden", "functools.partial(get)", "*[get]", "**{'fget': get}"], changes):
        yield case("object", f"x = property({getter})", change, "pass", Demand.REPORT)


FAMILIES = [
    library_functions, local_collections, context_managers, generators, callbacks, flags, members,
    the_object_itself, unknown_code, perhaps_the_object, memos, old_looks, other_references, callers,
    lent_fields, memo_inputs, properties,
]
