"""Makes up classes for the scripts here. They run with the names that trials.py gives them, such as `coin`."""
import itertools

FIELDS, FIGURES = ["a", "b", "c"], ["x", "y", "z"]
METHODS = ["m0", "m1", "m2", "m3"]

# Each style has its definition, a use and a clearing. $ is the name, and CALC the calculation.
STYLES = [
    (["@functools.cached_property", "def $(self): return CALC"], "self.$", "self.__dict__.pop('$', None)"),
    (["@functools.lru_cache", "def $(self): return CALC"], "self.$()", "self.$.cache_clear()"),
    (["def $(self):", "    if self._$ is None: self._$ = CALC", "    return self._$"], "self.$()", "self._$ = None"),
    (["def $(self):", "    if '$' not in self._c: self._c['$'] = CALC", "    return self._c['$']"],
     "self.$()", "self._c.pop('$', None)"),
    (["def $(self):", "    if self._$_dirty:", "        self._$ = CALC", "        self._$_dirty = False",
      "    return self._$"], "self.$()", "self._$_dirty = True"),
]
CHANGES = ["self.$.append(1)", "self.$ = self.$ + [1]", "self.$[0] += 1", "self.$ += [1]"]


def indented(lines):
    return ["    " + line for line in lines]


class Sample:
    """One class, whose fields are flat lists of numbers. The other kinds of sample are subclasses."""
    class_count = 1
    starts = dict.fromkeys(FIELDS, "[1]")
    weight = "sum(self.$)"  # how a figure reads a field

    def __init__(self, name, rng):
        self.name, self.rng = name, rng
        self.styles = {figure: rng.choice(STYLES) for figure in FIGURES}
        inputs = {figure: rng.sample(FIELDS + FIGURES[:at], rng.randint(1, 2)) for at, figure in enumerate(FIGURES)}
        self.inputs = {name: inputs}  # for each class that's to be checked
        self.lines = [f"class {name}:", "    def __init__(self):", "        self._c = {}"]
        self.lines += [f"        self.{field} = {start}" for field, start in self.starts.items()]
        self.lines += [f"        self._{figure}, self._{figure}_dirty = None, True" for figure in FIGURES]
        for figure in FIGURES:
            self.define_figure(figure, map(self.read, inputs[figure]))
        self.is_plain = True  # true while drawing code that m0 may run, which mustn't get a false alarm
        self.define("_help", self.block(1, False, False))
        self.define("m0", self.block(0, False, False, count=5))
        self.is_plain = False
        for method in METHODS[1:]:
            self.define(method, self.tidied(self.block(2, False, True) + ["self.m1()"] * (method == "m3")))

    def define(self, method, body):
        self.lines += indented([f"def {method}(self):", *indented(body)])

    def define_figure(self, figure, terms):
        calculation = " + ".join(terms)
        self.lines += indented(line.replace("$", figure).replace("CALC", calculation) for line in self.styles[figure][0])

    def tidied(self, body):
        """Most methods would forget something, so some end by clearing nearly everything."""
        rng = self.rng
        if rng.random() >= 0.6:
            return body
        cleanup = [self.clear(figure) for figure in FIGURES if rng.random() < 0.9] or ["pass"]
        return rng.choice([body + cleanup, cleanup + body, ["try:", *indented(body), "finally:", *indented(cleanup)]])

    def read(self, name):
        return self.weight.replace("$", name) if name in FIELDS else self.use(name)

    def change(self):
        return [self.rng.choice(CHANGES).replace("$", self.rng.choice(FIELDS))]

    def use(self, figure):
        return self.styles[figure][1].replace("$", figure)

    def clear(self, figure):
        return self.styles[figure][2].replace("$", figure)

    def block(self, depth, is_in_loop, may_call, count=3):
        return [line for _ in range(self.rng.randint(1, count)) for line in self.statement(depth, is_in_loop, may_call)]

    def statement(self, depth, is_in_loop, may_call):
        rng, figure = self.rng, self.rng.choice(FIGURES)

        def inner(is_loop=is_in_loop):
            return indented(self.block(depth - 1, is_loop, may_call, count=2))

        match rng.randrange(12 if depth else 6):
            case 0 | 1:
                return self.change()
            case 2 | 3 | 4:
                return [self.clear(figure)]
            case 5:
                return [f"expect({self.use(figure)}, '{figure}')"]
            case 6:
                return ["if coin():", *inner(), "else:", *inner()]
            case 7:
                return ["while coin():", *inner(True)]
            case 8:
                return ["try:", *inner(), rng.choice(["except ValueError:", "except Exception:", "finally:"]), *inner()]
            case 9 if may_call:
                return ["self._help()"]
        exits = ["return", "raise ValueError"] + ["break", "continue"] * is_in_loop
        return [f"if coin(): {rng.choice(exits)}"]


class Nested(Sample):
    """Its fields hold lists inside other things, and its methods get at them by local names."""
    starts = {"a": "[[[1]], [[2]]]", "b": "{'k': [[3]]}", "c": "types.SimpleNamespace(rows=[[4]], n=5)"}
    weight = "hash(repr(self.$))"

    direct_changes = [
        "self.a = self.a + [[1]]", "self.a[0] += [1]", "self.a[-1] = [tick()]", "self.b['k'] += [1]",
        "self.b[tick()] = [1]", "self.b |= {tick(): [1]}", "self.b.setdefault(tick(), [1])", "self.c.n += 1",
        "self.c.rows = [[tick()]]", "setattr(self.c, 'n', tick())", "_, self.c.n = 0, tick()",
        "$ = [[[tick()]]]\nself.a = $\n> $", "self.a = $ = [[[tick()]]]\n> $",
    ]
    lists = [
        "self.a", "self.a[0]", "self.a[1:][0]", "list(self.a)[-1]", "next(iter(self.a))", "max(self.a, key=len)",
        "[row for row in self.a if row][0]", "self.b['k']", "self.b.get('k')", "self.b.copy()['k']",
        "list(self.b.values())[0]", "{**self.b}['k']", "self.c.rows", "getattr(self.c, 'rows')",
        "getattr(self, 'a')", "vars(self)['a']",
    ]
    # In these @ is a list, and $ is a new name. A line that begins with > stands for a change to that list,
    # and ... for an interlude.
    list_changes = [
        "@.append([1])", "@.insert(0, [1])", "@.extend([[1]])", "@[0] = [tick()]", "@[:0] = [[1]]",
        "$ = @\n$ += [[1]]", "$ = @\nmore = [[1]]\n$ += more", "list.append(@, [1])", "$ = @.insert\n...\n$(0, [1])",
        "bisect.insort(a=@, x=[1], key=bool)",
    ]
    detours = [
        "$ = @\n> $", "$: list = @\n> $", "_ = $ = @\n> $", "$, _ = @, 0\n> $", "_, *$ = 0, 0, @\n> $[1]",
        "$ = [[1]] if coin() else @\n> $", "$ = None or @\n> $", "$ = [@]\n> $[0]", "$ = {'k': @}\n> $['k']",
        "$ = []\n$.append(@)\n> $[0]", "$ = {}\n$[0] = @\n> $[0]", "if $ := @:\n    > $",
        "for $ in [@]:\n    > $", "for _, $ in enumerate([@]):\n    > $", "for _, $ in {0: @}.items():\n    > $",
        "match [@]:\n    case [$]:\n        > $", "try:\n    $ = @\nfinally:\n    _ = 0\n> $",
        "$ = [@]\n> $.pop()", "$ = [@]\nwhile $:\n    > $.pop()", "$ = collections.deque([@])\n> $.popleft()",
        "$ = {0: @}\n> $.popitem()[1]", "$ = dict(k=@)\n> $['k']", "> {}.get(0, @)", "> typing.cast(list, @)",
        "$ = @\n$ = [[1]]\n> $",
    ]
    copies = ["$ = list(@)\n> $", "$ = @[:]\n> $", "$ = @ + []\n> $"]

    def __init__(self, name, rng):
        self.names = (f"v{n}" for n in itertools.count())
        super().__init__(name, rng)

    def change(self):
        if self.rng.random() < 0.25:
            return self.spell(self.rng.choice(self.direct_changes), "", 1, True)
        return self.change_to(self.rng.choice(self.lists), self.rng.randrange(3), True)

    def change_to(self, rows, depth, is_sure):
        ways = self.detours if depth else self.list_changes
        # A copy that's put in a pair may be taken for the field, which is a false alarm on the safe side.
        if depth == 1 or (depth and not self.is_plain):
            ways = ways + self.copies
        return self.spell(self.rng.choice(ways), rows, depth, is_sure)

    def spell(self, way, rows, depth, is_sure):
        """`is_sure` is false in a loop, say, where the program can't tell that a clearing will run."""
        lines = []
        for line in way.replace("$", next(self.names)).replace("@", rows).split("\n"):
            margin, is_change, inner = line.partition("> ")
            if is_change:
                is_sure = is_sure and not margin
                body = self.interlude(is_sure) + self.change_to(inner, depth - 1, is_sure)
                lines += [margin + each for each in body]
            else:
                lines += self.interlude(is_sure) if line == "..." else [line]
        return lines

    def interlude(self, is_sure):
        """A figure may be cleared and worked out again between naming a list and changing it."""
        if self.is_plain and not is_sure:
            return []
        figure = self.rng.choice(FIGURES)
        clear, use = self.clear(figure), f"expect({self.use(figure)}, '{figure}')"
        return self.rng.choice([[], [], [clear], [use], [clear, use]])


class Enclosed(Nested):
    """Its figures and methods do their reading, changing and clearing in closures."""
    detours = [
        "def $f():\n    > @\n...\n$f()", "def $f($):\n    > $\n$f(@)", "def $f(*, $):\n    > $\n$f($=@)",
        "def $f(*$):\n    > $[0]\n$f(@)", "def $f(**$):\n    > $['k']\n$f(k=@)",
        "def $f($=@):\n    > $\n...\n$f()", "def $f():\n    > $\n$ = @\n...\n$f()",
        "def $f($):\n    def $g():\n        > $\n    return $g\n$h = $f(@)\n...\n$h()",
        "$ = lambda: @\n> $()", "$ = lambda rows=@: rows\n> $()", "def $f():\n    yield @\nfor $ in $f():\n    > $",
        "def $f($):\n    > $\nlist(map($f, [@]))", "for $ in map(lambda rows: rows, [@]):\n    > $",
        "def $f($):\n    > $\nfunctools.partial($f, @)()",
        "$ = None\ndef $f():\n    nonlocal $\n    $ = @\n$f()\n> $",
        "$ = []\ndef $f(): $.append(@)\n$f()\n> $[0]", "with self._lend(@) as $:\n    > $",
        # These leave the field alone.
        "def $f():\n    > @", "def $f($=@):\n    > $\n$f([[1]])",
    ]
    readings = ["@", "(lambda: @)()", "(lambda n=@: n)()", "sum(map(lambda _: @, [0]))", "sum(@ for _ in [0])"]

    def __init__(self, name, rng):
        super().__init__(name, rng)
        self.lines += indented(["@contextlib.contextmanager", "def _lend(self, rows): yield rows"])

    def define_figure(self, figure, terms):
        super().define_figure(figure, [self.rng.choice(self.readings).replace("@", term) for term in terms])

    def statement(self, depth, is_in_loop, may_call):
        if self.rng.random() < 0.75:
            return super().statement(depth, is_in_loop, may_call)
        name = next(self.names)
        ways = [("", f"{name}()"), ("self", f"{name}(self)"), ("self=self", f"{name}()"), ("", "_ = 0")]
        parameters, call = self.rng.choice(ways + [("", f"if coin(): {name}()")] * (depth > 0))
        body = super().statement(depth, False, may_call)
        return [f"def {name}({parameters}):", *indented(body), *self.interlude(True), call]


class Inherited(Sample):
    """It has two subclasses, and a class made of both. Each overrides some figures and methods."""
    class_count = 4

    def __init__(self, name, rng):
        super().__init__(name, rng)
        overrides = {side: self.add_subclass(f"{name}{side}", name) for side in "LR"}
        self.lines += [f"class {name}LR({name}L, {name}R):", "    pass"]
        for sides in ("L", "R", "LR"):
            inputs = dict(self.inputs[name])
            for side in reversed(sides):
                for figure, (own, is_added) in overrides[side].items():
                    inputs[figure] = own + inputs[figure] * is_added
            self.inputs[name + sides] = inputs

    def add_subclass(self, name, base):
        """Returns each overridden figure's own inputs, and whether it adds them to the inherited figure."""
        rng, overrides = self.rng, {}
        self.lines.append(f"class {name}({base}):")
        # A constructor that has used a figure may count on a method to clear it.
        relying = [self.use(rng.choice(FIGURES)), *self.change(), f"self.{rng.choice(METHODS)}()"]
        self.define("__init__", ["super().__init__()", *rng.choice([self.block(1, False, True), relying])])
        for at, figure in enumerate(FIGURES):
            if rng.random() < 0.4:
                own, is_added = [rng.choice(FIELDS + FIGURES[:at])], rng.random() < 0.3
                overrides[figure] = own, is_added
                self.define_figure(figure, [self.read(*own), *[self.use(figure).replace("self", "super()")] * is_added])
        for method in rng.sample(["_help", "m1", "m2"], 2):
            inherited = rng.choice([f"super().{method}()", f"{base}.{method}(self)", "pass"])
            own = self.block(1, False, method != "_help")
            self.define(method, self.tidied(rng.choice([own + [inherited], [inherited] + own])))
        return overrides


class Accompanied(Nested):
    """A field holds an object of another class. Its methods also work on `twin`, an object of its own class."""
    starts = Nested.starts | {"c": "Ledger()"}
    direct_changes = Nested.direct_changes + [
        "self.c.record()", "self.c.restart()", "$ = self.c\n...\n$.record()", "for $ in [self.c]: $.restart()",
        "self.c.size()",
    ] * 4
    ledger = [
        "class Ledger:", "    def __init__(self): self.rows, self.n = [[4]], 5",
        "    def __repr__(self): return repr((self.rows, self.n))", "    def size(self): return len(self.rows)",
        "    def record(self): self.rows.append([1])", "    def restart(self): self._count()",
        "    def _count(self): self.n = tick()",
    ]

    def __init__(self, name, rng):
        super().__init__(name, rng)
        self.lines += self.ledger

    def statement(self, depth, is_in_loop, may_call):
        if self.rng.random() < 0.8:
            return super().statement(depth, is_in_loop, may_call)
        figure = self.rng.choice(FIGURES)
        ways = [self.use(figure), self.rng.choice(Nested.direct_changes[:6])]
        # An lru_cache is shared by all the objects, which the program doesn't count on.
        ways += [self.clear(figure)] * 3 * (not self.is_plain or "cache_clear" not in self.clear(figure))
        return [self.rng.choice(ways).replace("self", "twin")]


KINDS = [Sample, Nested, Enclosed, Inherited, Accompanied]
