// Code that a method runs without naming it as `self.method()`.
import ./samples { built_on, changes, forgets, member, method, printed }

test "a change is found in a closure, a callback or a module's function" {
  statement = each(
    "def add(y): self.periods.append(y)\nadd(x)",
    "list(map(lambda y: self.periods.append(y), x))",
    "list(map(self.periods.append, x))",
    "add = self.periods.append\nadd(x)",
    "\{'add': self._add}[x](1)",
    "add_to(self, x)",
    "put(self.periods, x)",
    "object.__setattr__(self, 'periods', x)",
  )
  rest = "    def _add(self, x): self.periods.append(x)\ndef add_to(member, x): member._add(x)\n"
    + "def put(rows, x): rows.append(x)\n"
  expect changes(method(statement) + rest)[0] == "f: periods -> years, benefit"
}

test "a list is followed into and out of a closure, a callback or a context manager" {
  statement = each(
    "def add(rows=self.periods): rows.append(x)\nadd()",
    "def add(me=self): me.periods.append(x)\nadd()",
    "def add(**given): given['rows'].append(x)\nadd(rows=self.periods)",
    "list(map(lambda period: setattr(period, 'end', x), self.periods))",
    "for period in map(lambda at: self.periods[at], x): period.end = x",
    "rows = None\ndef find():\n    nonlocal rows\n    rows = self.periods\nfind()\nrows.append(x)",
    "found = []\ndef find(): found.extend(self.periods)\nfind()\nfound[0].end = x",
    "with self._editing() as rows: rows.append(x)",
  )
  rest = "    @contextmanager\n    def _editing(self): yield self.periods\n"
  expect changes(method(statement) + rest) == ["f: periods -> years, benefit"]
}

test "a figure is built on what a closure's default reads" {
  code =
    "class Member:\n    @cached_property\n    def pay(self): return (lambda n=self.rate: n)()\n"
  expect built_on(code) == "pay(rate)"
}

test "a clearing only counts if it's sure to run" {
  rest = """
        def _later(self): del self.benefit; yield
        async def _soon(self): del self.benefit
    def drop(member, name): del member.__dict__[name]
    """
  change = "self.salary = x\n"
  expect forgets(
    method(
      change + each("drop(self, 'benefit')", "await self._soon()", "def g(): del self.benefit\ng()")
    ) + rest
  ) == ""
  expect forgets(
    method(
      change + each(
        "self._later()",
        "self._soon()",
        "def g(): del self.benefit",
        "sorted(x, key=lambda y: drop(self, 'benefit'))",
      )
    ) + rest
  ) == "f: benefit"
}

test "a callback is checked on its own, since it may be called at any time" {
  code = member("""
    def __init__(self, bus):
        bus.subscribe(self._on_raise)
        self.on_leave = lambda day: setattr(self, "left", day)
        self._on_raise(0)
    def _on_raise(self, x): self.salary = x
    """)
  expect forgets(code) == "lambda in __init__: years, benefit; _on_raise: benefit"
}

test "a generator's caller may use a figure at each yield" {
  expect forgets(method("self.salary = x\nyield\ndel self.benefit")) == "f: benefit"
  expect forgets(method("del self.benefit\nyield\nself.salary = x")) == "f: benefit"
  expect forgets(method("self.salary = x\ndel self.benefit\nyield")) == ""
}

test "a context manager's clearing happens where it's written" {
  code = member("""
    @contextmanager
    def _careful(self):
        try: yield
        finally: del self.benefit
    @contextmanager
    def _careless(self):
        yield
        del self.benefit
    def __enter__(self): pass
    def __exit__(self, *details): del self.benefit
    def a(self, x):
        with self._careful():
            self.salary = self.benefit
            assert x
    def b(self, x):
        with self._careless(): self.salary = x
    def c(self, x):
        with self._careless():
            self.salary = x
            assert x
    def d(self, x):
        with self: self.salary = x
    """)
  expect forgets(code) == "c: benefit"
}

test "a __setattr__ may do the clearing" {
  code = member("""
    def __setattr__(self, name, value):
        super().__setattr__(name, value)
        if name in ("salary", "left"): self.__dict__.pop("benefit", None)
    def pay(self, x): self.salary = x
    def leave(self, x): self.left = x
    """)
  expect forgets(code) == "leave: years"
}

test "an object may be a collection itself" {
  code = """
    class Periods(list):
        @cached_property
        def total(self): return sum(period.days for period in self)
        def add(self, x): self.append(x)
        def fix(self, x): self[0].end = x
    class Wrapper:
        @cached_property
        def mean(self): return self[0] / len(self)
        def __len__(self): return self.count
        def __getitem__(self, at): return self.rows[at]
    """
  expect built_on(code) == "total(self[...]) mean(count, rows)"
  expect forgets(code) == "add: total; fix: total"
}

test "a figure that hands the object to unknown code is built on all of it" {
  code = "class Member:\n    @cached_property\n    def row(self): return asdict(self)\n"
  expect forgets("{code}    def rename(self): self.name = 1") == "rename: row"
}

test "a helper that remembers for its callers keeps their figures apart" {
  code = """
    class Member:
        def _memo(self, key, work):
            if key not in self._cache: self._cache[key] = work()
            return self._cache[key]
        def benefit(self): return self._memo("benefit", lambda: self.years() * self.salary)
        def years(self): return self._memo("years", self._years)
        def _years(self): return self.left
        def again(self, work): self.again(lambda: work())
    """
  expect built_on(code) == "benefit(left, salary, years) years(left)"
}

test "showing the object may recalculate a figure" {
  show = each("print(self)", "message = f'\{self}'")
  code = method("del self.benefit\n{show}\nself.salary = x")
  expect forgets("{code}    def __str__(self): return str(self.benefit)") == "f: benefit"
}

test "a context manager goes on from its yield when the body returns or leaves a loop" {
  code = member("""
    @contextmanager
    def _clearing(self):
        yield
        del self.benefit
    @contextmanager
    def _counting(self):
        yield
        self.salary += 1
    def a(self, x):
        with self._clearing():
            self.salary = x
            return x
    def b(self, x):
        with self._counting(): return x
    def c(self, x):
        for y in x:
            with self._counting():
                if y: continue
            del self.benefit
    """)
  expect forgets(code) == "b: benefit; c: benefit"
}

test "a closure is checked on its own if it's handed to the caller, or to a decorator" {
  body = each(
    "def undo(): self.salary = x\nreturn undo",
    "def undo(): self.salary = x\nyield undo",
    "@x.on_undo\ndef undo(): self.salary = x",
  )
  expect forgets(method(body)) == "undo in f: benefit"
  expect forgets(method("@retry\ndef save(): self.salary = x\nsave()\ndel self.benefit")) == ""

  passed_on =
    "def f(self): return self._undoer()\ndef _undoer(self): return lambda: self.salary.pop()"
  expect forgets(member(passed_on)) == "lambda in _undoer: benefit"
}

test "a figure is built on what an operator, a test or a call of the object itself reads" {
  (answer, special) = each(
    ("1 if self else 0", "__bool__"),
    ("not self", "__len__"),
    ("self * 2", "__mul__"),
    ("2 < self", "__gt__"),
    ("self(65)", "__call__"),
    ("'%s' % self", "__str__"),
  )
  code = "class Member:\n    @cached_property\n    def pay(self): return {answer}\n"
  expect built_on("{code}    def {special}(self, *_): return self.salary") == "pay(salary)"
}

test "the object is followed through its __dict__, a pattern and a raise" {
  statement = each(
    "self.__dict__ |= x",
    "self.__dict__ = \{**self.__dict__, **x}",
    "match self:\n    case Member(periods=rows): rows.append(x)",
    "raise self._failure()",
  )
  rest = "    def _failure(self): self.left = 1\n"
    + "    def g(self): self._failure(); del self.years, self.benefit\n"
  expect forgets(method(statement) + rest) == "f: years, benefit"
  expect forgets(method("self.salary = x\nobject.__delattr__(self, 'benefit')")) == ""
}

test "another class's static or class method is followed like a module's function" {
  code = """
    from functools import cached_property


    class Periods:
        @staticmethod
        def insert_sorted(periods, period):
            periods.append(period)
            periods.sort()
            return len(periods)

        @classmethod
        def drop_last(cls, periods):
            return periods.pop()

        @staticmethod
        def longest(periods):
            return max(periods)


    class Member:
        def __init__(self, salary):
            self.salary = salary
            self.periods = []

        @cached_property
        def benefit(self):
            return self.salary * sum(self.periods)

        def add(self, period):
            self.count = Periods.insert_sorted(self.periods, period)
            self.__dict__.pop("benefit", None)

        def undo(self):
            return Periods.drop_last(self.periods)

        def note_longest(self):
            self.top = Periods.longest(self.periods)
            self.__dict__.pop("benefit", None)
    """
  expect printed("member.py", code) == """
    Member (member.py:20)

      Figure   Kept by           Built on         And through those
      benefit  @cached_property  periods, salary

      Method  Changes  At       Must clear  Forgets
      add     periods  line 7   benefit     -
      add     periods  line 8   benefit     -
      undo    periods  line 13  benefit     benefit

      Paths that forget
        undo leaves benefit stale:
          line 34  calls drop_last
          line 13    changes periods
          line 13    drop_last returns
          line 34  undo returns

      Unnecessary clearings
        line 38  note_longest clears benefit, but changes nothing that it's built on

    1 remembered figure in 1 class: 1 method forgets, 1 clearing is unnecessary.

    """
}

test "a figure is built on just what another class's static method reads" {
  code = """
    class Member:
        @cached_property
        def pay(self): return Rules.pay_of(self)
        def sort_by(self): self.key = Rules.pay_of
    class Rules:
        @staticmethod
        def pay_of(member): return member.salary
    """
  expect built_on(code) == "pay(salary)" and forgets(code) == ""
}

test "a class is followed through the module that it's in" {
  code = "import rules\n{method("rules.Periods.put(self.periods)")}"
  rules = "class Periods:\n    @staticmethod\n    def put(rows): rows.append(1)"
  expect samples.forgets_in([("member.py", code[..]), ("rules.py", rules)]) == "f: years, benefit"
}

test "a function is followed through the wrappers that a loop puts around it" {
  wrapping = each("for _ in x: g = wrap(g)", "g = lambda inner=g: inner()")
  wrap = "def wrap(g): return lambda: g()\n"
  expect forgets(method("g = lambda: self.periods.pop()\n{wrapping}\ng()") + wrap)
    == "f: years, benefit"
  expect forgets(method("g = lambda: self.periods\n{wrapping}\ng().pop()") + wrap)
    == "f: years, benefit"
}

test "a wrapper that clears still does so inside those that a loop adds" {
  wrappers = """
    def wrap(g): return lambda: g()
    def careful(m, g):
        def wrapper(): g(); del m.benefit
        return wrapper
    """
  body = "g = careful(self, lambda: self.salary.pop())\nfor _ in x: g = wrap(g)\ng()"
  expect forgets(method(body) + wrappers) == ""
}

test "a function that's only wrapped late in a loop still counts" {
  body = """
    a = b = c = d = e = g = lambda: 0
    for _ in x:
        run(g)
        g, a, b, c, d, e = wrap(a), b, c, d, e, lambda: self.salary.pop()
    """
  expect forgets(method(body) + "def wrap(g): return lambda: g()\ndef run(g): g()") == "f: benefit"
}

test "the object is still itself after a cast" {
  expect forgets(method("cast(Member, self).salary = x")) == "f: benefit"
}
