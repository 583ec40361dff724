// Figures that are remembered by hand-written code.
import ./command { run }
import ./samples { built_on, changes, forgets, guessed, indent, printed, unnecessary }

// Each way to remember a total, with a statement that clears it and one that only seems to.
table Style | body: Str                                        | clearing: Str                                      | mistake: Str {
  none_test | "if self._t is None: self._t = CALC\nreturn self._t" | "self._t = None"                               | "self._t = 0"
  early     | "if self._t is not None: return self._t\nt = CALC\nself._t = t\nreturn t" | "self._t = None"          | "t = None"
  falsy     | "if not self._t: self._t = CALC\nreturn self._t" | "self._t = 0"                                      | "self._t += 1"
  or_else   | "self._t = self._t or CALC\nreturn self._t"      | "self._t = None"                                   | "self._t = 1"
  sentinel  | "if self._t is _UNSET: self._t = CALC\nreturn self._t" | "self._t = _UNSET"                           | "self._t = None"
  missing   | "if not hasattr(self, '_t'): self._t = CALC\nreturn self._t" | "if hasattr(self, '_t'): del self._t"  | "self._t = None"
  fetched   | "if (t := getattr(self, '_t', None)) is None: t = self._t = CALC\nreturn t" | "if self._t is not None: self._t = None" | "if self._t: self._t = None"
  caught    | "try: return self._t\nexcept AttributeError:\n    self._t = CALC\n    return self._t" | "vars(self).pop('_t', 0)" | "self._u = None"
  named_key | "if 't' not in self._c: self._c['t'] = CALC\nreturn self._c['t']" | "self._c.pop('t', None)"          | "self._c.pop('u', None)"
  any_key   | "if k not in self._c: self._c[k] = CALC\nreturn self._c[k]" | "self._c.clear()"                       | "self._c.pop(1, None)"
  got_key   | "t = self._c.get(k)\nif t is None:\n    t = self._c[k] = CALC\nreturn t" | "self._c = \{}"            | "del self._c[k]"
  dirty     | "if self._dirty:\n    self._t = CALC\n    self._dirty = False\nreturn self._t" | "self._dirty = True" | "self._t = None"
  valid     | "if not self._valid: self._redo()\nreturn self._t" | "self._valid = False"                            | "self._valid = True"
  filled    | "if self._t is None:\n    self._t = []\n    self._t.append(CALC)\nreturn list(self._t)" | "self._t = None" | "self._t.clear()"
  helper    | "return self._memo('t', lambda: CALC)"           | "del self._c['t']"                                 | "self._c['t'] = None"
}

fn account(style: Style, change: Str) -> Text {
  var code = """
    def total(self, k=0):
    {indent(style.body)}
    def change(self, k):
    {indent(change)}
    """
  if style is :valid {
    code.add("def _redo(self):\n    self._t = CALC\n    self._valid = True\n")
  }

  if style is :helper {
    code.add("def _memo(self, key, work):\n    if key not in self._c: self._c[key] = work()\n")
    code.add("    return self._c[key]\n")
  }

  "class Account:\n{indent(code.replace("CALC", "sum(self.rows)"))}"
}

test "each style is recognized, with what clears it" {
  style = each(Style.all)
  grow = "self.rows.append(1)"
  expect built_on(account(style, "pass")) == "total(rows)"
  expect forgets(account(style, grow)) == "change: total"
  expect forgets(account(style, "{grow}\n{style.mistake}")) == "change: total"
  expect forgets(account(style, "{grow}\n{style.clearing}")) == ""
  expect forgets(account(style, "{style.clearing}\n{grow}")) == ""
  expect forgets(account(style, "{style.clearing}\nself.total()\n{grow}")) == "change: total"
  expect unnecessary(account(style, "{grow}\n{style.clearing}")) == []
  expect unnecessary(account(style, "self.name = 1\n{style.clearing}")).size == 1
}

test "working the figure out again by its own formula is as good as clearing it" {
  expect forgets(account(:none_test, "self.rows = []\nself._t = sum(self.rows)")) == ""
  expect forgets(account(:none_test, "self._t = sum(self.rows)\nself.rows = []")) == "change: total"
  expect forgets(account(:valid, "self.rows = []\nself._redo()")) == ""
}

test "figures that share a dictionary are cleared one by one, or all at once" {
  code = """
    class Member:
        def years(self):
            if "years" not in self._cache: self._cache["years"] = len(self.periods)
            return self._cache["years"]
        def benefit(self):
            cache = self._cache
            if "benefit" in cache: return cache["benefit"]
            cache["benefit"] = self.years() * self.salary
            return cache["benefit"]
        def one(self): self.periods.append(1); self._cache.pop("years", None)
        def every(self): self.periods.append(1); self._cache.clear()
        def pay(self): self.salary = 1; self._cache.pop("benefit", None)
    """
  expect built_on(code) == "years(periods) benefit(periods, salary, years)"
  expect forgets(code) == "one: benefit"
}

test "what a method reads on every call isn't behind its stored answer" {
  code = """
    class Member:
        def pay(self):
            if self.is_closed: raise Closed
            rate = self.rate
            if self._base is None: self._base = rate * self.hours
            return self._base * self.factor
    """
  expect built_on(code) == "pay(hours, rate)"
}

test "ordinary state isn't taken for a figure" {
  code = """
    class Member:
        def retire(self, day):
            if self.retired is None: self.retired = day
            return self.retired
        def bucket(self, year):
            if year not in self._by_year: self._by_year[year] = []
            return self._by_year[year]
        def enroll(self, name):
            if name not in self.members: self.members[name] = Member(name)
            return self.members[name]
        def next_id(self):
            if self._id is None: self._id = self.first_id
            self._id += 1
            return self._id
        def _pay(self, amount):
            if not self._balance: return
            self._balance -= amount
        def status(self):
            if self.outcome is None: self.outcome = self.review()
            return self.outcome
        def appeal(self): self.outcome = self.review_again()
        def close(self):
            if self.is_active:
                self.is_active = False
                self.pension = self.salary / 2
            return self.pension
    """
  expect built_on(code) == ""
}

test "clearing a figure that's built on no field makes the others stale" {
  code = """
    class Plan:
        def table(self):
            if self._table is None: self._table = load()
            return self._table
        @cached_property
        def factor(self): return self.table()[65]
        def reload(self): self._table = None
    """
  expect forgets(code) == "reload: factor"
}

test "hasattr works a cached_property out, and so those that it's built on" {
  drop = "if hasattr(self, 'benefit'): del self.benefit"
  expect forgets(samples.method("self.salary = x\n{drop}")) == ""
  expect forgets(samples.method("del self.years\n{drop}\nself.left = x")) == "f: years"
}

test "a flag that's reset without working the figure out brings an old answer back" {
  expect forgets(account(:dirty, "self._dirty = False")) == "change: total"
  expect forgets(account(:valid, "self._valid = True")) == "change: total"
  expect forgets(account(:dirty, "save(self.total())\nself._dirty = False")) == ""

  // Whichever of these is asked for first hides a change from the other.
  other = """
    def count(self):
        if self._dirty:
            self._n = len(self.rows)
            self._dirty = False
        return self._n
    """
  expect forgets(account(:dirty, "self.rows = []; self._dirty = True") + indent(other))
    == "total: count; count: total"
}

test "a memo is recognized wherever its test and its calculation are written" {
  body = each(
    "with self.lock:\n    if self._t is not None: return self._t\nself._t = CALC\nreturn self._t",
    "if k: return 0\nelse: self._t = self._t or CALC\nreturn self._t",
    "self._t = CALC if self._t is None else self._t\nreturn self._t",
    "if self._t is None: self._refresh()\nreturn self._t",
    "self.load()\nreturn self._t",
  )
  helpers = if body.contains("load") {
    "def load(self):\n    if self._t is None: self._t = CALC\n"
  } else if body.contains("refresh") {
    "def _refresh(self): self._store()\ndef _store(self): self._t = CALC\n"
  } else {
    ""
  }

  code = "def total(self, k):\n{indent(body)}{helpers}def add(self): self.rows.append(1)"
  expect forgets("class Account:\n{indent(code.replace("CALC", "sum(self.rows)"))}")
    .starts_with("add: ")
}

test "what a variable was seen to hold is forgotten once it may be out of date" {
  seen = "was = self._t\nself.total()\nself.rows = []\nif was is not None: self._t = None"
  expect forgets(account(:none_test, seen)) == "change: total"
  expect forgets(account(:none_test, seen.replace("self.total()", "pass"))) == ""

  listed =
    "names = ['_t']\ndel names[0]\nself.rows = []\nfor name in names: setattr(self, name, None)"
  expect forgets(account(:none_test, listed)) == "change: total"
}

test "a memo is built on what its closure reads" {
  code = """
    class Member:
        def __init__(self, salary, years):
            self.salary = salary
            self.years = years
            self._benefit = None

        @property
        def benefit(self):
            def pay():
                return self.salary
            if self._benefit is None:
                self._benefit = pay() * self.years
            return self._benefit

        def promote(self):
            self.salary += 10
            self._benefit = None

        def correct(self, amount):
            self.salary = amount
    """
  expect printed("member.py", code) == """
    Member (member.py:1)

      Figure   Kept by        Built on       And through those
      benefit  self._benefit  salary, years

      Method   Changes  At       Must clear  Forgets
      promote  salary   line 16  benefit     -
      correct  salary   line 20  benefit     benefit

      Paths that forget
        correct leaves benefit stale:
          line 20  changes salary
          line 20  correct returns

    1 remembered figure in 1 class: 1 method forgets, 0 clearings are unnecessary.

    """
}

test "a memo is built on what's passed to it, unless that's its key" {
  code = """
    class Member:
        def __init__(self, salary, years):
            self.salary = salary
            self.years = years
            self._benefit = None
            self._factors = \{}

        @property
        def benefit(self):
            return self._benefit_on(self.salary)

        def _benefit_on(self, pay):
            if self._benefit is None:
                self._benefit = pay * self.years
            return self._benefit

        def lump_sum(self):
            return self._factor(self.salary)

        def _factor(self, pay):
            if pay not in self._factors:
                self._factors[pay] = pay * self.years / 80
            return self._factors[pay]

        def promote(self):
            self.salary += 10
            self._benefit = None

        def correct(self, amount):
            self.salary = amount
    """
  expect printed("member.py", code) == """
    Member (member.py:1)

      Figure       Kept by             Built on       And through those
      _benefit_on  self._benefit       salary, years
      _factor      self._factors[...]  years

      Method   Changes  At       Must clear   Forgets
      promote  salary   line 26  _benefit_on  -
      correct  salary   line 30  _benefit_on  _benefit_on

      Paths that forget
        correct leaves _benefit_on stale:
          line 30  changes salary
          line 30  correct returns

    2 remembered figures in 1 class: 1 method forgets, 0 clearings are unnecessary.

    """
}

const scaled = """
  class Member:
      def _scaled(self, pay):
          if self._b is None: self._b = pay * 2
          return self._b

  """

test "a memo that only uses its parameter is built on a field like any other" {
  code = scaled + indent("""
    @cached_property
    def lump(self): return self._scaled(self.salary) * 3
    def promote(self): self.salary += 1; self._b = None; del self.lump
    """)
  expect changes(code) == ["promote: salary -> _scaled, lump"]
}

test "a subclass's arguments count for its own figure" {
  code = scaled + """
        def benefit(self): return self._scaled(self.salary)
    class Officer(Member):
        def _scaled(self, pay): return super()._scaled(pay + self.bonus)
    """
  expect built_on(code) == "_scaled(salary) _scaled(bonus, salary)"
}

test "a memo may be built on what its argument reads on another object" {
  code = scaled + indent("""
    def benefit(self): return self._scaled(self.plan.rate) + self.plan.fee
    def amend(self, plan): plan.rate = plan.fee = 1
    """)
  expect guessed(code) == ["6 rate -> _scaled"]
}

test "a key stays a key through the methods that pass it on" {
  code = """
    class Member:
        def _factor(self, age, rate):
            if age not in self._c: self._c[age] = rate * self._factor(age - 1, rate * age)
            return self._c[age]
        def factor(self, age): return self._factor(age, self.table[age])
        def benefit(self): return self.factor(self.age)
    """
  expect built_on(code) == "_factor(table)"
}

test "each kind of memo is named, and judged by its own clearing" {
  code = """
    from functools import lru_cache


    class Member:
        def __init__(self):
            self.periods, self.salary, self.age = [10], 60, 65
            self._dirty, self._cache = True, \{}

        @lru_cache
        def years(self):
            return sum(self.periods)

        def benefit(self):
            if self._dirty:
                self._benefit = self.years() * self.salary
                self._dirty = False
            return self._benefit

        def factor(self):
            if "factor" not in self._cache:
                self._cache["factor"] = 85 - self.age
            return self._cache["factor"]

        def add(self, years):
            self.periods.append(years)
            self.years.cache_clear()

        def promote(self, salary):
            self.salary = salary
            self._dirty = True
            self._cache.pop("factor", None)

        def birthday(self):
            self.age += 1
            self._cache.clear()
    """
  ran = run(["member.py"], [("member.py", code)])
  expect ran.exit_code == 1
  expect ran.output == """
    Member (member.py:4)

      Figure   Kept by                        Built on       And through those
      years    @lru_cache                     periods
      benefit  self._benefit and self._dirty  salary, years  periods
      factor   self._cache['factor']          age

      Method    Changes  At       Must clear      Forgets
      add       periods  line 25  years, benefit  benefit
      promote   salary   line 29  benefit         -
      birthday  age      line 34  factor          -

      Paths that forget
        add leaves benefit stale:
          line 25  changes periods
          line 26  add returns

      Unnecessary clearings
        line 31  promote clears factor, but changes nothing that it's built on

    3 remembered figures in 1 class: 1 method forgets, 1 clearing is unnecessary.

    """
}
