// Other objects, and what the report says that it couldn't follow.
import ./command { run }
import ./samples { built_on, forgets, gaps, indent, member, method, unnecessary }

const history = """
  class History:
      def __init__(self): self.rows = []
      def record(self, row): self._put(row)
      def _put(self, row): self.rows.append(row)
      def show(self): print(self.rows)
  """

test "a method that changes another object in the files changes the field that holds it" {
  expect forgets(method("self.periods.record(x)") + history) == "f: years, benefit"
  expect forgets(method("self.periods.show()") + history) == ""
  expect gaps(method("self.periods.show()") + history) == []
}

test "a call that may change an ingredient is pointed out, unless the method clears" {
  expect gaps(method("self.periods.record(x)")) == ["7 `self.periods.record(x)` may change periods"]
  expect gaps(method("audit(self)")) == ["7 `audit(self)` may change any field"]
  expect gaps(method("self.logger.info(self.salary)")) == []
  expect gaps(method("self.periods.record(x)\ndel self.years, self.benefit")) == []
}

test "a clearing isn't called unnecessary if unknown code may have made a change" {
  call = each("self.periods.record(x)", "tidy(self.periods)", "fix(self)", "yield")
  expect unnecessary(method("self.name = x\n{call}\ndel self.years")) == []
  expect unnecessary(method("self.name = x\nprint(self.periods)\ndel self.years")).size == 1
}

test "a figure that's built on another object's changing field is pointed out" {
  code = """
    class Plan:
        def amend(self, rate): self.rate = rate
        def accrual(self): return self.rate * 2
    class Member:
        @cached_property
        def benefit(self):
            return (self.plan.accrual()
                + self.plan.founded)
        def show(self): print(self.plan.rate)
    """
  expect gaps(code) == [
    "7 benefit is built on `self.plan.accrual`, which Plan.amend can change from outside this object",
  ]
}

test "unknown bases, decorators, caches and names are pointed out" {
  code = """
    class Member(Model, ABC):
        @cached_property
        def years(self): return self.left
        @atomic
        def drop(self, name): self.__dict__.pop(name, None)
    class Other:
        @memoize
        def a(self): return self._cache.setdefault(1, self.b)
    """
  expect gaps(code) == [
    "1 the base class `Model` isn't in these files",
    "5 what @atomic adds to drop isn't known",
    "5 there's no telling what `self.__dict__.pop(name, None)` removes",
    "8 @memoize may be a cache, or clear one, in a way that isn't recognized",
    "8 _cache may be a cache, of a form that isn't recognized",
  ]
}

test "a caching decorator that's written in the files is understood" {
  code = """
    def remembered(work):
        def wrapper(self):
            name = work.__name__
            if name not in self._answers: self._answers[name] = work(self)
            return self._answers[name]
        return property(wrapper)
    class Member:
        @remembered
        def years(self): return self.left
        @remembered
        def benefit(self): return self.years * self.salary
        def leave(self): self.left = 1; self._answers.pop("years", None)
        def rehire(self): self.left = 1; self._answers.clear()
    """
  expect built_on(code) == "years(left) benefit(left, salary, years)"
  expect forgets(code) == "leave: benefit" and gaps(code) == []
}

test "a field that's merely named like a list's method isn't changed by reading it" {
  expect forgets(member("def f(self): return self.salary.sort")) == ""
}

// A class whose two figures read other objects, with these methods added from line 6 on.
fn with_periods(methods: Str) -> Text {
  figures = """
    class Member:
        @cached_property
        def years(self): return sum(p.end - p.start for p in self.periods)
        @cached_property
        def benefit(self): return self.years * self.salary * self.spouse.salary
    """
  "{figures}\n{indent(methods)}"
}

// Leaves out the lines about the figures themselves.
fn gaps_in_methods(code: Str) -> List<Text> {
  gaps(code).filter(gap => not gap.contains("outside this object"))
}

fn guess(line: Int, name: Str, figure: Str) -> Text {
  "{line} `{name}` changes here, and {figure} may be built on it"
}

test "each guess is listed once, by its line, then its figure, then its name" {
  code = with_periods("""
    def f(self, p): self._move(p); self._move(p); p.salary = 1
    def g(self, p): self._move(p)
    def _move(self, p): p.start, p.end = 1, 2; self.periods.record()
    """)
  expect gaps_in_methods(code) == [
    guess(6, "salary", "benefit"),
    "8 `self.periods.record()` may change periods",
    guess(8, "end", "years"),
    guess(8, "start", "years"),
    guess(8, "end", "benefit"),
    guess(8, "start", "benefit"),
  ]
}

test "nothing is guessed for a constructor, or for a figure that's cleared on any path" {
  code = with_periods("""
    def __init__(self, p): p.end = 1; self._start(p)
    def _start(self, p): p.start = 1
    def f(self, p):
        self._end(p)
        if p: del self.years
    def _end(self, p): p.end = 1
    """)
  expect gaps_in_methods(code) == [guess(11, "end", "benefit")]
}

test "the table only stands for the very change that it gives, in the method that it gives it for" {
  expect gaps_in_methods(with_periods("def f(self, p): self.salary = self.periods[0].end = 1"))
    == []
  expect gaps_in_methods(with_periods("def f(self, p): self.salary = p.end = 1; del self.years"))
    == [guess(6, "end", "benefit")]

  own = "def _end(self, p): p.end = 1\ndef f(self): self._end(self.periods[0]); del self.years"
  expect gaps_in_methods(with_periods(own)) == []
  expect gaps_in_methods(with_periods("{own}\ndef g(self, p): self._end(p); del self.years"))
    == [guess(6, "end", "benefit")]
}

test "unknown code may make a change even if its result is used, or it's chosen by name" {
  call = each(
    "ok = x.apply_to(self)",
    "await x.apply_to(self)",
    "Correction(self).apply()",
    "count = self.periods.record(x)",
    "getattr(self, f'_on_\{x}')()",
  )
  expect unnecessary(method("self.name = x\n{call}\ndel self.years")) == []
  expect gaps(method("await audit(self)")) == ["7 `audit(self)` may change any field"]
}

test "a change through a variable that may be the object is reported, or at least mentioned" {
  both = "for m in (self, x): m.salary = 1"
  expect forgets(method(both)) == "f: benefit"
  expect forgets(method("{both}; del m.benefit")) == ""

  change = each("m = x or self\nm.salary = 1", "m = self\nwhile m: m.salary, m = 1, m.spouse")
  expect gaps(method(change))
    == ["8 `m.salary` may change salary", "8 `salary` changes here, and benefit may be built on it"]
  expect unnecessary(method("{change}\nself.name = x\ndel self.benefit")) == []
}

test "unknown code is listed, and an unknown getter builds a figure on every field" {
  code = """
    from functools import cached_property

    import actuary
    from records import Record, audited


    class Member(Record):
        years = property(actuary.years_of)

        @cached_property
        def benefit(self):
            return self.years * self.salary

        @audited
        def promote(self, salary):
            self.salary = salary
            self.__dict__.pop("benefit", None)

        def rename(self, name):
            self.name = name
    """
  ran = run(["member.py"], [("member.py", code)])
  expect ran.exit_code == 1
  expect ran.output == """
    Member (member.py:7)

      Figure   Kept by           Built on           And through those
      benefit  @cached_property  any field, salary

      Method   Changes  At       Must clear  Forgets
      promote  salary   line 16  benefit     -
      rename   name     line 20  benefit     benefit

      Paths that forget
        rename leaves benefit stale:
          line 20  changes name
          line 20  rename returns

      Not followed
        line 7   the base class `Record` isn't in these files
        line 15  what @audited adds to promote isn't known

    1 remembered figure in 1 class: 1 method forgets, 0 clearings are unnecessary.
    2 things weren't followed.

    """
}
