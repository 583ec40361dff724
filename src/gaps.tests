// Other objects, and what the report says that it couldn't follow.
import ./samples { built_on, forgets, gaps, member, method, unnecessary }

const history = """
  class History:
      def __init__(self): self.rows = []
      def record(self, row): self._put(row)
      def _put(self, row): self.rows.append(row)
      def show(self): print(self.rows)
  """

test "a method that changes another object in the files changes the field that holds it" {
  expect forgets(method("self.periods.record(x)") + history) == "f: years, benefit"
  expect forgets(method("self.periods.show()") + history) == ""
  expect gaps(method("self.periods.show()") + history) == []
}

test "a call that may change an ingredient is pointed out, unless the method clears" {
  expect gaps(method("self.periods.record(x)")) == ["7 `self.periods.record(x)` may change periods"]
  expect gaps(method("audit(self)")) == ["7 `audit(self)` may change any field"]
  expect gaps(method("self.logger.info(self.salary)")) == []
  expect gaps(method("self.periods.record(x)\ndel self.years, self.benefit")) == []
}

test "a clearing isn't called unnecessary if unknown code may have made a change" {
  call = each("self.periods.record(x)", "tidy(self.periods)", "fix(self)", "yield")
  expect unnecessary(method("self.name = x\n{call}\ndel self.years")) == []
  expect unnecessary(method("self.name = x\nprint(self.periods)\ndel self.years")).size == 1
}

test "a figure that's built on another object's changing field is pointed out" {
  code = """
    class Plan:
        def amend(self, rate): self.rate = rate
        def accrual(self): return self.rate * 2
    class Member:
        @cached_property
        def benefit(self):
            return (self.plan.accrual()
                + self.plan.founded)
        def show(self): print(self.plan.rate)
    """
  expect gaps(code) == [
    "7 benefit is built on `self.plan.accrual`, which Plan.amend can change from outside this object",
  ]
}

test "unknown bases, decorators, caches and names are pointed out" {
  code = """
    class Member(Model, ABC):
        @cached_property
        def years(self): return self.left
        @atomic
        def drop(self, name): self.__dict__.pop(name, None)
    class Other:
        @memoize
        def a(self): return self._cache.setdefault(1, self.b)
    """
  expect gaps(code) == [
    "1 the base class `Model` isn't in these files",
    "5 what @atomic adds to drop isn't known",
    "5 there's no telling what `self.__dict__.pop(name, None)` removes",
    "8 @memoize may be a cache, or clear one, in a way that isn't recognized",
    "8 _cache may be a cache, of a form that isn't recognized",
  ]
}

test "a caching decorator that's written in the files is understood" {
  code = """
    def remembered(work):
        def wrapper(self):
            name = work.__name__
            if name not in self._answers: self._answers[name] = work(self)
            return self._answers[name]
        return property(wrapper)
    class Member:
        @remembered
        def years(self): return self.left
        @remembered
        def benefit(self): return self.years * self.salary
        def leave(self): self.left = 1; self._answers.pop("years", None)
        def rehire(self): self.left = 1; self._answers.clear()
    """
  expect built_on(code) == "years(left) benefit(left, salary, years)"
  expect forgets(code) == "leave: benefit" and gaps(code) == []
}

test "a field that's merely named like a list's method isn't changed by reading it" {
  expect forgets(member("def f(self): return self.salary.sort")) == ""
}
