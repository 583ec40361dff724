// What counts as changing a field.
import ./samples { built_on, changes, member, method }

test "a change must clear every figure that's built on it, and no other" {
  expect changes(method("self.hired = x")) == ["f: hired -> years, benefit"]
  expect changes(method("self.salary += x")) == ["f: salary -> benefit"]
  expect changes(method("self.name = self.salary")) == []
}

test "each way of changing a list counts" {
  statement = each(
    "self.periods.append(x)",
    "self.periods += [x]",
    "self.periods: list = []",
    "x, self.periods = 1, []",
    "for self.periods in x: pass",
    "with x as self.periods: pass",
    "self.periods[0] = x",
    "self.periods[0].end += 1",
    "del self.periods[1:]",
    "del self.periods",
    "return self.periods.pop()",
    "self.periods.sort(key=x)",
    "self.periods.setdefault(x, []).append(1)",
    "bisect.insort(self.periods, x)",
    "rows = self.periods\nrows.append(x)",
    "for period in self.periods: period.end = x",
    "me = self\nme.periods = x",
    "rows = []\nwhile x:\n    rows.append(1)\n    rows = self.periods",
  )
  expect changes(method(statement)) == ["f: periods -> years, benefit"]
}

test "looking at a list doesn't change it, and nor does changing someone else's" {
  statement = each(
    "return self.periods.index(x)",
    "x.periods.append(1)",
    "rows = self.periods\nrows = []\nrows.append(x)",
    "count = self.hired\ncount += 1",
  )
  expect changes(method(statement)) == []
}

test "a change is followed through setters and helpers" {
  code = member("""
    @property
    def pay(self): return self.salary
    @pay.setter
    def pay(self, value): self.salary = value
    def promote(self): self.pay += 1
    def add(self, x): self._put(self.periods, x)
    def _put(self, rows, x): rows.append(x)
    def _unused(self): self._move()
    def _move(self): self.left = 1
    """)
  expect changes(code) == [
    "pay (setter): salary -> benefit",
    "promote: salary -> benefit",
    "add: periods -> years, benefit",
    "_unused: left -> years, benefit",
  ]
}

test "a figure isn't built on what it only adds to" {
  code = """
    class Member:
        @cached_property
        def years(self):
            self.calls += 1
            self.log.append(self.name)
            return self.queue.pop()
    """
  expect built_on(code) == "years(name, queue)"
}
