// What counts as changing a field.
import ./samples { built_on, changes, forgets, member, method, printed, unnecessary }

test "a change must clear every figure that's built on it, and no other" {
  expect changes(method("self.hired = x")) == ["f: hired -> years, benefit"]
  expect changes(method("self.salary += x")) == ["f: salary -> benefit"]
  expect changes(method("self.name = self.salary")) == []
}

test "each way of changing a list counts" {
  statement = each(
    "self.periods.append(x)",
    "self.periods += [x]",
    "self.periods: list = []",
    "x, self.periods = 1, []",
    "for self.periods in x: pass",
    "with x as self.periods: pass",
    "self.periods[0] = x",
    "self.periods[0].end += 1",
    "del self.periods[1:]",
    "del self.periods",
    "return self.periods.pop()",
    "self.periods.sort(key=x)",
    "self.periods.setdefault(x, []).append(1)",
    "bisect.insort(self.periods, x)",
    "rows = self.periods\nrows.append(x)",
    "for period in self.periods: period.end = x",
    "me = self\nme.periods = x",
    "rows = []\nwhile x:\n    rows.append(1)\n    rows = self.periods",
  )
  expect changes(method(statement)) == ["f: periods -> years, benefit"]
}

test "looking at a list doesn't change it, and nor does changing someone else's" {
  statement = each(
    "return self.periods.index(x)",
    "x.periods.append(1)",
    "rows = self.periods\nrows = []\nrows.append(x)",
    "count = self.hired\ncount += 1",
    "x[0] = []\ncount = self.hired\ncount += count // 4",
  )
  expect changes(method(statement)) == []
}

test "a change is followed through setters and helpers" {
  code = member("""
    @property
    def pay(self): return self.salary
    @pay.setter
    def pay(self, value): self.salary = value
    def promote(self): self.pay += 1
    def add(self, x): self._put(self.periods, x)
    def _put(self, rows, x): rows.append(x)
    def _unused(self): self._move()
    def _move(self): self.left = 1
    """)
  expect changes(code) == [
    "pay (setter): salary -> benefit",
    "promote: salary -> benefit",
    "add: periods -> years, benefit",
    "_unused: left -> years, benefit",
  ]
}

test "a figure isn't built on what it only adds to" {
  code = """
    class Member:
        @cached_property
        def years(self):
            self.calls += 1
            self.log.append(self.name)
            return self.queue.pop()
    """
  expect built_on(code) == "years(name, queue)"
}

test "a list's items are still its own in a copy, a selection or a method's result" {
  statement = each(
    "sorted(self.periods)[0].end = x",
    "self.periods[1:][0].end = x",
    "for i, period in enumerate(self.periods): period.end = x",
    "for key, period in self.periods.items(): period.end = x",
    "next(p for p in self.periods if p.is_open).end = x",
    "max(self.periods).end = x",
    "hits = []\nfor p in self.periods: hits.append(p)\nhits[0].end = x",
    "(self.periods if x else []).append(x)",
    "(self.periods or x).append(x)",
    "rows, n = self.periods, 1\nrows.append(x)",
    "rows = self.periods\nrows += [x]",
    "setattr(self.periods[0], 'end', x)",
    "self.history.append(x)",
    "self.latest().end = x",
  )
  helpers = "    @property\n    def history(self): return self.periods\n"
    + "    def latest(self): return self.history[-1]\n"
  expect changes(method(statement) + helpers) == ["f: periods -> years, benefit"]
}

test "an item is still the field's if it's taken out of a copy, or passed through a built-in" {
  statement = each(
    "pending = list(self.periods)\nwhile pending: pending.pop().end = x",
    "deque(self.periods).popleft().end = x",
    "heapq.heappop(sorted(self.periods)).end = x",
    "dict(rows=self.periods)['rows'].append(x)",
    "x.get(1, self.periods).append(x)",
    "cast(list, self.periods).append(x)",
  )
  expect changes(method(statement)) == ["f: periods -> years, benefit"]

  // Taking it out of the field itself is the last change that it has a part in.
  expect changes(method("last = self.periods.pop()\nlast.end = x")).size == 1
}

test "a list is changed through its class's method, its own kept method, or the name it was given by" {
  statement = each(
    "list.append(self.periods, x)",
    "list = self.periods\nlist.append(x)",
    "put = self.periods.insert\nput(0, x)",
    "row = self.periods[0]\nmore = [x]\nrow += more",
  )
  expect changes(method(statement)) == ["f: periods -> years, benefit"]

  (naming, change) = each(
    ("add = self.periods.append", "add(x)"),
    ("rows = []; self.periods = rows", "rows.append(x)"),
    ("self.periods = rows = []", "rows.append(x)"),
  )
  code = method("{naming}\ndel self.years, self.benefit\nprint(self.years)\n{change}")
  expect forgets(code) == "f: years"
}

test "an object that's a dictionary is changed through the methods of dict" {
  code = "class Rates(dict):\n    @cached_property\n    def top(self): return max(self)\n"
  expect forgets("{code}    def put(self, x): dict.__setitem__(self, x, 1)") == "put: top"
}

test "a clearing is kept if `+=` may have changed a list inside a field" {
  start = "    def __init__(self): self.periods = []\n"
  expect unnecessary(
    method("row = self.periods[0]\nrow += x\nself.name = x\ndel self.years") + start
  ) == []
  expect unnecessary(method("n = self.left\nn += x\nself.name = x\ndel self.years") + start)
    == ["f: 10 years, unaffected"]
}

test "changing a copy leaves the list alone" {
  statement = each(
    "list(self.periods).append(x)",
    "rows = self.periods[:]\nrows.sort()",
    "rows = self.periods.copy()\nrows += [x]",
    "rows = [p for p in self.periods]\nrows.pop()",
    "rows = self.periods + [x]\nrows.reverse()",
    "copy.deepcopy(self.periods)[0].end = x",
    "[x for x in self.periods]\nx.end = 1",
    "for p in self.periods: print(p)\nfor p in x: p.end = 1",
  )
  expect changes(method(statement)) == []
}

test "changing a remembered list makes the figures that are built on it stale" {
  code = """
    class Member:
        @cached_property
        def ordered(self): return sorted(self.periods)
        @cached_property
        def first(self): return self.ordered[0]
        def flip(self): self.ordered.reverse()
    """
  expect changes(code) == ["flip: ordered -> first"]
}

test "a list is followed through the standard library's functions" {
  statement = each(
    "for row in itertools.chain.from_iterable(self.periods): row.append(x)",
    "for row in takewhile(x, self.periods): row.append(x)",
    "heapq.nlargest(1, self.periods)[0].append(x)",
    "sum(self.periods, [])[0].append(x)",
    "operator.iadd(self.periods, [x])",
  )
  expect changes(method(statement) + "from itertools import takewhile")
    == ["f: periods -> years, benefit"]
}

test "an item is still the field's after it's been sorted into a local group" {
  filing = each(
    "groups[p.year].append(p)",
    "groups.setdefault(p.year, []).append(p)",
    "groups[p.year][p.id] = p",
    "groups[p.year] += [p]",
    "bisect.insort(groups[p.year], p)",
  )
  body = "groups = new()\nfor p in self.periods: {filing}\n"
  expect changes(method("{body}groups[x][0].end = x")) == ["f: periods -> years, benefit"]
  expect changes(method("{body}groups[x].sort()")) == []
}

test "a list that's passed by keyword is changed all the same" {
  code = """
    from bisect import insort
    from functools import cached_property


    class Member:
        @cached_property
        def years(self):
            return sum(self.periods)

        def add(self, period):
            insort(a=self.periods, x=period)
    """
  expect printed("member.py", code) == """
    Member (member.py:5)

      Figure  Kept by           Built on  And through those
      years   @cached_property  periods

      Method  Changes  At       Must clear  Forgets
      add     periods  line 11  years       years

      Paths that forget
        add leaves years stale:
          line 11  changes periods
          line 11  add returns

    1 remembered figure in 1 class: 1 method forgets, 0 clearings are unnecessary.

    """
}

test "each way of passing a list by keyword counts, but not passing it for another parameter" {
  statement = each(
    "random.shuffle(x=self.periods)",
    "bisect.insort_left(x=x, a=self.periods)",
    "heappush(heap=self.periods, item=x)",
    "insort(**\{'a': self.periods, 'x': x})",
    "insort(a=self.periods, **x)",
    "random.choice(seq=self.periods).end = x",
    "box = UserList(); box.append(item=self.periods); box[0].pop()",
  )
  expect changes(method(statement)) == ["f: periods -> years, benefit"]

  other = each(
    "insort(a=x, x=self.periods)",
    "insort(x, x=self.periods)",
    "insort(x, 1, key=self.periods.index)",
  )
  expect changes(method(other)) == []
}
