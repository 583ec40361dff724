// Which figures a method may change, going by names.
import ./samples { guessed, guessed_in, indent, unnecessary }

// A class whose figure gives this answer, and whose method f starts on line 5. `rest` may go on
// with more methods, and then with the rest of the module.
fn plan(answer: Str, body: Str, rest: Str = "") -> Text {
  "class Plan:\n    @cached_property\n    def total(self): return {answer}\n"
    + indent("def f(self, x):\n{indent(body)}")
    + rest
}

test "assigning, deleting or changing in place counts, on any object" {
  statement = each(
    "x.rows = 1",
    "self.rows = 1",
    "self.current.rows += 1",
    "del x[0].rows",
    "x.rows.append(1)",
    "x.rows[0][1] = 1",
    "x.rows.get(0).clear()",
    "heapq.heappush(x.rows, 1)",
    "map(x.rows.append, x)",
    "found = x.rows; found.sort()",
    "found = x.rows; found += [1]",
    "for row in sorted(x.rows): row.pop()",
    "sorted(x, key=lambda y: y.rows.pop())",
  )
  expect guessed(plan("self.member.rows", statement)) == ["5 rows -> total"]
}

test "reading a name, or changing a copy or another name, doesn't count" {
  statement = each(
    "print(x.rows)",
    "rows = x; rows.append(1)",
    "found = list(x.rows); found.sort()",
    "found = x.rows; found += 1",
    "x.rows[0].note = 1",
    "x.other = 1",
  )
  expect guessed(plan("self.member.rows", statement)) == []
}

test "a module's variable counts, but not a local one that hides it, or a function's name" {
  rest = "RATES = \{}\nmax = 1\n"
  change = each("RATES[x] = 1", "global RATES; RATES = x", "global RATES; del RATES", "x.RATES = 1")
  expect guessed(plan("RATES[1]", change, rest)) == ["5 RATES -> total"]
  expect guessed(plan("RATES[1]", "RATES = \{}; RATES[x] = 1", rest)) == []
  expect guessed(plan("[RATES for RATES in self.a]", "RATES[x] = 1", rest)) == []
  expect guessed(plan("RATES.clear", "[RATES for RATES in x]; RATES.pop()", rest)).size == 1
  expect guessed(
    plan("min(floor(max), g)", "x.min = x.floor = x.g = x.max = 1", "{rest}def g(): 1")
  ) == ["5 max -> total"]
}

test "a variable and a function are followed into another file" {
  rates = "RATES = \{}\ndef rate(): return RATES[1]\ndef load(x): RATES.update(x)"
  (header, answer, change) = each(
    ("import rates", "rates.rate()", "rates.load(x)"),
    ("from rates import load as put, RATES as R", "R[1]", "put(x)"),
    ("from api import *", "rate()", "load(x)"),
  )
  expect guessed_in([("plan.py", plan(answer, change, header)), ("rates.py", rates)])
    == ["3 RATES -> total"]
}

test "an imported variable isn't taken for another module's function of the same name" {
  code = plan("rate", "x.rate = 1", "from config import rate")
  expect guessed_in([("plan.py", code), ("other.py", "def rate(): 1")]) == ["5 rate -> total"]
}

test "the object's own fields only go by names off `self`, however its helpers get at them" {
  answer = each("self.rows", "self._rows()", "Plan._rows(self)", "rows_of(1, self)", "Plan.rows")
  rest = "    def _rows(self): return self.rows\ndef rows_of(n, plan): return plan.rows\n"
    + "class Other:\n    def load(self): self.rows = 1"
  expect guessed(plan(answer, "x.load()", rest)) == []
  expect guessed(plan(answer, "x.rows = 1", rest)) == ["5 rows -> total"]
}

const spouse = """
  class Spouse:
      def all(self): return self.rows
      def field(self, name): return getattr(self, name)
      def set(self, name): setattr(self, name, 1)
  def put(rows): rows.append(1)
  """

// A Plan whose figure reads its own rows, and whose method has another class run the statement.
fn through_spouse(statement: Str) -> Text {
  plan(
    "len(self.rows)",
    "x.go(x)",
    "{spouse}\nclass Wife(Spouse):\n    def go(self, x): {statement}",
  )
}

test "a change that's written on `self` doesn't count for a figure's own field" {
  statement = each(
    "self.rows = 1",
    "me = self; del me.rows",
    "self.rows[0].pop()",
    "found = self.rows; found += [1]",
    "put(self.rows)",
    "self.all().pop()",
    "super().all().pop()",
    "Spouse.all(self).pop()",
    "self.field('rows').pop()",
    "x.set('rows')",
    "x.set(x.name)",
    "setattr(self, x, 1)",
    "super().__setattr__('rows', 1)",
    "vars(self).update(x)",
    "self.__dict__ |= \{x: 1}",
  )
  expect guessed(through_spouse(statement)) == []
}

test "a change that's written on anything else does" {
  statement = each(
    "self.twin.rows = 1",
    "self = x; self.rows = 1",
    "type(self).rows = 1",
    "put(x.rows)",
    "x.all().pop()",
    "x.field('rows').pop()",
    "global rows; rows = 1",
  )
  expect guessed(through_spouse(statement)) == ["5 rows -> total"]
}

test "a figure is built on what's read by the figures behind it, and by methods of the names it uses" {
  rest = """
        @cached_property
        def behind(self): return Quote(self.member).pay
    class Quote:
        def __init__(self, member): self.age = member.age
        @property
        def pay(self): return self.pay + self.extra()
        def unused(self): return self.title
    class Other:
        def extra(self): return self.plan.rate
    """
  expect guessed(plan("self.behind", "x.age = x.rate = x.title = 1", rest))
    == ["5 age -> total", "5 rate -> total", "5 age -> behind", "5 rate -> behind"]
}

test "a change has its own line, or that of the call if it's made by another object" {
  rest = """
        def _own(self, x): x.a = 1
    def plain(x):
        x.b = 1
        x.close()
    class Period:
        def close(self): deeper(self)
        def _own(self, x): self.d = 1
        @property
        def last(self): return self.d
        @last.setter
        def last(self, x): self.e = x
    def deeper(x): x.c = 1
    """
  answer = "[(p.a, p.b, p.c, p.d, p.e) for p in self.periods]"
  expect guessed(plan(answer, "self._own(x); plain(x); x.last = 1", rest))
    == ["5 e -> total", "6 a -> total", "8 b -> total", "9 c -> total"]
}

test "making an object changes nothing, unless its constructor changes something else" {
  rest = "class Period:\n    def __init__(self, plan): self.end = 1; plan.rate = 1"
  expect guessed(plan("self.p.end + self.p.rate", "Period(x)", rest)) == ["5 rate -> total"]
}

test "a callback is judged on its own" {
  rest = "    def __init__(self, x):\n        x.end = 1\n        self.g = lambda: x.rows.pop()"
  expect guessed(plan("self.p.rows + self.p.end", "pass", rest)) == ["8 rows -> total"]
}

test "no clearing of a figure is unnecessary for a method that may change it" {
  twice = "self.n = 1\ndel self.total\ndel self.total"
  expect unnecessary(plan("self.p.end", "x.end = 1; {twice}")) == []
  expect unnecessary(plan("self.p.end", "x.note = 1; {twice}")).size == 2

  rest = "    def g(self): self.n = 1; del self.total"
  expect unnecessary(plan("self.p.end", "x.end = 1; self.g()", rest))
    == ["g: 6 total, unaffected, for f"]
}

const helpers = """
      def _put(self, rows): put(1, rows=rows)
      @property
      def table(self): return RATES
  def put(n, rows):
      rows.append(n) if n else put(1, rows)
  def put_in_first(*groups): groups[0].append(1)
  def first(groups): return groups[0]
  def load(table=RATES): table.clear()
  class Period:
      def fill(self, rows): put(1, rows)
      def all(self): return self.rows
      def copy_of_all(self): return list(self.rows)
  """

test "a list keeps its name when it's passed to a function, or returned from one" {
  (statement, change) = each(
    ("self._put(x.rows)", "10 rows"),
    ("put(*[1, RATES])", "10 RATES"),
    ("put_in_first(x.rows)", "11 rows"),
    ("load()", "13 RATES"),
    ("x.fill(x.rows)", "5 rows"),
    ("Period.fill(x, RATES)", "5 RATES"),
    ("self.table[x] = 1", "5 RATES"),
    ("x.all().pop()", "5 rows"),
    ("x.copy_of_all()[0].pop()", "5 rows"),
    ("first([x.rows]).pop()", "5 rows"),
    ("g = lambda rows: rows.pop(); g(x.rows)", "5 rows"),
  )
  expect guessed(plan("self.p.rows + RATES", statement, helpers)) == ["{change} -> total"]
}

test "a copy doesn't keep the name, and nor does what's passed to be looked at" {
  statement =
    each("self._put(list(x.rows))", "x.copy_of_all().pop()", "put(x.rows, x)", "first(RATES)")
  expect guessed(plan("self.p.rows + RATES", statement, helpers)) == []
}

test "a name may be given in a string" {
  answer = each(
    "getattr(self.p, 'end')",
    "vars(self.p).get('end')",
    "max(self.p, key=attrgetter('last.end'))",
    "self._get('end')",
  )
  statement = each(
    "setattr(x, 'end', 1); setattr(x, 'note', 1)",
    "del x.__dict__['end']",
    "object.__setattr__(x, END, 1)",
    "vars(x).update(end=1, note=1)",
    "[delattr(x, name) for name in ('end', 'note')]",
    "x.set('end'); x.set('note')",
  )
  rest = "    def _get(self, name): return getattr(self.p, name)\nEND = 'end'\n"
    + "class Period:\n    def set(self, name): setattr(self, name, 1)"
  expect guessed(plan(answer, statement, rest)) == ["5 end -> total"]
}

test "a computed name may be any name" {
  statement = each("setattr(self.q, x, 1)", "self.q.__dict__.update(x)", "delattr(x, x.name)")
  expect guessed(plan("self.p.end", statement)) == ["5 any field -> total"]
  expect guessed(plan("self.end", statement)) == ["5 any field -> total"]
  expect guessed(plan("1", statement)) == []

  answer = each("getattr(self.p, self.name)", "vars(self.p).values()", "asdict(self.p)")
  expect guessed(plan(answer, "x.note = 1")) == ["5 note -> total"]

  own = "getattr(self, self.name)"
  expect guessed(plan(own, "x.note = 1")) == ["5 note -> total"]
  expect guessed(plan(own, "x.load()", "class Other:\n    def load(self): self.note = 1")) == []
}

test "a private method is followed if its caller's caller names it" {
  rest =
    "    def _do(self, what, x): getattr(self, '_' + what)(x)\n    def _close(self, x): x.end = 1"
  expect guessed(plan("self.p.end", "self._do('close', x)", rest)) == ["7 end -> total"]
}

test "a special method that an operator may call saves a clearing, but isn't mentioned" {
  (answer, name) = each(
    ("len(self.p)", "len"),
    ("1 - self.p", "rsub"),
    ("max(self.periods)", "lt"),
    ("f'\{self.p}'", "str"),
    ("[n for n in self.p]", "iter"),
    ("self.p(1)", "call"),
  )
  (statement, other) = each(("x[0] = 1", "setitem"), ("with x: pass", "exit"), ("x += 1", "iadd"))
  rest = "class Period:\n    def __{name}__(self): return self.end\n"
    + "    def __{other}__(self): self.end = 1\n    def __neg__(self): self.end = self.note"
  clearing = "self.n = 1; del self.total"
  expect unnecessary(plan(answer, "{statement}\n{clearing}", rest)) == []
  expect unnecessary(plan(answer, "x.note = 1\n{clearing}", rest)).size == 1
  expect guessed(plan(answer, statement, rest)) == []
}

test "the object's own special methods are helpers like any other" {
  rest = "    def __len__(self): return self.p.end\n    def __setitem__(self, at, x): x.end = at"
  expect guessed(plan("len(self)", "self[1] = x", rest)) == ["7 end -> total"]
}

test "setting an attribute changes the object that has it, if that's handed to unknown code" {
  statement = each("x.home.city = 1", "x.home.lines[0].pop()", "x.home.move()")
  rest = "def far(home): return distance(home)\nclass Home:\n    def move(self): self.city = 1"
  answer = each(
    "distance(self.p.home)",
    "far(self.p.home)",
    "f'\{self.p.home}'",
    "self.p.home.dump()",
    "far(self.home)",
  )
  expect guessed(plan(answer, statement, rest)) == ["5 home -> total"]

  other =
    each("round(self.p.home.rent)", "far(self.p.home.rent)", "len(self.p.home)", "len(self.home)")
  expect guessed(plan(other, statement, rest)) == []
}
