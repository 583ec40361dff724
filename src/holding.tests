// What happens as a known name is assigned, with --outside.
import ./command { run, with_reset }
import ./samples { after_member, changes, forgets, indent, member, paths }

// The body starts on line 13, and m is annotated.
fn function(body: Str) -> Text {
  after_member("def f(x, other):\n    m: Member\n{indent(body)}")
}

fn faults(body: Str) -> Text { forgets(function(body), outside: true) }

test "an annotated variable holds whatever it's given" {
  taking = each(
    "m = x\nif x:",
    "_, m = x\nif x:",
    "for m in x:",
    "for _, m in x:",
    "with x as m:",
    "if m := x():",
    "match x:\n    case [m]:",
    "m = None\nif x: m = x\nif m:",
  )
  expect faults("{taking} m.salary = 1") == "f(m): benefit"
  expect faults("{taking} m.salary = 1; m.reset()") == ""
  expect faults("(m := x).salary = 1") == "f(m): benefit"
}

test "a name lets go of its object when it's assigned again" {
  code = function("m = x\nm.salary = 1\nm = {each("other", "None")}\nm.benefit\nm.reset()")
  expect paths(code, outside: true) == ["benefit: 14 changes salary / 15 lets go of `m`"]
  expect faults("m = x\ntry:\n    m.salary = 1\n    m = other\nfinally: m.reset()")
    == "f(m): benefit"
}

test "clearing one object does nothing for the next" {
  expect faults("m = x\nm.reset()\nm = other\nm.salary = 1") == "f(m): benefit"
  clearing = each(
    "last = m\nm = other\nm.salary = 1\nlast.reset()",
    "m, last = other, m\nm.salary = 1\nlast.reset()",
    "reset = m.reset\nm = other\nm.salary = 1\nreset()",
    "known = vars(m)\nm = other\nm.salary = 1\ndel known['benefit']",
    "reset = lambda a=m: a.reset()\nm = other\nm.salary = 1\nreset()",
    "m = other\nm.salary = 1\nx.reset()",
  )
  expect faults("m = x\n{clearing}") == "f(m): benefit"
}

test "a context manager doesn't clear the next object" {
  editing = "@contextmanager\ndef editing(self):\n    yield\n    del self.benefit"
  code = "def f(m: Member, x):\n    with m.editing():\n        m = x\n        m.salary = 1"
  expect forgets(member(editing) + code, outside: true) == "f(m): benefit"
}

test "a loop's variable lets go at the top of the loop, but not at a break" {
  expect faults("for m in x:\n    m.salary = 1\n    if x: continue\n    m.reset()")
    == "f(m): benefit"
  expect faults("for m in x: m.salary = 1\nm.reset()") == "f(m): benefit"
  expect faults("for m in x:\n    m.salary = 1\n    break\nelse: return\nm.reset()") == ""
  expect faults("for m in x: pass\nm.salary = 1") == "f(m): benefit"
}

test "a comprehension's variable isn't the function's" {
  expect faults("m = x\nm.salary = 1\n[m.benefit for m in other]\nm.reset()") == ""
  expect faults("m = x\nm.salary = 1\n(lambda m: m.reset())(other)") == "f(m): benefit"
}

test "a name that's assigned from another holds the same object" {
  body = each(
    "b: Member = a; b.salary = 1; a.reset()",
    "b: Member = a; a.salary = 1; b.reset()",
    "a.reset(); b: Member = a; b.salary = 1",
    "b: Member; a = b = x; a.salary = 1; b.reset()",
    "for a in x: b: Member = a; b.salary = 1; a.reset()",
  )
  code = after_member("def f(a: Member, x):\n    {body}")
  expect forgets(code, outside: true) == ""
  expect changes(code, outside: true).last_items(2)
    == ["f(a): salary -> benefit", "f(b): salary -> benefit"]
  expect forgets(
    after_member("def f(a: Member, x): b: Member = a; a = x; b.salary = 1"),
    outside: true,
  ) == "f(b): benefit"
}

test "a nested function has known names too, and is left to its caller if it's followed" {
  inner = "def drop(a): a.reset()\ndef g(a: Member): a.salary = 1\n"
  expect faults("{inner}return g") == "g(a): benefit"
  expect faults("{inner}m = x\ng(m)\nm.reset()") == ""
  expect faults("{inner.replace("= 1", "= 1; drop(a)")}return g") == ""
}

test "a private function is judged if it gives its parameter another object" {
  code = "def _set(a: Member): a = a.spouse; a.salary = 1\ndef f(m: Member): _set(m); m.reset()"
  expect forgets(after_member(code), outside: true) == "_set(a): benefit"
}

test "a second name for a private function's parameter is left to the caller too" {
  code = "def _set(a: Member): b: Member = a; b.salary = 1\ndef f(m: Member): _set(m); m.reset()"
  expect forgets(after_member(code), outside: true) == ""
}

test "a new object remembers just what its constructor worked out" {
  eager = "def __init__(self, is_eager=False):\n    if is_eager: self.years"
  code = member(eager) + "def f(x):\n    m = Member(@)\n    m.left = 1"
  expect forgets(code.replace("@)", each(")", "False)")), outside: true) == ""
  expect forgets(code.replace("@)", each("x)", "*x)", "**x)", "is_eager=True)")), outside: true)
    == "f(m): years"
  expect forgets(
    member("def __post_init__(self): self.years") + "def f(): m = Member(); m.left = 1",
    outside: true,
  ) == "f(m): years"
}

test "a name may hold a new object on one path, and an old one on another" {
  code = """
    class Officer(Member): pass
    def find() -> Member: pass
    def f():
        m = find()
        if m is None:
            m = Member()
            m.periods.append(1)
        m.salary = 1
    """
  expect forgets(after_member(code), outside: true) == "f(m): benefit; f(m): benefit"
}

test "a figure may be used through a name that only sometimes holds the same object" {
  (sharing, changed, used) = each(
    ("if x: a = b", "a", "b"),
    ("if x: a = b", "b", "a"),
    ("a = b if x else find()", "a", "b"),
    ("a, x = b, 0", "a", "b"),
    ("older = max([a, b])", "a", "older"),
  )
  code = "def f(a: Member, b: Member, x):\n    {sharing}\n    {changed}.salary = 1\n"
  using = "    {used}.{each("benefit", "show()")}\n"
  clearing = "    del {changed}.benefit"
  class = member("def show(self): print(self.benefit)")
  expect forgets(class + code + using + clearing, outside: true).contains("f({changed}): benefit")
  expect forgets(class + code + clearing + "\n" + using, outside: true) == ""
}

test "a closure that's kept before the name holds anything is still checked" {
  expect faults("m = None\ntimer(lambda: m.periods.pop())\nm = x")
    == "lambda in f(m): years, benefit"
}

test "clearing one name does nothing for another" {
  code = """


    def transfer(source: Member, target: Member, period):
        target.periods.append(period)
        source.periods.remove(period)
        source.reset()
    """
  ran = run(["--outside", "member.py"], [("member.py", with_reset + code)])
  expect ran.exit_code == 1
  expect ran.output == """
    Member (member.py:4)

      Figure   Kept by           Built on       And through those
      years    @cached_property  periods
      benefit  @cached_property  salary, years  periods

      Method            Changes  At       Must clear      Forgets
      transfer(source)  periods  line 24  years, benefit  -
      transfer(target)  periods  line 23  years, benefit  years, benefit

      Paths that forget
        transfer(target) leaves years, benefit stale:
          line 23  changes periods
          line 25  transfer(target) returns

    2 remembered figures in 1 class: 1 method forgets, 0 clearings are unnecessary.

    """
}

test "a new object is judged as if its constructor went on" {
  code = """


    def hire(salary, period):
        m = Member(salary)
        m.periods.append(period)
        return m


    def quote(salary, rise):
        m = Member(salary)
        before = m.benefit
        m.salary += rise
        return m.benefit - before
    """
  ran = run(["--outside", "member.py"], [("member.py", with_reset + code)])
  expect ran.exit_code == 1
  expect ran.output == """
    Member (member.py:4)

      Figure   Kept by           Built on       And through those
      years    @cached_property  periods
      benefit  @cached_property  salary, years  periods

      Method    Changes  At       Must clear  Forgets
      quote(m)  salary   line 31  benefit     benefit

      Paths that forget
        quote(m) uses the stale benefit:
          line 30  recalculates benefit
          line 31  changes salary
          line 32  uses benefit

    2 remembered figures in 1 class: 1 method forgets, 0 clearings are unnecessary.

    """
}

test "clearing in a second loop doesn't count, and a private method is left to its caller" {
  code = """


    class Importer:
        def __init__(self, members: list[Member]):
            self.members = members

        def run(self, rise):
            for m in self.members:
                m.salary += rise
            for m in self.members:
                m.reset()

        def credit(self, by_id: dict[int, Member], rows):
            for key, period in rows:
                m = by_id[key]
                self._store(m, period)
                m.reset()

        def _store(self, member: Member, period):
            member.periods.append(period)
    """
  ran = run(["member.py", "--outside"], [("member.py", with_reset + code)])
  expect ran.exit_code == 1
  expect ran.output == """
    Member (member.py:4)

      Figure   Kept by           Built on       And through those
      years    @cached_property  periods
      benefit  @cached_property  salary, years  periods

      Method              Changes  At       Must clear      Forgets
      Importer.run(m)     salary   line 28  benefit         benefit
      Importer.credit(m)  periods  line 39  years, benefit  -

      Paths that forget
        Importer.run(m) leaves benefit stale:
          line 27  takes an item from `self.members`
          line 28  changes salary
          line 27  lets go of `m`

    2 remembered figures in 1 class: 1 method forgets, 0 clearings are unnecessary.

    """
}
