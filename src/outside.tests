// How a function with a known name is checked, with --outside.
import ./command { run, with_reset }
import ./samples { after_member, changes, forgets, gaps, indent, member, unnecessary }

fn faults(code: Str) -> Text { forgets(after_member(code), outside: true) }

// The body starts on line 12.
fn function(body: Str) -> Text { "def f(m: Member, x):\n{indent(body)}" }

test "a function is checked by the rules for a method" {
  expect faults(function("m.salary = x\nm.reset()")) == ""
  expect faults(function("m.reset()\nm.salary = x")) == ""
  expect faults(function("m.reset()\nm.benefit\nm.salary = x")) == "f(m): benefit"
  expect faults(function("m.salary = x\nm.benefit\nm.reset()")) == "f(m): benefit"
  expect faults(function("for p in m.periods: p.end = x\ndel m.years")) == "f(m): benefit"
  expect faults(function("same = m\nsame.salary = x")) == "f(m): benefit"
  expect faults(function("m.salary = x\nyield\nm.reset()")) == "f(m): benefit"
}

test "it's checked under each subclass, and under no base class" {
  code = """
    class Officer(Member):
        @cached_property
        def bonus(self): return self.salary
    def f(m: Member): m.salary = 1; m.reset()
    def g(m: Officer): m.hired = 1
    """
  expect faults(code) == "f(m): bonus; g(m): years, benefit"
}

test "the checks follow the class's own methods, in the order of the source" {
  code = """
    def z(b: Member, a: Member): a.salary = b.salary = 1
    class Importer:
        def __init__(self, m: Member): m.salary = 1
    def y(m: Member): m.salary = 1
    """
  methods = "def absorb(self, other: 'Member'): other.salary = 1\ndef own(self): self.salary = 1"
  expect changes(member(methods) + code, outside: true).map(row => "{row.cut(':').0}")
    == ["own", "Member.absorb(other)", "z(b)", "z(a)", "Importer.__init__(m)", "y(m)"]
}

test "a function's clearings are never called unnecessary" {
  code = function("m.salary = x\ndel m.years, m.benefit\nm.reset()")
  expect unnecessary(after_member(code), outside: true) == []
}

test "what a function does that can't be followed isn't listed" {
  code = function("audit(m)\nm.periods.tidy()\ndelattr(m, x)\nx.rate = 1")
  expect gaps(after_member(code), outside: true) == []
}

// Lists the outside checks that forget, for a function with this body and a class with these
// methods.
fn calling(methods: Str, body: Str) -> Text {
  found = forgets(member(methods) + function(body), outside: true)
  found.split(';').filter(each => each.contains("(m)")).map(each => each.trim()).join("; ")
}

test "a change inside a public method or setter gives the caller no row" {
  methods = """
    def _set(self, x): self.salary = x
    def set(self, x): self._set(x)
    def put(self, name, x): setattr(self, name, x)
    def each(self, xs): list(map(lambda x: self.periods.append(x), xs))
    def __setitem__(self, key, x): self.salary = x
    @property
    def pay(self): return self.salary
    @pay.setter
    def pay(self, x): self.salary = x
    """
  body = each(
    "m.set(m.salary * 2)",
    "Member.set(m, x)",
    "m.put('salary', x)",
    "m.each(x)",
    "m[0] = x",
    "m.pay += x",
  )
  expect not changes(member(methods) + function(body), outside: true)
    .any(row => row.contains("(m)"))
}

test "a public method's uses count for the caller" {
  show = "def show(self): print(self.benefit)"
  expect calling(show, "m.salary = x\nm.show()\ndel m.benefit") == "f(m): benefit"
  expect calling(show, "del m.benefit\nm.show()\nm.salary = x") == "f(m): benefit"
  expect calling(show, "m.show()\nm.salary = x\ndel m.benefit") == ""
}

test "a change that the class doesn't judge is the caller's" {
  expect calling("def _set(self): self.salary = 1", "m._set()") == "f(m): benefit"
  expect calling("@staticmethod\ndef set(a): a.salary = 1", "Member.set(m)") == "f(m): benefit"
  expect calling("def push(self, rows): rows.append(1)", "m.push(m.salary)") == "f(m): benefit"
  applying = "def apply(self, f): f()\ndef _set(self): self.salary = 1"
  expect calling(applying, "m.apply(lambda: m._set())") == "f(m): benefit"
}

test "an overridden method isn't judged in the subclass, so its change is the caller's" {
  code = """
    class Officer(Member):
        def set(self): pass
    def f(m: Officer): Member.set(m)
    """
  expect forgets(member("def set(self): self.salary = 1") + code, outside: true)
    == "set: benefit; f(m): benefit"
}

test "the body of a member's context manager is the caller's" {
  editing =
    "@contextmanager\ndef editing(self):\n    self.hired = 1\n    yield\n    del self.benefit"
  expect calling(editing, "with m.editing(): m.salary = x") == ""
  expect calling(editing, "with m.editing(): m.left = x") == "f(m): years"
}

test "a closure that's kept or handed back is checked on its own" {
  later = "def later(): m.salary = x\n"
  expect faults(function("{later}timer(later)\nm.reset()")) == "later in f(m): benefit"
  expect faults(function("{later}return later")) == "later in f(m): benefit"
  expect faults(function("{later}later()\nm.reset()")) == ""
}

// Line 9 is listed for rename. Returns what it's to be kept for, given this code.
fn kept_for(code: Str) -> List<Text> {
  methods = "def rename(self): self.name = 1; drop(self)\ndef reset(self): del self.benefit"
  dropping = "\ndef drop(a): del a.benefit\n"
  listed = unnecessary(member(methods) + dropping + code, outside: true)
  listed.map(line => "{line.trim_prefix("rename: 9 benefit, unaffected").trim_prefix(", for ")}")
}

test "a listed line is to be kept for a function that needs it" {
  body = each(
    "m.salary = x\ndrop(m)",
    "drop(m)\nm.salary = x",
    "m.salary = x\nif x: m.reset()\nelse: drop(m)",
    "m = Member()\nm.benefit\nm.salary = x\ndrop(m)",
    "third_party.update_all(m)\ndrop(m)",
  )
  expect kept_for(function(body)) == ["f(m)"]
}

test "it isn't kept for a function that only runs it" {
  body = each(
    "m.rename()",
    "drop(m)",
    "m.salary = x\ndrop(m)\nm.reset()",
    "m.salary = x\ndel m.benefit\ndrop(m)",
  )
  expect kept_for(function(body)) == [""]
  expect kept_for("def f(): m = Member(); m.salary = 1; drop(m)") == [""]
}

test "it's kept for a function that only needs it under a subclass" {
  code = """
    class Officer(Member):
        def rename(self): pass
        @cached_property
        def benefit(self): return self.rank
    def f(m: Member): m.rank = 1; drop(m)
    """
  expect kept_for(code) == ["f(m)"]
}

test "a loop may wrap a closure again and again" {
  wrapping = "def wrap(g): return lambda: g()\n"
  body = "g = lambda: m.periods.append(1)\nfor _ in x: g = wrap(g)\ng()"
  expect faults(wrapping + function(body)).contains("f(m): years, benefit")
}

test "without the option, a function that forgets isn't mentioned" {
  code = with_reset + "def correct(member: Member): member.salary = 1"
  plain = run(["member.py"], [("member.py", code)])
  expect plain.exit_code == 0 and not plain.output.contains("correct")
  expect run(["member.py", "--outside"], [("member.py", code)]).exit_code == 1
}

test "a public method's change is judged there, and its clearings count for the caller" {
  code = """

        def set_salary(self, amount):
            self.salary = amount

        def add(self, period):
            self.periods.append(period)
            self.reset()


    def promote(member: Member, amount):
        member.set_salary(amount)


    def rehire(member: Member, amount, period):
        member.salary = amount
        member.add(period)
    """
  ran = run(["--outside", "member.py"], [("member.py", with_reset + code)])
  expect ran.exit_code == 1
  expect ran.output == """
    Member (member.py:4)

      Figure   Kept by           Built on       And through those
      years    @cached_property  periods
      benefit  @cached_property  salary, years  periods

      Method          Changes  At       Must clear      Forgets
      set_salary      salary   line 22  benefit         benefit
      add             periods  line 25  years, benefit  -
      rehire(member)  salary   line 34  benefit         -

      Paths that forget
        set_salary leaves benefit stale:
          line 22  changes salary
          line 22  set_salary returns

    2 remembered figures in 1 class: 1 method forgets, 0 clearings are unnecessary.

    """
}

test "a function that's nested too deeply fails the run, and the others are still checked" {
  deep = "def deep(m, x): return {"m.salary if x else ".repeat(400)}1\n"
  callers = "def f(m: Member): deep(m, 1)\ndef g(m: Member): m.salary = 1\n"
  ran = run(["member.py", "--outside"], [("member.py", with_reset + deep + callers)])
  expect ran.exit_code == 2 and ran.output.contains("g(m) leaves benefit stale")
  expect ran.errors == ["figures: member.py:21: the code is nested too deeply"]
}

test "a line that a function needs is to be kept for it" {
  code = """

        def rename(self, name):
            self.name = name
            drop_benefit(self)


    def drop_benefit(member):
        member.__dict__.pop("benefit", None)


    def correct(member: Member, amount):
        member.salary = amount
        drop_benefit(member)
    """
  ran = run(["--outside", "member.py"], [("member.py", with_reset + code)])
  expect ran.exit_code == 0
  expect ran.output == """
    Member (member.py:4)

      Figure   Kept by           Built on       And through those
      years    @cached_property  periods
      benefit  @cached_property  salary, years  periods

      Method           Changes  At       Must clear  Forgets
      correct(member)  salary   line 31  benefit     -

      Unnecessary clearings
        line 27  rename clears benefit through drop_benefit, but changes nothing that it's built on (keep the line for correct(member))

    2 remembered figures in 1 class: 0 methods forget, 1 clearing is unnecessary.

    """
}

test "a function may set a flag, reset it or have a mark" {
  class_code = """
    class Member:
        def __init__(self):
            self.salary, self._dirty = 60, True

        def benefit(self):
            if self._dirty:
                self._benefit = self.salary / 60
                self._dirty = False
            return self._benefit
    """
  importer_code = """
    from member import Member


    def correct(m: Member, salary):
        m.salary = salary
        m._dirty = True


    def mark_saved(m: Member):
        m._dirty = False


    def freeze(m: Member, salary):
        m.salary = salary  # stale-ok: benefit
    """
  ran = run(
    ["--outside", "member.py", "importer.py"],
    [("member.py", class_code), ("importer.py", importer_code)],
  )
  expect ran.exit_code == 1
  expect ran.output == """
    Member (member.py:1)

      Figure   Kept by                        Built on                And through those
      benefit  self._benefit and self._dirty  benefit's flag, salary

      Method         Changes         At              Must clear  Forgets
      correct(m)     salary          importer.py:5   benefit     -
      mark_saved(m)  benefit's flag  importer.py:10  benefit     benefit
      freeze(m)      salary          importer.py:14  benefit     benefit (accepted)

      Paths that forget
        mark_saved(m) leaves benefit stale:
          importer.py:10  stores a value for benefit
          importer.py:10  changes benefit's flag
          importer.py:10  an old answer for benefit now counts as up to date
          importer.py:10  mark_saved(m) returns

    1 remembered figure in 1 class: 1 method forgets, 0 clearings are unnecessary.
    1 line is accepted.

    """
}

test "a function's change isn't cleared by taking another key out of the cache" {
  class_code = """
    class Member:
        def __init__(self):
            self.periods, self.salary, self._cache = [10], 60, \{}

        def years(self):
            if "years" not in self._cache:
                self._cache["years"] = sum(self.periods)
            return self._cache["years"]

        def pay(self):
            if "pay" not in self._cache:
                self._cache["pay"] = self.salary * 12
            return self._cache["pay"]

        def add(self, years):
            self.periods.append(years)
            self._cache.clear()
    """
  importer_code = """
    from member import Member


    def correct(m: Member, salary):
        m.salary = salary
        m._cache.pop("years", None)
    """
  ran = run(
    ["--outside", "member.py", "importer.py"],
    [("member.py", class_code), ("importer.py", importer_code)],
  )
  expect ran.exit_code == 1
  expect ran.output == """
    Member (member.py:1)

      Figure  Kept by               Built on  And through those
      years   self._cache['years']  periods
      pay     self._cache['pay']    salary

      Method      Changes  At             Must clear  Forgets
      add         periods  line 16        years       -
      correct(m)  salary   importer.py:5  pay         pay

      Paths that forget
        correct(m) leaves pay stale:
          importer.py:5  changes salary
          importer.py:6  correct(m) returns

      Unnecessary clearings
        line 17  add clears pay, but changes nothing that it's built on (keep the line for add)

    2 remembered figures in 1 class: 1 method forgets, 1 clearing is unnecessary.

    """
}
