// These tests are of the `stale-ok:` comments that accept a finding.
import ./command { pension_member, run }
import ./outline { Python, Source }
import ./samples { forgets, indent, member, method, printed, unnecessary }

// Lists each name that a mark gives, after its line.
fn marks(code: [u8]) -> Text {
  parsed = Python.outline([Source { path: "sample.py", code: copy code }], false)
  expect parsed.problems == []
  parsed.classes[0].marks.map(mark => "{mark.place.line} {mark.name}").join("; ")
}

fn names(comment: Str) -> Text {
  marks(method("self.left = x  # {comment}")).replace("7 ", "")
}

test "a mark may be anywhere in a comment, and spaces around its names don't matter" {
  comment = each(
    "stale-ok: years, benefit",
    "noqa: B909  # stale-ok:years ,benefit",
    "it's stale-ok:\tyears  ,  benefit  ",
    "stale-ok: years (frozen)  # stale-ok: benefit (paid out)",
    "stale-ok: years, stale-ok: benefit",
  )
  expect names(comment) == "years; benefit"
}

test "whatever follows the last name is ignored" {
  rest = each(
    " (not benefit)",
    " (frozen, benefit too)",
    " until May, benefit",
    " benefit",
    ". See benefit",
    "; benefit",
    ",",
    ", (benefit)",
    "—frozen",
    "[frozen]",
    " # benefit",
  )
  expect names("stale-ok: years{rest}") == "years"
}

test "a mark needs its exact word, and some names" {
  expect names(each("stale-ok:", "stale-ok: (years)", "stale-ok years", "STALE-OK: years")) == ""
}

test "a name is read whole, and one that's no figure's doesn't end the list" {
  name =
    each("years2", "years_old", "yearsé", "Base.years", "years['a, ]']", "years[...]", "years[1]")
  expect names("stale-ok: {name}, benefit") == "{name}; benefit"
}

test "a figure's name may have any form that the report gives it" {
  (store, name) = each(
    ("self._cache[1.5]", "_cache[1.5]"),
    ("self._cache[\"it's, so\"]", "_cache[\"it's, so\"]"),
    ("self.__dict__['_in full']", "_in full"),
    ("self._वेतन", "_वेतन"),
  )
  code = """
    class Member:
        def _pay(self):
            if {store} is None: {store} = self.salary * 2
        def f(self): self.salary = 1  # stale-ok: {name}, other
    """
  expect samples.built_on(code) == "{name}(salary)"
  expect marks(code) == "4 {name}; 4 other"
}

test "a mark in a string means nothing" {
  value = each(
    "'# stale-ok: years'",
    "f'\{x} # stale-ok: years'",
    "'\\' # stale-ok: years'",
    "'''# stale-ok: years\n'''",
    "'# stale-ok: years\\\n'",
  )
  expect marks(method("self.left = {value}")) == ""
  expect marks(method("y = '''\n'''; self.left = '#'  # stale-ok: years")) == "8 years"
}

test "lines are counted as Python counts them" {
  code = method("y = '\u{c}\u{85}\u{2028}'\n\u{c}\nself.left = x  # stale-ok: years")
  expect marks(code.replace("\n", each("\n", "\r\n", "\r"))) == "9 years"
}

test "marks are found in any file that Python can parse" {
  code = method("self.left = x  # stale-ok: years")
  expect marks("\u{feff}{code}") == "7 years"
  expect marks("{code}x\\\r\n") == "7 years"
  expect marks(concat(["# ", [u8(0xe9)], "\n", code])) == "8 years"
  expect marks("{code}if x:\n    a\n  \\\n\n    b\n") == "7 years"

  latin = member("def f(self): self.left = 1  # stale-ok: ann").trim_end()
  expect marks(concat(["# coding: latin-1\n", latin, [u8(0xe9)], "e"])) == "7 année"
}

test "an accepted figure may be used while it's stale, but those behind it may not" {
  use = each("self.benefit", "yield")
  expect forgets(method("self.salary = x  # stale-ok: benefit\n{use}\ndel self.benefit")) == ""
  expect forgets(method("self.left = x  # stale-ok: benefit\n{use}\ndel self.years")) == "f: years"
}

test "a mark covers all the changes on its line, and none in what the line calls" {
  expect forgets(method("self.salary = x; self.left = x  # stale-ok: years, benefit")) == ""
  code = member("""
    def f(self): self.salary = self._g()  # stale-ok: benefit
    def _g(self): self.salary = 0
    """)
  expect forgets(code) == "f: benefit"
}

test "an accepted change doesn't excuse an earlier one, or undo a clearing" {
  marked = "self.salary = x  # stale-ok: benefit"
  expect forgets(method("self.salary = 0\n{marked}")) == "f: benefit"
  expect forgets(method("del self.benefit\n{marked}\nself.salary = 0")) == ""
}

test "a mark says nothing of the same line in another file" {
  base = method("self.salary = x")
  heir = "from base import Member\nclass Officer(Member):\n\n\n\n    def g(self):\n"
    + "        self.salary = 1  # stale-ok: benefit"
  expect samples.forgets_in([("base.py", base), ("heir.py", heir)]) == "f: benefit; f: benefit"
}

test "an overridden figure goes by its own name" {
  (names, left) = each(
    ("benefit", "f: Member.benefit"),
    ("Member.benefit", "f: benefit"),
    ("benefit, Member.benefit", ""),
  )
  officer = """
    @cached_property
    def benefit(self): return super().benefit * 2
    def f(self): self.salary = 1  # stale-ok: {names}
    """
  expect forgets("{member("")}class Officer(Member):\n{indent(officer)}") == left
}

test "a constructor's row stays when it's accepted" {
  code = member("def __init__(self): self.salary = self.benefit  # stale-ok: benefit")
  report = printed("sample.py", code)
  expect report.contains("  __init__  salary   line 6  benefit     benefit (accepted)\n")
  expect report.ends_with("0 methods forget, 0 clearings are unnecessary.\n1 line is accepted.\n")
}

test "a mark does nothing where the figure is cleared" {
  code = method("self.salary = x  # stale-ok: benefit\ndel self.benefit\ndel self.years")
  expect printed("sample.py", code) == printed("sample.py", code.replace("stale-ok", ""))
}

test "a mark makes no clearing unnecessary" {
  marked = "self.salary = x  # stale-ok: benefit"
  expect unnecessary(method("{marked}\nif x: del self.benefit")) == []

  code = member("""
    def _drop(self): del self.benefit
    def rename(self): self.name = 1; self._drop()
    def pay(self, x):
        {marked}
        if x: self._drop()
    """)
  expect forgets(code) == "" and unnecessary(code) == ["rename: 6 benefit, unaffected, for pay"]
}

test "outside code keeps a line for a figure that it accepts" {
  code = member("def rename(self): self.name = 1; drop(self)")
    + "def drop(m): del m.benefit\n"
    + "def fix(m: Member, x):\n    m.salary = x  # stale-ok: benefit\n    if x: drop(m)"
  expect forgets(code, true) == ""
  expect unnecessary(code, true) == ["rename: 7 benefit, unaffected, for fix(m)"]
}

// The start of each whole report on `pension_member`.
const figure_table = """
  Member (member.py:4)

    Figure   Kept by           Built on       And through those
    years    @cached_property  periods
    benefit  @cached_property  salary, years  periods

  """

test "a mark accepts a figure, and the run passes" {
  code = """
    {pension_member}
        def record_late_pay(self, amount):
            self.salary = amount  # stale-ok: benefit (frozen at retirement)
    """
  ran = run(["member.py"], [("member.py", code)])
  expect ran.exit_code == 0
  expect ran.output == """
    {figure_table}
      Method           Changes  At       Must clear  Forgets
      record_late_pay  salary   line 18  benefit     benefit (accepted)

    2 remembered figures in 1 class: 0 methods forget, 0 clearings are unnecessary.
    1 line is accepted.

    """
}

test "a mark only accepts the figures that it names" {
  code = """
    {pension_member}
        def add(self, period):
            self.periods.append(period)  # stale-ok: years

        def drop(self):
            self.periods.pop()  # noqa: B909  # stale-ok:benefit ,years until the yearly run
    """
  ran = run(["member.py"], [("member.py", code)])
  expect ran.exit_code == 1
  expect ran.output == """
    {figure_table}
      Method  Changes  At       Must clear      Forgets
      add     periods  line 18  years, benefit  years (accepted), benefit
      drop    periods  line 21  years, benefit  years (accepted), benefit (accepted)

      Paths that forget
        add leaves benefit stale:
          line 18  changes periods
          line 18  add returns

    2 remembered figures in 1 class: 1 method forgets, 0 clearings are unnecessary.
    2 lines are accepted.

    """
}

test "a mark only accepts the changes on its own line" {
  code = """
    {pension_member}
        def correct(self, amount, bonus):
            self.salary = amount  # stale-ok: benefit
            if bonus:
                self.salary += bonus
    """
  ran = run(["member.py"], [("member.py", code)])
  expect ran.exit_code == 1
  expect ran.output == """
    {figure_table}
      Method   Changes  At       Must clear  Forgets
      correct  salary   line 18  benefit     benefit (accepted)
      correct  salary   line 20  benefit     benefit

      Paths that forget
        correct leaves benefit stale:
          line 20  changes salary
          line 20  correct returns

    2 remembered figures in 1 class: 1 method forgets, 0 clearings are unnecessary.
    1 line is accepted.

    """
}

test "a mark that's quoted, misplaced, misspelt or empty does nothing" {
  code = """
    {pension_member}
        def quoted(self, pay):
            self.salary = pay["# stale-ok: benefit"]

        def above(self, amount):  # stale-ok: benefit
            # stale-ok: benefit
            self.salary = amount

        def misspelt(self, amount):
            self.salary = amount  # stale-ok: benefits

        def bare(self, amount):
            self.salary = amount  # stale-ok:

        def other(self, amount):
            self.salary = amount  # stale-ok: years (not benefit)
    """
  ran = run(["member.py"], [("member.py", code)])
  expect ran.exit_code == 1
  expect ran.output == """
    {figure_table}
      Method    Changes  At       Must clear  Forgets
      quoted    salary   line 18  benefit     benefit
      above     salary   line 22  benefit     benefit
      misspelt  salary   line 25  benefit     benefit
      bare      salary   line 28  benefit     benefit
      other     salary   line 31  benefit     benefit

      Paths that forget
        quoted leaves benefit stale:
          line 18  changes salary
          line 18  quoted returns
        above leaves benefit stale:
          line 22  changes salary
          line 22  above returns
        misspelt leaves benefit stale:
          line 25  changes salary
          line 25  misspelt returns
        bare leaves benefit stale:
          line 28  changes salary
          line 28  bare returns
        other leaves benefit stale:
          line 31  changes salary
          line 31  other returns

    2 remembered figures in 1 class: 5 methods forget, 0 clearings are unnecessary.

    """
}

test "a helper's mark holds in every class, and its line counts once" {
  code = """
    {pension_member}
        def _store(self, amount):
            self.salary = amount  # stale-ok: benefit

        def correct(self, amount):
            self._store(amount)


    class Officer(Member):
        @cached_property
        def tax(self):
            return self.salary // 5
    """
  ran = run(["member.py"], [("member.py", code)])
  expect ran.exit_code == 1
  expect ran.output == """
    {figure_table}
      Method   Changes  At       Must clear  Forgets
      correct  salary   line 18  benefit     benefit (accepted)

    Officer (member.py:24)

      Figure   Kept by           Built on       And through those
      years    @cached_property  periods
      benefit  @cached_property  salary, years  periods
      tax      @cached_property  salary

      Method   Changes  At       Must clear    Forgets
      correct  salary   line 18  benefit, tax  benefit (accepted), tax

      Paths that forget
        correct leaves tax stale:
          line 21  calls _store
          line 18    changes salary
          line 18    _store returns
          line 21  correct returns

    5 remembered figures in 2 classes: 1 method forgets, 0 clearings are unnecessary.
    1 line is accepted.

    """
}

test "a mark goes on the line that the table gives" {
  code = """
    {pension_member}
        def promote(self, amount, bonus):
            self.salary = (  # stale-ok: benefit
                amount + bonus
            )
            return self.benefit

        def demote(self, amount, cut):
            self.salary = (
                amount - cut
            )  # stale-ok: benefit
            return self.benefit
    """
  ran = run(["member.py"], [("member.py", code)])
  expect ran.exit_code == 1
  expect ran.output == """
    {figure_table}
      Method   Changes  At       Must clear  Forgets
      promote  salary   line 18  benefit     benefit (accepted)
      demote   salary   line 24  benefit     benefit

      Paths that forget
        demote uses the stale benefit:
          line 24  changes salary
          line 27  uses benefit

    2 remembered figures in 1 class: 1 method forgets, 0 clearings are unnecessary.
    1 line is accepted.

    """
}

test "marks hold with --outside, and don't alter what isn't followed" {
  code = """
    from member import Member


    def index_pay(members: list[Member], rate):
        for m in members:
            m.salary *= rate  # stale-ok: benefit


    def swap(a: Member, b: Member):
        a.salary, b.salary = b.salary, a.salary  # stale-ok: benefit


    def patch(row, amount):
        row.salary = amount  # stale-ok: benefit
    """
  ran = run(["--outside", "member.py", "fix.py"], [("member.py", pension_member), ("fix.py", code)])
  expect ran.exit_code == 0
  expect ran.output == """
    {figure_table}
      Method        Changes  At         Must clear  Forgets
      index_pay(m)  salary   fix.py:6   benefit     benefit (accepted)
      swap(a)       salary   fix.py:10  benefit     benefit (accepted)
      swap(b)       salary   fix.py:10  benefit     benefit (accepted)

      Not followed
        fix.py:14  `salary` changes here, on an object that isn't checked

    2 remembered figures in 1 class: 0 methods forget, 0 clearings are unnecessary.
    2 lines are accepted.
    1 thing wasn't followed.

    """
}
