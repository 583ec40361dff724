// These tests run the real main, and the real Python, on a simulated disk.
import system { FakeDisk, FakeEnv, FakeLog, FakeStdout }

const member = """
  from functools import cached_property as remembered, lru_cache
  class Member:
      @remembered
      def years(self): return len(self.periods)
      @lru_cache(maxsize=None)
      def benefit(self, age): return self.years * self.salary
  class Plain:
      def years(self): return 1
  """

const example: [u8] = embed "../examples/member.py"
const example_report: [u8] = embed "../examples/member.txt"

fn project() -> FakeDisk {
  var disk = FakeDisk.new()
  disk.files["plan/member.py"] = copy member.bytes
  disk.files["plan/README"] = copy "not Python".bytes
  disk.files["plan/.venv/broken.py"] = copy "(".bytes
  disk.files["forgets.py"] =
    concat([member.replace("class Plain:", "    def set(self): self.salary = 1\nclass Plain:")])
  disk.files["officer.py"] = concat([member, "\nclass Officer(Member): pass"])
  disk.files["examples/member.py"] = copy example
  disk.files["docs/README"] = []
  disk.files["broken.py"] = copy "x = 1\ndef f(:\n".bytes
  disk.files["binary.py"] = [0xff, 0xfe, 0]
  disk.files["exits.py"] = copy "import os\nos._exit(7)\n".bytes
  disk
}

with Env = FakeEnv.new(),
  Fs, Disk, FileInfo = project(),
  Log = FakeLog.new(),
  Stdout, Console = FakeStdout.new()

fn run(take arguments: List<Text>) -> u8 {
  Env.arguments = arguments
  main()
}

test "the example's whole report" {
  expect run(["examples/member.py"]) == 1 and Stdout.out == example_report
}

test "a folder's Python files are each read once" {
  expect run(["plan/", "./plan/member.py"]) == 0
  expect Stdout.out == """
    Member (plan/member.py:2)

      Figure   Kept by           Built on       And through those
      years    @cached_property  periods
      benefit  @lru_cache        salary, years  periods

      No method changes an ingredient.

    2 remembered figures in 1 class: 0 methods forget, 0 clearings are unnecessary.

    """
}

test "a file that can't be read fails the run, and the others are still checked" {
  expect run([each("broken.py", "binary.py", "missing.py"), "plan"]) == 2
  expect Log.lines.size == 1 and Stdout.out.contains("Member")
}

test "a method that forgets fails the run" {
  expect run(["forgets.py"]) == 1 and run(["forgets.py", "missing.py"]) == 2
}

test "a subclass that adds nothing isn't spelled out again" {
  expect run(["officer.py"]) == 0
  expect Stdout.out.contains("Officer (officer.py:9)\n\n  The same as Member.\n")
}

test "a syntax error is given with its line" {
  expect run(["broken.py"]) == 2 and Log.lines == ["figures: broken.py:2: invalid syntax"]
}

test "a run with nothing to check doesn't pass" { expect run(["docs"]) == 2 and run([]) == 2 }

test "the code isn't run" { expect run(["exits.py"]) == 0 }

// These are whole reports with --outside, on this class and some code after it.
const corrected = """
  from functools import cached_property


  class Member:
      def __init__(self, salary):
          self.salary = salary
          self.periods = []

      @cached_property
      def years(self):
          return sum(self.periods)

      @cached_property
      def benefit(self):
          return self.years * self.salary

      def reset(self):
          self.__dict__.pop("years", None)
          self.__dict__.pop("benefit", None)

  """

fn write(path: Str, code: Str) { Fs.files[path] = copy code.bytes }

test "functions in another file are checked, through quotes and imports" {
  write("member.py", corrected)
  code = """
    from typing import Optional
    from member import Member as Person


    def correct(member: Person, amount, is_final):
        member.salary = amount
        if is_final:
            return
        member.reset()


    def credit(member: Optional["Person"], period):
        member.periods.append(period)
        member.reset()
    """
  write("fix.py", code)
  expect run(["--outside", "member.py", "fix.py"]) == 1
  expect Stdout.out == """
    Member (member.py:4)

      Figure   Kept by           Built on       And through those
      years    @cached_property  periods
      benefit  @cached_property  salary, years  periods

      Method           Changes  At         Must clear      Forgets
      correct(member)  salary   fix.py:6   benefit         benefit
      credit(member)   periods  fix.py:13  years, benefit  -

      Paths that forget
        correct(member) leaves benefit stale:
          fix.py:6  changes salary
          fix.py:7  `is_final` is true
          fix.py:8  correct(member) returns

    2 remembered figures in 1 class: 1 method forgets, 0 clearings are unnecessary.

    """
}

test "clearing one name does nothing for another" {
  code = """


    def transfer(source: Member, target: Member, period):
        target.periods.append(period)
        source.periods.remove(period)
        source.reset()
    """
  write("member.py", corrected + code)
  expect run(["--outside", "member.py"]) == 1
  expect Stdout.out == """
    Member (member.py:4)

      Figure   Kept by           Built on       And through those
      years    @cached_property  periods
      benefit  @cached_property  salary, years  periods

      Method            Changes  At       Must clear      Forgets
      transfer(source)  periods  line 24  years, benefit  -
      transfer(target)  periods  line 23  years, benefit  years, benefit

      Paths that forget
        transfer(target) leaves years, benefit stale:
          line 23  changes periods
          line 25  transfer(target) returns

    2 remembered figures in 1 class: 1 method forgets, 0 clearings are unnecessary.

    """
}

test "without the option, a function that forgets isn't mentioned" {
  write("member.py", corrected + "def correct(member: Member): member.salary = 1")
  expect run(["member.py"]) == 0 and not Stdout.out.contains("correct")
  expect run(["member.py", "--outside"]) == 1
}

test "a public method's change is judged there, and its clearings count for the caller" {
  code = """

        def set_salary(self, amount):
            self.salary = amount

        def add(self, period):
            self.periods.append(period)
            self.reset()


    def promote(member: Member, amount):
        member.set_salary(amount)


    def rehire(member: Member, amount, period):
        member.salary = amount
        member.add(period)
    """
  write("member.py", corrected + code)
  expect run(["--outside", "member.py"]) == 1
  expect Stdout.out == """
    Member (member.py:4)

      Figure   Kept by           Built on       And through those
      years    @cached_property  periods
      benefit  @cached_property  salary, years  periods

      Method          Changes  At       Must clear      Forgets
      set_salary      salary   line 22  benefit         benefit
      add             periods  line 25  years, benefit  -
      rehire(member)  salary   line 34  benefit         -

      Paths that forget
        set_salary leaves benefit stale:
          line 22  changes salary
          line 22  set_salary returns

    2 remembered figures in 1 class: 1 method forgets, 0 clearings are unnecessary.

    """
}

test "a function that's nested too deeply fails the run, and the others are still checked" {
  deep = "def deep(m, x): return {"m.salary if x else ".repeat(400)}1\n"
  callers = "def f(m: Member): deep(m, 1)\ndef g(m: Member): m.salary = 1\n"
  write("member.py", corrected + deep + callers)
  expect run(["member.py", "--outside"]) == 2 and Stdout.out.contains("g(m) leaves benefit stale")
  expect Log.lines == ["figures: member.py:21: the code is nested too deeply"]
}

test "a new object is judged as if its constructor went on" {
  code = """


    def hire(salary, period):
        m = Member(salary)
        m.periods.append(period)
        return m


    def quote(salary, rise):
        m = Member(salary)
        before = m.benefit
        m.salary += rise
        return m.benefit - before
    """
  write("member.py", corrected + code)
  expect run(["--outside", "member.py"]) == 1
  expect Stdout.out == """
    Member (member.py:4)

      Figure   Kept by           Built on       And through those
      years    @cached_property  periods
      benefit  @cached_property  salary, years  periods

      Method    Changes  At       Must clear  Forgets
      quote(m)  salary   line 31  benefit     benefit

      Paths that forget
        quote(m) uses the stale benefit:
          line 30  recalculates benefit
          line 31  changes salary
          line 32  uses benefit

    2 remembered figures in 1 class: 1 method forgets, 0 clearings are unnecessary.

    """
}

test "a function's result is checked under each subclass" {
  code = """


    class Officer(Member):
        @cached_property
        def bonus(self):
            return self.salary / 10


    def find(key) -> Member | None:
        return STAFF.get(key)


    def correct(key, amount):
        member = find(key)
        member.salary = amount
        member.reset()
    """
  write("member.py", corrected + code)
  expect run(["--outside", "member.py"]) == 1
  expect Stdout.out == """
    Member (member.py:4)

      Figure   Kept by           Built on       And through those
      years    @cached_property  periods
      benefit  @cached_property  salary, years  periods

      Method           Changes  At       Must clear  Forgets
      correct(member)  salary   line 34  benefit     -

    Officer (member.py:22)

      Figure   Kept by           Built on       And through those
      years    @cached_property  periods
      benefit  @cached_property  salary, years  periods
      bonus    @cached_property  salary

      Method           Changes  At       Must clear      Forgets
      correct(member)  salary   line 34  benefit, bonus  bonus

      Paths that forget
        correct(member) leaves bonus stale:
          line 34  changes salary
          line 35  correct(member) returns

    5 remembered figures in 2 classes: 1 method forgets, 0 clearings are unnecessary.

    """
}

test "clearing in a second loop doesn't count, and a private method is left to its caller" {
  code = """


    class Importer:
        def __init__(self, members: list[Member]):
            self.members = members

        def run(self, rise):
            for m in self.members:
                m.salary += rise
            for m in self.members:
                m.reset()

        def credit(self, by_id: dict[int, Member], rows):
            for key, period in rows:
                m = by_id[key]
                self._store(m, period)
                m.reset()

        def _store(self, member: Member, period):
            member.periods.append(period)
    """
  write("member.py", corrected + code)
  expect run(["member.py", "--outside"]) == 1
  expect Stdout.out == """
    Member (member.py:4)

      Figure   Kept by           Built on       And through those
      years    @cached_property  periods
      benefit  @cached_property  salary, years  periods

      Method              Changes  At       Must clear      Forgets
      Importer.run(m)     salary   line 28  benefit         benefit
      Importer.credit(m)  periods  line 39  years, benefit  -

      Paths that forget
        Importer.run(m) leaves benefit stale:
          line 27  takes an item from `self.members`
          line 28  changes salary
          line 27  lets go of `m`

    2 remembered figures in 1 class: 1 method forgets, 0 clearings are unnecessary.

    """
}

test "a line that a function needs is to be kept for it" {
  code = """

        def rename(self, name):
            self.name = name
            drop_benefit(self)


    def drop_benefit(member):
        member.__dict__.pop("benefit", None)


    def correct(member: Member, amount):
        member.salary = amount
        drop_benefit(member)
    """
  write("member.py", corrected + code)
  expect run(["--outside", "member.py"]) == 0
  expect Stdout.out == """
    Member (member.py:4)

      Figure   Kept by           Built on       And through those
      years    @cached_property  periods
      benefit  @cached_property  salary, years  periods

      Method           Changes  At       Must clear  Forgets
      correct(member)  salary   line 31  benefit     -

      Unnecessary clearings
        line 27  rename clears benefit through drop_benefit, but changes nothing that it's built on (keep the line for correct(member))

    2 remembered figures in 1 class: 0 methods forget, 1 clearing is unnecessary.

    """
}

test "a change to an object that isn't checked is mentioned" {
  code = """


    class Advert:
        def __init__(self, salary):
            self.salary = salary


    def repost(advert: Advert, amount):
        advert.salary = amount


    def correct(member, amount):
        member.salary = amount
        member.name = "corrected"


    def credit(by_id: dict[int, Member], key, period):
        by_id[key].periods.append(period)


    first = Member(100)
    first.salary = 200
    """
  write("member.py", corrected + code)
  expect run(["--outside", "member.py"]) == 0
  expect Stdout.out == """
    Member (member.py:4)

      Figure   Kept by           Built on       And through those
      years    @cached_property  periods
      benefit  @cached_property  salary, years  periods

      No method changes an ingredient.

      Not followed
        line 32  `salary` changes here, on an object that isn't checked
        line 37  `periods` changes here, on an object that isn't checked
        line 41  `salary` changes here, on an object that isn't checked

    2 remembered figures in 1 class: 0 methods forget, 0 clearings are unnecessary.
    3 things weren't followed.

    """
}

// The rest are whole reports with marks, on this class and some methods after it.
const retired = """
  from functools import cached_property


  class Member:
      def __init__(self, salary):
          self.salary = salary
          self.periods = []

      @cached_property
      def years(self):
          return sum(self.periods)

      @cached_property
      def benefit(self):
          return self.years * self.salary

  """

const retired_figures = """
  Member (member.py:4)

    Figure   Kept by           Built on       And through those
    years    @cached_property  periods
    benefit  @cached_property  salary, years  periods

  """

test "a mark accepts a figure, and the run passes" {
  code = """
    {retired}
        def record_late_pay(self, amount):
            self.salary = amount  # stale-ok: benefit (frozen at retirement)
    """
  write("member.py", code)
  expect run(["member.py"]) == 0
  expect Stdout.out == """
    {retired_figures}
      Method           Changes  At       Must clear  Forgets
      record_late_pay  salary   line 18  benefit     benefit (accepted)

    2 remembered figures in 1 class: 0 methods forget, 0 clearings are unnecessary.
    1 line is accepted.

    """
}

test "a mark only accepts the figures that it names" {
  code = """
    {retired}
        def add(self, period):
            self.periods.append(period)  # stale-ok: years

        def drop(self):
            self.periods.pop()  # noqa: B909  # stale-ok:benefit ,years until the yearly run
    """
  write("member.py", code)
  expect run(["member.py"]) == 1
  expect Stdout.out == """
    {retired_figures}
      Method  Changes  At       Must clear      Forgets
      add     periods  line 18  years, benefit  years (accepted), benefit
      drop    periods  line 21  years, benefit  years (accepted), benefit (accepted)

      Paths that forget
        add leaves benefit stale:
          line 18  changes periods
          line 18  add returns

    2 remembered figures in 1 class: 1 method forgets, 0 clearings are unnecessary.
    2 lines are accepted.

    """
}

test "a mark only accepts the changes on its own line" {
  code = """
    {retired}
        def correct(self, amount, bonus):
            self.salary = amount  # stale-ok: benefit
            if bonus:
                self.salary += bonus
    """
  write("member.py", code)
  expect run(["member.py"]) == 1
  expect Stdout.out == """
    {retired_figures}
      Method   Changes  At       Must clear  Forgets
      correct  salary   line 18  benefit     benefit (accepted)
      correct  salary   line 20  benefit     benefit

      Paths that forget
        correct leaves benefit stale:
          line 20  changes salary
          line 20  correct returns

    2 remembered figures in 1 class: 1 method forgets, 0 clearings are unnecessary.
    1 line is accepted.

    """
}

test "a mark that's quoted, misplaced, misspelt or empty does nothing" {
  code = """
    {retired}
        def quoted(self, pay):
            self.salary = pay["# stale-ok: benefit"]

        def above(self, amount):  # stale-ok: benefit
            # stale-ok: benefit
            self.salary = amount

        def misspelt(self, amount):
            self.salary = amount  # stale-ok: benefits

        def bare(self, amount):
            self.salary = amount  # stale-ok:

        def other(self, amount):
            self.salary = amount  # stale-ok: years (not benefit)
    """
  write("member.py", code)
  expect run(["member.py"]) == 1
  expect Stdout.out == """
    {retired_figures}
      Method    Changes  At       Must clear  Forgets
      quoted    salary   line 18  benefit     benefit
      above     salary   line 22  benefit     benefit
      misspelt  salary   line 25  benefit     benefit
      bare      salary   line 28  benefit     benefit
      other     salary   line 31  benefit     benefit

      Paths that forget
        quoted leaves benefit stale:
          line 18  changes salary
          line 18  quoted returns
        above leaves benefit stale:
          line 22  changes salary
          line 22  above returns
        misspelt leaves benefit stale:
          line 25  changes salary
          line 25  misspelt returns
        bare leaves benefit stale:
          line 28  changes salary
          line 28  bare returns
        other leaves benefit stale:
          line 31  changes salary
          line 31  other returns

    2 remembered figures in 1 class: 5 methods forget, 0 clearings are unnecessary.

    """
}

test "a helper's mark holds in every class, and its line counts once" {
  code = """
    {retired}
        def _store(self, amount):
            self.salary = amount  # stale-ok: benefit

        def correct(self, amount):
            self._store(amount)


    class Officer(Member):
        @cached_property
        def tax(self):
            return self.salary // 5
    """
  write("member.py", code)
  expect run(["member.py"]) == 1
  expect Stdout.out == """
    {retired_figures}
      Method   Changes  At       Must clear  Forgets
      correct  salary   line 18  benefit     benefit (accepted)

    Officer (member.py:24)

      Figure   Kept by           Built on       And through those
      years    @cached_property  periods
      benefit  @cached_property  salary, years  periods
      tax      @cached_property  salary

      Method   Changes  At       Must clear    Forgets
      correct  salary   line 18  benefit, tax  benefit (accepted), tax

      Paths that forget
        correct leaves tax stale:
          line 21  calls _store
          line 18    changes salary
          line 18    _store returns
          line 21  correct returns

    5 remembered figures in 2 classes: 1 method forgets, 0 clearings are unnecessary.
    1 line is accepted.

    """
}

test "a mark goes on the line that the table gives" {
  code = """
    {retired}
        def promote(self, amount, bonus):
            self.salary = (  # stale-ok: benefit
                amount + bonus
            )
            return self.benefit

        def demote(self, amount, cut):
            self.salary = (
                amount - cut
            )  # stale-ok: benefit
            return self.benefit
    """
  write("member.py", code)
  expect run(["member.py"]) == 1
  expect Stdout.out == """
    {retired_figures}
      Method   Changes  At       Must clear  Forgets
      promote  salary   line 18  benefit     benefit (accepted)
      demote   salary   line 24  benefit     benefit

      Paths that forget
        demote uses the stale benefit:
          line 24  changes salary
          line 27  uses benefit

    2 remembered figures in 1 class: 1 method forgets, 0 clearings are unnecessary.
    1 line is accepted.

    """
}

test "marks hold with --outside, and don't alter what isn't followed" {
  code = """
    from member import Member


    def index_pay(members: list[Member], rate):
        for m in members:
            m.salary *= rate  # stale-ok: benefit


    def swap(a: Member, b: Member):
        a.salary, b.salary = b.salary, a.salary  # stale-ok: benefit


    def patch(row, amount):
        row.salary = amount  # stale-ok: benefit
    """
  write("member.py", retired)
  write("fix.py", code)
  expect run(["--outside", "member.py", "fix.py"]) == 0
  expect Stdout.out == """
    {retired_figures}
      Method        Changes  At         Must clear  Forgets
      index_pay(m)  salary   fix.py:6   benefit     benefit (accepted)
      swap(a)       salary   fix.py:10  benefit     benefit (accepted)
      swap(b)       salary   fix.py:10  benefit     benefit (accepted)

      Not followed
        fix.py:14  `salary` changes here, on an object that isn't checked

    2 remembered figures in 1 class: 0 methods forget, 0 clearings are unnecessary.
    2 lines are accepted.
    1 thing wasn't followed.

    """
}

test "a subclass is checked when its base is passed on by other modules" {
  write("pension/__init__.py", "from .member import Member")
  write(
    "pension/member.py",
    """
      from functools import cached_property


      class Member:
          @cached_property
          def benefit(self):
              return self.salary / 60
      """,
  )
  write("pension/api.py", "from .member import *")
  write("pension/staff/__init__.py", "")
  write(
    "pension/staff/clerk.py",
    """
      from ..api import Member

      Base = Member


      class Clerk(Base):
          def demote(self):
              self.salary -= 1
      """,
  )
  write(
    "pension/staff/officer.py",
    """
      from .. import Member


      class Officer(Member):
          def promote(self):
              self.salary *= 2
      """,
  )
  expect run(["pension"]) == 1
  expect Stdout.out == """
    Member (pension/member.py:4)

      Figure   Kept by           Built on  And through those
      benefit  @cached_property  salary

      No method changes an ingredient.

    Clerk (pension/staff/clerk.py:6)

      Figure   Kept by           Built on  And through those
      benefit  @cached_property  salary

      Method  Changes  At      Must clear  Forgets
      demote  salary   line 8  benefit     benefit

      Paths that forget
        demote leaves benefit stale:
          line 8  changes salary
          line 8  demote returns

    Officer (pension/staff/officer.py:4)

      Figure   Kept by           Built on  And through those
      benefit  @cached_property  salary

      Method   Changes  At      Must clear  Forgets
      promote  salary   line 6  benefit     benefit

      Paths that forget
        promote leaves benefit stale:
          line 6  changes salary
          line 6  promote returns

    3 remembered figures in 3 classes: 2 methods forget, 0 clearings are unnecessary.

    """
}

test "a package may be checked from inside its own folder" {
  Fs.files.clear()
  write("__init__.py", "from .member import Member")
  write(
    "member.py",
    """
      from functools import cached_property


      class Member:
          @cached_property
          def benefit(self):
              return self.salary / 60
      """,
  )
  write(
    "officer.py",
    """
      from . import Member


      class Officer(Member):
          def promote(self):
              self.salary *= 2
      """,
  )
  write(
    "service.py",
    """
      from . import Member


      def correct(member: Member, amount):
          member.salary = amount
      """,
  )
  expect run(["--outside", "."]) == 1
  expect Stdout.out == """
    Member (member.py:4)

      Figure   Kept by           Built on  And through those
      benefit  @cached_property  salary

      Method           Changes  At            Must clear  Forgets
      correct(member)  salary   service.py:5  benefit     benefit

      Paths that forget
        correct(member) leaves benefit stale:
          service.py:5  changes salary
          service.py:5  correct(member) returns

    Officer (officer.py:4)

      Figure   Kept by           Built on  And through those
      benefit  @cached_property  salary

      Method           Changes  At            Must clear  Forgets
      promote          salary   line 6        benefit     benefit
      correct(member)  salary   service.py:5  benefit     benefit

      Paths that forget
        promote leaves benefit stale:
          line 6  changes salary
          line 6  promote returns
        correct(member) leaves benefit stale:
          service.py:5  changes salary
          service.py:5  correct(member) returns

    2 remembered figures in 2 classes: 3 methods forget, 0 clearings are unnecessary.

    """
}
