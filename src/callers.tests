// Clearings that a caller counts on, after it has made a change itself.
import ./samples { gaps, printed, unnecessary }

test "a clearing is needed if the method's caller changes what the figure reads" {
  code = """
    from functools import cached_property


    class Plan:
        def amend(self, rate):
            self.rate = rate
            for member in self.members:
                member.plan_changed()


    class Member:
        @cached_property
        def benefit(self):
            return self.salary * self.plan.rate

        def plan_changed(self):
            self.audit.append("plan changed")
            self.__dict__.pop("benefit", None)

        def rename(self, name):
            self.name = name
            self.__dict__.pop("benefit", None)
    """
  expect printed("plan.py", code) == """
    Member (plan.py:11)

      Figure   Kept by           Built on      And through those
      benefit  @cached_property  plan, salary

      No method changes an ingredient.

      Unnecessary clearings
        line 22  rename clears benefit, but changes nothing that it's built on

      Not followed
        line 14  benefit is built on `self.plan.rate`, which Plan.amend can change from outside this object

    1 remembered figure in 1 class: 0 methods forget, 1 clearing is unnecessary.
    1 thing wasn't followed.

    """
}

test "a line is kept for a method that such a caller leads to, however indirectly" {
  code = """
    from functools import cached_property


    class Member:
        @cached_property
        def benefit(self):
            return self.salary * 2

        def _reset(self):
            self.__dict__.pop("benefit", None)

        def imported(self):
            self.audit.append("imported")
            self._reset()

        def rename(self, name):
            self.name = name
            self._reset()

        def move(self, address):
            self.address = address
            self.__dict__.pop("benefit", None)

        def set_salary(self, salary):
            self.salary = salary
            self.__dict__.pop("benefit", None)


    def finish(member):
        member.imported()


    def import_row(member, row):
        member.salary = row["salary"]
        finish(member)


    def transfer(member, salary, address):
        member.set_salary(salary)
        member.move(address)
    """
  expect printed("member.py", code) == """
    Member (member.py:4)

      Figure   Kept by           Built on  And through those
      benefit  @cached_property  salary

      Method      Changes  At       Must clear  Forgets
      set_salary  salary   line 25  benefit     -

      Unnecessary clearings
        line 10  rename clears benefit through _reset, but changes nothing that it's built on (keep the line for imported)
        line 22  move clears benefit, but changes nothing that it's built on

    1 remembered figure in 1 class: 0 methods forget, 2 clearings are unnecessary.

    """
}

// A class whose benefit reads its salary and its plan's rate. Both `touch` and `rename` clear it on
// line 4, and change nothing that it's built on.
fn with_caller(rest: Str) -> Text {
  code = """
    class Member:
        @cached_property
        def benefit(self): return self.salary * self.plan.rate
        def _reset(self): del self.benefit
        def rename(self): self.name = 1; self._reset()
        def touch(self): self.count += 1; self._reset()
    """
  "{code}\n{rest}"
}

const none_needed: List<Text> = ["rename: 4 benefit, unaffected", "touch: 4 benefit, unaffected"]

test "a caller may be any function, and make its change or its call through others" {
  caller = each(
    "def f(p, m): p.rate = 1; m.touch()",
    "def f(m): m.touch(); m.salary = 1",
    "def f(p, m): g(p); h(m)\ndef g(p): p.rate = 1\ndef h(m): return m.touch",
    "class Plan:\n    def _f(self): self.rate = 1; self.g()\n    def g(self): self.m.touch()",
    "class A:\n    def __init__(self, m): m.touch()\n"
      + "class B(A):\n    def __init__(self, m): m.salary = 1; super().__init__(m)",
  )
  expect unnecessary(with_caller(caller)) == ["rename: 4 benefit, unaffected, for touch"]
}

test "nothing is kept unless one function leads to both a change and a call on another object" {
  caller = each(
    "def f(p, m): p.title = 1; m.touch()",
    "def f(p): p.rate = 1\ndef g(m): m.touch()",
    "class A:\n    def f(self, p): p.rate = 1\nclass B:\n    def f(self, m): m.touch()",
    "class Plan:\n    def f(self): self.rate = 1; self.touch(); super().touch()",
    "class Plan:\n    def f(self): self.rate = 1; Member.touch(self)",
    "class Payroll:\n    def f(self, m): self.salary = 1; m.touch()",
  )
  expect unnecessary(with_caller(caller)) == none_needed
}

test "a line is kept for a private method that's called, ahead of any other that needs it" {
  rest = "    def pay(self): self.salary = 1; self._reset()\ndef f(p, m): p.rate = 1; m._reset()"
  expect unnecessary(with_caller(rest)) == none_needed.map(entry => "{entry}, for _reset")
}

test "only the figures that the caller may change are kept, and nothing is mentioned" {
  code = """
    class Member:
        @cached_property
        def benefit(self): return self.salary
        @cached_property
        def years(self): return self.left
        def touch(self):
            self.count += 1
            del self.benefit
            del self.years
        def log(self): self.count += 1
    def f(m): m.salary = 1; m.touch(); m.log()
    """
  expect unnecessary(code) == ["touch: 9 years, unaffected"] and gaps(code) == []
}

test "a line is kept if a caller counts on it for a subclass" {
  rest = "class Officer(Member):\n    @cached_property\n    def benefit(self): return self.grade\n"
    + "def f(m): m.grade = 1; m.touch()"
  expect unnecessary(with_caller(rest))
    == none_needed.map(entry => "{entry}, for Officer.touch")
      + ["rename: 4 benefit, unaffected, for touch"]
}
