import ./command { run }
import ./samples { built_on, forgets, forgets_in, gaps, member, printed }

test "an inherited method forgets the figure that a subclass adds" {
  code =
    member("def pay(self, x): self.salary = x; self._forget()\ndef _forget(self): del self.benefit")
  subclass =
    "class Officer(Member):\n    @cached_property\n    def bonus(self): return self.benefit / 10\n"
  mended = "    def _forget(self):\n        super()._forget()\n        del self.bonus\n"
  expect forgets(code + subclass) == "pay: bonus"
  expect forgets(code + subclass + mended) == ""
  expect forgets(code + subclass + mended.replace("super()._forget()", "Member._forget(self)"))
    == ""
  expect forgets(code + subclass + mended.replace("super()._forget()", "pass")) == "pay: benefit"
}

test "methods are found in Python's order" {
  code = """
    class Base:
        def rate(self): return self.base
    class Left(Base):
        def rate(self): return super().rate() + self.left
    class Right(Base):
        def rate(self): return self.right
    class Both(Left, Right):
        @cached_property
        def pay(self): return self.rate()
    """
  expect built_on(code) == "pay(left, right)"
}

test "an overridden figure only counts if it's still used" {
  base = "class Base:\n    @cache\n    def pay(self): return self.a\nclass Sub(Base):\n"
  expect built_on("{base}    def pay(self): return self.b") == "pay(a)"
  expect built_on("{base}    @cache\n    def pay(self): return super().pay() + self.b")
    == "pay(a) pay(Base.pay, a, b) Base.pay(a)"
}

test "a base class is found in the module that it's imported from" {
  header = each(
    "from .member import Member\nclass Officer(Member):",
    "from plan.member import Member as Base\nclass Officer(Base):",
    "from plan import member\nclass Officer(member.Member):",
    "from plan import Member\nclass Member(Member):",
    "from .member import *\nclass Officer(Member):",
    "member = import_module('plan.member')\nclass Officer(member.Member):",
  )
  base = member("")
  officer = "{header}\n    def promote(self): self.salary += 1"
  files: [(Str, Str); 3] = [
    ("other/member.py", "class Member: pass"),
    ("plan/member.py", base),
    ("plan/officer.py", officer),
  ]
  expect forgets_in(files) == "promote: benefit"
}

// Returns what's forgotten in a subclass of Member, which plan/officer.py gets by these lines.
fn imported_by(lines: Str, others: [(Str, Str)] = []) -> Text {
  base = member("")
  officer = "{lines}\nclass Officer(Member):\n    def promote(self): self.salary += 1"
  forgets_in([("plan/member.py", base[..]), ("plan/officer.py", officer[..])] + others)
}

test "a circle of imports ends, whether or not it leads to the class" {
  back = each("from .officer import *", "from .officer import Member", "Member = Member")
  expect imported_by("from .api import Member", [("plan/api.py", back)]) == ""
  api = "from .member import Member\n{back}"
  expect imported_by("from .api import Member", [("plan/api.py", api[..])]) == "promote: benefit"
}

test "where the files can't settle an import, it's the nearest class that fits" {
  lines = each(
    "from renamed.member import Member",
    "from plan import Member",
    "if TYPE_CHECKING: from .member import Member\nelse: from typing import Any as Member",
    "try: from .member import Member\nexcept ImportError: from other.member import Member",
  )
  expect imported_by(lines, [("other/member.py", "class Member: pass")]) == "promote: benefit"
}

test "a class from elsewhere isn't taken for one of the same name in the files" {
  lines = each(
    "from vendor import Member",
    "from email.member import Member",
    "from other.member import Member",
    "from .member import *\nfrom vendor import Member",
    "from .api import *",
  )
  api = "from .member import Member\n__all__ = ['Plan']"
  expect imported_by(lines, [("other/__init__.py", ""), ("plan/api.py", api)]) == ""
}

test "import * goes by __all__ only if that's all written out" {
  names =
    each("['Plan'] + more", "[]\n__all__ += ['Member']", "[]\ndef add(f): __all__.append(f.name)")
  api = "from .member import Member\n__all__ = {names}"
  expect imported_by("from .api import *", [("plan/api.py", api[..])]) == "promote: benefit"
}

test "a base may be named inside the function that makes the class" {
  code = """
    def make():
        Base = Member
        class Officer(Base):
            def promote(self): self.salary += 1
    def other():
        Base = Plan
    class Plan: pass
    """
  expect forgets("{member("")}\n{code}") == "promote: benefit"
}

test "names that begin with two underscores belong to their own class" {
  code = """
    class Base:
        def pay(self):
            if self.__pay is None: self.__pay = self.salary * 2
            return self.__pay
        def own(self): self.salary = 1; self.__pay = None
    class Sub(Base):
        def other(self): self.salary = 1; self.__pay = None
    """
  expect forgets(code) == "other: pay"
}

test "a cache may be wrapped around a method by a call" {
  code = """
    class Member:
        def __init__(self): self.factor = lru_cache(maxsize=8)(self._factor)
        def _factor(self, age): return self.table[age]
        def _years(self): return self.left
        years = cached_property(_years)
        def _set_left(self, x): self.left = x
        last_day = property(None, _set_left)
        def load(self, x): self.table = x; self.factor.cache_clear()
        def leave(self): self.last_day = 1
    """
  expect built_on(code) == "years(left) factor(table)"
  expect forgets(code) == "last_day (setter): years; leave: years"
}

test "a member is followed however the class's body makes it" {
  pay = each(
    "pay = property(lambda self: self.salary)",
    "pay = property(attrgetter('salary'))",
    "@property\ndef wage(self): return self.salary\npay = wage",
    "def __getattr__(self, name): return self.salary",
  )
  code = "class Member:\n    @cached_property\n    def bonus(self): return self.pay / 10\n"
  expect forgets("{code}    def f(self): self.salary = 1\n{samples.indent(pay)}") == "f: bonus"

  alias = "def _forget(self): del self.benefit\nforget = _forget\n"
  expect forgets(member("{alias}def f(self): self.salary = 1; self.forget()")) == ""
}

test "a plain field may take the place of an inherited property, or of a method" {
  code = """
    class Plan:
        @property
        def rate(self): raise NotImplementedError
        def formula(self): return 1
        @cached_property
        def cost(self): return self.rate * self.formula()
    class Fixed(Plan):
        rate = 2
        def amend(self, rate): self.rate = rate
        def switch(self, formula): self.formula = formula
    """
  expect forgets(code) == "amend: cost; switch: cost"
}

test "each of several methods that have the same name is checked" {
  code = member("""
    @put.register
    def _(self, x: int): self.salary = x
    @put.register
    def _(self, x: str): self.name = x
    """)
  expect forgets(code) == "_ (line 7): benefit"
}

test "a property may be made by getter, or from a module's function" {
  code = """
    from functools import cached_property


    def years_of(member):
        return sum(member.periods)


    class Person:
        @property
        def pay(self):
            return self.salary


    class Member(Person):
        years = property(years_of)

        @Person.pay.getter
        def pay(self):
            return self.salary + self.bonus

        @cached_property
        def benefit(self):
            return self.pay * self.years

        def award(self, amount):
            self.bonus += amount
            self.__dict__.pop("benefit", None)

        def add(self, period):
            self.periods.append(period)
    """
  expect printed("member.py", code) == """
    Member (member.py:14)

      Figure   Kept by           Built on                And through those
      benefit  @cached_property  bonus, periods, salary

      Method  Changes  At       Must clear  Forgets
      award   bonus    line 26  benefit     -
      add     periods  line 30  benefit     benefit

      Paths that forget
        add leaves benefit stale:
          line 30  changes periods
          line 30  add returns

    1 remembered figure in 1 class: 1 method forgets, 0 clearings are unnecessary.

    """
}

test "a getter or a setter that isn't in the files is unknown code that's given the object" {
  pay = each(
    "pay = property(library.pay_of)",
    "@library.Person.pay.setter\ndef pay(self, x): pass",
    "pay = property(reader('salary'))",
  )
  code = "class Member:\n    @cached_property\n    def bonus(self): return self.pay / 10\n"
  expect built_on(code + samples.indent(pay)) == "bonus(any field)"
  expect gaps(member("pay = property(None, put)")) == ["6 `put(self, value)` may change any field"]
}

test "a property's function may be in another file" {
  code = "from rules import *\n{member("end = property(end_of, set_end)")}"
  rules = "def end_of(m): return m.left\ndef set_end(m, day): m.left = day"
  expect forgets_in([("member.py", code[..]), ("rules.py", rules)])
    == "end (setter): years, benefit"
}

const member_module = """
  from functools import cached_property


  class Member:
      @cached_property
      def benefit(self):
          return self.salary / 60
  """

test "a subclass is checked when its base is passed on by other modules" {
  clerk = """
    from ..api import Member

    Base = Member


    class Clerk(Base):
        def demote(self):
            self.salary -= 1
    """
  officer = """
    from .. import Member


    class Officer(Member):
        def promote(self):
            self.salary *= 2
    """
  ran = run(
    ["pension"],
    [
      ("pension/__init__.py", "from .member import Member"),
      ("pension/member.py", member_module),
      ("pension/api.py", "from .member import *"),
      ("pension/staff/__init__.py", ""),
      ("pension/staff/clerk.py", clerk),
      ("pension/staff/officer.py", officer),
    ],
  )
  expect ran.exit_code == 1
  expect ran.output == """
    Member (pension/member.py:4)

      Figure   Kept by           Built on  And through those
      benefit  @cached_property  salary

      No method changes an ingredient.

    Clerk (pension/staff/clerk.py:6)

      Figure   Kept by           Built on  And through those
      benefit  @cached_property  salary

      Method  Changes  At      Must clear  Forgets
      demote  salary   line 8  benefit     benefit

      Paths that forget
        demote leaves benefit stale:
          line 8  changes salary
          line 8  demote returns

    Officer (pension/staff/officer.py:4)

      Figure   Kept by           Built on  And through those
      benefit  @cached_property  salary

      Method   Changes  At      Must clear  Forgets
      promote  salary   line 6  benefit     benefit

      Paths that forget
        promote leaves benefit stale:
          line 6  changes salary
          line 6  promote returns

    3 remembered figures in 3 classes: 2 methods forget, 0 clearings are unnecessary.

    """
}

test "a package may be checked from inside its own folder" {
  officer = """
    from . import Member


    class Officer(Member):
        def promote(self):
            self.salary *= 2
    """
  service = """
    from . import Member


    def correct(member: Member, amount):
        member.salary = amount
    """
  ran = run(
    ["--outside", "."],
    [
      ("__init__.py", "from .member import Member"),
      ("member.py", member_module),
      ("officer.py", officer),
      ("service.py", service),
    ],
  )
  expect ran.exit_code == 1
  expect ran.output == """
    Member (member.py:4)

      Figure   Kept by           Built on  And through those
      benefit  @cached_property  salary

      Method           Changes  At            Must clear  Forgets
      correct(member)  salary   service.py:5  benefit     benefit

      Paths that forget
        correct(member) leaves benefit stale:
          service.py:5  changes salary
          service.py:5  correct(member) returns

    Officer (officer.py:4)

      Figure   Kept by           Built on  And through those
      benefit  @cached_property  salary

      Method           Changes  At            Must clear  Forgets
      promote          salary   line 6        benefit     benefit
      correct(member)  salary   service.py:5  benefit     benefit

      Paths that forget
        promote leaves benefit stale:
          line 6  changes salary
          line 6  promote returns
        correct(member) leaves benefit stale:
          service.py:5  changes salary
          service.py:5  correct(member) returns

    2 remembered figures in 2 classes: 3 methods forget, 0 clearings are unnecessary.

    """
}
