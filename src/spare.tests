import ./command { run }
import ./samples { indent, member, method, unnecessary }

test "a clearing is unnecessary if nothing that the figure is built on changes" {
  expect unnecessary(method("self.name = x\ndel self.years")) == ["f: 8 years, unaffected"]
  expect unnecessary(method("self.salary = x\ndel self.years, self.benefit"))
    == ["f: 8 years, unaffected"]
  expect unnecessary(method("self.left = x\ndel self.years, self.benefit")) == []
}

test "of two clearings that would each do, just one is unnecessary" {
  expect unnecessary(method("del self.benefit\nself.salary = x\ndel self.benefit"))
    == ["f: 9 benefit"]
}

test "a clearing on a path with no change is unnecessary" {
  code = method("if x:\n    self.salary = x\n    del self.benefit\nelse:\n    del self.benefit")
  expect unnecessary(code) == ["f: 11 benefit"]
}

test "a second clearing is needed after a recalculation" {
  twice = "self.salary = x\ndel self.benefit\nself.salary = self.benefit\ndel self.benefit"
  expect unnecessary(method(twice)) == []
}

test "a clearing that fails to do its job isn't called unnecessary" {
  expect unnecessary(method("del self.benefit\nself.salary = self.benefit")) == []
}

test "a helper's clearing is judged for each caller, and a method that only clears is left alone" {
  code = member("""
    def forget(self):
        del self.years
        del self.benefit
    def hire(self, x): self.hired = x; self.forget()
    def pay(self, x):
        self.salary = x
        del self.benefit
        self.forget()
    def __init__(self): self.name = ""; self.forget()
    """)
  expect unnecessary(code) == ["pay: 7 years, unaffected, for forget", "pay: 12 benefit"]
}

test "a method's own clearing is to be kept if a caller relies on it" {
  code = member(
    "def rename(self): self.name = 1; del self.benefit\ndef pay(self): self.salary = 1; self.rename()"
  )
  expect unnecessary(code) == ["rename: 6 benefit, unaffected, for pay"]
}

test "a clearing is to be kept if a subclass needs it" {
  base = member("def f(self, x): self.name = x; self._log(x); del self.years\ndef _log(self, x): 1")
  subclass = each(
    "@cached_property\ndef years(self): return self.name",
    "@cached_property\ndef years(self): return self.plan.name",
    "def _log(self, x): self.left = x; del self.benefit",
  )
  expect unnecessary("{base}class Officer(Member):\n{indent(subclass)}")
    == ["f: 6 years, unaffected, for Officer.f"]
  expect unnecessary("{base}class Officer(Member):\n    def __init__(self): self.f(1)")[0]
    == "f: 6 years, unaffected"
}

test "a clearing is to be kept if a subclass's constructor needs it" {
  base = member("def f(self, x): self.name = x; del self.years")
  start = "def __init__(self): self.left = self.years; self.f(1)"
  expect unnecessary("{base}class Officer(Member):\n{indent(start)}")
    == ["f: 6 years, unaffected, for Officer.__init__", "f: 6 years, unaffected, for __init__"]
}

test "a line is to be kept if it also clears a figure that the method may change" {
  code = """
    class Member:
        def years(self):
            if "years" not in self._cache: self._cache["years"] = self.left - 1
            return self._cache["years"]
        def f(self, x): self.rate = x; self._cache.clear()
    class Officer(Member):
        def bonus(self):
            if "bonus" not in self._cache: self._cache["bonus"] = self.plan.rate
            return self._cache["bonus"]
    """
  expect unnecessary(code)
    == ["f: 5 years, unaffected, for Officer.f", "f: 5 years, unaffected, for f"]

  // Here each has a clearing of its own, which can be taken out of the line.
  apart = code.replace("self._cache.clear()", "del self._cache['years'], self._cache['bonus']")
  expect unnecessary(apart)[1] == "f: 5 years, unaffected"
}

test "a line is to be kept if it also clears the figure that overrides the one it's listed for" {
  code = member("def promote(self): self.grade = 1; del self.benefit")
  officer = "@cached_property\ndef benefit(self): return super().benefit * self.grade"
  expect unnecessary("{code}class Officer(Member):\n{indent(officer)}") == [
    "promote: 6 benefit, unaffected, for Officer.promote",
    "promote: 6 Member.benefit, unaffected, for promote",
  ]
}

test "a line is to be kept if it also clears a figure that the table says to clear" {
  code = """
    class Member:
        def years(self):
            if "years" not in self._cache: self._cache["years"] = self.left - 1
            return self._cache["years"]
        def pay(self):
            if "pay" not in self._cache: self._cache["pay"] = self.salary * 2
            return self._cache["pay"]
        def f(self, x):
            self.salary = x
    """
  clearing = each(
    "self._cache.clear()",
    "self._cache = \{}",
    "for name in ('years', 'pay'): self._cache.pop(name, None)",
  )
  expect unnecessary("{code}\n        {clearing}") == ["f: 10 years, unaffected, for f"]
}

test "the report says why each clearing is unnecessary, and counts it for each class" {
  code = """
    from functools import cached_property


    class Member:
        def __init__(self):
            self.salary, self.grade = 60, 1

        @cached_property
        def benefit(self):
            return self.salary / 60

        def regrade(self, grade):
            self.grade = grade
            self.__dict__.pop("benefit", None)

        def promote(self, salary):
            self.__dict__.pop("benefit", None)
            self.salary = salary
            self.__dict__.pop("benefit", None)


    class Retiree(Member):
        pass


    class Officer(Member):
        @cached_property
        def benefit(self):
            return self.salary * self.grade / 60
    """
  ran = run(["member.py"], [("member.py", code)])
  expect ran.exit_code == 0
  expect ran.output == """
    Member (member.py:4)

      Figure   Kept by           Built on  And through those
      benefit  @cached_property  salary

      Method   Changes  At       Must clear  Forgets
      promote  salary   line 18  benefit     -

      Unnecessary clearings
        line 14  regrade clears benefit, but changes nothing that it's built on (keep the line for Officer.regrade)
        line 19  promote clears benefit, but its other clearings are enough

    Retiree (member.py:22)

      The same as Member.

    Officer (member.py:26)

      Figure   Kept by           Built on       And through those
      benefit  @cached_property  grade, salary

      Method   Changes  At       Must clear  Forgets
      regrade  grade    line 13  benefit     -
      promote  salary   line 18  benefit     -

      Unnecessary clearings
        line 19  promote clears benefit, but its other clearings are enough

    3 remembered figures in 3 classes: 0 methods forget, 5 clearings are unnecessary.

    """
}
