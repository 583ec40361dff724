// What counts as clearing a figure, and the paths that get past a clearing.
import ./command { run }
import ./samples { forgets, member, method }

const clear = "self.__dict__.pop('benefit', None)"

// Checks a method, in which CHANGE makes the benefit stale and CLEAR clears it.
fn passes(body: Str) -> Bool {
  found = forgets(method(body.replace("CHANGE", "self.salary = x").replace("CLEAR", clear)))
  expect found == "" or found == "f: benefit"
  found == ""
}

test "clearing a figure isn't enough if another is built on it" {
  expect forgets(method("self.periods.append(x)\ndel self.years")) == "f: benefit"
  expect forgets(method("self.periods.append(x)\ndel self.benefit")) == "f: years"
  expect forgets(method("self.periods.append(x)\ndel self.years, self.benefit")) == ""
}

test "each way of clearing a cached_property counts" {
  clearing = each(
    "CLEAR",
    "del self.benefit",
    "del self.__dict__['benefit']",
    "delattr(self, 'benefit')",
    "vars(self).pop('benefit', None)",
    "state = self.__dict__\nstate.pop('benefit', None)",
    "if 'benefit' in self.__dict__: del self.benefit",
    "try: del self.benefit\nexcept AttributeError: pass",
    "with contextlib.suppress(KeyError): del vars(self)['benefit']",
  )
  expect passes("CHANGE\n{clearing}") and passes("{clearing}\nCHANGE")
}

test "what only looks like a clearing doesn't count" {
  statement = each(
    "self.benefit = None",
    "del x.benefit",
    "self.__dict__.pop('benfit', None)",
    "x.pop('benefit')",
    "if 'years' in self.__dict__: CLEAR",
    "later = lambda: CLEAR",
  )
  expect not passes("CHANGE\n{statement}")
}

test "an lru_cache is cleared by its cache_clear" {
  code = """
    class Member:
        @lru_cache
        def factor(self, age): return self.table[age]
        @property
        @cache
        def first(self): return self.factor(0)
        def a(self):
            self.table = []
            self.factor.cache_clear()
            type(self).first.fget.cache_clear()
        def b(self):
            self.table = []
            Member.factor.cache_clear()
            self.__dict__.pop("first", None)
        def c(self):
            self.table = []
            self.factor.cache_clear
            self.__class__.first.fget.cache_clear()
    """
  expect forgets(code) == "b: first; c: factor"
}

test "a clearing has to be on every path" {
  expect not passes(
    each(
      "CHANGE\nif x: CLEAR",
      "if x: CLEAR\nCHANGE",
      "CHANGE\nif x: return\nCLEAR",
      "CHANGE\nif x: raise ValueError(x)\nCLEAR",
      "CHANGE\nassert x\nCLEAR",
      "CHANGE\nfor y in x: CLEAR",
      "for y in x:\n    CHANGE\n    if y: continue\n    CLEAR",
      "while x:\n    CHANGE\n    if x.done: break\nelse: CLEAR",
      "CHANGE\nx and CLEAR",
      "CHANGE\nCLEAR if x else None",
      "CHANGE\nmatch x:\n    case 1: CLEAR",
      "try:\n    CHANGE\n    save(x)\n    CLEAR\nexcept OSError: pass",
      "CHANGE\ntry:\n    y = x.first\n    CLEAR\nexcept AttributeError: pass",
      "try: import numpy\nexcept ImportError: CHANGE",
      "CHANGE\ntry:\n    del self.years\n    del self.benefit\nexcept AttributeError: pass",
    )
  )
}

test "a path that changes nothing needn't clear" {
  expect passes(
    each(
      "if x: return\nCHANGE\nCLEAR",
      "if not x: raise ValueError\nCHANGE\nsave(x)\nCLEAR",
      "if x:\n    CHANGE\n    CLEAR",
      "CHANGE\nif x: CLEAR\nelse: del self.benefit",
      "for y in x:\n    CHANGE\n    CLEAR",
      "CHANGE\nwhile True:\n    CLEAR\n    if x: break",
      "CHANGE\nmatch x:\n    case 1: CLEAR\n    case _: CLEAR",
      "try:\n    CHANGE\n    if x: return\n    raise ValueError\nfinally: CLEAR",
      "try: self.salary = int(x)\nexcept ValueError: return\nCLEAR",
      "try:\n    CHANGE\n    raise ValueError\nexcept ValueError: CLEAR",
    )
  )
}

test "a clearing is undone if the figure is recalculated before the change" {
  expect not passes(
    each(
      "CLEAR\nprint(self.benefit)\nCHANGE",
      "CLEAR\nself.salary = self.benefit",
      "CLEAR\nif x: print(self.benefit)\nCHANGE",
      "CLEAR\nfor y in x:\n    CHANGE\n    print(self.benefit)",
    )
  )
  expect passes("CLEAR\nprint(self.years)\nCHANGE\nreturn self.benefit")

  // The years are recalculated on the way to the benefit.
  expect forgets(method("del self.years\nself.benefit\nself.left = x\n{clear}")) == "f: years"
}

test "a figure that's recalculated from a stale one is caught" {
  expect forgets(method("self.left = x\ndel self.benefit\nself.benefit\ndel self.years"))
    == "f: years"
}

test "setting a figure by hand makes those that are built on it stale" {
  expect forgets(method("self.years = x")) == "f: benefit"
}

test "helpers may do the changing, the clearing or the raising" {
  code = member("""
    def good(self, x):
        self._set(x)
        self._forget()
    def early(self, x):
        self._set(x)
        self._check(x)
        self._forget()
    def _set(self, x): self.salary = x
    def _forget(self): del self.benefit
    def _check(self, x):
        if x < 0: raise ValueError
    """)
  expect forgets(code) == "early: benefit"
}

test "a constructor starts with nothing remembered" {
  expect forgets(member("def __init__(self): self.salary = self.left = 1")) == ""
  expect forgets(member("def __init__(self): self.left = 1; self.years; self.left = 2"))
    == "__init__: years"
}

test "a calculation may rearrange its own ingredients, but not another figure's" {
  code = member(
    "@cached_property\ndef first(self):\n    self.periods.sort()\n    return self.periods[0]"
  )
  expect forgets(code) == "first: years, benefit"
}

test "a raise or a caught exception may skip a clearing, but not one in a finally" {
  code = """
    from functools import cached_property


    class Member:
        def __init__(self):
            self.salary = 60

        @cached_property
        def benefit(self):
            return self.salary / 60

        def correct(self, salary):
            self.salary = salary
            if salary < 0:
                raise ValueError(salary)
            self.__dict__.pop("benefit", None)

        def load(self, salary, day):
            try:
                self.salary = salary
                self.day = int(day)
                self.__dict__.pop("benefit", None)
            except ValueError:
                self.day = None

        def restore(self, salary, day):
            try:
                self.salary = salary
                self.day = int(day)
            finally:
                self.__dict__.pop("benefit", None)
    """
  ran = run(["member.py"], [("member.py", code)])
  expect ran.exit_code == 1
  expect ran.output == """
    Member (member.py:4)

      Figure   Kept by           Built on  And through those
      benefit  @cached_property  salary

      Method   Changes  At       Must clear  Forgets
      correct  salary   line 13  benefit     benefit
      load     salary   line 20  benefit     benefit
      restore  salary   line 28  benefit     -

      Paths that forget
        correct leaves benefit stale:
          line 13  changes salary
          line 14  `salary < 0` is true
          line 15  raises ValueError
        load leaves benefit stale:
          line 20  changes salary
          line 21  `int(day)` raises an exception
          line 23  catches it
          line 24  load returns

    1 remembered figure in 1 class: 2 methods forget, 0 clearings are unnecessary.

    """
}
