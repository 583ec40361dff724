// Names and flags that are known without running the code.
import ./samples { changes, forgets, member, method }

test "a loop over a fixed list of names clears each of them" {
  clearing = each(
    "for name in ('years', 'benefit'): self.__dict__.pop(name, None)",
    "for name in self.CACHED:\n    try: delattr(self, name)\n    except AttributeError: pass",
    "for name in NAMES:\n    if name in vars(self): del vars(self)[name]",
    "[self.__dict__.pop(name, None) for name in NAMES]",
    "self._forget('years', 'benefit')",
    "self._forget(*NAMES)",
    "self._forget('ye' + 'ars'); self._forget(f'bene\{\"fit\"}')",
  )
  rest = "    CACHED = ['years', 'benefit']\n    def _forget(self, *names):\n"
    + "        for name in names: self.__dict__.pop(name, None)\nNAMES = ('years', 'benefit')\n"
  expect forgets(method("self.left = x\n{clearing}") + rest) == ""
}

test "a name that's missing from the list, or that the loop doesn't get to, isn't cleared" {
  clearing = each(
    "for name in ['years']: delattr(self, name)",
    "for name in ('years', 'benefit'):\n    delattr(self, name)\n    if x: break",
    "names = ['years', 'benefit']\nnames.pop()\ndel self.years\nfor name in names: delattr(self, name)",
    "del self.years\nname = 'benefit'\nif x: name = 'other'\nself.__dict__.pop(name, None)",
  )
  expect forgets(method("self.left = x\n{clearing}")).ends_with("benefit")
}

test "a helper's flag is known at each call" {
  code = member("""
    def loud(self, x): self._set(x)
    def quiet(self, x): self._set(x, clear=False)
    def unsure(self, x): self._set(x, **x)
    def spread(self, x): self._set(*x)
    def _set(self, x, clear=True):
        self.salary = x
        if clear: del self.benefit
    """)
  expect forgets(code) == "quiet: benefit; unsure: benefit; spread: benefit"
}

test "a variable that's set on some paths isn't known" {
  body = each(
    "go = True\nif x: go = False",
    "go = True\nfor y in x:\n    go = False\n    if y: break\n    go = True",
    "go = True\ndef stop():\n    nonlocal go\n    go = False\nstop()",
  )
  expect forgets(method("self.salary = x\n{body}\nif go: del self.benefit")) == "f: benefit"
}

test "a field whose name isn't known may be any of them" {
  expect changes(method(each("setattr(self, x, 1)", "self.__dict__.update(x)")))
    == ["f: any field -> years, benefit"]
  expect changes(method("setattr(self, 'salary', 1)")) == ["f: salary -> benefit"]
}

test "a recursion that builds ever longer names still ends" {
  code = member(
    "def f(self): self._go('a')\ndef _go(self, name): setattr(self, name, 1); name.z and self._go(name + 'a')"
  )
  expect forgets(code) == "f: years, benefit"
}

test "a module's switch may be on or off" {
  expect forgets(method("self.salary = x\nif CLEARS: del self.benefit") + "CLEARS = True\n")
    == "f: benefit"
}

test "removing a name that isn't known is neither a change nor a clearing" {
  expect changes(method("self.__dict__.pop(x, None)")) == []
  expect forgets(method("self.salary = x\ndelattr(self, x)")) == "f: benefit"
}

test "a name needn't be valid text" {
  expect forgets(method(`setattr(self, "\ud800", f("\ud800"))`)) == "f: years, benefit"
}

test "a helper may clear every name when it's given none" {
  default = each("for n in names or ALL:", "if not names: names = ALL\n    for n in names:")
  code = member("""
    def every(self): self.left = 1; self._forget()
    def one(self): self.left = 1; self._forget("years")
    def _forget(self, *names):
        {default} self.__dict__.pop(n, None)
    """)
  expect forgets("{code}ALL = ('years', 'benefit')") == "one: benefit"
}

test "a loop may look for every cached_property, but a class's namespace has only its own" {
  own = "for name, each in vars(type(self)).items():\n    if isinstance(each, cached_property):"
  inherited = "for name in list(self.__dict__):\n    if isinstance(getattr(type(self), name, None), cached_property):"
  subclass =
    "class Officer(Member):\n    @cached_property\n    def bonus(self): return self.benefit"
  expect forgets(method("self.left = x\n{own} self.__dict__.pop(name, None)") + subclass)
    == "f: years, benefit"
  expect forgets(method("self.left = x\n{inherited} del self.__dict__[name]") + subclass) == ""
}

test "a number may have any number of digits" {
  expect forgets(method("if x < 0x{"f".repeat(5000)}: self.salary = x")) == "f: benefit"
}
