// Following a known name's object into other functions, with --outside.
import ./samples { after_member, changes, forgets, indent, member }

fn faults(code: Str) -> Text { forgets(after_member(code), outside: true) }

fn importer(methods: Str) -> Text { "class Importer:\n{indent(methods)}" }

test "the object is followed into a method of self" {
  helpers = """
    def _drop(self, a): a.reset()
    @staticmethod
    def _plain(a): a.reset()
    @classmethod
    def _shared(cls, a): cls._plain(a)
    """
  call = each(
    "self._drop(m)",
    "self._drop(a=m)",
    "self._plain(m)",
    "self._shared(m)",
    "Importer._plain(m)",
    "Importer._drop(self, m)",
    "(lambda: self._drop(m))()",
  )
  expect faults(importer("{helpers}\ndef run(self, m: Member): m.salary = 1; {call}")) == ""
}

test "a method of self is followed when it's given a field, or is a context manager" {
  methods = """
    def _push(self, rows): rows.append(1)
    @contextmanager
    def _editing(self, a):
        yield
        a.reset()
    def bare(self, m: Member): self._push(m.periods)
    def wrapped(self, m: Member):
        with self._editing(m): self._push(m.periods)
    """
  expect faults(importer(methods)) == "Importer.bare(m): years, benefit"
}

test "a subclass's version of the method counts too" {
  base =
    importer("def run(self, m: Member): m.salary = 1; self.done(m)\ndef done(self, a): a.reset()")
  expect faults(base + "class Csv(Importer):\n    def done(self, a): super().done(a)") == ""
  expect faults(base + "class Csv(Importer):\n    def done(self, a): pass")
    == "Importer.run(m): benefit"
}

test "in the class's own method, self is another object" {
  clearing = each("self.reset()", "super().reset()", "Member.reset(self)", "del self.benefit")
  code = "class Officer(Member):\n    def f(self, m: 'Officer'): m.salary = 1; {clearing}"
  expect faults(code) == "Officer.f(m): benefit"
}

test "what's put in one field of self isn't in the others" {
  methods = "def run(self, m: Member): self.log.append(m.salary); self.stats.counts[0] = 1"
  expect faults(importer(methods)) == ""
}

test "the rules that go by how code is written take the name for self" {
  code = """
    class Officer(Member):
        def f(self, m: 'Officer'): m.salary = 1; m.benefit = m.years * m.salary
        def g(self, m: 'Officer'): m.salary = 1; m.benefit = self.years * self.salary
    def h(m: Member):
        m.hired = 1
        for name in dir(type(m)):
            if isinstance(getattr(type(m), name), cached_property): m.__dict__.pop(name, None)
    """
  expect faults(code) == "Officer.g(m): benefit"
}

test "a private function that's followed isn't judged on its own, but a public one is" {
  name = each("_set", "set_it")
  code = "def {name}(a: Member): a.salary = 1\ndef f(m: Member): {name}(m); m.reset()"
  expect faults(code) == if name == "_set" { "" } else { "set_it(a): benefit" }
}

test "a private function is judged for each name that isn't followed into it" {
  expect faults("def _f(a: Member): a.salary = 1; a.x or _f(a)") == "_f(a): benefit"
  code = """
    def _move(a: Member, b: Member): a.salary = b.salary = 1
    def f(m: Member, other): _move(m, other); m.reset()
    """
  expect faults(code) == "_move(b): benefit"
}

test "of private functions that call each other, one is judged" {
  chain = "def _g(a: Member): a.salary = 1\ndef _f(a: Member): _g(a); a.reset()"
  expect changes(after_member(chain), outside: true).last() == "_f(a): salary -> benefit"
  expect faults(chain) == ""
  expect faults("def _f(a: Member): a.salary = 1; _g(a)\ndef _g(a: Member): a.x or _f(a)")
    == "_f(a): benefit"
}

test "it's enough that the class itself, or a subclass's object, is followed into it" {
  helper = "def _set(a: Member): a.salary = 1\n"
  expect forgets(member("def f(self): _set(self); del self.benefit") + helper, outside: true) == ""
  expect faults(helper + "class Officer(Member): pass\ndef f(m: Officer): _set(m); m.reset()") == ""
}
