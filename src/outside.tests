// How a function with a known name is checked, with --outside.
import ./samples { after_member, changes, forgets, gaps, indent, member, unnecessary }

fn faults(code: Str) -> Text { forgets(after_member(code), outside: true) }

// The body starts on line 12.
fn function(body: Str) -> Text { "def f(m: Member, x):\n{indent(body)}" }

test "a function is checked by the rules for a method" {
  expect faults(function("m.salary = x\nm.reset()")) == ""
  expect faults(function("m.reset()\nm.salary = x")) == ""
  expect faults(function("m.reset()\nm.benefit\nm.salary = x")) == "f(m): benefit"
  expect faults(function("m.salary = x\nm.benefit\nm.reset()")) == "f(m): benefit"
  expect faults(function("for p in m.periods: p.end = x\ndel m.years")) == "f(m): benefit"
  expect faults(function("same = m\nsame.salary = x")) == "f(m): benefit"
  expect faults(function("m.salary = x\nyield\nm.reset()")) == "f(m): benefit"
}

test "it's checked under each subclass, and under no base class" {
  code = """
    class Officer(Member):
        @cached_property
        def bonus(self): return self.salary
    def f(m: Member): m.salary = 1; m.reset()
    def g(m: Officer): m.hired = 1
    """
  expect faults(code) == "f(m): bonus; g(m): years, benefit"
}

test "the checks follow the class's own methods, in the order of the source" {
  code = """
    def z(b: Member, a: Member): a.salary = b.salary = 1
    class Importer:
        def __init__(self, m: Member): m.salary = 1
    def y(m: Member): m.salary = 1
    """
  methods = "def absorb(self, other: 'Member'): other.salary = 1\ndef own(self): self.salary = 1"
  expect changes(member(methods) + code, outside: true).map(row => "{row.cut(':').0}")
    == ["own", "Member.absorb(other)", "z(b)", "z(a)", "Importer.__init__(m)", "y(m)"]
}

test "a function's clearings are never called unnecessary" {
  code = function("m.salary = x\ndel m.years, m.benefit\nm.reset()")
  expect unnecessary(after_member(code), outside: true) == []
}

test "what a function does that can't be followed isn't listed" {
  code = function("audit(m)\nm.periods.tidy()\ndelattr(m, x)\nx.rate = 1")
  expect gaps(after_member(code), outside: true) == []
}
