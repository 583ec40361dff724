// Those of README.md's limits that the owner has accepted. test/run.sh has the one on links.
import ./samples { changes, forgets, guessed, indent, method, unnecessary }

// A class whose memo has this test, and whose method f has this body.
fn memo(is_missing: Str, body: Str) -> Text {
  getter = """
    class Member:
        def benefit(self):
            if {is_missing}:
                self._x = self.salary * 2
                self._dirty = False
            return self._x
    """
  "{getter}\n{indent("def f(self, x):\n{indent(body)}")}"
}

test "an answer that's put back by hand is trusted" {
  code = memo("self._x is None", "was = self._x\nself._x = None\nself.salary = x\nself._x = was")
  expect changes(code) == ["f: salary -> benefit"] and forgets(code) == ""
}

test "an item that's changed by its old name only goes by names" {
  code = """
    class Member:
        @cached_property
        def years(self): return sum(p.end for p in self.periods)
        def add(self, p):
            self.periods.append(p)
            p.end = 1
    """
  expect changes(code) == ["add: periods -> years"] and guessed(code) == ["6 end -> years"]
}

test "adding to a row is a change only if what's added is plainly a collection" {
  row = "row = self.periods[0]\n"
  start = "    def __init__(self): self.periods = []"
  expect forgets(method("{row}row += [x]") + start) == "f: years, benefit"
  expect forgets(method("{row}row += x") + start) == ""
  expect unnecessary(method("{row}row += x\nself.n = 1\ndel self.years") + start) == []
}

test "a generator expression runs where it's written" {
  later = "rows = (self.periods.pop() for _ in x)\ndel self.years, self.benefit\nlist(rows)"
  expect changes(method(later)) == ["f: periods -> years, benefit"] and forgets(method(later)) == ""
}

test "resetting either of the two things in a memo's test counts" {
  both = "self._dirty and self._x is None"
  expect forgets(memo(both, "self.salary = x")) == "f: benefit"
  expect forgets(memo(both, "self.salary = x\n{each("self._dirty = True", "self._x = None")}"))
    == ""
}
