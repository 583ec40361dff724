// What's listed under "Not followed" when a figure has many guesses.
import ./samples { gaps, indent, printed }

// Joins `p.n0`, `p.n1` and so on, up to that many.
fn attributes(count: Size, separator: Str) -> Text {
  List.filled_by(count, n => "p.n{n}").join(separator)
}

// A class whose figure reads 30 names, with these methods added from line 4 on.
fn plan(methods: Str) -> Text {
  "class Plan:\n    @cached_property\n"
    + "    def total(self): return [({attributes(30, ", ")}) for p in self.periods]\n"
    + indent(methods)
}

test "twenty guesses are listed, and any more are summed up" {
  count = each(1..30)
  found = gaps(plan("def f(self, p):\n    {attributes(count, " = ")} = 0"))
  if count <= 20 {
    sorted = List.filled_by(count, n => "n{n}").sorted()
    expect found == sorted.map(name => "5 `{name}` changes here, and total may be built on it")
  } else {
    expect found == ["4 f may change total, going by names"]
  }
}

test "it's the lines that are counted, and not the names or the methods that lead to them" {
  callers = "def f(self, p): self._put(p)\ndef g(self, p): self._put(p)\ndef _put(self, p):\n"
  change = "    p.n0 = p.n0 = 0\n"
  expect gaps(plan(callers + change.repeat(20))).size == 20
  expect gaps(plan(callers + change.repeat(21)))
    == ["4 f may change total, going by names", "5 g may change total, going by names"]
}

test "a method only gets a line if it would have led to a guess" {
  code = plan("""
    def wipe(self, p): {attributes(21, " = ")} = 0
    def __init__(self, p): p.n0 = 0
    def clears(self, p): p.n0 = 0; del self.total
    def other(self, p): p.note = 0
    def in_table(self): self.periods[0].n0 = 0
    def implied(self, p): p[0] = 0
    @final
    def last(self, p): p.close()
    """)
  rest =
    "class P:\n    def __setitem__(self, at, x): self.n1 = x\n    def close(self): self.n29 = 0"
  expect gaps(code + rest).filter(gap => not gap.starts_with("3 "))
    == ["4 wipe may change total, going by names", "11 last may change total, going by names"]
}

test "each class has its own count, and a summary is sorted as a guess is" {
  code = plan("""
    @cached_property
    def first(self): return self.p.n0
    def f(self, p): audit(self); {attributes(20, " = ")} = 0
    """)
  found = gaps("{code}class Large(Plan):\n    def g(self, p): p.n20 = 0")
  expect found.size == 22 + 4
  expect found[22..] == [
    "6 `audit(self)` may change any field",
    "6 f may change total, going by names",
    "6 `n0` changes here, and first may be built on it",
    "8 g may change total, going by names",
  ]
}

test "the whole report, with one figure summed up and another listed" {
  code = """
    from functools import cached_property


    class Member:
        @cached_property
        def career(self):
            pay = self.pay
            return pay.y01 + pay.y02 + pay.y03 + pay.y04 + pay.y05 + pay.y06 + pay.y07 + pay.y08 + pay.y09 + pay.y10 + pay.y11 + pay.y12 + pay.y13 + pay.y14 + pay.y15 + pay.y16 + pay.y17 + pay.y18 + pay.y19 + pay.y20 + pay.y21

        @cached_property
        def earlier(self):
            pay = self.pay
            return pay.y01 + pay.y02 + pay.y03 + pay.y04 + pay.y05 + pay.y06 + pay.y07 + pay.y08 + pay.y09 + pay.y10 + pay.y11 + pay.y12 + pay.y13 + pay.y14 + pay.y15 + pay.y16 + pay.y17 + pay.y18 + pay.y19 + pay.y20

        def wipe(self, record):
            record.y01 = record.y02 = record.y03 = record.y04 = record.y05 = record.y06 = record.y07 = record.y08 = record.y09 = record.y10 = record.y11 = record.y12 = record.y13 = record.y14 = record.y15 = record.y16 = record.y17 = record.y18 = record.y19 = record.y20 = 0

        def set_last(self, record, amount):
            record.y21 = amount

        def correct_last(self, record, amount):
            record.y21 = amount
            self.__dict__.pop("career", None)
    """
  expect printed("member.py", code) == """
    Member (member.py:4)

      Figure   Kept by           Built on  And through those
      career   @cached_property  pay
      earlier  @cached_property  pay

      No method changes an ingredient.

      Not followed
        line 15  wipe may change career, going by names
        line 16  `y01` changes here, and earlier may be built on it
        line 16  `y02` changes here, and earlier may be built on it
        line 16  `y03` changes here, and earlier may be built on it
        line 16  `y04` changes here, and earlier may be built on it
        line 16  `y05` changes here, and earlier may be built on it
        line 16  `y06` changes here, and earlier may be built on it
        line 16  `y07` changes here, and earlier may be built on it
        line 16  `y08` changes here, and earlier may be built on it
        line 16  `y09` changes here, and earlier may be built on it
        line 16  `y10` changes here, and earlier may be built on it
        line 16  `y11` changes here, and earlier may be built on it
        line 16  `y12` changes here, and earlier may be built on it
        line 16  `y13` changes here, and earlier may be built on it
        line 16  `y14` changes here, and earlier may be built on it
        line 16  `y15` changes here, and earlier may be built on it
        line 16  `y16` changes here, and earlier may be built on it
        line 16  `y17` changes here, and earlier may be built on it
        line 16  `y18` changes here, and earlier may be built on it
        line 16  `y19` changes here, and earlier may be built on it
        line 16  `y20` changes here, and earlier may be built on it
        line 18  set_last may change career, going by names

    2 remembered figures in 1 class: 0 methods forget, 0 clearings are unnecessary.
    22 things weren't followed.

    """
}
