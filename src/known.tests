// Which names are known to hold an object, and so are checked with --outside.
import ./command { run, with_reset }
import ./samples { after_member, changes, forgets, forgets_in, indent, member }

// The function changes the salary of whatever its parameter is.
fn with_annotation(annotation: Str) -> Text {
  forgets(after_member("def f(m: {annotation}): m.salary = 1"), outside: true)
}

test "a parameter is known by its annotation" {
  annotation = each(
    "Member",
    "'Member'",
    "Optional[Member]",
    "typing.Optional['Member']",
    "Member | None",
    "'None | Member'",
    "Union[Member, None]",
    "Annotated[Member, 'paid']",
    "Member[int]",
  )
  expect with_annotation(annotation) == "f(m): benefit"
}

test "no other annotation makes it known" {
  annotation =
    each("int", "None", "Member | int", "list[Member]", "type[Member]", "'not Python('", "''", "f")
  expect with_annotation(annotation) == ""
}

test "a starred parameter isn't the object" {
  expect forgets(after_member("def f({each("*", "**")}m: Member): m.salary = 1"), outside: true)
    == ""
}

fn imported_as(line: Str, name: Str) -> Text {
  member = after_member("")
  fix = "{line}\ndef f(m: {name}): m.salary = 1"
  files = [
    ("plan/member.py", member[..]),
    ("plan/models.py", "from .member import Member as Person\nfrom .fix import Loop"),
    ("plan/fix.py", fix[..]),
  ]
  forgets_in(files, outside: true)
}

test "an annotation is followed through imports" {
  expect imported_as("from member import Member as M", "M") == "f(m): benefit"
  expect imported_as("import plan.member as pm", "pm.Member") == "f(m): benefit"
  expect imported_as("if TYPE_CHECKING: from . import member", "'member.Member'") == "f(m): benefit"
  expect imported_as("from .models import Person", "Person") == "f(m): benefit"
  expect imported_as("from elsewhere import Member", "Member") == ""
  expect imported_as("from .models import Loop", "Loop") == ""
}

const makers = """
  class Officer(Member): pass
  class Advert: pass
  def find(key) -> 'Member | None': pass
  async def fetch(key) -> Member: pass
  def guess(key): pass
  class Register:
      def get(self) -> Member: pass
      @staticmethod
      def first() -> Member: pass
      def f(self, x, other: 'Register'):

  """

// Counts the classes, of Member and Officer, under which m is checked after these lines.
fn classes_checked(lines: Str) -> Int {
  body = indent(indent("{lines}\nm.benefit\nm.salary = 1"))
  changes(after_member(makers + body), outside: true).count(row => row.starts_with("Register.f(m)"))
}

test "a variable is known if all that it's given is" {
  lines = each(
    "m = find(x)",
    "m = await fetch(x)",
    "m = self.get()",
    "m = other.get()",
    "m = Register.first()",
    "def near() -> Member: pass\nm = near()",
    "m = None\nif x: m = find(x)",
    "m = find(x) or Member()",
    "m = Officer() if x else Member()",
    "m, n = find(x), 1",
    "print(m := find(x))",
    "m: object = find(x)",
  )
  expect classes_checked(lines) == 2
}

test "it isn't known if anything that it's given isn't" {
  lines = each(
    "m = guess(x)",
    "m = None",
    "m = x.get()",
    "m = find(x)\nm = x",
    "m = find(x) or x",
    "m = Member() if x else Advert()",
    "m = find(x)\nfor m in x: pass",
    "m = find(x)\nwith x as m: pass",
    "m, n = find(x)",
    "find = x\nm = find(x)",
    "global m\nm = find(x)",
    "m = find(x)\ndef swap():\n    nonlocal m\n    m = x",
  )
  expect classes_checked(lines) == 0
  expect forgets(after_member("def f(m): m = Member(); m.years; m.left = 1"), outside: true) == ""
}

test "a new object is of just its class" {
  expect classes_checked(each("m = Member()", "m = Officer()", "m: Member = Officer()")) == 1
}

test "an object that a class method makes may be of a subclass" {
  code = member("@classmethod\ndef f(cls): m = cls(); m.benefit; m.salary = 1")
  expect forgets(code + "class Officer(Member): pass", outside: true)
    == "Member.f(m): benefit; Member.f(m): benefit"
}

// Returns whether m is checked, if these lines take it from @, which is a parameter, a variable or
// a field that's annotated so. It has to be the same for each of those.
fn is_known(annotation: Str, lines: Str) -> Bool {
  (declaration, start, name) = each(
    ("", "pass", "given"),
    ("", "local: $ = x", "local"),
    ("field: $", "pass", "self.field"),
    ("def __init__(self, a: $): self.field = a", "pass", "self.field"),
    ("def __init__(self, a: $): _, self.field = 0, a", "pass", "self.field"),
    ("def start(self): self.field: $ = None", "pass", "self.field"),
    ("@property\ndef field(self) -> $: pass", "pass", "self.field"),
  )
  method = "def f(self, x, given: $):\n    {start}\n{indent(lines.replace("@", name))}"
  code = "class Base:\n    pass\n{indent(declaration)}class Importer(Base):\n{indent(method)}"
  forgets(after_member(code.replace("$", annotation)), outside: true) == "Importer.f(m): benefit"
}

test "an item of an annotated list, set, sequence or iterable is known" {
  annotation =
    each("list[Member]", "'Set[Member] | None'", "Sequence['Member']", "tuple[Member, ...]")
  expect is_known(annotation, each("for m in @: m.salary = 1", "m = @[0]; m.salary = 1"))
}

test "so is one that a comprehension takes" {
  expect is_known("Iterable[Member]", "[setattr(m, 'salary', 1) for _ in x for m in @]")
  expect is_known("Iterable[Member]", "[setattr(m, 'salary', 1) for m in @]")
}

test "so is a value of an annotated dictionary" {
  taking = each(
    "m = @[x]\nif m:",
    "m = @.get(x)\nif m:",
    "m = @.get(x, None)\nif m:",
    "for m in @.values():",
    "for key, m in @.items():",
  )
  expect is_known("Mapping[int, Optional[Member]]", "{taking} m.salary = 1")
}

test "a dictionary's keys and its values aren't mixed up" {
  taking = each("for m in @:", "for m, _ in @.items():")
  expect is_known("dict[Member, int]", "{taking} m.salary = 1")
  expect not is_known("dict[int, Member]", "{taking} m.salary = 1")
}

test "nothing else that comes from a collection is known" {
  taking =
    each("m = @[1:]\nif m:", "m = @.get(x, x)\nif m:", "for m in @.items():", "for _, m in @:")
  expect not is_known("dict[Member, Member]", "{taking} m.salary = 1")
}

test "an annotated field of self is known, and so is what its methods return" {
  code = """
    class Register:
        def get(self, key, year) -> Member: pass
    class Importer:
        def __init__(self, member: Member, register: Register, other):
            self.member, self.register, self.other = member, register, other
        def later(self, member: Member): self.late = member
        def f(self, x): m = @; m.salary = 1
    """
  known = each("self.member", "self.register.get(x, x)")
  expect forgets(after_member(code.replace("@", known)), outside: true) == "Importer.f(m): benefit"
  unknown = each("self.other", "self.late", "x.member")
  expect forgets(after_member(code.replace("@", unknown)), outside: true) == ""
}

test "a starred parameter's items are known" {
  code = "def f(*a: Member, **b: Member):\n    for m in {each("a", "b.values()")}: m.salary = 1"
  expect forgets(after_member(code), outside: true) == "f(m): benefit"
}

test "functions in another file are checked, through quotes and imports" {
  code = """
    from typing import Optional
    from member import Member as Person


    def correct(member: Person, amount, is_final):
        member.salary = amount
        if is_final:
            return
        member.reset()


    def credit(member: Optional["Person"], period):
        member.periods.append(period)
        member.reset()
    """
  ran = run(["--outside", "member.py", "fix.py"], [("member.py", with_reset), ("fix.py", code)])
  expect ran.exit_code == 1
  expect ran.output == """
    Member (member.py:4)

      Figure   Kept by           Built on       And through those
      years    @cached_property  periods
      benefit  @cached_property  salary, years  periods

      Method           Changes  At         Must clear      Forgets
      correct(member)  salary   fix.py:6   benefit         benefit
      credit(member)   periods  fix.py:13  years, benefit  -

      Paths that forget
        correct(member) leaves benefit stale:
          fix.py:6  changes salary
          fix.py:7  `is_final` is true
          fix.py:8  correct(member) returns

    2 remembered figures in 1 class: 1 method forgets, 0 clearings are unnecessary.

    """
}

test "a function's result is checked under each subclass" {
  code = """


    class Officer(Member):
        @cached_property
        def bonus(self):
            return self.salary / 10


    def find(key) -> Member | None:
        return STAFF.get(key)


    def correct(key, amount):
        member = find(key)
        member.salary = amount
        member.reset()
    """
  ran = run(["--outside", "member.py"], [("member.py", with_reset + code)])
  expect ran.exit_code == 1
  expect ran.output == """
    Member (member.py:4)

      Figure   Kept by           Built on       And through those
      years    @cached_property  periods
      benefit  @cached_property  salary, years  periods

      Method           Changes  At       Must clear  Forgets
      correct(member)  salary   line 34  benefit     -

    Officer (member.py:22)

      Figure   Kept by           Built on       And through those
      years    @cached_property  periods
      benefit  @cached_property  salary, years  periods
      bonus    @cached_property  salary

      Method           Changes  At       Must clear      Forgets
      correct(member)  salary   line 34  benefit, bonus  bonus

      Paths that forget
        correct(member) leaves bonus stale:
          line 34  changes salary
          line 35  correct(member) returns

    5 remembered figures in 2 classes: 1 method forgets, 0 clearings are unnecessary.

    """
}
