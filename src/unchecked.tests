// The changes that --outside only mentions, since it doesn't know whose they are.
import ./command { run, with_reset }
import ./samples { after_member, gaps, indent, member }

// Lists them as in "12 salary".
fn mentioned(code: Str) -> List<Text> {
  gaps(code, outside: true).filter_map(gap => {
    (try gap.strip_suffix("` changes here, on an object that isn't checked")).replace("`", "")
  })
}

const helpers = """
  def push(rows): rows.append(1)
  class Ledger:
      def record(self): self.count += 1
      def size(self): return self.count
      @staticmethod
      def fill(rows): rows.append(1)
  """

fn changing() -> Str {
  each(
    "@.periods = []",
    "@.periods += [1]",
    "del @.periods",
    "@.periods.append(1)",
    "@.periods[0] = 1",
    "@.periods[0].end = 1",
    "Ledger.fill(@.periods)",
    "rows = @.periods; rows.pop()",
    "for p in @.periods: p.end = 1",
    "setattr(@, 'periods', 1)",
    "@.__dict__['periods'] = 1",
    "heapq.heappush(@.periods, 1)",
    "push(@.periods)",
    "@.periods.record()",
  )
}

test "each kind of change is mentioned, in a function, a closure, a class or top-level code" {
  start = each(
    "def f(x):\n    ",
    "def f(x):\n  def g():\n    ",
    "class Setup:\n    ",
    "if x:\n    ",
    "pass\n",
  )
  line = 11 + start.count("\n")
  code = "{start}{changing().replace("@", each("x", "x.members[0]"))}\n{helpers}"
  expect mentioned(after_member(code)) == ["{line} periods"]
}

test "none is mentioned on self, or on a name that's known to hold any class" {
  name = each("self", "known", "made")
  body = "made = Ledger()\n{changing().replace("@", name)}"
  code = "class Importer:\n    def f(self, known: Ledger):\n{indent(indent(body))}{helpers}"
  expect mentioned(after_member(code)) == []
}

test "a field is followed into a method of self, but not into any method of that name" {
  code = """
    class Importer:
        def put(self, rows): rows.append(1)
        def f(self, x): self.put(x.periods)
        def g(self, x): x.put(x.periods)
    """
  expect mentioned(after_member(code)) == ["13 periods"]
}

test "what isn't a change to an ingredient isn't mentioned" {
  line = each(
    "x.name = x.salary",
    "x.years = 1",
    "salary = 1; periods = []; periods.append(1)",
    "global salary; salary = 1",
    "periods.append(1)",
    "globals()[x] = 1",
    "list(x.periods).append(1)",
    "x.periods.size()",
    "x.__dict__.pop(x.name)",
  )
  expect mentioned(after_member("periods = []\ndef f(x): {line}\n{helpers}")) == []
}

test "a computed name may be any field, and two fields on a line are each mentioned" {
  expect mentioned(after_member("def f(x, name): setattr(x, name, 1)")) == ["11 any field"]
  passing = "def pick(x, name): return getattr(x, name)\ndef f(x): pick(x, x.name).pop()"
  expect mentioned(after_member(passing)) == []
  expect mentioned(after_member("x.salary = y.salary = x.left = 1")) == ["11 left", "11 salary"]
}

test "a figure that's built on every field is built on those that the class has" {
  code = """
    class Member:
        def __init__(self): self.name = 1
        @cached_property
        def text(self): return dumps(self)
    x.name = 1
    x.other = 1
    """
  expect mentioned(code) == ["5 name"]
}

test "a line that the table or a guess gives isn't mentioned again" {
  expect mentioned(after_member("def _set(a): a.salary = 1\ndef f(m: Member): _set(m)")) == []
  expect gaps(member("def f(self, twin): twin.salary = 1"), outside: true)
    == ["6 `salary` changes here, and benefit may be built on it"]
}

test "they don't count toward a figure's 20 guesses" {
  code = member("def f(self, twin): twin.salary = 1") + "x.salary = 1\n".repeat(25)
  found = gaps(code, outside: true)
  expect found.size == 26 and found[0] == "6 `salary` changes here, and benefit may be built on it"
}

test "a change to an object that a known name has let go of is mentioned" {
  code = "def f(m: Member, x):\n    last = m\n    m = x\n    last.salary = 1"
  expect mentioned(after_member(code)) == ["14 salary"]
}

test "a change to an object that isn't checked is mentioned" {
  code = """


    class Advert:
        def __init__(self, salary):
            self.salary = salary


    def repost(advert: Advert, amount):
        advert.salary = amount


    def correct(member, amount):
        member.salary = amount
        member.name = "corrected"


    def credit(by_id: dict[int, Member], key, period):
        by_id[key].periods.append(period)


    first = Member(100)
    first.salary = 200
    """
  ran = run(["--outside", "member.py"], [("member.py", with_reset + code)])
  expect ran.exit_code == 0
  expect ran.output == """
    Member (member.py:4)

      Figure   Kept by           Built on       And through those
      years    @cached_property  periods
      benefit  @cached_property  salary, years  periods

      No method changes an ingredient.

      Not followed
        line 32  `salary` changes here, on an object that isn't checked
        line 37  `periods` changes here, on an object that isn't checked
        line 41  `salary` changes here, on an object that isn't checked

    2 remembered figures in 1 class: 0 methods forget, 0 clearings are unnecessary.
    3 things weren't followed.

    """
}
