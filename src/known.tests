// Which names are known to hold an object, and so are checked with --outside.
import ./samples { after_member, forgets, forgets_in }

// The function changes the salary of whatever its parameter is.
fn with_annotation(annotation: Str) -> Text {
  forgets(after_member("def f(m: {annotation}): m.salary = 1"), outside: true)
}

test "a parameter is known by its annotation" {
  annotation = each(
    "Member",
    "'Member'",
    "Optional[Member]",
    "typing.Optional['Member']",
    "Member | None",
    "'None | Member'",
    "Union[Member, None]",
    "Annotated[Member, 'paid']",
    "Member[int]",
  )
  expect with_annotation(annotation) == "f(m): benefit"
}

test "no other annotation makes it known" {
  annotation =
    each("int", "None", "Member | int", "list[Member]", "type[Member]", "'not Python('", "''", "f")
  expect with_annotation(annotation) == ""
}

test "a starred parameter isn't the object" {
  expect forgets(after_member("def f({each("*", "**")}m: Member): m.salary = 1"), outside: true)
    == ""
}

fn imported_as(line: Str, name: Str) -> Text {
  member = after_member("")
  fix = "{line}\ndef f(m: {name}): m.salary = 1"
  files = [
    ("plan/member.py", member[..]),
    ("plan/models.py", "from .member import Member as Person\nfrom .fix import Loop"),
    ("plan/fix.py", fix[..]),
  ]
  forgets_in(files, outside: true)
}

test "an annotation is followed through imports" {
  expect imported_as("from member import Member as M", "M") == "f(m): benefit"
  expect imported_as("import plan.member as pm", "pm.Member") == "f(m): benefit"
  expect imported_as("if TYPE_CHECKING: from . import member", "'member.Member'") == "f(m): benefit"
  expect imported_as("from .models import Person", "Person") == "f(m): benefit"
  expect imported_as("from elsewhere import Member", "Member") == ""
  expect imported_as("from .models import Loop", "Loop") == ""
}
