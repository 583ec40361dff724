// The command itself: which files it reads, and how it exits.
import system { FakeDisk }
import ./command { Run }

const member = """
  from functools import cached_property as remembered, lru_cache
  class Member:
      @remembered
      def years(self): return len(self.periods)
      @lru_cache(maxsize=None)
      def benefit(self, age): return self.years * self.salary
  class Plain:
      def years(self): return 1
  """

const example: [u8] = embed "../examples/member.py"
const example_importer: [u8] = embed "../examples/importer.py"
const example_report: [u8] = embed "../examples/member.txt"

fn project() -> FakeDisk {
  var disk = FakeDisk.new()
  disk.files["plan/member.py"] = copy member.bytes
  disk.files["plan/README"] = copy "not Python".bytes
  disk.files["plan/.venv/broken.py"] = copy "(".bytes
  disk.files["forgets.py"] =
    concat([member.replace("class Plain:", "    def set(self): self.salary = 1\nclass Plain:")])
  disk.files["officer.py"] = concat([member, "\nclass Officer(Member): pass"])
  disk.files["examples/member.py"] = copy example
  disk.files["examples/importer.py"] = copy example_importer
  disk.files["docs/README"] = []
  disk.files["broken.py"] = copy "x = 1\ndef f(:\n".bytes
  disk.files["binary.py"] = [0xff, 0xfe, 0]
  disk.files["exits.py"] = copy "import os\nos._exit(7)\n".bytes
  disk
}

fn run(take arguments: List<Text>) -> Run { command.run_on(project(), arguments) }

test "the example's whole report" {
  ran = run(["examples/member.py"])
  expect ran.exit_code == 1 and ran.output.bytes == example_report
}

test "the example's rows with --outside are those that README.md shows" {
  ran = run(["--outside", "examples/member.py", "examples/importer.py"])
  rows = ran.output.lines()
  expect ran.exit_code == 1
  expect rows.has(
    "  correct(member)  salary   examples/importer.py:5   benefit                    benefit"
  )
  expect rows.has(
    "  Importer.run(m)  salary   examples/importer.py:11  benefit                    benefit"
  )
}

test "a folder's Python files are each read once" {
  ran = run(["plan/", "./plan/member.py"])
  expect ran.exit_code == 0
  expect ran.output == """
    Member (plan/member.py:2)

      Figure   Kept by           Built on       And through those
      years    @cached_property  periods
      benefit  @lru_cache        salary, years  periods

      No method changes an ingredient.

    2 remembered figures in 1 class: 0 methods forget, 0 clearings are unnecessary.

    """
}

test "a file that can't be read fails the run, and the others are still checked" {
  ran = run([each("broken.py", "binary.py", "missing.py"), "plan"])
  expect ran.exit_code == 2 and ran.errors.size == 1 and ran.output.contains("Member")
}

test "a method that forgets fails the run" {
  expect run(["forgets.py"]).exit_code == 1 and run(["forgets.py", "missing.py"]).exit_code == 2
}

test "a subclass that adds nothing isn't spelled out again" {
  ran = run(["officer.py"])
  expect ran.exit_code == 0
  expect ran.output.contains("Officer (officer.py:9)\n\n  The same as Member.\n")
}

test "a syntax error is given with its line" {
  ran = run(["broken.py"])
  expect ran.exit_code == 2 and ran.errors == ["figures: broken.py:2: invalid syntax"]
}

test "a run with nothing to check doesn't pass" {
  expect run(["docs"]).exit_code == 2 and run([]).exit_code == 2
}

test "the code isn't run" { expect run(["exits.py"]).exit_code == 0 }

test "a file that can't be parsed is left out of the report on its folder" {
  broken = """
    class Plan:
        def amend(self)
            pass
    """
  class_code = """
    from functools import cached_property


    class Member:
        @cached_property
        def benefit(self):
            return self.salary / 60

        def promote(self, salary):
            self.salary = salary
            del self.benefit
    """
  ran = command.run(["plan"], [("plan/broken.py", broken), ("plan/member.py", class_code)])
  expect ran.exit_code == 2 and ran.errors.any(line => line.contains("plan/broken.py:2"))
  expect ran.output == """
    Member (plan/member.py:4)

      Figure   Kept by           Built on  And through those
      benefit  @cached_property  salary

      Method   Changes  At       Must clear  Forgets
      promote  salary   line 10  benefit     -

    1 remembered figure in 1 class: 0 methods forget, 0 clearings are unnecessary.

    """
}
