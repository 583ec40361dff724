// These tests run the real main, and the real Python, on a simulated disk.
import system { FakeDisk, FakeEnv, FakeLog, FakeStdout }

const member = """
  from functools import cached_property as remembered, lru_cache
  class Member:
      @remembered
      def years(self): return len(self.periods)
      @lru_cache(maxsize=None)
      def benefit(self, age): return self.years * self.salary
  class Plain:
      def years(self): return 1
  """

const example: [u8] = embed "../examples/member.py"
const example_report: [u8] = embed "../examples/member.txt"

fn project() -> FakeDisk {
  var disk = FakeDisk.new()
  disk.files["plan/member.py"] = copy member.bytes
  disk.files["plan/README"] = copy "not Python".bytes
  disk.files["plan/.venv/broken.py"] = copy "(".bytes
  disk.files["forgets.py"] =
    concat([member.replace("class Plain:", "    def set(self): self.salary = 1\nclass Plain:")])
  disk.files["officer.py"] = concat([member, "\nclass Officer(Member): pass"])
  disk.files["examples/member.py"] = copy example
  disk.files["docs/README"] = []
  disk.files["broken.py"] = copy "x = 1\ndef f(:\n".bytes
  disk.files["binary.py"] = [0xff, 0xfe, 0]
  disk.files["exits.py"] = copy "import os\nos._exit(7)\n".bytes
  disk
}

with Env = FakeEnv.new(),
  Fs, Disk, FileInfo = project(),
  Log = FakeLog.new(),
  Stdout, Console = FakeStdout.new()

fn run(take arguments: List<Text>) -> u8 {
  Env.arguments = arguments
  main()
}

test "the example's whole report" {
  expect run(["examples/member.py"]) == 1 and Stdout.out == example_report
}

test "a folder's Python files are each read once" {
  expect run(["plan/", "./plan/member.py"]) == 0
  expect Stdout.out == """
    Member (plan/member.py:2)

      Figure   Kept by           Built on       And through those
      years    @cached_property  periods
      benefit  @lru_cache        salary, years  periods

      No method changes an ingredient.

    2 remembered figures in 1 class: 0 methods forget, 0 clearings are unnecessary.

    """
}

test "a file that can't be read fails the run, and the others are still checked" {
  expect run([each("broken.py", "binary.py", "missing.py"), "plan"]) == 2
  expect Log.lines.size == 1 and Stdout.out.contains("Member")
}

test "a method that forgets fails the run" {
  expect run(["forgets.py"]) == 1 and run(["forgets.py", "missing.py"]) == 2
}

test "a subclass that adds nothing isn't spelled out again" {
  expect run(["officer.py"]) == 0
  expect Stdout.out.contains("Officer (officer.py:9)\n\n  The same as Member.\n")
}

test "a syntax error is given with its line" {
  expect run(["broken.py"]) == 2 and Log.lines == ["figures: broken.py:2: invalid syntax"]
}

test "a run with nothing to check doesn't pass" { expect run(["docs"]) == 2 and run([]) == 2 }

test "the code isn't run" { expect run(["exits.py"]) == 0 }
