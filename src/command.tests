// Helpers for the tests of whole reports, which run the real main on a simulated disk.
import system { FakeDisk, FakeEnv, FakeLog, FakeStdout }
import ./main

// `errors` has the lines of standard error.
pub data Run { exit_code: u8, output: Text, errors: List<Text> }

// Each file is given by its path and its code.
pub fn run(take arguments: List<Text>, files: [(Str, Str)]) -> Run {
  var disk = FakeDisk.new()
  for (path, code) in files { disk.files[path] = copy code.bytes }
  run_on(disk, arguments)
}

pub fn run_on(take disk: FakeDisk, take arguments: List<Text>) -> Run {
  var env = FakeEnv.new(), log = FakeLog.new(), stdout = FakeStdout.new()
  env.arguments = arguments
  with Env = env, Fs, Disk, FileInfo = edit disk, Log = edit log, Stdout, Console = edit stdout {
    exit_code = main.main()
    Run { exit_code, output: Stdout.out.utf8_lossy(), errors: Log.lines }
  }
}

// A test may add methods to this class, from line 16 on.
pub const pension_member = """
  from functools import cached_property


  class Member:
      def __init__(self, salary):
          self.salary = salary
          self.periods = []

      @cached_property
      def years(self):
          return sum(self.periods)

      @cached_property
      def benefit(self):
          return self.years * self.salary

  """

// The same class with a method that clears. A test may add code from line 20 on.
pub const with_reset = """
  {pension_member}
      def reset(self):
          self.__dict__.pop("years", None)
          self.__dict__.pop("benefit", None)

  """
