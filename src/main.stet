// figures PATH...
//
// Reads Python source, and reports on the figures that its classes remember.
import cli
import io
import system
import ./findings
import ./outline { Python }
import ./report
import ./sources { Sources }

// Finds the methods that change an ingredient of a remembered figure without clearing the figure.
// Each PATH is a Python file, or a folder of them.
data Options { paths: Paths }

type Paths = List<cli.File> where it.size > 0, "name a Python file or a folder"

Options is cli.Cli { paths as "PATH" }

fn complain(message: Str) { _ = io.report(2, "figures: {system.unquoted_line(message)}") }

fn main() -> u8 {
  options = cli.read<Options>("figures") catch e { return cli.report(e) }
  var found = Sources {}
  for path in options.paths { found.add(path.path(), path.text()) }
  if found.files.is_empty() and found.failures.is_empty() {
    found.failures.push("there are no Python files there")
  }

  parsed = Python.outline(found.files)
  failures = found.failures + parsed.problems.map(problem => {
    "{found.files[problem.place.file].path}:{problem.place.line}: {problem.message}"
  })

  checked = findings.of(parsed)
  io.write_stdout(report.text(checked, found.files)) catch e {
    complain("the output is incomplete: {e}")
    return 2
  }

  for failure in failures { complain(failure) }
  if not failures.is_empty() { return 2 }
  if checked.any(class => class.faulty_methods() > 0) { 1 } else { 0 }
}
