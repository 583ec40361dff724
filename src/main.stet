// figures [--outside] PATH...
//
// Reads Python source, and reports on the figures that its classes remember.
import cli
import io
import system
import ./findings
import ./outline { Python }
import ./report
import ./sources { Sources }

// Finds the methods that change an ingredient of a remembered figure without clearing the figure.
// Each PATH is a Python file, or a folder of them.
data Options {
  paths: Paths,
  outside: Bool,  // also check the functions that change an object from outside its class
}

type Paths = List<cli.File> where it.size > 0, "name a Python file or a folder"

Options is cli.Cli { paths as "PATH" }

fn complain(message: Str) { _ = io.report(2, "figures: {system.unquoted_line(message)}") }

fn main() -> u8 {
  // A run only passes, or finds a fault, if every file was read and parsed.
  claim if result != 2 { sources.was_all_read() }
  claim if result != 2 {
    every Python.outline(files, _) returned parsed { files.size > 0 and parsed.problems.is_empty() }
  }

  // Unless it only gave help, it then prints the report on what was parsed. It passes exactly if no
  // path does any harm that a mark doesn't accept.
  claim result == 2
    or cli.read<Options> failed _
    or (last Python.outline(_, _) returned parsed
      and last findings.of(given) returned checked
      and identical(given, parsed)
      and result == (if every found in checked { findings.is_sound(found) } { 0 } else { 1 })
      and last report.text(shown, _) returned text
      and identical(shown, checked)
      and io.printed() == text.bytes)

  options = cli.read<Options>("figures") catch e { return cli.report(e) }
  var found = Sources {}
  for path in options.paths {
    invariant if found.failures.is_empty() { sources.was_all_read() }

    found.add(path.path(), path.text())
  }

  if found.files.is_empty() and found.failures.is_empty() {
    found.failures.push("there are no Python files there")
  }

  parsed = Python.outline(found.files, options.outside)
  failures = found.failures + parsed.problems.map(problem => {
    "{found.files[problem.place.file].path}:{problem.place.line}: {problem.message}"
  })

  checked = findings.of(parsed)
  io.write_stdout(report.text(checked, found.files)) catch e {
    complain("the output is incomplete: {e}")
    return 2
  }

  for failure in failures { complain(failure) }
  if not failures.is_empty() { return 2 }
  if checked.any(class => class.faulty_methods() > 0) { 1 } else { 0 }
}
