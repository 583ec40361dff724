// Helpers that check a sample of Python, and sum up what's found in a few words.
import ./findings { Findings }
import ./outline { Python, Source }
import ./report

fn check(code: Str, outside: Bool = false) -> List<Findings> {
  check_files([("sample.py", code)], outside)
}

fn check_files(files: [(Str, Str)], outside: Bool = false) -> List<Findings> {
  sources = files.map(((path, code)) => Source { path, code: copy code.bytes })
  parsed = Python.outline(sources, outside)
  expect parsed.problems == []
  findings.of(parsed)
}

// Lists each figure with all that it's built on, as in "years(hired, left) pay(salary)".
pub fn built_on(code: Str) -> Text {
  var entries = List<Text>()
  for found in check(code) {
    for index, figure in found.class.figures {
      names = report.ingredient_names(found.built_on[index].all.keys(), index, found.class)
      entries.push("{figure.name}({names})")
    }
  }

  entries.join(" ")
}

// A class whose benefit is built on its years, with these methods added from line 6 on.
pub fn member(methods: Str) -> Text {
  figures = """
    class Member:
        @cached_property
        def years(self): return len(self.periods) + self.left - self.hired
        @cached_property
        def benefit(self): return self.years * self.salary
    """
  "{figures}\n{indent(methods)}"
}

// The same class with one method, f, whose body starts on line 7.
pub fn method(body: Str) -> Text { member("def f(self, x):\n{indent(body)}") }

// The same class with a constructor and a method that clears, and then this code from line 11 on.
pub fn after_member(code: Str) -> Text {
  methods = """
    def __init__(self): self.periods = []
    def reset(self):
        self.__dict__.pop("years", None)
        self.__dict__.pop("benefit", None)
    """
  "{member(methods)}\n{code}"
}

pub fn indent(code: Str) -> Text { code.lines().map(line => "    {line}\n").join("") }

// Lists each change with what it must clear, as in "hire: hired -> years, benefit".
pub fn changes(code: Str, outside: Bool = false) -> List<Text> {
  var entries = List<Text>()
  for found in check(code, outside) {
    for verdict in found.verdicts {
      for change in verdict.faults.changes {
        changed = found.class.name_of(change.ingredient)
        figures = report.figure_names(change.must_clear, found.class)
        entries.push("{verdict.method.name}: {changed} -> {figures}")
      }
    }
  }

  entries
}

// Lists the methods that forget a figure, as in "hire: years, benefit; promote: benefit".
pub fn forgets(code: Str, outside: Bool = false) -> Text {
  forgets_in([("sample.py", code)], outside)
}

// The same, for files that are given by their paths and their code.
pub fn forgets_in(files: [(Str, Str)], outside: Bool = false) -> Text {
  var entries = List<Text>()
  for found in check_files(files, outside) {
    for verdict in found.verdicts {
      // The table has to tell the same story as the exit code.
      expect Set.of(verdict.faults.changes.flat_map(change => change.forgets))
        == Set.of(verdict.faults.forgets)
      if verdict.faults.forgets.is_empty() { continue }
      entries.push(
        "{verdict.method.name}: {report.figure_names(verdict.faults.forgets, found.class)}"
      )
    }
  }

  entries.join("; ")
}

// Lists each path that forgets, with the line of each event, after a > for each call that it's in.
pub fn paths(code: Str, outside: Bool = false) -> List<Text> {
  var entries = List<Text>()
  for found in check(code, outside) {
    for verdict in found.verdicts {
      for story, figures in verdict.faults.paths {
        events =
          story.events.map(event => "{">".repeat(event.depth)}{event.place.line} {event.text}")
        entries.push("{report.figure_names(figures, found.class)}: {events.join(" / ")}")
      }
    }
  }

  entries
}

// Lists each unnecessary clearing with its line, as in "rename: 8 years, unaffected".
pub fn unnecessary(code: Str, outside: Bool = false) -> List<Text> {
  var entries = List<Text>()
  for found in check(code, outside) {
    for verdict in found.verdicts {
      for spare in verdict.unnecessary {
        name = found.class.figures[spare.figure].name
        reason = if spare.is_affected { "" } else { ", unaffected" }
        needed_by = found.to_keep.get((spare.place, spare.figure))
        caution = if needed_by is some(other) { ", for {other}" } else { "" }
        entries.push("{verdict.method.name}: {spare.place.line} {name}{reason}{caution}")
      }
    }
  }

  entries
}

// Lists what wasn't followed, each after its line.
pub fn gaps(code: Str, outside: Bool = false) -> List<Text> {
  check(code, outside).flat_map(found => found.gaps.map(gap => "{gap.place.line} {gap.text}"))
}

// Returns the whole report on one file.
pub fn printed(path: Str, code: Str) -> Text {
  report.text(check_files([(path, code)]), [Source { path, code: [] }])
}

// Lists the changes that are mentioned because of their names, as in "9 end -> years".
pub fn guessed(code: Str) -> List<Text> { guessed_in([("sample.py", code)]) }

pub fn guessed_in(files: [(Str, Str)]) -> List<Text> {
  check_files(files).flat_map(found => found.gaps).filter_map(gap => {
    (name, rest) = gap.text.cut_text("` changes here, and ")
    figure = try (try rest).strip_suffix(" may be built on it")
    "{gap.place.line} {name.trim_prefix("`")} -> {figure}"
  })
}
