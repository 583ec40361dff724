// Helpers that check a sample of Python, and sum up what's found in a few words.
import ./findings { Findings }
import ./outline { Python, Source }
import ./report

pub fn check(code: Str) -> List<Findings> {
  parsed = Python.outline([Source { path: "sample.py", code: copy code.bytes }])
  expect parsed.problems == []
  parsed.classes.map(class => findings.of(class))
}

// Lists each figure with all that it's built on, as in "years(hired, left) pay(salary)".
pub fn built_on(code: Str) -> Text {
  var entries = List<Text>()
  for found in check(code) {
    for index, figure in found.class.figures {
      names = report.ingredient_names(found.built_on[index].all.keys(), index, found.class)
      entries.push("{figure.name}({names})")
    }
  }

  entries.join(" ")
}
