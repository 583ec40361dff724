// Lays the findings out as text.
import printf
import unicode
import ./outline { Class, Source }

pub fn text(classes: [Class], sources: [Source]) -> Text {
  var report = ""
  for class in classes {
    path = sources[class.place.file].path
    report.add(printf.replace_control_chars("{class.name} ({path}:{class.place.line})"))
    report.add("\n\n{figure_table(class)}\n")
  }

  report
}

fn figure_table(class: Class) -> Text {
  var rows: List<List<Text>> = [["Figure", "Kept by"]]
  for figure in class.figures { rows.push([figure.name, figure.kept_by]) }
  indented(rows, "  ")
}

fn indented(rows: [List<Text>], margin: Str) -> Text {
  unicode.format_table(rows, []).lines().map(line => "{margin}{line}\n").join("")
}
