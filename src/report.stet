// Lays the findings out as text.
import printf
import unicode
import ./faults { Change }
import ./findings { Findings }
import ./outline { Class, Source }
import ./steps { Ingredient, Place }

pub fn text(checked: [Findings], sources: [Source]) -> Text {
  var report = "", shown = Map<Text, Text>()
  for found in checked {
    class = found.class
    path = sources[class.place.file].path
    report.add("{class.name} ({path}:{class.place.line})\n\n")

    // A subclass often adds nothing that matters.
    body = class_text(found, sources)
    if shown.get("{path}\n{body}") is some(name) {
      report.add("  The same as {name}.\n\n")
    } else {
      report.add(body)
      shown["{path}\n{body}"] = class.name
    }
  }

  report.add(summary(checked))
  accepted = accepted_lines(checked).size
  if accepted > 0 {
    report.add("\n{accepted.with_noun("line is", "lines are")} accepted.")
  }

  gaps = checked.sum(found => found.gaps.size)
  if gaps > 0 {
    report.add("\n{gaps.with_noun("thing wasn't", "things weren't")} followed.")
  }

  report.lines().map(line => "{printf.replace_control_chars(line)}\n").join("")
}

fn class_text(found: Findings, sources: [Source]) -> Text {
  gaps: List<List<Text>> =
    found.gaps.map(gap => [location(gap.place, found.class, sources), gap.text])
  not_followed = section("Not followed", indented(gaps, "    "))
  if found.class.figures.is_empty() { return not_followed }

  "{figure_table(found)}\n{change_table(found, sources)}\n"
    + section("Paths that forget", paths(found, sources))
    + section("Unnecessary clearings", unnecessary(found, sources))
    + not_followed
}

fn summary(checked: [Findings]) -> Text {
  if checked.is_empty() { return "No remembered figures were found." }
  figures = checked
    .sum(found => found.class.figures.size)
    .with_noun("remembered figure", "remembered figures")
  faulty =
    checked.sum(found => found.faulty_methods()).with_noun("method forgets", "methods forget")
  spare = checked.sum(found => found.verdicts.sum(verdict => verdict.unnecessary.size))
  classes = checked.size.with_noun("class", "classes")
  "{figures} in {classes}: {faulty}, {spare.with_noun("clearing is", "clearings are")} unnecessary."
}

fn accepted_lines(checked: [Findings]) -> Set<Place> {
  var lines = Set<Place>()
  for found in checked {
    for verdict in found.verdicts {
      for change in verdict.faults.changes {
        if not change.accepted.is_empty() { lines.add(change.place) }
      }
    }
  }

  lines
}

fn section(title: Str, body: Str) -> Text {
  if body.is_empty() { "" } else { "  {title}\n{body}\n" }
}

fn paths(found: Findings, sources: [Source]) -> Text {
  var body = ""
  for verdict in found.verdicts {
    for story, figures in verdict.faults.paths {
      names = figure_names(figures, found.class)
      fault = if story.ends_in_use { "uses the stale {names}" } else { "leaves {names} stale" }
      body.add("    {verdict.method.name} {fault}:\n")
      rows: List<List<Text>> = story.events.map(event => {
        [location(event.place, found.class, sources), "{"  ".repeat(event.depth)}{event.text}"]
      })

      body.add(indented(rows, "      "))
    }
  }

  body
}

fn unnecessary(found: Findings, sources: [Source]) -> Text {
  var rows = List<List<Text>>()
  for verdict in found.verdicts {
    for clearing in verdict.unnecessary {
      name = found.class.figures[clearing.figure].name
      is_own = found.class.routines[verdict.method.routine].has_line(clearing.place)
      helper = found.class.routines[clearing.routine]
      by = if is_own or not helper.has_line(clearing.place) { "" } else { " through {helper.name}" }
      reason = if clearing.is_affected {
        "but its other clearings are enough"
      } else {
        "but changes nothing that it's built on"
      }

      at = location(clearing.place, found.class, sources)
      needed_by = found.to_keep.get((clearing.place, clearing.figure))
      caution = if needed_by is some(other) { " (keep the line for {other})" } else { "" }
      rows.push([at, "{verdict.method.name} clears {name}{by}, {reason}{caution}"])
    }
  }

  indented(rows, "    ")
}

fn figure_table(found: Findings) -> Text {
  var rows: List<List<Text>> = [["Figure", "Kept by", "Built on", "And through those"]]
  for index, figure in found.class.figures {
    built_on = found.built_on[index]
    direct = ingredient_names(built_on.direct.keys(), index, found.class)
    indirect = built_on.all.keys().filter(ingredient => not built_on.direct.has(ingredient))
    rows.push([figure.name, figure.kept_by, direct, ingredient_names(indirect, index, found.class)])
  }

  indented(rows, "  ")
}

fn change_table(found: Findings, sources: [Source]) -> Text {
  var rows: List<List<Text>> = [["Method", "Changes", "At", "Must clear", "Forgets"]]
  for verdict in found.verdicts {
    for change in verdict.rows() {
      rows.push([
        verdict.method.name,
        found.class.name_of(change.ingredient),
        location(change.place, found.class, sources),
        figure_names(change.must_clear, found.class),
        forgotten_names(change, found.class),
      ])
    }
  }

  if rows.size == 1 { "  No method changes an ingredient.\n" } else { indented(rows, "  ") }
}

fn forgotten_names(change: Change, class: Class) -> Text {
  if change.forgets.is_empty() and change.accepted.is_empty() { return "-" }
  (change.forgets + change.accepted).sorted()
    .map(figure => {
      name = class.figures[figure].name
      if change.accepted.has(figure) { "{name} (accepted)" } else { name }
    })
    .join(", ")
}

fn location(place: Place, class: Class, sources: [Source]) -> Text {
  if place.file == class.place.file { return "line {place.line}" }
  "{sources[place.file].path}:{place.line}"
}

pub fn figure_names(figures: [Size], class: Class) -> Text {
  figures.map(figure => class.figures[figure].name).join(", ")
}

// Lists the ingredients of a figure in alphabetical order, without the figure itself.
pub fn ingredient_names(ingredients: [Ingredient], figure: Int, class: Class) -> Text {
  others = ingredients.filter(ingredient => not (ingredient is :figure(used) and used == figure))
  others.map(ingredient => class.name_of(ingredient)).sorted().join(", ")
}

fn indented(rows: [List<Text>], margin: Str) -> Text {
  unicode.format_table(rows, []).lines().map(line => "{margin}{line.trim_end()}\n").join("")
}
