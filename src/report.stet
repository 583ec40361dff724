// Lays the findings out as text.
import printf
import unicode
import ./findings { Findings }
import ./outline { Class, Source }
import ./steps { Ingredient }

pub fn text(checked: [Findings], sources: [Source]) -> Text {
  var report = ""
  for found in checked {
    class = found.class
    path = sources[class.place.file].path
    report.add(printf.replace_control_chars("{class.name} ({path}:{class.place.line})"))
    report.add("\n\n{figure_table(found)}\n")
  }

  report
}

fn figure_table(found: Findings) -> Text {
  var rows: List<List<Text>> = [["Figure", "Kept by", "Built on", "And through those"]]
  for index, figure in found.class.figures {
    built_on = found.built_on[index]
    direct = ingredient_names(built_on.direct.keys(), index, found.class)
    indirect = built_on.all.keys().filter(ingredient => not built_on.direct.has(ingredient))
    rows.push([figure.name, figure.kept_by, direct, ingredient_names(indirect, index, found.class)])
  }

  indented(rows, "  ")
}

// Lists the ingredients of a figure in alphabetical order, without the figure itself.
pub fn ingredient_names(ingredients: [Ingredient], figure: Int, class: Class) -> Text {
  others = ingredients.filter(ingredient => not (ingredient is :figure(used) and used == figure))
  others.map(ingredient => name_of(ingredient, class)).sorted().join(", ")
}

fn name_of(ingredient: Ingredient, class: Class) -> Text {
  match ingredient {
    :field(name) => name
    :figure(index) => class.figures[index].name
    :any_field => "any field"
  }
}

fn indented(rows: [List<Text>], margin: Str) -> Text {
  unicode.format_table(rows, []).lines().map(line => "{margin}{line.trim_end()}\n").join("")
}
