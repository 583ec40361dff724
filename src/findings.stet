// Checks a class.
import ./flow
import ./ingredients { Ingredients }
import ./outline { Class }

// `built_on` has an item for each of the class's figures.
pub data Findings { class: Class, built_on: List<Ingredients> }

pub fn of(class: Class) -> Findings {
  nodes = flow.graph_of(class.routines)
  built_on = class.figures.map(figure => ingredients.of(figure, class.figures, nodes))
  Findings { class, built_on }
}
