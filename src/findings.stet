// Checks each method of a class against each of its figures.
import ./flow { Node }
import ./ingredients { Ingredients }
import ./outline { Class, Method }
import ./steps { Ingredient, Place }

// A line that changes an ingredient, and the figures that this makes stale.
pub data Change { place: Place, ingredient: Ingredient, must_clear: List<Size> }

pub data Verdict { method: Method, changes: List<Change> }

// `built_on` has an item for each of the class's figures, and `verdicts` for each of its methods.
pub data Findings { class: Class, built_on: List<Ingredients>, verdicts: List<Verdict> }

pub fn of(class: Class) -> Findings {
  nodes = flow.graph_of(class.routines)
  built_on = class.figures.map(figure => ingredients.of(figure, class.figures, nodes))
  verdicts = class.methods.map(method => {
    Verdict {
      method,
      changes: changes_in(flow.reachable(nodes, [method.routine]), nodes, built_on),
    }
  })

  Findings { class, built_on, verdicts }
}

// Returns the changes that make some figure stale, in the order of their lines.
fn changes_in(reached: Set<Size>, nodes: [Node], built_on: [Ingredients]) -> List<Change> {
  var changes = List<Change>(), seen = Set<(Place, Ingredient)>()
  for at in reached {
    :acts(:changes(ingredient), _) = nodes[at].move else continue
    place = nodes[at].place
    if not seen.add((place, ingredient)) { continue }

    var must_clear = List<Size>()
    for figure, behind in built_on {
      if behind.include(ingredient) { must_clear.push(figure) }
    }

    if not must_clear.is_empty() { changes.push(Change { place, ingredient, must_clear }) }
  }

  changes.sorted_by(change => (change.place.file, change.place.line))
}
