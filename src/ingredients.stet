// Works out what each figure is built on.
import graph
import ./flow { Node }
import ./outline { Figure }
import ./steps { Ingredient }

// `direct` is what the figure's own calculation reads, with the methods that it calls. `all` adds
// what's behind each figure among those, and so on.
pub data Ingredients { direct: Set<Ingredient>, all: Set<Ingredient> }

// Returns whether a change to `changed` makes the figure stale.
pub fn Ingredients.include(self, changed: Ingredient) -> Bool {
  match changed {
    :field(_) => @all.has(changed) or @all.has(:any_field)
    :figure(_) => @all.has(changed)
    :any_field => not @all.is_empty()
  }
}

pub fn of(figure: Figure, figures: [Figure], nodes: [Node]) -> Ingredients {
  Ingredients {
    direct: read_by(flow.reachable(nodes, figure.calculations), nodes),
    all: read_by(graph.reachable(figure.calculations, at => leads_to(nodes[at], figures)), nodes),
  }
}

// Reading a figure leads into its calculation, just as a call leads into a method.
fn leads_to(node: Node, figures: [Figure]) -> List<Size> {
  :acts(:reads(:figure(used)), next) = node.move else return node.successors()
  next + figures[used].calculations
}

fn read_by(reached: Set<Size>, nodes: [Node]) -> Set<Ingredient> {
  var found = Set<Ingredient>()
  for at in reached {
    if nodes[at].move is :acts(:reads(ingredient), _) { found.add(ingredient) }
  }

  found
}
