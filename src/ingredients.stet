// Works out what each figure is built on.
import ./flow { Node }
import ./outline { Figure }
import ./steps { Ingredient }

// `direct` is what the figure's own calculation reads, with the methods that it calls. `all` adds
// what's behind each figure among those, and so on.
pub data Ingredients { direct: Set<Ingredient>, all: Set<Ingredient> }

// Returns whether a change to `changed` makes the figure stale.
pub fn Ingredients.include(self, changed: Ingredient) -> Bool {
  match changed {
    :field(_) => @all.has(changed) or @all.has(:any_field)
    :figure(_) => @all.has(changed)
    :any_field => not @all.is_empty()
  }
}

pub fn of(figure: Figure, figures: [Figure], nodes: [Node]) -> Ingredients {
  // Whatever is read at the end of a chain of steps, calls and other figures is an ingredient.
  claim every chain: [Size] {
    if is_chain(chain, figure, figures, nodes) and chain.last() is some(end) {
      if nodes.get(end) is some(node) and node.move is :acts(:reads(read_here), _) {
        result.all.has(read_here)
      }
    }
  }

  behind = nodes_behind(figure, figures, nodes)
  prove every chain: [Size] {
    if is_chain(chain, figure, figures, nodes) and chain.last() is some(end) { behind.has(end) }
  }

  Ingredients {
    direct: read_by(flow.reachable(nodes, figure.calculations), nodes),
    all: read_by(behind, nodes),
  }
}

fn nodes_behind(figure: Figure, figures: [Figure], nodes: [Node]) -> Set<Size> {
  claim every start in figure.calculations { result.has(start) }
  claim every from in result {
    every to: Size {
      if is_link(from, to, figures, nodes) { result.has(to) }
    }
  }

  var behind = Set.of(figure.calculations), done = 0
  while done < behind.size {
    invariant every i in 0..done {
      every to: Size {
        if is_link(behind.key_at(i), to, figures, nodes) { behind.has(to) }
      }
    }

    behind.extend(leads_to(nodes[behind.key_at(done)], figures))
    done += 1
  }

  behind
}

// Reading a figure leads into its calculation, just as a call leads into a method.
fn leads_to(node: Node, figures: [Figure]) -> List<Size> {
  :acts(:reads(:figure(used)), next) = node.move else return node.successors()
  next + figures[used].calculations
}

fn read_by(reached: Set<Size>, nodes: [Node]) -> Set<Ingredient> {
  claim every at in reached {
    if nodes.get(at) is some(node) and node.move is :acts(:reads(read_here), _) {
      result.has(read_here)
    }
  }

  var found = Set<Ingredient>()
  for at in reached {
    if nodes[at].move is :acts(:reads(ingredient), _) { found.add(ingredient) }
  }

  found
}

pub spec fn is_chain(chain: [Size], figure: Figure, figures: [Figure], nodes: [Node]) -> Bool {
  chain.first() is some(first)
    and figure.calculations.has(first)
    and every i in 1..chain.size { is_link(chain[i - 1], chain[i], figures, nodes) }
}

pub spec fn is_link(from: Size, to: Size, figures: [Figure], nodes: [Node]) -> Bool {
  node = nodes.get(from) else return false
  match node.move {
    :acts(action, next) => next.has(to)
      or (action is :reads(:figure(used))
        and figures.get(used) is some(other)
        and other.calculations.has(to))
    :calls(callee, resumes) => to == callee or resumes.values().has(to)
    :ends(_) => false
  }
}
