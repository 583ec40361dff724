// Keeps the clearings that a caller counts on, when it makes a change and has a method clear.
// Throughout, `counted_on` has for each callee the figures that some caller of it may change.
import ./flow { Node }
import ./needs { Need, Needs }
import ./outline { Callee, Method }
import ./steps { Place }

// Returns the figures that a caller counts on this method to clear.
pub fn figures_for(method: Method, callees: [Callee], counted_on: [Set<Size>]) -> Set<Size> {
  var figures = Set<Size>()
  for at, callee in callees {
    if callee.name == method.name { figures.add_all(counted_on[at]) }
  }

  figures
}

// Notes each line at which a callee clears a figure that's counted on.
pub fn note_needs(
  edit needed: Needs,
  class: Size,
  callees: [Callee],
  counted_on: [Set<Size>],
  nodes: [Node],
) {
  for i, callee in callees {
    for (place, figure) in clearings_by(callee, nodes) {
      if counted_on[i].has(figure) {
        needed.add(class, Need { place, figure, method: callee.name, reason: :changes })
      }
    }
  }
}

fn clearings_by(callee: Callee, nodes: [Node]) -> Set<(Place, Size)> {
  var found = Set<(Place, Size)>()
  for at in flow.reachable(nodes, callee.routines) {
    if nodes[at].move is :acts(:clears(figure), _) { found.add((nodes[at].place, figure)) }
  }

  found
}
