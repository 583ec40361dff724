// Keeps the clearings that a caller counts on, when it makes a change and has a method clear.
// Throughout, `counted_on` has for each callee the figures that some caller of it may change.
import ./flow { Node }
import ./needs { Need, Needs }
import ./outline { Callee, Method }
import ./search { Entry }
import ./spare
import ./steps { Place }
import ./watch { Watch }

// Some caller counts on a callee of this method's name to clear the figure.
pub spec fn is_counted_on(
  method: Method,
  figure: Size,
  callees: [Callee],
  counted_on: [Set<Size>],
) -> Bool {
  any at, callee in callees {
    callee.name == method.name and counted_on.get(at) is some(figures) and figures.has(figure)
  }
}

// Some path through the callee clears the figure at this line.
spec fn may_clear(callee: Callee, place: Place, nodes: [Node], watched: Watch) -> Bool {
  opaque
  any routine in callee.routines {
    any route: search.Route {
      at = search.walk(nodes, watched, Entry { routine, state: :fresh }, route.choices).here.node
      spare.clears_at(nodes, at, watched.figure) and nodes[at].place == place
    }
  }
}

// A callee may clear the figure at this line, and some caller counts on it to.
pub spec fn is_line_counted_on(
  place: Place,
  callees: [Callee],
  counted_on: [Set<Size>],
  nodes: [Node],
  watched: Watch,
) -> Bool {
  any at, callee in callees {
    counted_on.get(at) is some(figures)
      and figures.has(watched.figure)
      and may_clear(callee, place, nodes, watched)
  }
}

// Returns the figures that a caller counts on this method to clear.
pub fn figures_for(method: Method, callees: [Callee], counted_on: [Set<Size>]) -> Set<Size> {
  claim every figure: Size {
    result.has(figure) == is_counted_on(method, figure, callees, counted_on)
  }

  var figures = Set<Size>()
  for at, callee in callees {
    invariant every figure: Size {
      figures.has(figure) == any i in 0..at {
        callees[i].name == method.name and counted_on.get(i) is some(known) and known.has(figure)
      }
    }

    if callee.name == method.name { figures.add_all(counted_on[at]) }
  }

  figures
}

// Notes each line at which a callee clears a figure that's counted on.
pub fn note_needs(
  edit needed: Needs,
  class: Size,
  callees: [Callee],
  counted_on: [Set<Size>],
  nodes: [Node],
) {
  claim needed.includes(old needed)
  claim every watched: Watch {
    every line: Place {
      if is_line_counted_on(line, callees, counted_on, nodes, watched) {
        needed.is_missed(class, line, watched.figure)
      }
    }
  }

  for at, callee in callees {
    note_lines(edit needed, class, callee.name, counted_on[at], clearings_by(callee, nodes))
  }
}

fn note_lines(
  edit needed: Needs,
  class: Size,
  method: Str,
  figures: Set<Size>,
  clearings: Set<(Place, Size)>,
) {
  claim needed.includes(old needed)
  claim every each in clearings {
    if figures.has(each.1) { needed.is_missed(class, each.0, each.1) }
  }

  for (place, figure) in clearings {
    if figures.has(figure) {
      needed.add(class, Need { place, figure, method, reason: :changes })
    }
  }
}

fn clearings_by(callee: Callee, nodes: [Node]) -> Set<(Place, Size)> {
  claim every watched: Watch {
    every line: Place {
      if may_clear(callee, line, nodes, watched) { result.has((line, watched.figure)) }
    }
  }

  var found = Set<(Place, Size)>()
  reached = flow.reachable(nodes, callee.routines)
  for at in reached {
    invariant every done in reached {
      if not _rest.has(done)
          and nodes.get(done) is some(node)
          and node.move is :acts(:clears(cleared), _) {
        found.has((node.place, cleared))
      }
    }

    if nodes[at].move is :acts(:clears(figure), _) { found.add((nodes[at].place, figure)) }
  }

  prove every watched: Watch {
    every routine in callee.routines {
      every route: search.Route {
        reached.has(
          search.walk(nodes, watched, Entry { routine, state: :fresh }, route.choices).here.node
        )
      }
    }
  } by {
    search.stays_among(nodes, watched, Entry { routine, state: :fresh }, reached, route.choices)
  }

  found
}
