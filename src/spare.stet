// Finds the clearings that a method could do without.
import ./faults
import ./flow { Node }
import ./outline { Method }
import ./search { Entry }
import ./steps { Place }
import ./watch { Watch }

// An unnecessary clearing. `routine` is the one that it's written in. `is_affected` says whether
// the method changes anything that the figure is built on.
pub data Spare { place: Place, figure: Size, routine: Size, is_affected: Bool }

// Returns the method's unnecessary clearings, in the order of their lines.
pub fn of(
  method: Method,
  nodes: [Node],
  watches: [Watch],
  forgets: [Size],
  may_change: Set<Size>,
) -> List<Spare> {
  claim every clearing in result { not may_change.has(clearing.figure) }

  var unnecessary = List<Spare>()
  reached = flow.reachable(nodes, [method.routine])
  if method.is_constructor or not does_more_than_clear(reached, nodes) { return unnecessary }
  for watched in watches {
    if not forgets.has(watched.figure) and not may_change.has(watched.figure) {
      unnecessary.append(spare_in(reached, nodes, watched, faults.entry_of(method)))
    }
  }

  unnecessary.sorted_by(clearing => (clearing.place.file, clearing.place.line))
}

// A method that only clears is there for callers that make their own changes.
fn does_more_than_clear(reached: Set<Size>, nodes: [Node]) -> Bool {
  reached.any(
    at => nodes[at].move is :acts(:changes(:field(_) | :any_field) | :reads(:figure(_)), _)
  )
}

fn spare_in(reached: Set<Size>, nodes: [Node], watched: Watch, start: Entry) -> List<Spare> {
  claim every clearing in result { clearing.figure == watched.figure }

  var routines = Map<Place, Size>(), is_affected = false
  for at in reached {
    node = nodes[at]
    if node.move is :acts(:clears(figure), _) and figure == watched.figure {
      routines[node.place] = node.routine
    }

    if node.move is :acts(:may_change(ingredient, _), _) and watched.is_outdated_by(ingredient) {
      return []  // The author may know better.
    }

    if watched.effect_of(node) == :outdates { is_affected = true }
  }

  // A helper's lines are tried last, since other methods may need them.
  lines = routines.keys().sorted_by(place => (routines[place] != start.routine, -place.line))
  clearings(nodes, watched, start, lines).map(place => {
    Spare { place, figure: watched.figure, routine: routines[place], is_affected }
  })
}

// Returns those of the lines whose clearing of the figure can be left out, all at the same time. Of
// two that make each other unnecessary, it's the one that's listed first.
fn clearings(nodes: [Node], watch: Watch, start: Entry, lines: [Place]) -> List<Place> {
  claim result.is_empty() or search.no_path_harms(nodes, Watch { ..watch, left_out: result }, start)

  var spared = List<Place>()
  for line in lines {
    without = Watch { ..copy watch, left_out: copy spared + [line] }
    if search.is_safe(nodes, without, start) { spared = without.left_out }
  }

  spared
}

// Returns whether the figure is safe with none of its clearings at all.
pub fn can_do_without_any(nodes: [Node], watch: Watch, start: Entry) -> Bool {
  lines =
    nodes.filter_map(node => if node.move is :acts(:clears(_), _) { node.place } else { none })
  search.is_safe(nodes, Watch { ..copy watch, left_out: lines }, start)
}
