// Finds the changes that may leave a figure stale, going by names, in methods that never clear it.
import ./findings { Verdict }
import ./flow { Node }
import ./names { Name, Site, Usage }
import ./outline { Class, Gap }
import ./steps { Place }
import ./trail

// `built_on` has the names that each figure reads. A line's guesses are in the order of the
// figures, and then of the names.
pub fn of(
  class: Class,
  verdicts: [Verdict],
  nodes: [Node],
  built_on: [Set<Name>],
  usages: [Usage],
) -> List<Gap> {
  // Many methods may lead to one site, whose changes are then only worked out once.
  var doubts = Map<Size, Set<Size>>()
  for verdict in verdicts {
    for (at, figure) in doubts_of(verdict, nodes, usages) {
      doubts.get_or_insert(at, Set()).add(figure)
    }
  }

  var found = Set<(Place, Size, Text)>()
  for at, figures in doubts {
    site = usages[at].site else continue
    for name in names.changed_by(at, :named, usages) {
      for figure in figures {
        if names.matters(name, built_on[figure]) { found.add((site.place, figure, name.text())) }
      }
    }
  }

  found.keys().sorted_by(each => (each.1, each.2[..])).map(((place, figure, name)) => {
    Gap {
      place,
      text: "`{name}` changes here, and {class.figures[figure].name} may be built on it",
    }
  })
}

// Pairs the position of each of the method's sites with each figure that it may leave stale.
fn doubts_of(verdict: Verdict, nodes: [Node], usages: [Usage]) -> List<(Size, Size)> {
  var doubts = List<(Size, Size)>()
  if verdict.method.is_constructor { return doubts }
  uncleared =
    verdict.may_change.filter(figure => not trail.can_clear(nodes, verdict.method.routine, figure))
  for at in names.own_code(verdict.method.usage, usages) {
    site = usages[at].site else continue
    for figure in uncleared {
      if not is_in_table(site, figure, verdict) { doubts.push((at, figure)) }
    }
  }

  doubts
}

fn is_in_table(site: Site, figure: Size, verdict: Verdict) -> Bool {
  verdict.faults.changes.any(change => {
    change.place == site.place
      and site.ingredients.has(change.ingredient)
      and change.must_clear.has(figure)
  })
}
