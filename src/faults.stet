// Finds what a method changes and what it forgets. Guesses from names have no part in this.
import ./flow { Node }
import ./outline { Class, Method }
import ./search { Entry }
import ./steps { Ingredient, Place }
import ./story { Story }
import ./watch { Watch }

// A line that changes an ingredient, and the figures that this makes stale. `forgets` has those
// of them that some path leaves stale, or uses while they are.
pub data Change {
  place: Place,
  ingredient: Ingredient,
  must_clear: List<Size>,
  forgets: List<Size> = [],
}

// `forgets` has the figures that any of the changes forgets, and `paths` says how, with the figures
// that each path forgets.
pub data Faults { forgets: List<Size>, changes: List<Change>, paths: Map<Story, List<Size>> }

pub fn of(method: Method, class: Class, nodes: [Node], watches: [Watch]) -> Faults {
  start = entry_of(method)
  forgets = forgotten_figures(nodes, watches, start)
  var changes = changes_in(flow.reachable(nodes, [method.routine]), nodes, watches)
  var paths = Map<Story, List<Size>>()
  for edit change in changes {
    for figure in change.must_clear {
      if not forgets.has(figure) { continue }
      alone = Watch { ..copy watches[figure], only_change: (change.place, change.ingredient) }
      stories = story.of_each_harm(class, nodes, alone, start)
      if not stories.is_empty() { change.forgets.push(figure) }
      for told in stories { paths.get_or_insert(told, []).push_unique(figure) }
    }
  }

  Faults { forgets, changes, paths }
}

// Unless the object is new, any figure may be remembered when a method starts.
pub fn entry_of(method: Method) -> Entry {
  Entry { routine: method.routine, state: if method.is_constructor { :empty } else { :fresh } }
}

fn forgotten_figures(nodes: [Node], watches: [Watch], start: Entry) -> List<Size> {
  claim every figure, watched in watches {
    result.has(figure) or search.no_path_harms(nodes, watched, start)
  }

  var forgets = List<Size>()
  for figure, watched in watches {
    if not search.is_safe(nodes, watched, start) { forgets.push(figure) }
  }

  forgets
}

// Returns the changes that make some figure stale, in the order of their lines.
fn changes_in(reached: Set<Size>, nodes: [Node], watches: [Watch]) -> List<Change> {
  var changes = List<Change>(), seen = Set<(Place, Ingredient)>()
  for at in reached {
    :acts(:changes(ingredient), _) = nodes[at].move else continue
    place = nodes[at].place
    if not seen.add((place, ingredient)) { continue }

    outdated = watches.filter(watched => watched.effect_of(nodes[at]) == :outdates)
    must_clear = outdated.map(watched => watched.figure)
    if not must_clear.is_empty() { changes.push(Change { place, ingredient, must_clear }) }
  }

  changes.sorted_by(change => (change.place.file, change.place.line))
}
