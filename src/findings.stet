// Checks each method of a class against each of its figures.
import ./flow { Node }
import ./ingredients { Ingredients }
import ./outline { Class, Method }
import ./search { Entry }
import ./steps { Ingredient, Place }
import ./story { Story }
import ./watch { Watch }

// A line that changes an ingredient, and the figures that this makes stale. `forgets` has those
// of them that some path leaves stale, or uses while they are.
pub data Change {
  place: Place,
  ingredient: Ingredient,
  must_clear: List<Size>,
  forgets: List<Size> = [],
}

// `forgets` has the figures that any of the changes forgets, and `paths` says how, with the figures
// that each path forgets.
pub data Verdict {
  method: Method,
  forgets: List<Size>,
  changes: List<Change>,
  paths: Map<Story, List<Size>>,
}

// `built_on` has an item for each of the class's figures, and `verdicts` for each of its methods.
pub data Findings { class: Class, built_on: List<Ingredients>, verdicts: List<Verdict> }

pub fn of(class: Class) -> Findings {
  nodes = flow.graph_of(class.routines)
  built_on = class.figures.map(figure => ingredients.of(figure, class.figures, nodes))
  watches = List.filled_by(class.figures.size, figure => watch.of(figure, built_on))
  verdicts = class.methods.map(method => judge(method, class, nodes, watches))
  Findings { class, built_on, verdicts }
}

pub fn Findings.faulty_methods(self) -> Int {
  @verdicts.count(verdict => not verdict.forgets.is_empty())
}

// Unless the object is new, any figure may be remembered when a method starts.
fn entry_of(method: Method) -> Entry {
  Entry { routine: method.routine, state: if method.is_constructor { :empty } else { :fresh } }
}

fn judge(method: Method, class: Class, nodes: [Node], watches: [Watch]) -> Verdict {
  start = entry_of(method)
  forgets = forgotten_figures(nodes, watches, start)
  var changes = changes_in(flow.reachable(nodes, [method.routine]), nodes, watches)
  var paths = Map<Story, List<Size>>()
  for edit change in changes {
    for figure in change.must_clear {
      if not forgets.has(figure) { continue }
      alone = Watch { ..copy watches[figure], only_change: (change.place, change.ingredient) }
      stories = story.of_each_harm(class, nodes, alone, start)
      if not stories.is_empty() { change.forgets.push(figure) }
      for told in stories { paths.get_or_insert(told, []).push_unique(figure) }
    }
  }

  Verdict { method, forgets, changes, paths }
}

fn forgotten_figures(nodes: [Node], watches: [Watch], start: Entry) -> List<Size> {
  var forgets = List<Size>()
  for figure, watched in watches {
    if not search.is_safe(nodes, watched, start) { forgets.push(figure) }
  }

  forgets
}

// Returns the changes that make some figure stale, in the order of their lines.
fn changes_in(reached: Set<Size>, nodes: [Node], watches: [Watch]) -> List<Change> {
  var changes = List<Change>(), seen = Set<(Place, Ingredient)>()
  for at in reached {
    :acts(:changes(ingredient), _) = nodes[at].move else continue
    place = nodes[at].place
    if not seen.add((place, ingredient)) { continue }

    outdated = watches.filter(watched => watched.effect_of(nodes[at]) == :outdates)
    must_clear = outdated.map(watched => watched.figure)
    if not must_clear.is_empty() { changes.push(Change { place, ingredient, must_clear }) }
  }

  changes.sorted_by(change => (change.place.file, change.place.line))
}
