// Checks each method of a class against each of its figures.
import ./flow { Node }
import ./gaps
import ./guesses
import ./ingredients { Ingredients }
import ./names { Links, Name, Usage }
import ./needs { Need, Needs, Reason }
import ./outline { Class, Gap, Method, Outline }
import ./search { Entry }
import ./spare
import ./steps { Ingredient, Place }
import ./story { Story }
import ./watch { Watch }

// A line that changes an ingredient, and the figures that this makes stale. `forgets` has those
// of them that some path leaves stale, or uses while they are.
pub data Change {
  place: Place,
  ingredient: Ingredient,
  must_clear: List<Size>,
  forgets: List<Size> = [],
}

// An unnecessary clearing. `routine` is the one that it's written in. `is_affected` says whether
// the method changes anything that the figure is built on. `needed_by` names a method that
// runs the same line and can't spare it.
pub data Spare {
  place: Place,
  figure: Size,
  routine: Size,
  is_affected: Bool,
  needed_by: Text? = none,
}

// `forgets` has the figures that any of the changes forgets, and `paths` says how, with the figures
// that each path forgets. `may_change` has the figures that it may change, going by names.
pub data Verdict {
  method: Method,
  forgets: List<Size>,
  changes: List<Change>,
  paths: Map<Story, List<Size>>,
  unnecessary: List<Spare>,
  may_change: Set<Size>,
}

// `built_on` has an item for each of the class's figures, and `verdicts` for each of its methods.
pub data Findings {
  class: Class,
  built_on: List<Ingredients>,
  verdicts: List<Verdict>,
  gaps: List<Gap>,
}

pub fn of(outline: Outline) -> List<Findings> {
  var checked = List<Findings>(), needed = Needs {}
  for index, class in outline.classes {
    nodes = flow.graph_of(class.routines)
    found = of_class(class, nodes, outline.usages)
    for need in needs_in(found, nodes) { needed.add(index, need) }
    checked.push(found)
  }

  for index, edit found in checked {
    for edit verdict in found.verdicts {
      for edit clearing in verdict.unnecessary {
        clearing.needed_by =
          needed.method_for(clearing.place, clearing.figure, index, outline.classes)
      }
    }
  }

  checked
}

fn of_class(class: Class, nodes: [Node], usages: [Usage]) -> Findings {
  built_on = class.figures.map(figure => ingredients.of(figure, class.figures, nodes))
  watches = List.filled_by(class.figures.size, figure => watch.of(figure, built_on))
  implied = names_behind(class, watches, :named_or_implied, usages)
  verdicts = class.methods.map(method => {
    judge(method, class, nodes, watches, names.figures_changed_by(method.usage, implied, usages))
  })

  guessed = guesses.of(class, verdicts, nodes, names_behind(class, watches, :named, usages), usages)
  Findings { class, built_on, verdicts, gaps: gaps.of(class, nodes, watches, guessed) }
}

pub fn Findings.faulty_methods(self) -> Int {
  @verdicts.count(verdict => not verdict.forgets.is_empty())
}

// Returns for each figure the names that are read by it, or by the figures that it's built on.
fn names_behind(class: Class, watches: [Watch], links: Links, usages: [Usage]) -> List<Set<Name>> {
  watches.map(own => {
    behind = watches.filter(other => other.figure == own.figure or other.users.has(own.figure))
    names.read_by(behind.flat_map(other => class.figures[other.figure].usages), links, usages)
  })
}

// Unless the object is new, any figure may be remembered when a method starts.
fn entry_of(method: Method) -> Entry {
  Entry { routine: method.routine, state: if method.is_constructor { :empty } else { :fresh } }
}

fn judge(
  method: Method,
  class: Class,
  nodes: [Node],
  watches: [Watch],
  take may_change: Set<Size>,
) -> Verdict {
  claim every figure, watched in watches {
    result.forgets.has(figure) or search.no_path_harms(nodes, watched, entry_of(method))
  }

  claim every clearing in result.unnecessary { not (old may_change).has(clearing.figure) }

  start = entry_of(method)
  forgets = forgotten_figures(nodes, watches, start)
  reached = flow.reachable(nodes, [method.routine])
  var changes = changes_in(reached, nodes, watches)
  var paths = Map<Story, List<Size>>()
  for edit change in changes {
    for figure in change.must_clear {
      if not forgets.has(figure) { continue }
      alone = Watch { ..copy watches[figure], only_change: (change.place, change.ingredient) }
      stories = story.of_each_harm(class, nodes, alone, start)
      if not stories.is_empty() { change.forgets.push(figure) }
      for told in stories { paths.get_or_insert(told, []).push_unique(figure) }
    }
  }

  var unnecessary = List<Spare>()
  if not method.is_constructor and does_more_than_clear(reached, nodes) {
    for watched in watches {
      if not forgets.has(watched.figure) and not may_change.has(watched.figure) {
        unnecessary.append(spare_in(reached, nodes, watched, start))
      }
    }
  }

  unnecessary.sort_by(clearing => (clearing.place.file, clearing.place.line))
  Verdict { method, forgets, changes, paths, unnecessary, may_change }
}

fn forgotten_figures(nodes: [Node], watches: [Watch], start: Entry) -> List<Size> {
  claim every figure, watched in watches {
    result.has(figure) or search.no_path_harms(nodes, watched, start)
  }

  var forgets = List<Size>()
  for figure, watched in watches {
    if not search.is_safe(nodes, watched, start) { forgets.push(figure) }
  }

  forgets
}

// Returns the changes that make some figure stale, in the order of their lines.
fn changes_in(reached: Set<Size>, nodes: [Node], watches: [Watch]) -> List<Change> {
  var changes = List<Change>(), seen = Set<(Place, Ingredient)>()
  for at in reached {
    :acts(:changes(ingredient), _) = nodes[at].move else continue
    place = nodes[at].place
    if not seen.add((place, ingredient)) { continue }

    outdated = watches.filter(watched => watched.effect_of(nodes[at]) == :outdates)
    must_clear = outdated.map(watched => watched.figure)
    if not must_clear.is_empty() { changes.push(Change { place, ingredient, must_clear }) }
  }

  changes.sorted_by(change => (change.place.file, change.place.line))
}

// A method that only clears is there for callers that make their own changes.
fn does_more_than_clear(reached: Set<Size>, nodes: [Node]) -> Bool {
  reached.any(
    at => nodes[at].move is :acts(:changes(:field(_) | :any_field) | :reads(:figure(_)), _)
  )
}

fn spare_in(reached: Set<Size>, nodes: [Node], watched: Watch, start: Entry) -> List<Spare> {
  claim every clearing in result { clearing.figure == watched.figure }

  var routines = Map<Place, Size>(), is_affected = false
  for at in reached {
    node = nodes[at]
    if node.move is :acts(:clears(figure), _) and figure == watched.figure {
      routines[node.place] = node.routine
    }

    if node.move is :acts(:may_change(ingredient, _), _) and watched.is_outdated_by(ingredient) {
      return []  // The author may know better.
    }

    if watched.effect_of(node) == :outdates { is_affected = true }
  }

  // A helper's lines are tried last, since other methods may need them.
  lines = routines.keys().sorted_by(place => (routines[place] != start.routine, -place.line))
  spare.clearings(nodes, watched, start, lines).map(place => {
    Spare { place, figure: watched.figure, routine: routines[place], is_affected }
  })
}

// Returns the clearings that the methods run and can't spare.
fn needs_in(found: Findings, nodes: [Node]) -> List<Need> {
  var needs = List<Need>()
  for verdict in found.verdicts {
    var seen = Set.of(verdict.unnecessary.map(clearing => (clearing.place, clearing.figure)))
    changed = Set.of(verdict.changes.flat_map(change => change.must_clear))
    for at in flow.reachable(nodes, [verdict.method.routine]) {
      :acts(:clears(figure), _) = nodes[at].move else continue
      if not seen.add((nodes[at].place, figure)) { continue }
      reason: Reason = if verdict.method.is_constructor {
        watched = watch.of(figure, found.built_on)
        if spare.can_do_without_any(nodes, watched, entry_of(verdict.method)) {
          :not_judged
        } else {
          :changes
        }
      } else if verdict.may_change.has(figure) {
        :may_change
      } else if changed.has(figure) {
        :changes
      } else {
        :not_judged
      }

      needs.push(Need { place: nodes[at].place, figure, method: verdict.method.name, reason })
    }
  }

  needs
}
