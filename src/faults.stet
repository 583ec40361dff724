// Finds what a method changes and what it forgets. Guesses from names have no part in this.
import ./flow { Node }
import ./outline { Class, Method }
import ./search { Entry }
import ./steps { Ingredient, Place }
import ./story { Story }
import ./watch { Watch }

// A line that changes an ingredient, and the figures that this makes stale. `forgets` has those
// of them that some path leaves stale, or uses while they are. If a mark on the line names such a
// figure, it's in `accepted` instead.
pub data Change {
  place: Place,
  ingredient: Ingredient,
  must_clear: List<Size>,
  forgets: List<Size> = [],
  accepted: List<Size> = [],
}

// `forgets` has the figures that any of the changes forgets, and `paths` says how, with the figures
// that each path forgets. `would_forget` adds those that are only accepted.
pub data Faults {
  forgets: List<Size>,
  would_forget: List<Size>,
  changes: List<Change>,
  paths: Map<Story, List<Size>>,
}

// No path through the method harms the figure. It may be remembered at the start, unless the object
// is new.
pub spec fn is_sound(method: Method, nodes: [Node], watched: Watch) -> Bool {
  start = Entry {
    routine: method.routine,
    state: if method.is_constructor { :empty } else { :fresh },
  }

  search.no_path_harms(nodes, watched, start)
}

pub spec fn forgets_exactly(
  forgets: [Size],
  method: Method,
  nodes: [Node],
  watches: [Watch],
) -> Bool {
  every figure: Size {
    forgets.has(figure) == (figure < watches.size and not is_sound(method, nodes, watches[figure]))
  }
}

// The lines that have a mark which names the figure.
pub spec fn marked_lines(figure: Size, class: Class) -> List<Place> {
  known = class.figures.get(figure) else return []
  class.marks.filter(mark => mark.name == known.name).map(mark => mark.place)
}

// This is what marks mean: the changes on those lines are harmless to the figure.
pub spec fn with_marks(watched: Watch, class: Class) -> Watch {
  Watch { ..watched, harmless: marked_lines(watched.figure, class) }
}

pub spec fn forgets_despite_marks(
  forgets: [Size],
  method: Method,
  class: Class,
  nodes: [Node],
  watches: [Watch],
) -> Bool {
  every figure: Size {
    forgets.has(figure)
      == (figure < watches.size and not is_sound(method, nodes, with_marks(watches[figure], class)))
  }
}

// The row names just the figures that its change harms by itself, with no regard to marks. Each is
// accepted if a mark on this very line names it, and is forgotten if not.
pub spec fn is_judged_by_its_line(
  change: Change,
  class: Class,
  nodes: [Node],
  watches: [Watch],
  start: Entry,
) -> Bool {
  every figure: Size {
    is_marked = marked_lines(figure, class).has(change.place)
    is_harmed = is_harmed_by(change, figure, nodes, watches, start)
    change.forgets.has(figure) == (is_harmed and not is_marked)
      and change.accepted.has(figure) == (is_harmed and is_marked)
  }
}

// The table and the paths each name just those figures that the method forgets.
pub spec fn is_told_alike(found: Faults) -> Bool {
  every figure: Size {
    found.forgets.has(figure) == (any change in found.changes { change.forgets.has(figure) })
      and found.forgets.has(figure) == has_path(found.paths, figure)
  }
}

pub spec fn has_path(paths: Map<Story, List<Size>>, figure: Size) -> Bool {
  any _, figures in paths { figures.has(figure) }
}

// The rows are the changes at these nodes that make a figure stale, each with just those figures.
pub spec fn is_table_of(
  changes: [Change],
  reached: Set<Size>,
  nodes: [Node],
  watches: [Watch],
) -> Bool {
  (every change in changes {
    is_row_of(change.place, change.ingredient, change.must_clear, reached, nodes, watches)
  })
    and every at in reached {
      every watched in watches {
        if search.effect_at(nodes, watched, at) == :outdates { has_row_for(changes, nodes[at]) }
      }
    }
}

spec fn is_change_at(node: Node, place: Place, changed: Ingredient) -> Bool {
  node.place == place and node.move is :acts(:changes(ingredient), _) and ingredient == changed
}

pub spec fn has_row_for(changes: [Change], node: Node) -> Bool {
  any change in changes { is_change_at(node, change.place, change.ingredient) }
}

spec fn is_row_of(
  place: Place,
  changed: Ingredient,
  must_clear: [Size],
  reached: Set<Size>,
  nodes: [Node],
  watches: [Watch],
) -> Bool {
  (any at in reached {
    nodes.get(at) is some(node) and is_change_at(node, place, changed)
  }) and are_outdated_by(must_clear, changed, watches)
}

spec fn are_outdated_by(figures: [Size], changed: Ingredient, watches: [Watch]) -> Bool {
  every figure: Size {
    figures.has(figure)
      == (figure < watches.size
        and watch.may_be_behind(changed, figure, watches[figure].built_on.all))
  }
}

pub fn of(method: Method, class: Class, nodes: [Node], watches: [Watch]) -> Faults {
  proved require watch.are_whole(watches)
  claim forgets_despite_marks(result.forgets, method, class, nodes, watches)
  claim forgets_exactly(result.would_forget, method, nodes, watches)
  claim is_told_alike(result)
  claim is_table_of(result.changes, flow.reachable(nodes, [method.routine]), nodes, watches)
  claim every change in result.changes {
    is_judged_by_its_line(change, class, nodes, watches, entry_of(method))
  }

  start = entry_of(method)
  would_forget = forgotten_figures(nodes, watches, start)
  reached = flow.reachable(nodes, [method.routine])
  rows = changes_in(reached, nodes, watches)
  var changes = List<Change>(), paths = Map<Story, List<Size>>()
  for at, row in rows {
    invariant changes.size == at
    invariant every i in 0..at {
      changes[i].place == rows[i].place
        and changes[i].ingredient == rows[i].ingredient
        and changes[i].must_clear == rows[i].must_clear
    }

    invariant every change in changes {
      is_judged_by_its_line(change, class, nodes, watches, start)
    }

    invariant every figure: Size {
      has_path(paths, figure) == any change in changes { change.forgets.has(figure) }
    }

    changes.push(trace_row(row, would_forget, class, nodes, watches, start, edit paths))
  }

  forgets = would_forget.filter(figure => changes.any(change => change.forgets.has(figure)))
  prove every figure, watched in watches {
    (any change in changes { change.forgets.has(figure) })
        == not is_sound(method, nodes, with_marks(watched, class))
      and (would_forget.has(figure) or is_sound(method, nodes, with_marks(watched, class)))
  } by {
    search.other_lines_are_to_blame(nodes, watched, marked_lines(figure, class), start, reached)
    search.ignoring_never_harms(nodes, watched, with_marks(watched, class), start)
  }

  Faults { forgets, would_forget, changes, paths }
}

spec fn is_harmed_by(
  change: Change,
  figure: Size,
  nodes: [Node],
  watches: [Watch],
  start: Entry,
) -> Bool {
  change.must_clear.has(figure)
    and watches.get(figure) is some(watched)
    and not search.no_path_harms(
      nodes,
      search.only_for(watched, change.place, change.ingredient),
      start,
    )
}

// Returns the row with the figures that it forgets and accepts, and adds the paths that forget.
fn trace_row(
  change: Change,
  would_forget: [Size],
  class: Class,
  nodes: [Node],
  watches: [Watch],
  start: Entry,
  edit paths: Map<Story, List<Size>>,
) -> Change {
  proved require watch.are_whole(watches) and every figure, watched in watches {
    would_forget.has(figure) or search.no_path_harms(nodes, watched, start)
  }

  claim result == Change { ..change, forgets: result.forgets, accepted: result.accepted }
  claim is_judged_by_its_line(result, class, nodes, watches, start)
  claim every figure: Size {
    has_path(paths, figure) == (has_path(old paths, figure) or result.forgets.has(figure))
  }

  prove every figure, watched in watches {
    would_forget.has(figure) or not is_harmed_by(change, figure, nodes, watches, start)
  } by {
    search.ignoring_never_harms(
      nodes,
      watched,
      search.only_for(watched, change.place, change.ingredient),
      start,
    )
  }

  var forgotten = List<Size>(), accepted = List<Size>()
  for figure in change.must_clear {
    if not would_forget.has(figure) { continue }
    alone = Watch { ..copy watches[figure], only_change: (change.place, change.ingredient) }
    if is_marked_for(figure, change.place, class) {
      if not search.is_safe(nodes, alone, start) { accepted.push(figure) }
      continue
    }

    stories = story.of_each_harm(class, nodes, alone, start)
    if not stories.is_empty() { forgotten.push(figure) }
    add_paths(edit paths, stories, figure)
  }

  Change { ..copy change, forgets: forgotten, accepted }
}

fn is_marked_for(figure: Size, place: Place, class: Class) -> Bool {
  claim result == marked_lines(figure, class).has(place)

  name = class.figures[figure].name
  class.marks.any(mark => mark.place == place and mark.name == name)
}

fn add_paths(edit paths: Map<Story, List<Size>>, stories: [Story], figure: Size) {
  claim every other: Size {
    has_path(paths, other) == (has_path(old paths, other) or (other == figure and stories.size > 0))
  }

  for at, told in stories {
    invariant every other: Size {
      has_path(paths, other) == (has_path(old paths, other) or (other == figure and at > 0))
    }

    paths.get_or_insert(told, []).push_unique(figure)
  }
}

// Unless the object is new, any figure may be remembered when a method starts.
pub fn entry_of(method: Method) -> Entry {
  Entry { routine: method.routine, state: if method.is_constructor { :empty } else { :fresh } }
}

fn forgotten_figures(nodes: [Node], watches: [Watch], start: Entry) -> List<Size> {
  claim every figure: Size {
    result.has(figure)
      == (figure < watches.size and not search.no_path_harms(nodes, watches[figure], start))
  }

  var forgets = List<Size>()
  for figure, watched in watches {
    if not search.is_safe(nodes, watched, start) { forgets.push(figure) }
  }

  forgets
}

// Returns the changes that make some figure stale, in the order of their lines.
fn changes_in(reached: Set<Size>, nodes: [Node], watches: [Watch]) -> List<Change> {
  proved require watch.are_whole(watches)
  claim is_table_of(result, reached, nodes, watches)

  var changes = List<Change>(), seen = Set<(Place, Ingredient)>()
  for at in reached {
    invariant every change in changes {
      is_row_of(change.place, change.ingredient, change.must_clear, reached, nodes, watches)
    }

    invariant every key in seen {
      every figure, watched in watches {
        if watch.may_be_behind(key.1, figure, watched.built_on.all) {
          any change in changes { change.place == key.0 and change.ingredient == key.1 }
        }
      }
    }

    invariant every done in reached {
      if not _rest.has(done)
          and nodes.get(done) is some(node)
          and node.move is :acts(:changes(changed), _) {
        seen.has((node.place, changed))
      }
    }

    :acts(:changes(ingredient), _) = nodes[at].move else continue
    place = nodes[at].place
    if not seen.add((place, ingredient)) { continue }

    must_clear = figures_outdated_by(ingredient, watches)
    if not must_clear.is_empty() { changes.push(Change { place, ingredient, must_clear }) }
  }

  changes.sorted_by(change => (change.place.file, change.place.line))
}

fn figures_outdated_by(changed: Ingredient, watches: [Watch]) -> List<Size> {
  proved require watch.are_whole(watches)
  claim are_outdated_by(result, changed, watches)

  var figures = List<Size>()
  for figure, watched in watches {
    if watched.is_outdated_by(changed) { figures.push(figure) }
  }

  figures
}
