// Finds the clearings that a method could do without.
part proofs/spare

import ./faults
import ./flow { Node }
import ./outline { Method }
import ./search { Entry }
import ./steps { Place }
import ./watch { Watch }

// An unnecessary clearing. `routine` is the one that it's written in. `is_affected` says whether
// the method changes anything that the figure is built on.
pub data Spare { place: Place, figure: Size, routine: Size, is_affected: Bool }

pub spec fn is_listed(unnecessary: [Spare], place: Place, figure: Size) -> Bool {
  any clearing in unnecessary { clearing.place == place and clearing.figure == figure }
}

// The method is still sound without these lines' clearings of the figure.
pub spec fn can_do_without(
  lines: List<Place>,
  method: Method,
  nodes: [Node],
  watched: Watch,
) -> Bool {
  faults.is_sound(method, nodes, Watch { ..watched, left_out: lines })
}

// It can do without all the lines that are listed for the figure, or any of them.
pub spec fn is_safe_advice(
  unnecessary: [Spare],
  method: Method,
  nodes: [Node],
  watched: Watch,
) -> Bool {
  opaque
  every lines: List<Place> {
    if every line in lines { is_listed(unnecessary, line, watched.figure) } {
      can_do_without(lines, method, nodes, watched)
    }
  }
}

// Returns the method's unnecessary clearings, in the order of their lines. It leaves out those of
// the figures `in_doubt`, which the method or a caller may change, going by names.
pub fn of(
  method: Method,
  nodes: [Node],
  watches: [Watch],
  forgets: [Size],
  in_doubt: Set<Size>,
) -> List<Spare> {
  proved require watch.are_whole(watches)
    and faults.forgets_exactly(forgets, method, nodes, watches)
  claim if method.is_outside { result.is_empty() }
  claim every clearing in result {
    clearing.figure < watches.size
      and not forgets.has(clearing.figure)
      and not in_doubt.has(clearing.figure)
  }

  claim every watched in watches {
    forgets.has(watched.figure) or is_safe_advice(result, method, nodes, watched)
  }

  if method.is_constructor or method.is_outside { return [] }
  reached = flow.reachable(nodes, [method.routine])
  if not does_more_than_clear(reached, nodes) { return [] }
  unnecessary = for_all_figures(reached, method, nodes, watches, forgets, in_doubt, Set())

  spec unsorted = unnecessary
  sorted = unnecessary.sorted_by(clearing => (clearing.place.file, clearing.place.line))
  prove every i in 0..watches.size {
    if not forgets.has(i) { is_safe_advice(sorted, method, nodes, watches[i]) }
  } by {
    advice_carries_over(unsorted, sorted, method, nodes, watches[i])
  }

  sorted
}

// Returns the clearings that the method can do without, whether or not they're to be reported. It
// tries the `listed` lines first.
pub fn for_all_figures(
  reached: Set<Size>,
  method: Method,
  nodes: [Node],
  watches: [Watch],
  forgets: [Size],
  in_doubt: Set<Size>,
  listed: Set<Place>,
) -> List<Spare> {
  proved require reached.has(method.routine) and flow.is_closed(nodes, reached)
  proved require watch.are_whole(watches)
    and faults.forgets_exactly(forgets, method, nodes, watches)
  claim every clearing in result {
    clearing.figure < watches.size
      and not forgets.has(clearing.figure)
      and not in_doubt.has(clearing.figure)
  }

  claim every watched in watches {
    forgets.has(watched.figure) or is_safe_advice(result, method, nodes, watched)
  }

  var spared = List<Spare>()
  for figure, watched in watches {
    invariant every clearing in spared {
      clearing.figure < figure
        and not forgets.has(clearing.figure)
        and not in_doubt.has(clearing.figure)
    }

    invariant every i in 0..watches.size {
      forgets.has(i) or is_safe_advice(spared, method, nodes, watches[i])
    }

    if not forgets.has(figure) and not in_doubt.has(figure) {
      spared.append(spare_in(reached, method, nodes, watched, listed))
    }
  }

  spared
}

// A method that only clears is there for callers that make their own changes.
fn does_more_than_clear(reached: Set<Size>, nodes: [Node]) -> Bool {
  reached.any(
    at => nodes[at].move is :acts(:changes(:field(_) | :any_field) | :reads(:figure(_)), _)
  )
}

// Returns the figure's clearings that the method can do without, all at the same time. It tries the
// `listed` lines first.
fn spare_in(
  reached: Set<Size>,
  method: Method,
  nodes: [Node],
  watched: Watch,
  listed: Set<Place>,
) -> List<Spare> {
  proved require reached.has(method.routine) and flow.is_closed(nodes, reached)
  proved require watched.left_out.is_empty() and faults.is_sound(method, nodes, watched)
  claim every clearing in result { clearing.figure == watched.figure }
  claim is_safe_advice(result, method, nodes, watched)

  var routines = Map<Place, Size>(), is_affected = false
  for at in reached {
    node = nodes[at]
    if node.move is :acts(:clears(figure), _) and figure == watched.figure {
      routines[node.place] = node.routine
    }

    if node.move is :acts(:may_change(ingredient, _), _) and watched.is_outdated_by(ingredient) {
      return []  // The author may know better.
    }

    if watched.effect_of(node) == :outdates { is_affected = true }
  }

  // A helper's lines are tried last, since other methods may need them.
  lines = routines.keys()
    .sorted_by(place => (not listed.has(place), routines[place] != method.routine, -place.line))
  spared = clearings(nodes, watched, faults.entry_of(method), lines)
  found = spared.map(place => Spare {
    place,
    figure: watched.figure,
    routine: routines[place],
    is_affected,
  })

  prove every fewer: List<Place> {
    if every line in fewer { is_listed(found, line, watched.figure) } {
      can_do_without(fewer, method, nodes, watched)
    }
  } by {
    can_do_without_fewer(spared, fewer, reached, method, nodes, watched)
  }

  found
}

// Returns those of the lines whose clearing of the figure can be left out, all at the same time. Of
// two that make each other unnecessary, it's the one that's listed first.
fn clearings(nodes: [Node], watch: Watch, start: Entry, lines: [Place]) -> List<Place> {
  claim result.is_empty() or search.no_path_harms(nodes, Watch { ..watch, left_out: result }, start)

  var spared = List<Place>()
  for line in lines {
    without = Watch { ..copy watch, left_out: copy spared + [line] }
    if search.is_safe(nodes, without, start) { spared = without.left_out }
  }

  spared
}

// Returns whether the figure is safe with none of its clearings at all.
pub fn can_do_without_any(
  reached: Set<Size>,
  method: Method,
  nodes: [Node],
  watched: Watch,
) -> Bool {
  proved require reached.has(method.routine) and flow.is_closed(nodes, reached)
  claim if result { needs_no_clearing(method, nodes, watched) }

  lines = reached.filter_map(at => {
    if nodes[at].move is :acts(:clears(figure), _) and figure == watched.figure {
      nodes[at].place
    } else {
      none
    }
  })

  is_safe =
    search.is_safe(nodes, Watch { ..copy watched, left_out: copy lines }, faults.entry_of(method))
  prove every fewer: List<Place> {
    if is_safe { can_do_without(fewer, method, nodes, watched) }
  } by {
    can_do_without_fewer(lines, fewer, reached, method, nodes, watched)
  }

  is_safe
}

pub spec fn needs_no_clearing(method: Method, nodes: [Node], watched: Watch) -> Bool {
  opaque
  every lines: List<Place> { can_do_without(lines, method, nodes, watched) }
}
