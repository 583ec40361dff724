// Shows that a method which can do without some clearings can do without any fewer of them.
part of spare

pub spec fn clears_at(nodes: [Node], at: Size, figure: Size) -> Bool {
  nodes.get(at) is some(node) and node.move is :acts(:clears(cleared), _) and cleared == figure
}

// Lines at which the method doesn't clear the figure make no difference.
pub proof fn can_do_without_fewer(
  lines: List<Place>,
  fewer: List<Place>,
  reached: Set<Size>,
  method: Method,
  nodes: [Node],
  watched: Watch,
) {
  require reached.has(method.routine) and flow.is_closed(nodes, reached)
  require can_do_without(lines, method, nodes, watched)
  require every at in reached {
    if clears_at(nodes, at, watched.figure) and fewer.has(nodes[at].place) {
      lines.has(nodes[at].place)
    }
  }

  claim can_do_without(fewer, method, nodes, watched)

  lax = Watch { ..watched, left_out: lines }
  search.clearing_never_harms(
    nodes,
    lax,
    Watch { ..watched, left_out: fewer },
    faults.entry_of(method),
    reached,
  )
}

// Whichever lines are marked, a method that's sound stays so without these clearings.
pub spec fn is_no_worse_without(
  lines: List<Place>,
  method: Method,
  nodes: [Node],
  watched: Watch,
) -> Bool {
  opaque
  every harmless: List<Place> {
    if faults.is_sound(method, nodes, Watch { ..watched, harmless }) {
      can_do_without(lines, method, nodes, Watch { ..watched, harmless })
    }
  }
}

// That's so if it can do without them when there are no marks, or if it never runs them.
pub proof fn marks_make_nothing_needed(
  lines: List<Place>,
  reached: Set<Size>,
  method: Method,
  nodes: [Node],
  watched: Watch,
) {
  require reached.has(method.routine) and flow.is_closed(nodes, reached)
  require watched.left_out.is_empty() and watched.harmless.is_empty()
  require can_do_without(lines, method, nodes, watched) or every at in reached {
    not (clears_at(nodes, at, watched.figure) and lines.has(nodes[at].place))
  }

  claim is_no_worse_without(lines, method, nodes, watched)

  prove every harmless: List<Place> {
    if faults.is_sound(method, nodes, Watch { ..watched, harmless }) {
      can_do_without(lines, method, nodes, Watch { ..watched, harmless })
    }
  } by {
    if can_do_without(lines, method, nodes, watched) {
      lax = Watch { ..watched, left_out: lines }
      search.ignoring_never_harms(nodes, lax, Watch { ..lax, harmless }, faults.entry_of(method))
    } else {
      can_do_without_fewer(watched.left_out, lines, reached, method, nodes, Watch {
        ..watched,
        harmless,
      })
    }
  }
}

proof fn advice_carries_over(
  before: [Spare],
  now: [Spare],
  method: Method,
  nodes: [Node],
  watched: Watch,
) {
  require is_safe_advice(before, method, nodes, watched)
  require every clearing in now { clearing.figure != watched.figure or before.has(clearing) }
  claim is_safe_advice(now, method, nodes, watched)
}

pub proof fn unaffected_needs_no_clearing(
  reached: Set<Size>,
  method: Method,
  nodes: [Node],
  watched: Watch,
) {
  require reached.has(method.routine) and flow.is_closed(nodes, reached)
  require every at in reached { search.effect_at(nodes, watched, at) != :outdates }
  claim needs_no_clearing(method, nodes, watched)

  prove every lines: List<Place> { can_do_without(lines, method, nodes, watched) } by {
    search.harm_needs_a_change(
      nodes,
      Watch { ..watched, left_out: lines },
      faults.entry_of(method),
      reached,
    )
  }
}
