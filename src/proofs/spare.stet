// Shows that a method which can do without some clearings can do without any fewer of them.
part of spare

pub spec fn clears_at(nodes: [Node], at: Size, figure: Size) -> Bool {
  nodes.get(at) is some(node) and node.move is :acts(:clears(cleared), _) and cleared == figure
}

// Lines at which the method doesn't clear the figure make no difference.
pub proof fn can_do_without_fewer(
  lines: List<Place>,
  fewer: List<Place>,
  reached: Set<Size>,
  method: Method,
  nodes: [Node],
  watched: Watch,
) {
  require reached.has(method.routine) and flow.is_closed(nodes, reached)
  require can_do_without(lines, method, nodes, watched)
  require every at in reached {
    if clears_at(nodes, at, watched.figure) and fewer.has(nodes[at].place) {
      lines.has(nodes[at].place)
    }
  }

  claim can_do_without(fewer, method, nodes, watched)

  lax = Watch { ..watched, left_out: lines }
  search.clearing_never_harms(
    nodes,
    lax,
    Watch { ..watched, left_out: fewer },
    faults.entry_of(method),
    reached,
  )
}

proof fn advice_carries_over(
  before: [Spare],
  now: [Spare],
  method: Method,
  nodes: [Node],
  watched: Watch,
) {
  require is_safe_advice(before, method, nodes, watched)
  require every clearing in now { clearing.figure != watched.figure or before.has(clearing) }
  claim is_safe_advice(now, method, nodes, watched)
}

pub proof fn unaffected_needs_no_clearing(
  reached: Set<Size>,
  method: Method,
  nodes: [Node],
  watched: Watch,
) {
  require reached.has(method.routine) and flow.is_closed(nodes, reached)
  require every at in reached { search.effect_at(nodes, watched, at) != :outdates }
  claim needs_no_clearing(method, nodes, watched)

  prove every lines: List<Place> { can_do_without(lines, method, nodes, watched) } by {
    search.harm_needs_a_change(
      nodes,
      Watch { ..watched, left_out: lines },
      faults.entry_of(method),
      reached,
    )
  }
}
