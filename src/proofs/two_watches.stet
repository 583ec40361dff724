// Compares what the same path does under two watches, such as one that ignores some changes.
part of search

pub spec fn effect_at(nodes: [Node], watch: Watch, at: Size) -> Effect {
  node = nodes.get(at) else return :nothing
  watch.effect_of(node)
}

spec fn are_same_calls(one: Callers, other: Callers) -> Bool {
  :caller(call, outer) = one else return other is :nobody
  other is :caller(other_call, other_outer)
    and call.node == other_call.node
    and are_same_calls(outer, other_outer)
}

pub spec fn are_among(callers: Callers, reached: Set<Size>) -> Bool {
  :caller(call, outer) = callers else return true
  reached.has(call.node) and are_among(outer, reached)
}

// Where a path goes doesn't depend on the figure.
proof fn goes_the_same_way(nodes: [Node], one: Watch, other: Watch, start: Entry, choices: [Int]) {
  spec first = walk(nodes, one, start, choices)
  spec second = walk(nodes, other, start, choices)
  claim first.here.node == second.here.node and are_same_calls(first.callers, second.callers)

  if choices.size > 0 {
    goes_the_same_way(nodes, one, other, start, choices[..choices.size - 1])
  }
}

// These nodes include all that a method may run.
pub spec fn covers(reached: Set<Size>, nodes: [Node], start: Entry) -> Bool {
  opaque
  reached.has(start.routine) and flow.is_closed(nodes, reached)
}

pub proof fn stays_among(
  nodes: [Node],
  watch: Watch,
  start: Entry,
  reached: Set<Size>,
  choices: [Int],
) {
  require covers(reached, nodes, start)

  spec path = walk(nodes, watch, start, choices)
  claim reached.has(path.here.node) and are_among(path.callers, reached)

  if choices.size > 0 {
    stays_among(nodes, watch, start, reached, choices[..choices.size - 1])
  }
}

// The last node at which the figure wasn't stale yet.
spec fn culprit(nodes: [Node], watch: Watch, start: Entry, choices: [Int]) -> Size {
  if choices.size == 0 { return start.routine }
  earlier = choices[..choices.size - 1]
  before = walk(nodes, watch, start, earlier).here
  if before.state == :stale { culprit(nodes, watch, start, earlier) } else { before.node }
}

proof fn culprit_outdates(
  nodes: [Node],
  watch: Watch,
  start: Entry,
  reached: Set<Size>,
  choices: [Int],
) {
  require covers(reached, nodes, start), start.state != :stale

  spec at = culprit(nodes, watch, start, choices)
  claim if walk(nodes, watch, start, choices).here.state == :stale {
    reached.has(at) and effect_at(nodes, watch, at) == :outdates
  }

  if choices.size > 0 {
    stays_among(nodes, watch, start, reached, choices[..choices.size - 1])
    culprit_outdates(nodes, watch, start, reached, choices[..choices.size - 1])
  }
}

pub spec fn only_for(watch: Watch, place: Place, changed: Ingredient) -> Watch {
  Watch { ..watch, only_change: (place, changed) }
}

pub spec fn ignores_some_changes(nodes: [Node], watch: Watch, alone: Watch) -> Bool {
  every node in nodes {
    alone.effect_of(node) == watch.effect_of(node)
      or (alone.effect_of(node) == :nothing and watch.effect_of(node) == :outdates)
  }
}

proof fn culprit_is_enough(
  nodes: [Node],
  watch: Watch,
  alone: Watch,
  start: Entry,
  choices: [Int],
) {
  require ignores_some_changes(nodes, watch, alone)

  spec state = walk(nodes, watch, start, choices).here.state
  spec state_alone = walk(nodes, alone, start, choices).here.state
  claim (state == :empty) == (state_alone == :empty)
  claim if state_alone == :stale { state == :stale }
  claim if state == :stale
      and effect_at(nodes, alone, culprit(nodes, watch, start, choices)) == :outdates {
    state_alone == :stale
  }

  if choices.size > 0 {
    goes_the_same_way(nodes, watch, alone, start, choices[..choices.size - 1])
    culprit_is_enough(nodes, watch, alone, start, choices[..choices.size - 1])
  }
}

// Ignoring some changes never makes a method do harm.
pub proof fn ignoring_never_harms(nodes: [Node], watch: Watch, fewer: Watch, start: Entry) {
  require ignores_some_changes(nodes, watch, fewer)
  claim if no_path_harms(nodes, watch, start) { no_path_harms(nodes, fewer, start) }

  prove every route: Route {
    if harms(nodes, fewer, walk(nodes, fewer, start, route.choices)) {
      harms(nodes, watch, walk(nodes, watch, start, route.choices))
    }
  } by {
    goes_the_same_way(nodes, watch, fewer, start, route.choices)
    culprit_is_enough(nodes, watch, fewer, start, route.choices)
  }
}

pub spec fn harms_alone(nodes: [Node], watch: Watch, start: Entry, at: Size) -> Bool {
  nodes.get(at) is some(node)
    and watch.effect_of(node) == :outdates
    and node.move is :acts(:changes(changed), _)
    and not no_path_harms(nodes, only_for(watch, node.place, changed), start)
}

// If a method does harm, then one of its changes does so by itself.
pub proof fn one_change_is_to_blame(nodes: [Node], watch: Watch, start: Entry, reached: Set<Size>) {
  require covers(reached, nodes, start), start.state != :stale, watch.only_change is none
  claim no_path_harms(nodes, watch, start)
    or any at in reached { harms_alone(nodes, watch, start, at) }

  prove every route: Route {
    if harms(nodes, watch, walk(nodes, watch, start, route.choices)) {
      reached.has(culprit(nodes, watch, start, route.choices))
        and harms_alone(nodes, watch, start, culprit(nodes, watch, start, route.choices))
    }
  } by {
    culprit_outdates(nodes, watch, start, reached, route.choices)
    node = nodes[culprit(nodes, watch, start, route.choices)]
    if node.move is :acts(:changes(changed), _) {
      alone = only_for(watch, node.place, changed)
      goes_the_same_way(nodes, watch, alone, start, route.choices)
      culprit_is_enough(nodes, watch, alone, start, route.choices)
    }
  }
}

// With some lines taken as harmless, a method does harm just if a change on another line does.
pub proof fn other_lines_are_to_blame(
  nodes: [Node],
  watch: Watch,
  harmless: List<Place>,
  start: Entry,
  reached: Set<Size>,
) {
  require covers(reached, nodes, start), start.state != :stale
  require watch.only_change is none and watch.harmless.is_empty()

  spec marked = Watch { ..watch, harmless }
  claim no_path_harms(nodes, marked, start) or any at in reached {
    harms_alone(nodes, watch, start, at) and not harmless.has(nodes[at].place)
  }

  claim every place: Place {
    every changed: Ingredient {
      if no_path_harms(nodes, marked, start) and not harmless.has(place) {
        no_path_harms(nodes, only_for(watch, place, changed), start)
      }
    }
  } by {
    ignoring_never_harms(nodes, marked, only_for(watch, place, changed), start)
  }

  one_change_is_to_blame(nodes, marked, start, reached)
  prove every at in reached {
    if harms_alone(nodes, marked, start, at) {
      harms_alone(nodes, watch, start, at) and not harmless.has(nodes[at].place)
    }
  }
}

// A method does no harm if it changes nothing that the figure is built on.
pub proof fn harm_needs_a_change(nodes: [Node], watch: Watch, start: Entry, reached: Set<Size>) {
  require covers(reached, nodes, start), start.state != :stale
  require every at in reached { effect_at(nodes, watch, at) != :outdates }
  claim no_path_harms(nodes, watch, start)

  prove every route: Route {
    walk(nodes, watch, start, route.choices).here.state != :stale
  } by {
    culprit_outdates(nodes, watch, start, reached, route.choices)
  }
}

// At these nodes the two watches agree, except that `lax` may ignore some clearings.
pub spec fn clears_less(reached: Set<Size>, nodes: [Node], lax: Watch, watch: Watch) -> Bool {
  every at in reached {
    effect_at(nodes, lax, at) == effect_at(nodes, watch, at)
      or (effect_at(nodes, lax, at) == :nothing and effect_at(nodes, watch, at) == :empties)
  }
}

proof fn is_never_staler(
  nodes: [Node],
  lax: Watch,
  watch: Watch,
  start: Entry,
  reached: Set<Size>,
  choices: [Int],
) {
  require covers(reached, nodes, start), clears_less(reached, nodes, lax, watch)

  spec state = walk(nodes, watch, start, choices).here.state
  spec lax_state = walk(nodes, lax, start, choices).here.state
  claim state == :empty or state == lax_state or lax_state == :stale

  if choices.size > 0 {
    earlier = choices[..choices.size - 1]
    stays_among(nodes, watch, start, reached, earlier)
    goes_the_same_way(nodes, lax, watch, start, earlier)
    is_never_staler(nodes, lax, watch, start, reached, earlier)
  }
}

// Putting clearings back never makes a method do harm.
pub proof fn clearing_never_harms(
  nodes: [Node],
  lax: Watch,
  watch: Watch,
  start: Entry,
  reached: Set<Size>,
) {
  require covers(reached, nodes, start), clears_less(reached, nodes, lax, watch)
  require no_path_harms(nodes, lax, start)
  claim no_path_harms(nodes, watch, start)

  prove every route: Route {
    not harms(nodes, watch, walk(nodes, watch, start, route.choices))
  } by {
    stays_among(nodes, watch, start, reached, route.choices)
    goes_the_same_way(nodes, lax, watch, start, route.choices)
    is_never_staler(nodes, lax, watch, start, reached, route.choices)
  }
}
