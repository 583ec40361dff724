// Shows that a set of facts which is closed under each kind of step covers every path.
part of search

spec fn extends(facts: Set<Fact>, earlier: Set<Fact>) -> Bool {
  earlier.size <= facts.size
    and (every i in 0..earlier.size { facts.key_at(i) == earlier.key_at(i) })
    and (every fact: Fact {
      if earlier.has(fact) { facts.has(fact) }
    })
}

spec fn is_call(nodes: [Node], fact: Fact) -> Bool {
  nodes.get(fact.node) is some(node) and node.move is :calls(_, _)
}

spec fn is_end(nodes: [Node], fact: Fact) -> Bool {
  nodes.get(fact.node) is some(node) and node.move is :ends(_)
}

spec fn has_next(nodes: [Node], watch: Watch, fact: Fact, facts: Set<Fact>) -> Bool {
  node = nodes.get(fact.node) else return true
  match node.move {
    :acts(_, next) => every target in next {
      facts.has(Fact {
        entry: fact.entry,
        node: target,
        state: after(fact.state, watch.effect_of(node)),
      })
    }
    :calls(callee, _) => facts.has(first_fact(Entry { routine: callee, state: fact.state }))
    :ends(_) => true
  }
}

spec fn has_resumed(nodes: [Node], call: Fact, end: Fact, facts: Set<Fact>) -> Bool {
  if resumed(nodes, call, end) is some(fact) { facts.has(fact) } else { true }
}

spec fn is_closed(nodes: [Node], watch: Watch, start: Entry, facts: Set<Fact>) -> Bool {
  facts.has(first_fact(start))
    and (every fact in facts { has_next(nodes, watch, fact, facts) })
    and (every call in facts {
      every end in facts { has_resumed(nodes, call, end, facts) }
    })
}

// Each caller is a fact, and entered the routine above it. The outermost routine is the method.
spec fn leads_to(
  nodes: [Node],
  start: Entry,
  facts: Set<Fact>,
  callers: Callers,
  entry: Entry,
) -> Bool {
  :caller(call, outer) = callers else return entry == start
  facts.has(call)
    and nodes.get(call.node) is some(node)
    and node.move is :calls(callee, _)
    and entry.routine == callee
    and entry.state == call.state
    and leads_to(nodes, start, facts, outer, call.entry)
}

spec fn is_covered(nodes: [Node], start: Entry, facts: Set<Fact>, path: Walk) -> Bool {
  facts.has(path.here) and leads_to(nodes, start, facts, path.callers, path.here.entry)
}

proof fn step_is_covered(
  nodes: [Node],
  watch: Watch,
  start: Entry,
  facts: Set<Fact>,
  path: Walk,
  choice: Int,
) {
  require is_closed(nodes, watch, start, facts) and is_covered(nodes, start, facts, path)
  claim is_covered(nodes, start, facts, step(nodes, watch, path, choice))
}

proof fn walks_are_covered(
  nodes: [Node],
  watch: Watch,
  start: Entry,
  facts: Set<Fact>,
  choices: [Int],
) {
  require is_closed(nodes, watch, start, facts)
  claim is_covered(nodes, start, facts, walk(nodes, watch, start, choices))

  if choices.last() is some(choice) {
    earlier = choices[..choices.size - 1]
    walks_are_covered(nodes, watch, start, facts, earlier)
    step_is_covered(nodes, watch, start, facts, walk(nodes, watch, start, earlier), choice)
  }
}

proof fn harm_is_found(nodes: [Node], watch: Watch, start: Entry, facts: Set<Fact>) {
  require is_closed(nodes, watch, start, facts)
  claim if every fact in facts { not is_harm(nodes, watch, start, fact) } {
    no_path_harms(nodes, watch, start)
  }

  prove every route: Route {
    is_covered(nodes, start, facts, walk(nodes, watch, start, route.choices))
  } by {
    walks_are_covered(nodes, watch, start, facts, route.choices)
  }
}
