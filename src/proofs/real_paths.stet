// Shows that some path arrives at each fact, by working the path out from the facts' origins.
part of search

spec fn is_later(search: Search, earlier: Search) -> Bool {
  earlier.facts.size <= search.facts.size and every at in 0..earlier.facts.size {
    search.facts.key_at(at) == earlier.facts.key_at(at)
      and search.origins[at] == earlier.origins[at]
  }
}

spec fn is_resumption(nodes: [Node], search: Search, at: Int) -> Bool {
  0 <= at < search.facts.size
    and search.origins[at] is :resumes(call, end)
    and call < at
    and end < at
    and resumed(nodes, search.facts.key_at(call), search.facts.key_at(end))
      == search.facts.key_at(at)
}

spec fn has_origin(nodes: [Node], watch: Watch, start: Entry, search: Search, at: Int) -> Bool {
  origin = search.origins.get(at) else return false
  fact = search.facts.key_at(at)
  match origin {
    :start => fact == first_fact(start)
    :follows(before) => before < at
      and nodes.get(search.facts.key_at(before).node) is some(node)
      and node.move is :acts(_, next)
      and next.has(fact.node)
      and fact.entry == search.facts.key_at(before).entry
      and fact.state == after(search.facts.key_at(before).state, watch.effect_of(node))
    :called_by(call) => call < at
      and nodes.get(search.facts.key_at(call).node) is some(node)
      and node.move is :calls(callee, _)
      and fact == first_fact(Entry { routine: callee, state: search.facts.key_at(call).state })
    :resumes(_, _) => is_resumption(nodes, search, at)
  }
}

spec fn is_explained(nodes: [Node], watch: Watch, start: Entry, search: Search) -> Bool {
  every at in 0..search.facts.size { has_origin(nodes, watch, start, search, at) }
}

spec fn choice_of(nodes: [Node], from: Size, to: Size) -> Int {
  node = nodes.get(from) else return 0
  :acts(_, next) = node.move else return 0
  next.find(to) else 0
}

// Adds the choices that lead from the start of the fact's routine to the fact.
spec fn onward(nodes: [Node], search: Search, so_far: [Int], at: Int) -> [Int] {
  decreases max(at, 0)

  origin = search.origins.get(at) else return so_far
  match origin {
    :follows(before) if before < at => onward(nodes, search, so_far, before)
      + [choice_of(nodes, search.facts.key_at(before).node, search.facts.key_at(at).node)]
    :resumes(call, end) if call < at and end < at =>
      onward(nodes, search, onward(nodes, search, so_far, call) + [0], end) + [0]
    else => so_far
  }
}

// The choices that lead from the start of the method to that of the fact's routine.
spec fn way_in(nodes: [Node], search: Search, at: Int) -> [Int] {
  decreases max(at, 0)

  origin = search.origins.get(at) else return []
  match origin {
    :follows(before) | :resumes(before, _) if before < at => way_in(nodes, search, before)
    :called_by(call) if call < at => onward(nodes, search, way_in(nodes, search, call), call) + [0]
    else => []
  }
}

pub proof fn one_more_step(nodes: [Node], watch: Watch, start: Entry, choices: [Int], choice: Int) {
  claim walk(nodes, watch, start, choices + [choice])
    == step(nodes, watch, walk(nodes, watch, start, choices), choice)
}

proof fn onward_arrives(
  nodes: [Node],
  watch: Watch,
  start: Entry,
  search: Search,
  so_far: [Int],
  at: Int,
) {
  require is_explained(nodes, watch, start, search), 0 <= at < search.facts.size
  require walk(nodes, watch, start, so_far).here == first_fact(search.facts.key_at(at).entry)
  claim walk(nodes, watch, start, onward(nodes, search, so_far, at))
    == (Walk { here: search.facts.key_at(at), callers: walk(nodes, watch, start, so_far).callers })
  decreases at

  prove has_origin(nodes, watch, start, search, at)

  match search.origins[at] {
    :follows(before) => {
      onward_arrives(nodes, watch, start, search, so_far, before)
      choice = choice_of(nodes, search.facts.key_at(before).node, search.facts.key_at(at).node)
      one_more_step(nodes, watch, start, onward(nodes, search, so_far, before), choice)
    }
    :resumes(call, end) => {
      to_call = onward(nodes, search, so_far, call)
      onward_arrives(nodes, watch, start, search, so_far, call)
      one_more_step(nodes, watch, start, to_call, 0)
      onward_arrives(nodes, watch, start, search, to_call + [0], end)
      one_more_step(nodes, watch, start, onward(nodes, search, to_call + [0], end), 0)
    }
    else => {}
  }
}

proof fn way_in_arrives(nodes: [Node], watch: Watch, start: Entry, search: Search, at: Int) {
  require is_explained(nodes, watch, start, search), 0 <= at < search.facts.size
  claim walk(nodes, watch, start, way_in(nodes, search, at)).here
    == first_fact(search.facts.key_at(at).entry)
  decreases at

  prove has_origin(nodes, watch, start, search, at)

  match search.origins[at] {
    :follows(before) | :resumes(before, _) => way_in_arrives(nodes, watch, start, search, before)
    :called_by(call) => {
      so_far = way_in(nodes, search, call)
      way_in_arrives(nodes, watch, start, search, call)
      onward_arrives(nodes, watch, start, search, so_far, call)
      one_more_step(nodes, watch, start, onward(nodes, search, so_far, call), 0)
    }
    :start => {}
  }
}

proof fn found_harm_is_real(nodes: [Node], watch: Watch, start: Entry, search: Search) {
  require is_explained(nodes, watch, start, search)
  claim if no_path_harms(nodes, watch, start) {
    every fact in search.facts { not is_harm(nodes, watch, start, fact) }
  }

  prove every at in 0..search.facts.size {
    if is_harm(nodes, watch, start, search.facts.key_at(at)) {
      not no_path_harms(nodes, watch, start)
    }
  } by {
    so_far = if search.facts.key_at(at).entry == start { [] } else { way_in(nodes, search, at) }
    way_in_arrives(nodes, watch, start, search, at)
    onward_arrives(nodes, watch, start, search, so_far, at)
  }
}
