// Finds every state that a figure can be in at each node, on all the paths through a method.
//
// A routine is explored once for each state that it's entered in, however many calls lead to it.
// So the work grows with the size of the graph, and recursion needs no special care.
part proofs/search, proofs/real_paths, proofs/two_watches

import ./flow { Node }
import ./steps { Ending, Ingredient, Place }
import ./watch { Effect, State, Watch, after }

// A routine, and the state that it was entered in.
pub data Entry { routine: Size, state: State }

// Says that some path from the entry arrives at the node in this state.
pub data Fact { entry: Entry, node: Size, state: State }

// How a fact was first found. Each number is the position of an earlier fact.
// a call and an end
pub type Origin = start | follows(Size) | called_by(Size) | resumes(Size, Size)

pub type Search { pub readonly facts: Set<Fact>, pub readonly origins: List<Origin> }
  claim @origins.size == @facts.size

pub fn explore(nodes: [Node], watch: Watch, start: Entry) -> Search {
  // The search finds harm exactly if some path does harm.
  claim no_path_harms(nodes, watch, start)
    == every fact in result.facts { not is_harm(nodes, watch, start, fact) }

  var search = Search { facts: Set(), origins: [] }
  search.add(first_fact(start), :start)

  // These are the positions of the facts so far that are at calls, and at the ends of routines.
  var calls = List<Size>(), ends = List<Size>()
  var at: Size = 0
  while at < search.facts.size {
    invariant at <= search.facts.size and search.facts.has(first_fact(start))
    invariant is_explained(nodes, watch, start, search)
    invariant calls.all(call => call < at) and ends.all(end => end < at)
    invariant every i in 0..at {
      if is_call(nodes, search.facts.key_at(i)) { calls.has(i) }
    }

    invariant every i in 0..at {
      if is_end(nodes, search.facts.key_at(i)) { ends.has(i) }
    }

    invariant every i in 0..at { has_next(nodes, watch, search.facts.key_at(i), search.facts) }
    invariant every i in 0..at {
      every j in 0..at {
        has_resumed(nodes, search.facts.key_at(i), search.facts.key_at(j), search.facts)
      }
    }

    fact = search.facts.key_at(at)
    node = nodes[fact.node]
    match node.move {
      :acts(_, next) => search.follow(at, next, after(fact.state, watch.effect_of(node)))
      :calls(callee, _) => {
        search.add(first_fact(Entry { routine: callee, state: fact.state }), :called_by(at))
        search.resume(nodes, [at], ends)
        calls.push(at)
      }
      :ends(_) => {
        search.resume(nodes, calls, [at])
        ends.push(at)
      }
    }

    at += 1
  }

  proof harm_is_found(nodes, watch, start, search.facts)
  proof found_harm_is_real(nodes, watch, start, search)
  search
}

fn first_fact(entry: Entry) -> Fact { Fact { entry, node: entry.routine, state: entry.state } }

fn Search.add(edit self, fact: Fact, origin: Origin) {
  claim @facts.has(fact) and extends(@facts, old @facts)
  claim is_later(self, old self)
  claim every at in (old @facts).size..@facts.size {
    @facts.key_at(at) == fact and @origins[at] == origin
  }

  if @facts.add(fact) { @origins.push(origin) }
}

fn Search.follow(edit self, before: Size, next: [Size], state: State) {
  proved require before < @facts.size
  claim extends(@facts, old @facts)
  claim every node in next {
    @facts.has(Fact { entry: @facts.key_at(before).entry, node, state })
  }

  claim is_later(self, old self)
  claim every at in (old @facts).size..@facts.size {
    @origins[at] == :follows(before)
      and @facts.key_at(at).entry == @facts.key_at(before).entry
      and @facts.key_at(at).state == state
      and next.has(@facts.key_at(at).node)
  }

  entry = @facts.key_at(before).entry
  for node in next { @add(Fact { entry, node, state }, :follows(before)) }
}

// Takes each of the calls on from each of the ends that belongs to it.
fn Search.resume(edit self, nodes: [Node], calls: [Size], ends: [Size]) {
  proved require calls.all(call => call < @facts.size) and ends.all(end => end < @facts.size)
  claim extends(@facts, old @facts)
  claim every call in calls {
    every end in ends {
      has_resumed(nodes, (old @facts).key_at(call), (old @facts).key_at(end), @facts)
    }
  }

  claim is_later(self, old self)
  claim every at in (old @facts).size..@facts.size { is_resumption(nodes, self, at) }

  for c, call in calls {
    invariant is_later(self, old self)
    invariant every at in (old @facts).size..@facts.size { is_resumption(nodes, self, at) }
    invariant extends(@facts, old @facts)
    invariant every i in 0..c {
      every end in ends {
        has_resumed(nodes, (old @facts).key_at(calls[i]), (old @facts).key_at(end), @facts)
      }
    }

    spec before = @facts
    for e, end in ends {
      invariant is_later(self, old self)
      invariant every at in (old @facts).size..@facts.size { is_resumption(nodes, self, at) }
      invariant extends(@facts, before) and extends(@facts, old @facts)
      invariant every j in 0..e {
        has_resumed(nodes, (old @facts).key_at(call), (old @facts).key_at(ends[j]), @facts)
      }

      if resumed(nodes, @facts.key_at(call), @facts.key_at(end)) is some(fact) {
        @add(fact, :resumes(call, end))
      }
    }
  }
}

// Returns where a call goes on, if `end` is an end of the routine as this call enters it.
fn resumed(nodes: [Node], call: Fact, end: Fact) -> Fact? {
  :calls(callee, resumes) = (try nodes.get(call.node)).move else return none
  if end.entry != (Entry { routine: callee, state: call.state }) { return none }
  :ends(ending) = (try nodes.get(end.node)).move else return none
  Fact { entry: call.entry, node: try resumes.get(ending), state: end.state }
}

// Returns whether a stale answer is used at this fact, or is left behind as the method ends.
pub fn is_harm(nodes: [Node], watch: Watch, start: Entry, fact: Fact) -> Bool {
  node = nodes.get(fact.node) else return false
  if fact.state != :stale { return false }
  if node.move is :ends(ending) { return fact.entry == start and ending != Ending.breaks_down }
  watch.effect_of(node) == :uses
}

// Returns whether no path through the method uses the figure while it's stale, or leaves it so.
pub fn is_safe(nodes: [Node], watch: Watch, start: Entry) -> Bool {
  claim result == no_path_harms(nodes, watch, start)

  not explore(nodes, watch, start).facts.any(fact => is_harm(nodes, watch, start, fact))
}

// What follows says what a path is, with a real stack of calls and no search.

pub spec type Callers = nobody | caller(Fact, Callers)
pub spec data Walk { here: Fact, callers: Callers }

// Unlike a list that code can hold, this has no limit on its length.
pub spec data Route { choices: [Int] }

pub spec fn no_path_harms(nodes: [Node], watch: Watch, start: Entry) -> Bool {
  opaque
  every route: Route {
    not harms(nodes, watch, walk(nodes, watch, start, route.choices))
  }
}

// The figure is stale, and is used here or is left so by the outermost routine.
pub spec fn harms(nodes: [Node], watch: Watch, path: Walk) -> Bool {
  node = nodes.get(path.here.node) else return false
  leaves = path.callers is :nobody and node.move is :ends(:returns | :raises(_))
  path.here.state == :stale and (leaves or watch.effect_of(node) == :uses)
}

// Where a run has got to, after a step for each choice. A choice says which branch to take.
pub spec fn walk(nodes: [Node], watch: Watch, start: Entry, choices: [Int]) -> Walk {
  choice = choices.last() else return Walk {
    here: Fact { entry: start, node: start.routine, state: start.state },
    callers: :nobody,
  }

  step(nodes, watch, walk(nodes, watch, start, choices[..choices.size - 1]), choice)
}

pub spec fn step(nodes: [Node], watch: Watch, path: Walk, choice: Int) -> Walk {
  here = path.here
  node = nodes.get(here.node) else return path
  match node.move {
    :acts(_, next) => {
      target = next.get(choice) else return path
      Walk {
        ..path,
        here: Fact { ..here, node: target, state: after(here.state, watch.effect_of(node)) },
      }
    }
    :calls(callee, _) => Walk {
      here: Fact {
        entry: Entry { routine: callee, state: here.state },
        node: callee,
        state: here.state,
      },
      callers: :caller(here, path.callers),
    }
    :ends(ending) => {
      :caller(call, callers) = path.callers else return path
      calling = nodes.get(call.node) else return path
      :calls(_, resumes) = calling.move else return path
      target = resumes.get(ending) else return path
      Walk { here: Fact { ..call, node: target, state: here.state }, callers }
    }
  }
}
