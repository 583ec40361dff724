// Finds every state that a figure can be in at each node, on all the paths through a method.
//
// A routine is explored once for each state that it's entered in, however many calls lead to it.
// So the work grows with the size of the graph, and recursion needs no special care.
import ./flow { Node }
import ./steps { Ending }
import ./watch { State, Watch, after }

// A routine, and the state that it was entered in.
pub data Entry { routine: Size, state: State }

// Says that some path from the entry arrives at the node in this state.
pub data Fact { entry: Entry, node: Size, state: State }

// How a fact was first found. Each number is the position of an earlier fact.
// a call and an end
pub type Origin = start | follows(Size) | called_by(Size) | resumes(Size, Size)

pub type Search { pub readonly facts: Set<Fact>, pub readonly origins: List<Origin> }

pub fn explore(nodes: [Node], watch: Watch, start: Entry) -> Search {
  var search = Search { facts: Set(), origins: [] }
  search.add(first_fact(start), :start)

  // These are the positions of the facts so far that are at calls, and at the ends of routines.
  var calls = List<Size>(), ends = List<Size>()
  var at: Size = 0
  while at < search.facts.size {
    fact = search.facts.key_at(at)
    node = nodes[fact.node]
    match node.move {
      :acts(_, next) => {
        state = after(fact.state, watch.effect_of(node))
        for target in next {
          search.add(Fact { entry: fact.entry, node: target, state }, :follows(at))
        }
      }
      :calls(callee, _) => {
        search.add(first_fact(Entry { routine: callee, state: fact.state }), :called_by(at))
        for end in ends { search.resume(nodes, at, end) }
        calls.push(at)
      }
      :ends(_) => {
        for call in calls { search.resume(nodes, call, at) }
        ends.push(at)
      }
    }

    at += 1
  }

  search
}

fn first_fact(entry: Entry) -> Fact { Fact { entry, node: entry.routine, state: entry.state } }

fn Search.add(edit self, fact: Fact, origin: Origin) {
  if @facts.add(fact) { @origins.push(origin) }
}

fn Search.resume(edit self, nodes: [Node], call: Size, end: Size) {
  if resumed(nodes, @facts.key_at(call), @facts.key_at(end)) is some(fact) {
    @add(fact, :resumes(call, end))
  }
}

// Returns where a call goes on, if `end` is an end of the routine as this call enters it.
fn resumed(nodes: [Node], call: Fact, end: Fact) -> Fact? {
  :calls(callee, resumes) = (try nodes.get(call.node)).move else return none
  if end.entry != (Entry { routine: callee, state: call.state }) { return none }
  :ends(ending) = (try nodes.get(end.node)).move else return none
  Fact { entry: call.entry, node: try resumes.get(ending), state: end.state }
}

// Returns whether a stale answer is used at this fact, or is left behind as the method ends.
pub fn is_harm(nodes: [Node], watch: Watch, start: Entry, fact: Fact) -> Bool {
  node = nodes.get(fact.node) else return false
  if fact.state != :stale { return false }
  if node.move is :ends(ending) { return fact.entry == start and ending != Ending.breaks_down }
  watch.effect_of(node) == :uses
}

// Returns whether no path through the method uses the figure while it's stale, or leaves it so.
pub fn is_safe(nodes: [Node], watch: Watch, start: Entry) -> Bool {
  not explore(nodes, watch, start).facts.any(fact => is_harm(nodes, watch, start, fact))
}
