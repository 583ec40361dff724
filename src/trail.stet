// Retraces the paths by which a search came to a stale figure.
import ./flow { Node }
import ./search { Entry, Search }
import ./watch { State, Watch }

// A node on a path, with the figure's state on arrival. `depth` counts the calls that it's inside.
pub data Stop { node: Size, state: State, depth: Size }

// Returns one path to each place where the method ends with the figure stale, and to each of its
// lines that's the first to use the stale figure. It's empty only if there's no such place.
pub fn to_each_harm(nodes: [Node], watch: Watch, start: Entry) -> List<List<Stop>> {
  claim result.is_empty() == search.no_path_harms(nodes, watch, start)

  found = search.explore(nodes, watch, start)
  var trails = List<List<Stop>>(), is_past_harm = List<Bool>(), last_lines = Set<(Int, Bool)>()
  for at, origin in found.origins {
    invariant trails.is_empty() == every i in 0..at {
      not search.is_harm(nodes, watch, start, found.facts.key_at(i))
    }

    invariant if trails.is_empty() { last_lines.is_empty() and not is_past_harm.has(true) }

    is_late = match origin {
      :start => false
      :follows(before) | :called_by(before) => is_past_harm[before]
      :resumes(call, end) => is_past_harm[call] or is_past_harm[end]
    }

    fact = found.facts.key_at(at)
    is_harm = search.is_harm(nodes, watch, start, fact)
    is_past_harm.push(is_late or is_harm)
    if is_late or not is_harm { continue }

    stops = trail_to(at, found, nodes, watch)
    outermost = stops.last_where(stop => stop.depth == 0) else panic("a path starts in its method")
    if last_lines.add((nodes[outermost.node].place.line, nodes[fact.node].move is :ends(_))) {
      trails.push(stops)
    }
  }

  trails
}

// Returns whether the routine, or one that it calls, has a line that clears the figure.
pub fn can_clear(nodes: [Node], routine: Size, figure: Size) -> Bool {
  claim result == any at in flow.reachable(nodes, [routine]) {
    nodes.get(at) is some(node) and node.move is :acts(:clears(cleared), _) and cleared == figure
  }

  flow.reachable(nodes, [routine]).any(at => {
    nodes[at].move is :acts(:clears(cleared), _) and cleared == figure
  })
}

fn trail_to(last: Size, found: Search, nodes: [Node], watch: Watch) -> List<Stop> {
  // The stops are collected backward. `calls` has those whose routines are being retraced.
  var stops = List<(Size, Int)>(), calls = List<Size>(), shown_ends = Set<Size>()
  var at = last, depth = 0
  loop {
    stops.push((at, depth))
    match found.origins[at] {
      :follows(before) => at = before
      :resumes(call, end) => {
        // Going the same way through a routine is shown once, or a path could grow exponentially.
        if is_worth_showing(call, end, found, nodes, watch) and shown_ends.add(end) {
          calls.push(call)
          depth += 1
          at = end
        } else {
          at = call
        }
      }
      :start | :called_by(_) => {
        if calls.pop() is some(call) {
          at = call
        } else {
          :called_by(call) = found.origins[at] else break
          at = call
        }

        depth -= 1
      }
    }
  }

  stops.reversed().map(((position, level)) => {
    fact = found.facts.key_at(position)
    Stop { node: fact.node, state: fact.state, depth: level - depth }
  })
}

// A call is of no interest if it returns with the figure as it was, and had no way to clear it. Nor
// is it of interest how a call recalculates the figure.
fn is_worth_showing(call: Size, end: Size, found: Search, nodes: [Node], watch: Watch) -> Bool {
  ended = found.facts.key_at(end)
  if nodes[ended.node].move is not :ends(:returns) { return true }
  before = found.facts.key_at(call).state
  if before == :empty and ended.state == :fresh { return false }
  ended.state != before or can_clear(nodes, ended.entry.routine, watch.figure)
}
