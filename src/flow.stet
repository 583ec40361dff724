// Turns a class's routines into a graph, whose paths are the ways that they can run.
part proofs/building, proofs/following

import ./runs { Exit, Point, Rest, Run, exit_of, is_sure }
import ./search { Entry, Route, Walk }
import ./steps { Action, Ending, Handler, Jump, Place, Routine, Step }
import ./watch { Watch }

pub type Move =
  | acts(Action, List<Size>)        // and then goes on to any one of these nodes
  | calls(Size, Map<Ending, Size>)  // and then goes on by how the routine ended
  | ends(Ending)

pub data Node { routine: Size, place: Place, move: Move }

// Returns the graph's nodes. Each routine starts at the node that has its own position.
pub fn graph_of(routines: [Routine]) -> List<Node> {
  claim is_graph_of(result, routines)

  var exceptions = Set.of([Ending.breaks_down])
  for routine in routines { collect_exceptions(routine.steps, edit exceptions) }

  var builder = Builder { exceptions }
  for index, routine in routines {
    invariant builder.nodes.size == index and every i in 0..index { is_dead_end(builder.nodes[i]) }

    builder.routine = index
    builder.place = routine.place
    _ = builder.add_fork([])
  }

  for index, routine in routines {
    invariant every i in index..routines.size { is_dead_end(builder.nodes[i]) }
    invariant every i in 0..index { builder.made.has(:routine(i, routines[i].steps)) }

    builder.routine = index
    builder.place = routine.place
    scope = builder.enter(:routine)
    last = builder.target(:ends(routine.last_line, :returns), scope)
    first = builder.add_steps(routine.steps, last, scope)
    builder.link(index, first)
    builder.note(proof_only(:routine(index, routine.steps)))
  }

  take builder.nodes
}

// Returns the nodes that may run right after this one, or after the call that it makes.
pub fn Node.successors(self) -> List<Size> {
  match @move {
    :acts(_, next) => next
    :calls(callee, resumes) => [callee] + resumes.values()
    :ends(_) => []
  }
}

// Returns the nodes that may run from these on, including those of the routines that they call.
pub fn reachable(nodes: [Node], starts: [Size]) -> Set<Size> {
  claim every start in starts { result.has(start) }
  claim is_closed(nodes, result)

  var found = Set.of(starts), done = 0
  while done < found.size {
    invariant every start in starts { found.has(start) }
    invariant every i in 0..done {
      nodes.get(found.key_at(i)) is some(node) and goes_on_among(node.move, found)
    }

    found.extend(nodes[found.key_at(done)].successors())
    done += 1
  }

  found
}

// No path leads out of these nodes.
pub spec fn is_closed(nodes: [Node], some_nodes: Set<Size>) -> Bool {
  every at in some_nodes {
    if nodes.get(at) is some(node) { goes_on_among(node.move, some_nodes) }
  }
}

pub spec fn goes_on_among(move: Move, some_nodes: Set<Size>) -> Bool {
  match move {
    :acts(_, next) => every target in next { some_nodes.has(target) }
    :calls(callee, resumes) => some_nodes.has(callee)
      and every _, target in resumes { some_nodes.has(target) }
    :ends(_) => true
  }
}

fn collect_exceptions(steps: [Step], edit exceptions: Set<Ending>) {
  claim exceptions.has(:returns) == (old exceptions).has(:returns)

  for step in steps {
    match step {
      :jump(:ends(_, ending)) => if ending is :raises(_) { exceptions.add(ending) }
      :act(_, _) | :call(_, _) | :jump(:leaves_block(_)) => {}
      :choice(branches) => for branch in branches { collect_exceptions(branch, edit exceptions) }
      :repeat(body) | :block(_, body) => collect_exceptions(body, edit exceptions)
      :attempt(body, handlers) => {
        collect_exceptions(body, edit exceptions)
        for handler in handlers { collect_exceptions(handler.steps, edit exceptions) }
      }
      :finally(body, cleanup) => {
        collect_exceptions(body, edit exceptions)
        collect_exceptions(cleanup, edit exceptions)
      }
    }
  }
}

// What a jump meets on its way out. Each case but the first begins with the scope around it.
type Scope = routine | block(Size, Block) | attempt(Size, List<Catcher>) | finally(Size, List<Step>)

data Block { label: Size, after: Size }
data Catcher { catches: List<Text>, catches_all: Bool, start: Size }

// Steps are added last to first, so that each one's successor is there already.
type Builder {
  exceptions: Set<Ending>,  // all that a call may end with
  nodes: List<Node> = [],
  scopes: List<Scope> = [],
  targets: Map<(Jump, Size), Size> = Map(),  // by the scope that the jump starts in
  routine: Size = 0,
  place: Place = Place { file: 0, line: 0 },  // the routine's
  made: ProofOnly<List<Piece>> = proof_only([]),
}
  claim not @exceptions.has(:returns)
  claim is_whole(Plan { nodes: @nodes, scopes: @scopes, exceptions: @exceptions, made: @made })
  claim every key, node in @targets { @made.has(:exit(exit_of(key.0), key.1, node)) }

fn Builder.add(edit self, place: Place, take move: Move) -> Size {
  claim @extends(old self) and identical(@made, old @made) and @scopes == old @scopes
  claim result == (old @nodes).size and @nodes.size == result + 1
  claim @nodes[result].place == place and identical(@nodes[result].move, old move)

  @nodes.push(Node { routine: @routine, place, move })
  @nodes.size - 1
}

inline fn Builder.add_fork(edit self, take branches: List<Size>) -> Size {
  @add(@place, :acts(:passes, branches))
}

// Has a fork that led nowhere lead to `next`.
fn Builder.link(edit self, fork: Size, next: Size) {
  proved require fork < @nodes.size and is_dead_end(@nodes[fork])
  claim identical(self, Builder { ..old self, nodes: @nodes }) and @nodes.size == (old @nodes).size
  claim every i in 0..@nodes.size { i == fork or identical(@nodes[i], (old @nodes)[i]) }
  claim forks(@nodes, fork, next)

  @nodes[fork].move = :acts(:passes, [next])
}

fn Builder.enter(edit self, take scope: Scope) -> Size {
  claim @extends(old self) and @scopes.get(result) == old scope

  @scopes.push(scope)
  @scopes.size - 1
}

// Returns the node at which the steps start. They go on to `next`.
fn Builder.add_steps(edit self, steps: [Step], next: Size, scope: Size) -> Size {
  claim @extends(old self) and @made.has(:steps(steps, result, next, scope))

  var start = next
  @note(proof_only(:steps(steps[steps.size..], start, next, scope)))
  for at, step in reverse steps {
    invariant @extends(old self) and @made.has(:steps(steps[at..], start, next, scope))

    start = @add_step(step, start, scope)
    @note(proof_only(:steps(steps[at..], start, next, scope)))
  }

  start
}

fn Builder.add_step(edit self, step: Step, next: Size, scope: Size) -> Size {
  claim @extends(old self) and @made.has(:step(step, result, next, scope))

  start = match step {
    :act(place, action) => @add(place, :acts(action, [next]))
    :call(place, callee) => @add_call(place, callee, next, scope)
    :choice(branches) => @add_fork(@add_each(branches, next, scope))
    :repeat(body) => {
      top = @add_fork([])
      @link(top, @add_steps(body, top, scope))
      top
    }
    :block(label, body) =>
      @add_steps(body, next, @enter(:block(scope, Block { label, after: next })))
    :jump(jump) => @target(jump, scope)
    :attempt(body, handlers) => {
      catchers = @add_handlers(handlers, next, scope)
      @add_steps(body, next, @enter(:attempt(scope, catchers)))
    }
    :finally(body, cleanup) => {
      after = @add_steps(cleanup, next, scope)
      @add_steps(body, after, @enter(:finally(scope, cleanup)))
    }
  }

  @note(proof_only(:step(step, start, next, scope)))
  start
}

fn Builder.add_call(edit self, place: Place, callee: Size, next: Size, scope: Size) -> Size {
  claim @extends(old self) and is_call(@plan(), callee, result, next, scope)

  var resumes = Map.of_pairs([(Ending.returns, next)])
  endings = @exceptions.keys()
  for at, ending in endings {
    invariant @extends(old self) and resumes.get(:returns) == next
    invariant every i in 0..at {
      resumes.get(endings[i]) is some(node) and @made.has(:exit(:ends(endings[i]), scope, node))
    }

    resumes[ending] = @target(:ends(@place, ending), scope)
  }

  @add(place, :calls(callee, resumes))
}

fn Builder.add_each(edit self, branches: [List<Step>], next: Size, scope: Size) -> List<Size> {
  claim @extends(old self) and result.size == branches.size
  claim every i, start in result { @made.has(:steps(branches[i], start, next, scope)) }

  var starts = List<Size>()
  for at, branch in branches {
    invariant @extends(old self) and starts.size == at

    starts.push(@add_steps(branch, next, scope))
  }

  starts
}

fn Builder.add_handlers(edit self, handlers: [Handler], next: Size, scope: Size) -> List<Catcher> {
  claim @extends(old self) and are_catchers_for(@made, result, handlers, next, scope)

  var catchers = List<Catcher>()
  for handler in handlers {
    start = @add_steps(handler.steps, next, scope)
    catchers.push(Catcher { catches: handler.catches, catches_all: handler.catches_all, start })
  }

  catchers
}

// Returns the node that a jump goes to. Each jump that passes a `finally` gets its own copy of it,
// so that no path can go in by one jump and come out by another.
fn Builder.target(edit self, jump: Jump, scope: Size) -> Size {
  // Otherwise a call wouldn't know where to go on after this ending.
  require jump is not :ends(_, ending) or ending == :returns or @exceptions.has(ending)
  claim @extends(old self) and @made.has(:exit(exit_of(jump), scope, result))

  if @targets.get((jump, scope)) is some(known) { return known }

  node = match copy @scopes[scope] {
    :routine => {
      :ends(place, ending) = jump else panic("a jump only leaves a block that it's in")
      @add(place, :ends(ending))
    }
    :block(outer, block) => {
      if jump == :leaves_block(block.label) { block.after } else { @target(jump, outer) }
    }
    :attempt(outer, catchers) => @add_catching(jump, catchers, outer)
    :finally(outer, cleanup) => @add_steps(cleanup, @target(jump, outer), outer)
  }

  @note(proof_only(:exit(exit_of(jump), scope, node)))
  @targets[(jump, scope)] = node
  node
}

fn Builder.add_catching(edit self, jump: Jump, catchers: [Catcher], outer: Size) -> Size {
  claim @extends(old self) and is_catching(@plan(), exit_of(jump), catchers, outer, result)

  :ends(_, ending) = jump else return @target(jump, outer)
  if ending is :returns { return @target(jump, outer) }

  var branches = List<Size>()
  for at, catcher in catchers {
    invariant branches.size == at and identical(self, old self)
    invariant every i in 0..at {
      branches[i] == catchers[i].start
        and not is_sure(catchers[i].catches, catchers[i].catches_all, ending)
    }

    branches.push(catcher.start)
    if catcher.catches_all or (ending is :raises(name) and catcher.catches.has(name)) {
      return @add_fork(branches)
    }
  }

  branches.push(@target(jump, outer))
  @add_fork(branches)
}
