// Turns a class's routines into a graph, whose paths are the ways that they can run.
import ./steps { Action, Ending, Handler, Jump, Place, Routine, Step }

pub type Move =
  | acts(Action, List<Size>)        // and then goes on to any one of these nodes
  | calls(Size, Map<Ending, Size>)  // and then goes on by how the routine ended
  | ends(Ending)

pub data Node { routine: Size, place: Place, move: Move }

// Returns the graph's nodes. Each routine starts at the node that has its own position.
pub fn graph_of(routines: [Routine]) -> List<Node> {
  var builder = Builder { exceptions: Set.of([Ending.breaks_down]) }
  for index, routine in routines {
    builder.nodes.push(Node { routine: index, place: routine.place, move: :acts(:passes, []) })
    collect_exceptions(routine.steps, edit builder.exceptions)
  }

  for index, routine in routines {
    builder.routine = index
    builder.place = routine.place
    scope = builder.enter(:routine)
    last = builder.target(:ends(routine.last_line, :returns), scope)
    first = builder.add_steps(routine.steps, last, scope)
    builder.nodes[index].move = :acts(:passes, [first])
  }

  take builder.nodes
}

// Returns the nodes that may run right after this one, or after the call that it makes.
pub fn Node.successors(self) -> List<Size> {
  match @move {
    :acts(_, next) => next
    :calls(callee, resumes) => [callee] + resumes.values()
    :ends(_) => []
  }
}

// Returns the nodes that may run from these on, including those of the routines that they call.
pub fn reachable(nodes: [Node], starts: [Size]) -> Set<Size> {
  claim every start in starts { result.has(start) }
  claim is_closed(nodes, result)

  var found = Set.of(starts), done = 0
  while done < found.size {
    invariant every start in starts { found.has(start) }
    invariant every i in 0..done {
      nodes.get(found.key_at(i)) is some(node) and goes_on_among(node.move, found)
    }

    found.extend(nodes[found.key_at(done)].successors())
    done += 1
  }

  found
}

// No path leads out of these nodes.
pub spec fn is_closed(nodes: [Node], some_nodes: Set<Size>) -> Bool {
  every at in some_nodes {
    if nodes.get(at) is some(node) { goes_on_among(node.move, some_nodes) }
  }
}

pub spec fn goes_on_among(move: Move, some_nodes: Set<Size>) -> Bool {
  match move {
    :acts(_, next) => every target in next { some_nodes.has(target) }
    :calls(callee, resumes) => some_nodes.has(callee)
      and every _, target in resumes { some_nodes.has(target) }
    :ends(_) => true
  }
}

fn collect_exceptions(steps: [Step], edit exceptions: Set<Ending>) {
  for step in steps {
    match step {
      :jump(:ends(_, ending)) => if ending is :raises(_) { exceptions.add(ending) }
      :act(_, _) | :call(_, _) | :jump(:leaves_block(_)) => {}
      :choice(branches) => for branch in branches { collect_exceptions(branch, edit exceptions) }
      :repeat(body) | :block(_, body) => collect_exceptions(body, edit exceptions)
      :attempt(body, handlers) => {
        collect_exceptions(body, edit exceptions)
        for handler in handlers { collect_exceptions(handler.steps, edit exceptions) }
      }
      :finally(body, cleanup) => {
        collect_exceptions(body, edit exceptions)
        collect_exceptions(cleanup, edit exceptions)
      }
    }
  }
}

// What a jump meets on its way out. Each case but the first begins with the scope around it.
type Scope = routine | block(Size, Block) | attempt(Size, List<Catcher>) | finally(Size, List<Step>)

data Block { label: Size, after: Size }
data Catcher { catches: List<Text>, catches_all: Bool, start: Size }

// Steps are added last to first, so that each one's successor is there already.
type Builder {
  exceptions: Set<Ending>,  // all that a call may end with
  nodes: List<Node> = [],
  scopes: List<Scope> = [],
  targets: Map<(Jump, Size), Size> = Map(),  // by the scope that the jump starts in
  routine: Size = 0,
  place: Place = Place { file: 0, line: 0 },  // the routine's
}

fn Builder.add(edit self, place: Place, take move: Move) -> Size {
  @nodes.push(Node { routine: @routine, place, move })
  @nodes.size - 1
}

fn Builder.add_fork(edit self, take branches: List<Size>) -> Size {
  @add(@place, :acts(:passes, branches))
}

fn Builder.enter(edit self, take scope: Scope) -> Size {
  @scopes.push(scope)
  @scopes.size - 1
}

// Returns the node at which the steps start. They go on to `next`.
fn Builder.add_steps(edit self, steps: [Step], next: Size, scope: Size) -> Size {
  var start = next
  for step in reverse steps { start = @add_step(step, start, scope) }
  start
}

fn Builder.add_step(edit self, step: Step, next: Size, scope: Size) -> Size {
  match step {
    :act(place, action) => @add(place, :acts(action, [next]))
    :call(place, callee) => {
      var resumes = Map.of_pairs([(Ending.returns, next)])
      for ending in @exceptions.keys() { resumes[ending] = @target(:ends(@place, ending), scope) }
      @add(place, :calls(callee, resumes))
    }
    :choice(branches) => @add_fork(branches.map(branch => @add_steps(branch, next, scope)))
    :repeat(body) => {
      top = @add_fork([])
      first = @add_steps(body, top, scope)
      @nodes[top].move = :acts(:passes, [first])
      top
    }
    :block(label, body) =>
      @add_steps(body, next, @enter(:block(scope, Block { label, after: next })))
    :jump(jump) => @target(jump, scope)
    :attempt(body, handlers) => {
      catchers = handlers.map(handler => @add_handler(handler, next, scope))
      @add_steps(body, next, @enter(:attempt(scope, catchers)))
    }
    :finally(body, cleanup) => {
      after = @add_steps(cleanup, next, scope)
      @add_steps(body, after, @enter(:finally(scope, cleanup)))
    }
  }
}

fn Builder.add_handler(edit self, handler: Handler, next: Size, scope: Size) -> Catcher {
  start = @add_steps(handler.steps, next, scope)
  Catcher { catches: handler.catches, catches_all: handler.catches_all, start }
}

// Returns the node that a jump goes to. Each jump that passes a `finally` gets its own copy of it,
// so that no path can go in by one jump and come out by another.
fn Builder.target(edit self, jump: Jump, scope: Size) -> Size {
  if @targets.get((jump, scope)) is some(known) { return known }

  node = match copy @scopes[scope] {
    :routine => {
      :ends(place, ending) = jump else panic("a jump only leaves a block that it's in")
      @add(place, :ends(ending))
    }
    :block(outer, block) => {
      if jump == :leaves_block(block.label) { block.after } else { @target(jump, outer) }
    }
    :attempt(outer, catchers) => @add_catching(jump, catchers, outer)
    :finally(outer, cleanup) => @add_steps(cleanup, @target(jump, outer), outer)
  }

  @targets[(jump, scope)] = node
  node
}

fn Builder.add_catching(edit self, jump: Jump, catchers: [Catcher], outer: Size) -> Size {
  :ends(_, ending) = jump else return @target(jump, outer)
  if ending is :returns { return @target(jump, outer) }

  var branches = List<Size>()
  for catcher in catchers {
    branches.push(catcher.start)
    if catcher.catches_all or (ending is :raises(name) and catcher.catches.has(name)) {
      return @add_fork(branches)
    }
  }

  branches.push(@target(jump, outer))
  @add_fork(branches)
}
