// Records which nodes were made for which steps, and shows that they're linked as the steps say.
part of flow

// Says where the nodes for some code start, which node they go on to, and which scope they're in.
spec type Piece =
  | routine(start: Int, [Step])
  | steps([Step], start: Size, next: Size, scope: Size)
  | step(Step, start: Size, next: Size, scope: Size)
  | exit(Exit, scope: Size, start: Size)

spec data Plan { nodes: [Node], scopes: [Scope], exceptions: Set<Ending>, made: [Piece] }

// Each piece is linked as its code says, given that the pieces inside it are.
spec fn is_whole(plan: Plan) -> Bool {
  opaque
  every piece in plan.made { is_linked(plan, piece) }
}

spec fn is_plan_of(plan: Plan, routines: [Routine]) -> Bool {
  is_whole(plan)
    and every index, routine in routines { plan.made.has(:routine(index, routine.steps)) }
}

pub spec fn is_graph_of(nodes: [Node], routines: [Routine]) -> Bool {
  opaque
  any plan: Plan { identical(plan.nodes, nodes) and is_plan_of(plan, routines) }
}

spec fn forks(nodes: [Node], from: Int, to: Size) -> Bool {
  nodes.get(from) is some(node) and node.move is :acts(:passes, next) and next.has(to)
}

spec fn is_dead_end(node: Node) -> Bool { node.move is :acts(:passes, next) and next.size == 0 }

spec fn is_linked(plan: Plan, piece: Piece) -> Bool {
  match piece {
    :routine(start, steps) => any scope: Size {
      any first: Size {
        any last: Size {
          plan.made.has(:steps(steps, first, last, scope))
            and plan.scopes.get(scope) == Scope.routine
            and plan.made.has(:exit(:ends(:returns), scope, last))
            and forks(plan.nodes, start, first)
        }
      }
    }
    :steps(steps, start, next, scope) => if steps.size == 0 {
      start == next
    } else {
      any middle: Size {
        plan.made.has(:step(steps[0], start, middle, scope))
          and plan.made.has(:steps(steps[1..], middle, next, scope))
      }
    }
    :step(step, start, next, scope) => is_step(plan, step, start, next, scope)
    :exit(exit, scope, start) => is_exit(plan, exit, scope, start)
  }
}

spec fn is_step(plan: Plan, step: Step, start: Size, next: Size, scope: Size) -> Bool {
  match step {
    :act(place, action) => plan.nodes.get(start) is some(node)
      and node.place == place
      and node.move is :acts(done, targets)
      and done == action
      and targets.first() == next
    :call(_, callee) => is_call(plan, callee, start, next, scope)
    :choice(branches) => every branch in branches {
      any first: Size {
        forks(plan.nodes, start, first) and plan.made.has(:steps(branch, first, next, scope))
      }
    }
    :repeat(body) => any first: Size {
      forks(plan.nodes, start, first) and plan.made.has(:steps(body, first, start, scope))
    }
    :block(label, body) => any inner: Size {
      plan.made.has(:steps(body, start, next, inner)) and is_block(plan, inner, label, next, scope)
    }
    :jump(jump) => plan.made.has(:exit(exit_of(jump), scope, start))
    :attempt(body, handlers) => any inner: Size {
      plan.made.has(:steps(body, start, next, inner))
        and is_attempt(plan, inner, handlers, next, scope)
    }
    :finally(body, cleanup) => any inner: Size {
      any after: Size {
        plan.made.has(:steps(body, start, after, inner))
          and plan.made.has(:steps(cleanup, after, next, scope))
          and is_finally(plan, inner, cleanup, scope)
      }
    }
  }
}

spec fn is_call(plan: Plan, callee: Size, start: Size, next: Size, scope: Size) -> Bool {
  plan.nodes.get(start) is some(node)
    and node.move is :calls(called, resumes)
    and called == callee
    and resumes.get(:returns) == next
    and every ending in plan.exceptions {
      resumes.get(ending) is some(target) and plan.made.has(:exit(:ends(ending), scope, target))
    }
}

spec fn is_block(plan: Plan, inner: Size, label: Size, next: Size, scope: Size) -> Bool {
  plan.scopes.get(inner) is some(:block(outer, block))
    and outer == scope
    and block.label == label
    and block.after == next
}

spec fn is_attempt(plan: Plan, inner: Size, handlers: [Handler], next: Size, scope: Size) -> Bool {
  plan.scopes.get(inner) is some(:attempt(outer, catchers))
    and outer == scope
    and are_catchers_for(plan.made, catchers, handlers, next, scope)
}

spec fn are_catchers_for(
  made: [Piece],
  catchers: [Catcher],
  handlers: [Handler],
  next: Size,
  scope: Size,
) -> Bool {
  catchers.size == handlers.size and every i, catcher in catchers {
    catcher.catches == handlers[i].catches
      and catcher.catches_all == handlers[i].catches_all
      and made.has(:steps(handlers[i].steps, catcher.start, next, scope))
  }
}

spec fn is_finally(plan: Plan, inner: Size, cleanup: [Step], scope: Size) -> Bool {
  plan.scopes.get(inner) is some(:finally(outer, steps)) and outer == scope and steps == cleanup
}

spec fn is_exit(plan: Plan, exit: Exit, scope: Size, start: Size) -> Bool {
  around = plan.scopes.get(scope) else return false
  match around {
    :routine => exit is :ends(ending)
      and (ending == :returns or plan.exceptions.has(ending))
      and plan.nodes.get(start) is some(node)
      and node.move is :ends(ended)
      and ended == ending
    :block(outer, block) => if exit == :leaves(block.label) {
      start == block.after
    } else {
      plan.made.has(:exit(exit, outer, start))
    }
    :attempt(outer, catchers) => is_catching(plan, exit, catchers, outer, start)
    :finally(outer, cleanup) => any next: Size {
      plan.made.has(:steps(cleanup, start, next, outer)) and plan.made.has(:exit(exit, outer, next))
    }
  }
}

spec fn is_catching(plan: Plan, exit: Exit, catchers: [Catcher], outer: Size, start: Size) -> Bool {
  :ends(ending) = exit else return plan.made.has(:exit(exit, outer, start))
  if ending == :returns { return plan.made.has(:exit(exit, outer, start)) }
  (every i, catcher in catchers {
    is_caught_before(i, catchers, ending) or forks(plan.nodes, start, catcher.start)
  })
    and (is_caught_before(catchers.size, catchers, ending) or any next: Size {
      forks(plan.nodes, start, next) and plan.made.has(:exit(exit, outer, next))
    })
}

spec fn is_caught_before(end: Int, catchers: [Catcher], ending: Ending) -> Bool {
  any i, catcher in catchers {
    i < end and is_sure(catcher.catches, catcher.catches_all, ending)
  }
}

// Nothing is taken away as a plan grows, and only a dead end is altered.
spec fn grows(before: Plan, now: Plan) -> Bool {
  identical(before.exceptions, now.exceptions)
    and before.nodes.size <= now.nodes.size
    and (every i, node in before.nodes { is_dead_end(node) or identical(now.nodes[i], node) })
    and (every i, scope in before.scopes { now.scopes.get(i) == scope })
    and every piece in before.made { now.made.has(piece) }
}

proof fn stays_linked(before: Plan, now: Plan, piece: Piece) {
  require grows(before, now), is_linked(before, piece)
  claim is_linked(now, piece)

  if piece is :exit(exit, scope, start) { prove is_exit(now, exit, scope, start) }
}

proof fn stays_whole(before: Plan, now: Plan) {
  require grows(before, now), is_whole(before)
  require every piece in now.made { before.made.has(piece) or is_linked(before, piece) }
  claim is_whole(now)

  prove every piece in now.made { is_linked(now, piece) } by { stays_linked(before, now, piece) }
}

spec fn Builder.plan(self) -> Plan {
  Plan { nodes: @nodes, scopes: @scopes, exceptions: @exceptions, made: @made }
}

spec fn Builder.extends(self, earlier: Builder) -> Bool {
  identical(@exceptions, earlier.exceptions)
    and earlier.nodes.size <= @nodes.size
    and (every i, node in earlier.nodes { identical(@nodes[i], node) })
    and (every i, scope in earlier.scopes { @scopes.get(i) == scope })
    and every piece in earlier.made { @made.has(piece) }
}

// This does nothing when the program runs.
fn Builder.note(edit self, piece: ProofOnly<Piece>) {
  proved require is_linked(@plan(), piece)
  claim identical(self, Builder { ..old self, made: @made })
    and @extends(old self)
    and @made.has(piece)

  spec before = @plan()
  @made = proof_only(@made + [piece])
  proof stays_whole(before, Plan { ..before, made: @made })
}
