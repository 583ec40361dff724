// Shows that the graph has a path for each way of running the steps.
part of flow

// The nodes from this one on stand for what's left of a routine.
spec fn stands_for(plan: Plan, rest: Rest, node: Size, scope: Size) -> Bool {
  match rest {
    :nothing =>
      plan.scopes.get(scope) == Scope.routine and plan.made.has(:exit(:ends(:returns), scope, node))
    :steps(steps, later) => any next: Size {
      plan.made.has(:steps(steps, node, next, scope)) and stands_for(plan, later, next, scope)
    }
    :rounds(body, later) => (any first: Size {
      forks(plan.nodes, node, first) and plan.made.has(:steps(body, first, node, scope))
    }) and any next: Size { stands_for(plan, later, next, scope) }
    :end_of_block(label, later) => any outer: Size {
      is_block(plan, scope, label, node, outer) and stands_for(plan, later, node, outer)
    }
    :end_of_attempt(handlers, later) => any outer: Size {
      is_attempt(plan, scope, handlers, node, outer) and stands_for(plan, later, node, outer)
    }
    :cleanup(steps, later) => any outer: Size {
      any next: Size {
        is_finally(plan, scope, steps, outer)
          and plan.made.has(:steps(steps, node, next, outer))
          and stands_for(plan, later, next, outer)
      }
    }
    :exit(exit, later) => plan.made.has(:exit(exit, scope, node))
      and any next: Size { stands_for(plan, later, next, scope) }
  }
}

spec fn is_at(plan: Plan, point: Point, node: Size) -> Bool {
  match point {
    :starts(routine) => node == routine
    :goes_on(rest) => any scope: Size { stands_for(plan, rest, node, scope) }
    :exits(exit, rest) => any scope: Size {
      any next: Size {
        plan.made.has(:exit(exit, scope, node)) and stands_for(plan, rest, next, scope)
      }
    }
  }
}

// Some moves take no node of their own, and the others take a fork.
spec fn is_near(plan: Plan, point: Point, node: Size) -> Bool {
  is_at(plan, point, node)
    or any next: Size { forks(plan.nodes, node, next) and is_at(plan, point, next) }
}

spec fn are_same_calls(plan: Plan, callers: runs.Callers, calls: search.Callers) -> Bool {
  :caller(rest, outer) = callers else return calls is :nobody
  calls is :caller(call, outer_calls)
    and waits_at(plan, rest, call.node)
    and are_same_calls(plan, outer, outer_calls)
}

spec fn waits_at(plan: Plan, rest: Rest, node: Size) -> Bool {
  any callee: Size {
    any scope: Size {
      any next: Size {
        is_call(plan, callee, node, next, scope) and stands_for(plan, rest, next, scope)
      }
    }
  }
}

spec fn follows(plan: Plan, path: Walk, run: Run) -> Bool {
  path.here.state == run.state
    and is_at(plan, run.point, path.here.node)
    and are_same_calls(plan, run.callers, path.callers)
}

proof fn first_step(plan: Plan, steps: [Step], rest: Rest, node: Size) {
  require is_whole(plan), steps.size > 0, is_at(plan, :goes_on(:steps(steps, rest)), node)
  claim any scope: Size {
    any next: Size {
      is_step(plan, steps[0], node, next, scope)
        and stands_for(plan, :steps(steps[1..], rest), next, scope)
    }
  }
}

proof fn entering_is_followed(
  plan: Plan,
  step: Step,
  later: Rest,
  choice: Int,
  node: Size,
  next: Size,
  scope: Size,
) {
  require is_step(plan, step, node, next, scope), stands_for(plan, later, next, scope)
  claim if runs.enter(step, later, choice) is some(point) { is_near(plan, point, node) } by {
    cases step
  }
}

proof fn going_on_is_followed(plan: Plan, rest: Rest, node: Size, scope: Size) {
  require is_whole(plan), stands_for(plan, rest, node, scope)
  require rest is not :steps(steps, _) or steps.size == 0
  claim is_near(plan, runs.go_on(rest), node) by { cases rest }
}

proof fn unwinding_is_followed(
  plan: Plan,
  exit: Exit,
  rest: Rest,
  choice: Int,
  node: Size,
  next: Size,
  scope: Size,
) {
  require is_whole(plan),
    plan.made.has(:exit(exit, scope, node)),
    stands_for(plan, rest, next, scope)
  claim if runs.unwind(exit, rest, choice) is some(point) { is_near(plan, point, node) } by {
    cases rest
  }

  prove is_exit(plan, exit, scope, node)
}

spec fn can_follow(plan: Plan, watched: Watch, path: Walk, run: Run) -> Bool {
  opaque
  follows(plan, path, run) or any choice: Int {
    follows(plan, search.step(plan.nodes, watched, path, choice), run)
  }
}

proof fn near_is_followed(plan: Plan, watched: Watch, path: Walk, run: Run, point: Point) {
  require follows(plan, path, run), is_near(plan, point, path.here.node)
  claim can_follow(plan, watched, path, Run { ..run, point })

  prove every next: Size {
    if forks(plan.nodes, path.here.node, next) and is_at(plan, point, next) {
      can_follow(plan, watched, path, Run { ..run, point })
    }
  } by {
    if plan.nodes[path.here.node].move is :acts(_, targets) and targets.find(next) is some(choice) {
      prove follows(plan, search.step(plan.nodes, watched, path, choice), Run { ..run, point })
    }
  }
}

proof fn move_is_followed(
  plan: Plan,
  routines: [Routine],
  watched: Watch,
  path: Walk,
  run: Run,
  choice: Int,
) {
  require is_plan_of(plan, routines), follows(plan, path, run)

  spec now = runs.advance(routines, watched, run, choice)
  claim can_follow(plan, watched, path, now)

  // These are the cases of `advance`. An act, a call and a return each take one step of the path.
  node = path.here.node
  match run.point {
    :starts(at) => {
      if at < routines.size { prove is_linked(plan, :routine(at, routines[at].steps)) }
      near_is_followed(plan, watched, path, run, now.point)
    }
    :goes_on(:steps(steps, rest)) if steps.size > 0 => {
      later = Rest.steps(steps[1..], rest)
      first_step(plan, steps, rest, node)
      prove every scope: Size {
        every next: Size {
          if is_step(plan, steps[0], node, next, scope) and stands_for(plan, later, next, scope) {
            can_follow(plan, watched, path, now)
          }
        }
      } by {
        if steps[0] is :act(_, _) | :call(_, _) {
          prove follows(plan, search.step(plan.nodes, watched, path, 0), now)
        } else {
          entering_is_followed(plan, steps[0], later, choice, node, next, scope)
          near_is_followed(plan, watched, path, run, now.point)
        }
      }
    }
    :goes_on(rest) => {
      prove every scope: Size {
        if stands_for(plan, rest, node, scope) { is_near(plan, now.point, node) }
      } by {
        going_on_is_followed(plan, rest, node, scope)
      }

      near_is_followed(plan, watched, path, run, now.point)
    }
    :exits(:ends(ending), :nothing) => {
      end_is_a_node(plan, ending, node)
      if run.callers is :caller(_, _) {
        prove follows(plan, search.step(plan.nodes, watched, path, 0), now)
      }
    }
    :exits(exit, rest) => {
      prove every scope: Size {
        every next: Size {
          if plan.made.has(:exit(exit, scope, node)) and stands_for(plan, rest, next, scope) {
            is_near(plan, now.point, node)
          }
        }
      } by {
        unwinding_is_followed(plan, exit, rest, choice, node, next, scope)
      }

      near_is_followed(plan, watched, path, run, now.point)
    }
  }
}

proof fn end_is_a_node(plan: Plan, ending: Ending, at: Size) {
  require is_whole(plan), is_at(plan, :exits(:ends(ending), :nothing), at)
  claim plan.nodes.get(at) is some(node) and node.move is :ends(ended) and ended == ending
  claim ending == :returns or plan.exceptions.has(ending)
}

proof fn run_is_followed(
  plan: Plan,
  routines: [Routine],
  watched: Watch,
  start: Entry,
  choices: [Int],
) {
  require is_plan_of(plan, routines)

  spec run = runs.run_by(routines, watched, start, choices)
  claim is_followed(plan, watched, start, run)

  if choices.last() is some(choice) {
    earlier = runs.run_by(routines, watched, start, choices[..choices.size - 1])
    run_is_followed(plan, routines, watched, start, choices[..choices.size - 1])
    prove every route: Route {
      if follows(plan, search.walk(plan.nodes, watched, start, route.choices), earlier) {
        is_followed(plan, watched, start, run)
      }
    } by {
      move_is_followed(
        plan,
        routines,
        watched,
        search.walk(plan.nodes, watched, start, route.choices),
        earlier,
        choice,
      )
      route_goes_on(plan, watched, start, route, run)
    }
  } else {
    route = Route { choices: [] }
    prove follows(plan, search.walk(plan.nodes, watched, start, route.choices), run)
  }
}

spec fn is_followed(plan: Plan, watched: Watch, start: Entry, run: Run) -> Bool {
  opaque
  any route: Route {
    follows(plan, search.walk(plan.nodes, watched, start, route.choices), run)
  }
}

proof fn route_goes_on(plan: Plan, watched: Watch, start: Entry, route: Route, run: Run) {
  spec path = search.walk(plan.nodes, watched, start, route.choices)

  require can_follow(plan, watched, path, run)

  claim is_followed(plan, watched, start, run)

  prove every choice: Int {
    if follows(plan, search.step(plan.nodes, watched, path, choice), run) {
      is_followed(plan, watched, start, run)
    }
  } by {
    longer = Route { choices: route.choices + [choice] }
    search.one_more_step(plan.nodes, watched, start, route.choices, choice)
    prove follows(plan, search.walk(plan.nodes, watched, start, longer.choices), run)
  }
}

proof fn harm_is_followed(plan: Plan, watched: Watch, path: Walk, run: Run) {
  require is_whole(plan), follows(plan, path, run), runs.harms(watched, run)
  claim search.harms(plan.nodes, watched, path)

  // A use and an end each have a node of their own.
  match run.point {
    :goes_on(:steps(steps, rest)) => first_step(plan, steps, rest, path.here.node)
    :exits(:ends(ending), :nothing) => end_is_a_node(plan, ending, path.here.node)
    else => {}
  }
}

// If no path through the graph harms a figure, then no way of running the steps does.
pub proof fn graph_has_every_run(nodes: [Node], routines: [Routine], watched: Watch, start: Entry) {
  require is_graph_of(nodes, routines), search.no_path_harms(nodes, watched, start)
  claim runs.no_run_harms(routines, watched, start)

  prove every plan: Plan {
    if identical(plan.nodes, nodes) and is_plan_of(plan, routines) {
      runs.no_run_harms(routines, watched, start)
    }
  } by {
    prove every taken: Route {
      not runs.harms(watched, runs.run_by(routines, watched, start, taken.choices))
    } by {
      run = runs.run_by(routines, watched, start, taken.choices)
      run_is_followed(plan, routines, watched, start, taken.choices)
      prove every route: Route {
        if follows(plan, search.walk(nodes, watched, start, route.choices), run)
            and runs.harms(watched, run) {
          search.harms(nodes, watched, search.walk(nodes, watched, start, route.choices))
        }
      } by {
        harm_is_followed(plan, watched, search.walk(nodes, watched, start, route.choices), run)
      }
    }
  }
}
