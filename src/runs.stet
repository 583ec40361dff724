// Says what it means to run a class's steps, with no graph. This is only for claims.
import ./flow { Node }
import ./search { Entry, Route }
import ./steps { Ending, Handler, Jump, Routine, Step }
import ./watch { Effect, State, Watch }

// A jump, without its line.
pub spec type Exit = leaves(Size) | ends(Ending)

pub spec fn exit_of(jump: Jump) -> Exit {
  match jump {
    :leaves_block(label) => :leaves(label)
    :ends(_, ending) => :ends(ending)
  }
}

pub spec fn is_sure(catches: [Text], catches_all: Bool, ending: Ending) -> Bool {
  catches_all or (ending is :raises(name) and catches.has(name))
}

// What's left of a routine. Each case but the first ends with what's left after it.
pub spec type Rest =
  | nothing
  | steps([Step], Rest)
  | rounds([Step], Rest)
  | end_of_block(Size, Rest)
  | end_of_attempt([Handler], Rest)
  | cleanup([Step], Rest)
  | exit(Exit, Rest)  // a jump that waits for a cleanup

pub spec type Point = starts(Size) | goes_on(Rest) | exits(Exit, Rest)
pub spec type Callers = nobody | caller(Rest, Callers)
pub spec data Run { point: Point, state: State, callers: Callers }

// No way of running the steps uses the figure while it's stale, or leaves it so.
pub spec fn no_run_harms(routines: [Routine], watched: Watch, start: Entry) -> Bool {
  opaque
  every route: Route {
    not harms(watched, run_by(routines, watched, start, route.choices))
  }
}

pub spec fn harms(watched: Watch, run: Run) -> Bool {
  leaves = run.callers is :nobody and run.point is :exits(:ends(:returns | :raises(_)), :nothing)
  run.state == :stale and (leaves or effect_at(watched, run.point) == :uses)
}

pub spec fn effect_at(watched: Watch, point: Point) -> Effect {
  :goes_on(:steps(steps, _)) = point else return :nothing
  some(:act(place, action)) = steps.first() else return :nothing
  watched.effect_of(Node { routine: 0, place, move: :acts(action, []) })
}

// Where a run has got to, after a move for each choice. One that can't be made changes nothing.
pub spec fn run_by(routines: [Routine], watched: Watch, start: Entry, choices: [Int]) -> Run {
  choice = choices.last()
    else return Run { point: :starts(start.routine), state: start.state, callers: :nobody }
  advance(routines, watched, run_by(routines, watched, start, choices[..choices.size - 1]), choice)
}

pub spec fn advance(routines: [Routine], watched: Watch, run: Run, choice: Int) -> Run {
  match run.point {
    :starts(at) => {
      routine = routines.get(at) else return run
      Run { ..run, point: :goes_on(:steps(routine.steps, :nothing)) }
    }
    :goes_on(:steps(steps, rest)) if steps.size > 0 => {
      later = Rest.steps(steps[1..], rest)
      match steps[0] {
        :act(_, _) => Run {
          ..run,
          point: :goes_on(later),
          state: watch.after(run.state, effect_at(watched, run.point)),
        }
        :call(_, callee) => Run {
          ..run,
          point: :starts(callee),
          callers: :caller(later, run.callers),
        }
        else => Run { ..run, point: enter(steps[0], later, choice) else run.point }
      }
    }
    :goes_on(rest) => Run { ..run, point: go_on(rest) }
    :exits(:ends(ending), :nothing) => {
      :caller(rest, callers) = run.callers else return run
      Run {
        ..run,
        point: if ending == :returns { :goes_on(rest) } else { :exits(:ends(ending), rest) },
        callers,
      }
    }
    :exits(exit, rest) => Run { ..run, point: unwind(exit, rest, choice) else run.point }
  }
}

pub spec fn enter(step: Step, later: Rest, choice: Int) -> Point? {
  match step {
    :choice(branches) => if branches.get(choice) is some(branch) {
      Point.goes_on(:steps(branch, later))
    } else {
      none
    }
    :repeat(body) => Point.goes_on(:rounds(body, later))
    :block(label, body) => Point.goes_on(:steps(body, :end_of_block(label, later)))
    :jump(jump) => Point.exits(exit_of(jump), later)
    :attempt(body, handlers) => Point.goes_on(:steps(body, :end_of_attempt(handlers, later)))
    :finally(body, cleanup) => Point.goes_on(:steps(body, :cleanup(cleanup, later)))
    :act(_, _) | :call(_, _) => none
  }
}

// Where a run goes when some steps have run out.
pub spec fn go_on(rest: Rest) -> Point {
  match rest {
    :nothing => :exits(:ends(:returns), :nothing)
    :steps(_, later) | :end_of_block(_, later) | :end_of_attempt(_, later) => :goes_on(later)
    :rounds(body, _) => :goes_on(:steps(body, rest))
    :cleanup(steps, later) => :goes_on(:steps(steps, later))
    :exit(exit, later) => :exits(exit, later)
  }
}

// An exception may go to any handler up to the first that's sure to catch it, or else past them
// all.
pub spec fn unwind(exit: Exit, rest: Rest, choice: Int) -> Point? {
  match rest {
    :nothing => none
    :steps(_, later) | :rounds(_, later) | :exit(_, later) => Point.exits(exit, later)
    :end_of_block(label, later) => if exit == :leaves(label) {
      Point.goes_on(later)
    } else {
      Point.exits(exit, later)
    }
    :cleanup(steps, later) => Point.goes_on(:steps(steps, :exit(exit, later)))
    :end_of_attempt(handlers, later) => {
      :ends(ending) = exit else return Point.exits(exit, later)
      if ending == :returns { return Point.exits(exit, later) }
      if any i, handler in handlers {
        i < choice and is_sure(handler.catches, handler.catches_all, ending)
      } {
        return none
      }

      if choice == handlers.size { return Point.exits(exit, later) }
      if handlers.get(choice) is some(handler) {
        Point.goes_on(:steps(handler.steps, later))
      } else {
        none
      }
    }
  }
}

// These moves do get somewhere: a method that just changes an ingredient leaves the figure stale.
pub proof fn a_bare_change_harms(routine: Routine, watched: Watch) {
  require routine.steps.size == 1
  require effect_at(watched, :goes_on(:steps(routine.steps, :nothing))) == :outdates

  spec start = Entry { routine: 0, state: :fresh }
  claim not no_run_harms([routine], watched, start)

  route = Route { choices: [0, 0, 0, 0] }
  prove harms(watched, run_by([routine], watched, start, route.choices)) by {
    unfold run_by([routine], watched, start, route.choices) 5
  }
}
