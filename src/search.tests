import ./flow
import ./ingredients { Ingredients }
import ./steps { Action, Ingredient, Place, Routine, Step }
import ./trail
import ./watch

const here = Place { file: 0, line: 1 }
const marked_line = Place { file: 0, line: 2 }

// Figure 0 is built on the field a, and figure 1 on figure 0.
table Deed  | action: Action {
  change    | :changes(:field("a"))
  marked    | :changes(:field("a"))
  other     | :changes(:field("b"))
  clear     | :clears(0)
  use       | :reads(:figure(0))
  use_built | :reads(:figure(1))
}

// A method for the model to run. `helper` calls the second routine.
type Code =
  | does(Deed)
  | helper
  | leave
  | throw
  | either(List<Code>, List<Code>)
  | loops(List<Code>)
  | catches(List<Code>, List<Code>)
  | cleans_up(List<Code>, List<Code>)

fn steps_of(codes: [Code]) -> List<Step> {
  codes.map(code => match code {
    :does(deed) => Step.act(if deed == :marked { marked_line } else { here }, deed.action)
    :helper => :call(here, 1)
    :leave => :jump(:ends(here, :returns))
    :throw => :jump(:ends(here, :raises("E")))
    :either(a, b) => :choice([steps_of(a), steps_of(b)])
    :loops(body) => :block(0, [:repeat([:choice([[:jump(:leaves_block(0))], steps_of(body)])])])
    :catches(body, handler) => {
      :attempt(steps_of(body), [
        steps.Handler { catches: ["E"], catches_all: false, steps: steps_of(handler) },
      ])
    }
    :cleans_up(body, cleanup) => :finally(steps_of(body), steps_of(cleanup))
  })
}

fn graph_for(method: [Code], helper: [Code]) -> List<Node> {
  routines = [steps_of(method), steps_of(helper)].map(body => {
    Routine { name: "f", place: here, last_line: here, steps: body }
  })

  flow.graph_of(routines)
}

fn first_watch() -> Watch {
  a = Ingredient.field("a")
  built_on = [
    Ingredients { direct: Set.of([a]), all: Set.of([a]) },
    Ingredients { direct: Set.of([Ingredient.figure(0)]), all: Set.of([a, :figure(0)]) },
  ]
  Watch { ..watch.of(0, built_on), harmless: [marked_line] }
}

const method_start = Entry { routine: 0, state: :fresh }

fn passes(method: [Code], helper: [Code] = []) -> Bool {
  is_safe(graph_for(method, helper), first_watch(), method_start)
}

test "a clearing counts after the change, or before it if the figure isn't used in between" {
  expect not passes([:does(:change)]) and passes([:does(:other)])
  expect passes([:does(:change), :does(:clear)]) and passes([:does(:clear), :does(:change)])
  expect not passes([:does(:clear), :does(each(:use, :use_built)), :does(:change)])
}

test "a stale figure mustn't be used, even if it's cleared afterward" {
  expect not passes([:does(:change), :does(each(:use, :use_built)), :does(:clear)])
}

test "a call returns to the place that made it" {
  expect passes([:helper, :does(:use), :does(:change), :helper, :does(:clear)], [:does(:other)])
}

test "recursion is followed" {
  expect passes([:does(:change), :helper], [:either([:helper], [:does(:clear)])])
  expect not passes([:helper], [:either([:helper, :does(:change)], [:does(:use)])])
}

// The model runs the code itself, on every path, with no graph.
type How = goes_on | left | threw
data Run { is_stored: Bool, is_old: Bool, used_old: Bool, how: How }

fn runs_of(codes: [Code], helper: [Code], start: Run) -> Set<Run> {
  var runs = Set.of([Run { ..start, how: :goes_on }])
  for code in codes {
    runs = Set.of(runs.keys()
      .flat_map(run => if run.how == :goes_on { run_one(code, helper, run) } else { [run] }))
  }

  runs
}

fn run_one(code: Code, helper: [Code], run: Run) -> List<Run> {
  match code {
    :does(:change) => [Run { ..run, is_old: run.is_stored }]
    :does(:other | :marked) => [run]
    :does(:clear) => [Run { ..run, is_stored: false, is_old: false }]
    :does(_) => [Run { ..run, is_stored: true, used_old: run.used_old or run.is_old }]
    :helper => runs_of(helper, [], run)
      .map(end => if end.how == :left { Run { ..end, how: :goes_on } } else { end })
    :leave => [Run { ..run, how: :left }]
    :throw => [Run { ..run, how: :threw }]
    :either(a, b) => runs_of(a, helper, run).keys() + runs_of(b, helper, run).keys()
    :loops(body) => {
      var runs: List<Run> = [run], at = 0
      while at < runs.size {
        if runs[at].how == :goes_on {
          for end in runs_of(body, helper, runs[at]) { runs.push_unique(end) }
        }

        at += 1
      }

      runs
    }
    :catches(body, handler) => runs_of(body, helper, run).keys().flat_map(end => {
      if end.how == :threw { runs_of(handler, helper, end).keys() } else { [end] }
    })
    :cleans_up(body, cleanup) => runs_of(body, helper, run).keys().flat_map(end => {
      runs_of(cleanup, helper, end)
        .map(last => if last.how == :goes_on { Run { ..last, how: end.how } } else { last })
    })
  }
}

test "agrees with a model that runs every path" (method: List<Code>, deeds: List<Deed>, exit: u8) {
  exits: List<List<Code>> = [[], [:leave], [:throw]]
  helper = deeds.first_items(4).flat_map(deed => [Code.either(exits[exit % 3], []), :does(deed)])
  start = Run { is_stored: true, is_old: false, used_old: false, how: :goes_on }
  expect passes(method, helper)
    == runs_of(method, helper, start).all(run => not run.is_old and not run.used_old)
}

test "each path that's shown can be walked, and ends at its first harm" (
  method: List<Code>,
  deeds: List<Deed>,
  exit: u8,
) {
  exits: List<List<Code>> = [[], [:leave], [:throw]]
  helper = deeds.first_items(4).flat_map(deed => [Code.either(exits[exit % 3], []), :does(deed)])
  nodes = graph_for(method, helper)
  watched = first_watch()
  for stops in trail.to_each_harm(nodes, watched, method_start) {
    expect stops[0] == trail.Stop { node: 0, state: :fresh, depth: 0 }
    var calls = List<Map<Ending, Size>>()
    for at, stop in stops {
      node = nodes[stop.node]
      is_end = calls.is_empty() and node.move is :ends(_)
      is_harmed = stop.state == :stale and (is_end or watched.effect_of(node) == :uses)
      expect stop.depth == calls.size and is_harmed == (at == stops.size - 1)

      next = stops.get(at + 1) else break
      match node.move {
        :acts(_, targets) =>
          expect targets.has(next.node) and next.state == after(stop.state, watched.effect_of(node))
        :calls(callee, resumes) if next.depth > stop.depth => {
          expect next.node == callee and next.state == stop.state
          calls.push(resumes)
        }

        // A call that isn't spelled out has to be able to end in that way.
        :calls(callee, resumes) => {
          entry = Entry { routine: callee, state: stop.state }
          expect explore(nodes, watched, entry).facts.any(fact => {
            fact.entry == entry
              and fact.state == next.state
              and nodes[fact.node].move is :ends(ending)
              and resumes[ending] == next.node
          })
        }
        :ends(ending) => {
          resumes = calls.pop() else panic("a path stops when its method ends")
          expect resumes[ending] == next.node and next.state == stop.state
        }
      }
    }
  }
}
