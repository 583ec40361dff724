import ./flow
import ./ingredients { Ingredients }
import ./steps { Action, Ingredient, Place, Routine, Step }
import ./watch

const here = Place { file: 0, line: 1 }

// Figure 0 is built on the field a, and figure 1 on figure 0.
table Deed  | action: Action {
  change    | :changes(:field("a"))
  other     | :changes(:field("b"))
  clear     | :clears(0)
  use       | :reads(:figure(0))
  use_built | :reads(:figure(1))
}

// A method for the model to run. `helper` calls the second routine.
type Code =
  | does(Deed)
  | helper
  | leave
  | throw
  | either(List<Code>, List<Code>)
  | loops(List<Code>)
  | catches(List<Code>, List<Code>)
  | cleans_up(List<Code>, List<Code>)

fn steps_of(codes: [Code]) -> List<Step> {
  codes.map(code => match code {
    :does(deed) => Step.act(here, deed.action)
    :helper => :call(here, 1)
    :leave => :jump(:ends(here, :returns))
    :throw => :jump(:ends(here, :raises("E")))
    :either(a, b) => :choice([steps_of(a), steps_of(b)])
    :loops(body) => :block(0, [:repeat([:choice([[:jump(:leaves_block(0))], steps_of(body)])])])
    :catches(body, handler) => {
      :attempt(steps_of(body), [
        steps.Handler { catches: ["E"], catches_all: false, steps: steps_of(handler) },
      ])
    }
    :cleans_up(body, cleanup) => :finally(steps_of(body), steps_of(cleanup))
  })
}

fn passes(method: [Code], helper: [Code] = []) -> Bool {
  routines = [steps_of(method), steps_of(helper)].map(body => {
    Routine { name: "f", place: here, last_line: here, steps: body }
  })

  a = Ingredient.field("a")
  built_on = [
    Ingredients { direct: Set.of([a]), all: Set.of([a]) },
    Ingredients { direct: Set.of([Ingredient.figure(0)]), all: Set.of([a, :figure(0)]) },
  ]
  is_safe(flow.graph_of(routines), watch.of(0, built_on), Entry { routine: 0, state: :fresh })
}

test "a clearing counts after the change, or before it if the figure isn't used in between" {
  expect not passes([:does(:change)]) and passes([:does(:other)])
  expect passes([:does(:change), :does(:clear)]) and passes([:does(:clear), :does(:change)])
  expect not passes([:does(:clear), :does(each(:use, :use_built)), :does(:change)])
}

test "a stale figure mustn't be used, even if it's cleared afterward" {
  expect not passes([:does(:change), :does(each(:use, :use_built)), :does(:clear)])
}

test "a call returns to the place that made it" {
  expect passes([:helper, :does(:use), :does(:change), :helper, :does(:clear)], [:does(:other)])
}

test "recursion is followed" {
  expect passes([:does(:change), :helper], [:either([:helper], [:does(:clear)])])
  expect not passes([:helper], [:either([:helper, :does(:change)], [:does(:use)])])
}

// The model runs the code itself, on every path, with no graph.
type How = goes_on | left | threw
data Run { is_stored: Bool, is_old: Bool, used_old: Bool, how: How }

fn runs_of(codes: [Code], helper: [Code], start: Run) -> Set<Run> {
  var runs = Set.of([Run { ..start, how: :goes_on }])
  for code in codes {
    runs = Set.of(runs.keys()
      .flat_map(run => if run.how == :goes_on { run_one(code, helper, run) } else { [run] }))
  }

  runs
}

fn run_one(code: Code, helper: [Code], run: Run) -> List<Run> {
  match code {
    :does(:change) => [Run { ..run, is_old: run.is_stored }]
    :does(:other) => [run]
    :does(:clear) => [Run { ..run, is_stored: false, is_old: false }]
    :does(_) => [Run { ..run, is_stored: true, used_old: run.used_old or run.is_old }]
    :helper => runs_of(helper, [], run)
      .map(end => if end.how == :left { Run { ..end, how: :goes_on } } else { end })
    :leave => [Run { ..run, how: :left }]
    :throw => [Run { ..run, how: :threw }]
    :either(a, b) => runs_of(a, helper, run).keys() + runs_of(b, helper, run).keys()
    :loops(body) => {
      var runs: List<Run> = [run], at = 0
      while at < runs.size {
        if runs[at].how == :goes_on {
          for end in runs_of(body, helper, runs[at]) { runs.push_unique(end) }
        }

        at += 1
      }

      runs
    }
    :catches(body, handler) => runs_of(body, helper, run).keys().flat_map(end => {
      if end.how == :threw { runs_of(handler, helper, end).keys() } else { [end] }
    })
    :cleans_up(body, cleanup) => runs_of(body, helper, run).keys().flat_map(end => {
      runs_of(cleanup, helper, end)
        .map(last => if last.how == :goes_on { Run { ..last, how: end.how } } else { last })
    })
  }
}

test "agrees with a model that runs every path" (method: List<Code>, deeds: List<Deed>, exit: u8) {
  exits: List<List<Code>> = [[], [:leave], [:throw]]
  helper = deeds.first_items(4).flat_map(deed => [Code.either(exits[exit % 3], []), :does(deed)])
  start = Run { is_stored: true, is_old: false, used_old: false, how: :goes_on }
  expect passes(method, helper)
    == runs_of(method, helper, start).all(run => not run.is_old and not run.used_old)
}
