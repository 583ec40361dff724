const here = Place { file: 0, line: 1 }

fn say(text: Str) -> Step { :act(here, :remark(text)) }
fn end(ending: Ending) -> Step { :jump(:ends(here, ending)) }

fn handler(name: Str, take body: List<Step>) -> Handler {
  Handler { catches: [name], catches_all: name == "all", steps: body }
}

// Spells out each path from a node that makes at most `limit` remarks, and says how it ends.
fn paths_from(nodes: [Node], at: Size, limit: Int) -> List<(Text, Ending)> {
  match nodes[at].move {
    :ends(ending) => [("", ending)]
    :acts(:remark(_), _) if limit == 0 => []
    :acts(:remark(text), next) => {
      paths_from(nodes, next[0], limit - 1).map(((rest, ending)) => ("{text}{rest}", ending))
    }
    :acts(_, next) => next.flat_map(node => paths_from(nodes, node, limit))
    :calls(callee, resumes) => paths_from(nodes, callee, limit).flat_map(((inside, how)) => {
      paths_from(nodes, resumes[how], limit).map(((rest, ending)) => ("{inside}{rest}", ending))
    })
  }
}

fn paths(bodies: [List<Step>]) -> Text {
  routines = bodies.map(body => Routine { name: "f", place: here, last_line: here, steps: body })
  paths_from(graph_of(routines), 0, 4)
    .map(((text, ending)) => match ending {
      :returns => text
      :raises(name) => "{text}!{name}"
      :breaks_down => "{text}!"
    })
    .join(" ")
}

test "branches part and meet again" {
  expect paths([[say("a"), :choice([[say("b")], [], [end(:returns)]]), say("c")]]) == "abc ac a"
}

test "a loop runs any number of times" {
  body: List<Step> = [:choice([[:jump(:leaves_block(7))], [say("a")]])]
  expect paths([[:block(7, [:repeat(body)]), say("z")]]) == "z az aaz aaaz"
}

test "a finally runs on each way out, and each goes on as it began" {
  ways: Step = :choice([[], [end(:returns)], [end(:raises("E"))], [:jump(:leaves_block(1))]])
  expect paths([[:block(1, [:finally([ways], [say("f")]), say("a")]), say("b")]]) == "fab f f!E fb"
}

test "an exception may go to each handler, up to one that's sure to catch it" {
  handlers = [handler("A", [say("a")]), handler("B", [say("b")])]
  expect paths([[:attempt([end(:raises("A"))], copy handlers)]]) == "a"
  expect paths([[:attempt([end(:raises("B"))], copy handlers)]]) == "a b"
  expect paths([[:attempt([end(:breaks_down)], copy handlers)]]) == "a b !"
  expect paths([[:attempt([end(:breaks_down)], [handler("all", [say("a")])])]]) == "a"
}

test "a caller catches what a routine raises, and goes on if it returns" {
  callee: List<Step> = [:choice([[say("r")], [end(:raises("A"))], [end(:raises("B"))]])]
  expect paths([[:attempt([:call(here, 1), say("n")], [handler("A", [say("a")])])], callee])
    == "rn a a !B"
}
