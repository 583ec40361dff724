// Lists what the check couldn't follow, where that may hide a stale figure.
import ./flow { Node }
import ./outline { Class, Gap, Method }
import ./trail
import ./watch { Watch }

// The guesses come after the other gaps of their lines, and the `unchecked` changes come last.
pub fn of(
  class: Class,
  nodes: [Node],
  watches: [Watch],
  guesses: [Gap],
  unchecked: [Gap],
) -> List<Gap> {
  claim every guess in guesses { result.has(guess) }
  claim every line in unchecked { result.has(line) }

  var gaps = Set.of(class.gaps)
  for figure in class.figures {
    for at in flow.reachable(nodes, figure.calculations) {
      if nodes[at].move is :acts(:relies_on(what), _) {
        gaps.add(Gap { place: nodes[at].place, text: "{figure.name} is built on {what}" })
      }
    }
  }

  for method in class.methods {
    if method.is_constructor or method.is_outside { continue }
    gaps.extend(unknown_calls(method, class, nodes, watches))
  }

  (gaps.keys() + guesses + unchecked).sorted_by(gap => (gap.place.file, gap.place.line))
}

// Returns the calls that may make a figure stale which the method never clears.
fn unknown_calls(method: Method, class: Class, nodes: [Node], watches: [Watch]) -> List<Gap> {
  var gaps = List<Gap>()
  for at in flow.reachable(nodes, [method.routine]) {
    :acts(:may_change(ingredient, some(call)), _) = nodes[at].move else continue
    is_risky = watches.any(watched => {
      watched.is_outdated_by(ingredient)
        and not trail.can_clear(nodes, method.routine, watched.figure)
    })

    if is_risky {
      gaps.push(Gap {
        place: nodes[at].place,
        text: "{call} may change {class.name_of(ingredient)}",
      })
    }
  }

  gaps
}
