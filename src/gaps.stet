// Lists what the check couldn't follow, where that may hide a stale figure.
import ./findings { Verdict }
import ./flow { Node }
import ./names { Guess }
import ./outline { Class, Gap, Method }
import ./steps { Place }
import ./trail
import ./watch { Watch }

pub fn of(class: Class, nodes: [Node], watches: [Watch], verdicts: [Verdict]) -> List<Gap> {
  var gaps = Set.of(class.gaps)
  for figure in class.figures {
    for at in flow.reachable(nodes, figure.calculations) {
      if nodes[at].move is :acts(:relies_on(what), _) {
        gaps.add(Gap { place: nodes[at].place, text: "{figure.name} is built on {what}" })
      }
    }
  }

  for method in class.methods {
    if not method.is_constructor { gaps.extend(unknown_calls(method, class, nodes, watches)) }
  }

  var guessed = Set<(Place, Size, Text)>()
  for verdict in verdicts {
    for guess in uncleared_guesses(verdict, nodes, class.figures.size) {
      for name in guess.names { guessed.add((guess.site.place, guess.figure, name.text())) }
    }
  }

  for (place, figure, name) in guessed.keys().sorted_by(each => (each.1, each.2[..])) {
    text = "`{name}` changes here, and {class.figures[figure].name} may be built on it"
    gaps.add(Gap { place, text })
  }

  gaps.keys().sorted_by(gap => (gap.place.file, gap.place.line))
}

// Returns the guesses about figures that the method never clears, apart from those in its table.
fn uncleared_guesses(verdict: Verdict, nodes: [Node], figure_count: Size) -> List<Guess> {
  if verdict.method.is_constructor or verdict.guesses.is_empty() { return [] }
  clears =
    List.filled_by(figure_count, figure => trail.can_clear(nodes, verdict.method.routine, figure))
  verdict.guesses.filter(guess => not clears[guess.figure] and not is_in_table(guess, verdict))
}

fn is_in_table(guess: Guess, verdict: Verdict) -> Bool {
  verdict.changes.any(change => {
    change.place == guess.site.place
      and guess.site.ingredients.has(change.ingredient)
      and change.must_clear.has(guess.figure)
  })
}

// Returns the calls that may make a figure stale which the method never clears.
fn unknown_calls(method: Method, class: Class, nodes: [Node], watches: [Watch]) -> List<Gap> {
  var gaps = List<Gap>()
  for at in flow.reachable(nodes, [method.routine]) {
    :acts(:may_change(ingredient, some(call)), _) = nodes[at].move else continue
    is_risky = watches.any(watched => {
      watched.is_outdated_by(ingredient)
        and not trail.can_clear(nodes, method.routine, watched.figure)
    })

    if is_risky {
      gaps.push(Gap {
        place: nodes[at].place,
        text: "{call} may change {class.name_of(ingredient)}",
      })
    }
  }

  gaps
}
