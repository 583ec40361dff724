// Mentions the changes to fields that are named like ingredients, on objects that aren't checked.
import ./findings { Verdict }
import ./outline { Class, Gap, UncheckedChange }
import ./steps { Place }
import ./watch { Watch }

pub fn of(class: Class, verdicts: [Verdict], watches: [Watch], guesses: [Gap]) -> List<Gap> {
  // No such change goes without a line somewhere in the class's report.
  claim every change in class.unchecked {
    if may_matter(change, watches) {
      is_given(change.place, verdicts, guesses) or result.has(line_for(change, class))
    }
  }

  // Nothing else is listed.
  claim every gap in result {
    not is_given(gap.place, verdicts, guesses) and any change in class.unchecked {
      may_matter(change, watches) and gap == line_for(change, class)
    }
  }

  if class.unchecked.is_empty() { return [] }
  given = places_given(verdicts, guesses)
  var lines = List<Gap>()
  for change in class.unchecked {
    if matters(change, watches) and not given.has(change.place) {
      lines.push(line_for(change, class))
    }
  }

  lines
}

fn matters(change: UncheckedChange, watches: [Watch]) -> Bool {
  claim result == may_matter(change, watches)

  watches.any(watched => watched.is_outdated_by(change.field))
}

fn places_given(verdicts: [Verdict], guesses: [Gap]) -> Set<Place> {
  claim every place: Place { result.has(place) == is_given(place, verdicts, guesses) }

  var places = Set.of(guesses.map(guess => guess.place))
  for at, verdict in verdicts {
    invariant every place: Place {
      places.has(place)
        == ((any guess in guesses { guess.place == place })
          or any i in 0..at { has_row(verdicts[i], place) })
    }

    places.extend(verdict.rows().map(row => row.place))
  }

  places
}

spec fn has_row(verdict: Verdict, place: Place) -> Bool {
  any row in verdict.rows() { row.place == place }
}

pub spec fn may_matter(change: UncheckedChange, watches: [Watch]) -> Bool {
  any watched in watches {
    watch.may_be_behind(change.field, watched.figure, watched.built_on.all)
  }
}

// The table shows a row for this line, or there's a guess at it.
pub spec fn is_given(place: Place, verdicts: [Verdict], guesses: [Gap]) -> Bool {
  (any guess in guesses { guess.place == place })
    or any verdict in verdicts { has_row(verdict, place) }
}

pub fn line_for(change: UncheckedChange, class: Class) -> Gap {
  Gap {
    place: change.place,
    text: "`{class.name_of(change.field)}` changes here, on an object that isn't checked",
  }
}
