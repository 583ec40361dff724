// Finds the changes that may leave a figure stale, going by names, in methods that never clear it.
part proofs/guesses

import ./findings { Verdict }
import ./flow { Node }
import ./names { Name, Site, Usage }
import ./outline { Class, Gap }
import ./steps { Place }
import ./trail

// `built_on` has the names that each figure reads. A line's guesses are in the order of the
// figures, and then of the names.
pub fn of(
  class: Class,
  verdicts: [Verdict],
  nodes: [Node],
  built_on: [Set<Name>],
  usages: [Usage],
) -> List<Gap> {
  // Each change that may matter to a figure in doubt has its line.
  claim every verdict in verdicts {
    every doubt in doubts_of(verdict, nodes, usages) {
      every name: Name {
        if is_guess(doubt.0, doubt.1, name, built_on, usages)
            and usages[doubt.0].site is some(site) {
          result.has(line_for(site.place, doubt.1, name.text(), class))
        }
      }
    }
  }

  // Many methods may lead to one site, whose changes are then only worked out once.
  var doubts = Map<Size, Set<Size>>()
  for i, verdict in verdicts {
    invariant every j in 0..i {
      every doubt in doubts_of(verdicts[j], nodes, usages) { is_among(doubt, doubts) }
    }

    add_doubts(edit doubts, doubts_of(verdict, nodes, usages))
  }

  var found = Set<(Place, Size, Text)>()
  for at, figures in doubts {
    invariant every done, known in doubts {
      _rest.has(done) or has_guesses(found, done, known, built_on, usages)
    }

    add_guesses(edit found, at, figures, built_on, usages)
  }

  prove every at, figures in doubts { has_guesses(found, at, figures, built_on, usages) }
  lines = lines_for(found, class)
  prove every each in found { lines.has(line_for(each.0, each.1, each.2, class)) }
  lines
}

fn lines_for(found: Set<(Place, Size, Text)>, class: Class) -> List<Gap> {
  claim every each in found { result.has(line_for(each.0, each.1, each.2, class)) }

  sorted = found.keys().sorted_by(each => (each.1, each.2[..]))
  sorted.map(each => line_for(each.0, each.1, each.2, class))
}

pub fn line_for(place: Place, figure: Size, name: Str, class: Class) -> Gap {
  Gap { place, text: "`{name}` changes here, and {class.figures[figure].name} may be built on it" }
}

// The site at this position changes the name, which may matter to the figure.
pub spec fn is_guess(
  at: Size,
  figure: Size,
  name: Name,
  built_on: [Set<Name>],
  usages: [Usage],
) -> Bool {
  at < usages.size
    and names.is_changed(name, at, :named, usages)
    and built_on.get(figure) is some(reads)
    and names.may_matter(name, reads)
}

fn add_doubts(edit doubts: Map<Size, Set<Size>>, more: [(Size, Size)]) {
  claim every doubt: (Size, Size) {
    if is_among(doubt, old doubts) or more.has(doubt) { is_among(doubt, doubts) }
  }

  for (at, figure) in more { doubts.get_or_insert(at, Set()).add(figure) }
}

fn add_guesses(
  edit found: Set<(Place, Size, Text)>,
  at: Size,
  figures: Set<Size>,
  built_on: [Set<Name>],
  usages: [Usage],
) {
  claim has_guesses(found, at, figures, built_on, usages)
  claim every each in old found { found.has(each) }

  site = usages[at].site else return
  changed = names.changed_by(at, :named, usages)
  for name in changed {
    invariant every each in old found { found.has(each) }
    invariant every done in changed {
      _rest.has(done) or has_name(found, site.place, done, figures, built_on)
    }

    add_name(edit found, site.place, name, figures, built_on)
  }
}

fn add_name(
  edit found: Set<(Place, Size, Text)>,
  place: Place,
  name: Name,
  figures: Set<Size>,
  built_on: [Set<Name>],
) {
  claim has_name(found, place, name, figures, built_on)
  claim every each in old found { found.has(each) }

  for figure in figures {
    if names.matters(name, built_on[figure]) { found.add((place, figure, name.text())) }
  }
}

// Pairs the position of each of the method's sites with each figure that it may leave stale.
pub fn doubts_of(verdict: Verdict, nodes: [Node], usages: [Usage]) -> List<(Size, Size)> {
  claim every figure in verdict.may_change {
    if not verdict.method.is_constructor
        and not trail.can_clear(nodes, verdict.method.routine, figure) {
      every at in names.own_code(verdict.method.usage, usages) {
        if usages.get(at)?.site is some(site) {
          is_in_table(site, figure, verdict) or result.has((at, figure))
        }
      }
    }
  }

  var doubts = List<(Size, Size)>()
  if verdict.method.is_constructor { return doubts }
  own = names.own_code(verdict.method.usage, usages)
  for figure in verdict.may_change {
    if not trail.can_clear(nodes, verdict.method.routine, figure) {
      add_sites(edit doubts, figure, own, verdict, usages)
    }
  }

  doubts
}

fn add_sites(
  edit doubts: List<(Size, Size)>,
  figure: Size,
  own: Set<Size>,
  verdict: Verdict,
  usages: [Usage],
) {
  claim has_doubts(doubts, figure, own, verdict, usages)
  claim every doubt in old doubts { doubts.has(doubt) }

  for at in own {
    site = usages[at].site else continue
    if not is_in_table(site, figure, verdict) { doubts.push((at, figure)) }
  }
}

// The table has a row for this very change, which says to clear the figure.
fn is_in_table(site: Site, figure: Size, verdict: Verdict) -> Bool {
  claim result == any change in verdict.faults.changes {
    change.place == site.place
      and site.ingredients.has(change.ingredient)
      and change.must_clear.has(figure)
  }

  verdict.faults.changes.any(change => {
    change.place == site.place
      and site.ingredients.has(change.ingredient)
      and change.must_clear.has(figure)
  })
}
