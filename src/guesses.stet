// Finds the changes that may leave a figure stale, going by names, in methods that never clear it.
part proofs/guesses

import ./findings { Verdict }
import ./flow { Node }
import ./names { NameChange, Reads, Site, Usage }
import ./outline { Class, Gap, Method }
import ./steps { Place }
import ./trail

const max_listed = 20  // for one figure of one class

// The guesses about one figure. `sites` has the position of each site that gives any. `listed`
// stops growing once there are too many to list.
data Guesses { sites: Set<Size> = Set(), listed: Set<(Place, Text)> = Set() }

fn Guesses.are_too_many(self) -> Bool { @listed.size > max_listed }

// `built_on` has the names that each figure reads. A line's guesses are in the order of the
// figures, and then of the names.
pub fn of(
  class: Class,
  verdicts: [Verdict],
  nodes: [Node],
  built_on: [Reads],
  usages: [Usage],
) -> List<Gap> {
  // Each change that may matter to a figure in doubt has its line, or else its method has one.
  claim every verdict in verdicts {
    every doubt in doubts_of(verdict, nodes, usages) {
      every change: NameChange {
        if is_guess(doubt.0, doubt.1, change, built_on, usages)
            and usages[doubt.0].site is some(site) {
          result.has(line_for(site.place, doubt.1, change.name.text(), class))
            or result.has(summary_for(verdict.method, doubt.1, class))
        }
      }
    }
  }

  doubts = verdicts.map(verdict => doubts_of(verdict, nodes, usages))
  gathered = gather(doubts, built_on, usages)
  var lines = List<Gap>()
  for figure, found in gathered {
    invariant every done in 0..figure {
      if gathered[done].are_too_many() {
        every i, verdict in verdicts {
          if leads_to_any(doubts[i], done, gathered[done]) {
            lines.has(summary_for(verdict.method, done, class))
          }
        }
      } else {
        every each in gathered[done].listed { lines.has(line_for(each.0, done, each.1, class)) }
      }
    }

    if found.are_too_many() {
      lines.append(summaries(found, figure, verdicts, doubts, class))
    } else {
      lines.append(lines_for(found, figure, class))
    }
  }

  lines
}

// Returns the guesses about each figure. `doubts` has a list for each method.
fn gather(doubts: [List<(Size, Size)>], built_on: [Reads], usages: [Usage]) -> List<Guesses> {
  claim result.size == built_on.size
  claim every more in doubts {
    every doubt in more { has_guesses(result, doubt.0, doubt.1, built_on, usages) }
  }

  // Many methods may lead to one site, whose changes are then only worked out once.
  var by_site = Map<Size, Set<Size>>()
  for i, more in doubts {
    invariant every j in 0..i {
      every doubt in doubts[j] { is_among(doubt, by_site) }
    }

    add_doubts(edit by_site, more)
  }

  var found = List.filled(built_on.size, Guesses {})
  for at, figures in by_site {
    invariant found.size == built_on.size
    invariant every done, known in by_site {
      _rest.has(done)
        or every figure in known { has_guesses(found, done, figure, built_on, usages) }
    }

    add_guesses(edit found, at, figures, built_on, usages)
  }

  found
}

fn add_guesses(
  edit found: List<Guesses>,
  at: Size,
  figures: Set<Size>,
  built_on: [Reads],
  usages: [Usage],
) {
  claim found.size == (old found).size
  claim every figure, now in found { now.includes((old found)[figure]) }
  claim every figure in figures { has_guesses(found, at, figure, built_on, usages) }

  site = usages[at].site else return
  changed = names.changed_by(at, :named, usages)
  for figure in figures {
    invariant every i, now in found { now.includes((old found)[i]) }

    found[figure].add(at, site.place, changed, built_on[figure])
  }
}

fn Guesses.add(edit self, at: Size, place: Place, changed: Set<NameChange>, reads: Reads) {
  claim @includes(old self)
  claim every change in changed {
    if names.may_matter(change, reads) { @covers(at, (place, change.name.text())) }
  }

  for change in changed {
    invariant @includes(old self)

    if not names.matters(change, reads) { continue }
    @sites.add(at)
    if @are_too_many() { return }
    @listed.add((place, change.name.text()))
  }
}

fn lines_for(found: Guesses, figure: Size, class: Class) -> List<Gap> {
  claim every each in found.listed { result.has(line_for(each.0, figure, each.1, class)) }

  sorted = found.listed.keys().sorted_by(each => each.1[..])
  sorted.map(each => line_for(each.0, figure, each.1, class))
}

// Returns a line for each method that leads to any of the guesses.
fn summaries(
  found: Guesses,
  figure: Size,
  verdicts: [Verdict],
  doubts: [List<(Size, Size)>],
  class: Class,
) -> List<Gap> {
  require doubts.size == verdicts.size
  claim every i, verdict in verdicts {
    if leads_to_any(doubts[i], figure, found) {
      result.has(summary_for(verdict.method, figure, class))
    }
  }

  var lines = List<Gap>()
  for i, verdict in verdicts {
    invariant every j in 0..i {
      if leads_to_any(doubts[j], figure, found) {
        lines.has(summary_for(verdicts[j].method, figure, class))
      }
    }

    if doubts[i].any(doubt => doubt.1 == figure and found.sites.has(doubt.0)) {
      lines.push(summary_for(verdict.method, figure, class))
    }
  }

  lines.sorted_by(line => line.text[..])
}

pub fn summary_for(method: Method, figure: Size, class: Class) -> Gap {
  Gap {
    place: class.routines[method.routine].place,
    text: "{method.name} may change {class.figures[figure].name}, going by names",
  }
}

pub fn line_for(place: Place, figure: Size, name: Str, class: Class) -> Gap {
  Gap { place, text: "`{name}` changes here, and {class.figures[figure].name} may be built on it" }
}

// The site at this position makes the change, which may matter to the figure.
pub spec fn is_guess(
  at: Size,
  figure: Size,
  change: NameChange,
  built_on: [Reads],
  usages: [Usage],
) -> Bool {
  at < usages.size
    and names.is_changed(change, at, :named, usages)
    and built_on.get(figure) is some(reads)
    and names.may_matter(change, reads)
}

fn add_doubts(edit doubts: Map<Size, Set<Size>>, more: [(Size, Size)]) {
  claim every doubt: (Size, Size) {
    if is_among(doubt, old doubts) or more.has(doubt) { is_among(doubt, doubts) }
  }

  for (at, figure) in more { doubts.get_or_insert(at, Set()).add(figure) }
}

// Pairs the position of each of the method's sites with each figure that it may leave stale.
pub fn doubts_of(verdict: Verdict, nodes: [Node], usages: [Usage]) -> List<(Size, Size)> {
  claim every figure in verdict.may_change {
    if not verdict.method.is_constructor
        and not trail.can_clear(nodes, verdict.method.routine, figure) {
      every at in names.own_code(verdict.method.usage, usages) {
        if usages.get(at)?.site is some(site) {
          is_in_table(site, figure, verdict) or result.has((at, figure))
        }
      }
    }
  }

  var doubts = List<(Size, Size)>()
  if verdict.method.is_constructor { return doubts }
  own = names.own_code(verdict.method.usage, usages)
  for figure in verdict.may_change {
    if not trail.can_clear(nodes, verdict.method.routine, figure) {
      add_sites(edit doubts, figure, own, verdict, usages)
    }
  }

  doubts
}

fn add_sites(
  edit doubts: List<(Size, Size)>,
  figure: Size,
  own: Set<Size>,
  verdict: Verdict,
  usages: [Usage],
) {
  claim has_doubts(doubts, figure, own, verdict, usages)
  claim every doubt in old doubts { doubts.has(doubt) }

  for at in own {
    site = usages[at].site else continue
    if not is_in_table(site, figure, verdict) { doubts.push((at, figure)) }
  }
}

// The table has a row for this very change, which says to clear the figure.
fn is_in_table(site: Site, figure: Size, verdict: Verdict) -> Bool {
  claim result == any change in verdict.faults.changes {
    change.place == site.place
      and site.ingredients.has(change.ingredient)
      and change.must_clear.has(figure)
  }

  verdict.faults.changes.any(change => {
    change.place == site.place
      and site.ingredients.has(change.ingredient)
      and change.must_clear.has(figure)
  })
}
