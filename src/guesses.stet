// Finds the changes that may leave a figure stale, going by names, in methods that never clear it.
part proofs/guesses

import ./findings { Verdict }
import ./flow { Node }
import ./names { Change, Reads, Site, Usage }
import ./outline { Class, Gap, Method }
import ./steps { Place }
import ./trail

const max_listed = 20  // for one figure of one class

// The guesses about one figure. `sites` has the position of each site that gives any. `listed`
// stops growing once there are too many to list.
data Guesses { sites: Set<Size> = Set(), listed: Set<(Place, Text)> = Set() }

fn Guesses.are_too_many(self) -> Bool { @listed.size > max_listed }

// `built_on` has the names that each figure reads. A line's guesses are in the order of the
// figures, and then of the names.
pub fn of(
  class: Class,
  verdicts: [Verdict],
  nodes: [Node],
  built_on: [Reads],
  usages: [Usage],
) -> List<Gap> {
  // Each change that may matter to a figure in doubt has its line, or else its method has one.
  claim every verdict in verdicts {
    every doubt in doubts_of(verdict, nodes, usages) {
      every change: Change {
        if is_guess(doubt.0, doubt.1, change, built_on, usages)
            and usages[doubt.0].site is some(site) {
          result.has(line_for(site.place, doubt.1, change.name.text(), class))
            or result.has(summary_for(verdict.method, doubt.1, class))
        }
      }
    }
  }

  doubts = verdicts.map(verdict => doubts_of(verdict, nodes, usages))
  var lines = List<Gap>()
  for figure, found in gather(doubts, built_on, usages) {
    lines.append(
      if found.are_too_many() {
        summaries(found, figure, verdicts, doubts, class)
      } else {
        lines_for(found, figure, class)
      }
    )
  }

  lines
}

// Returns the guesses about each figure. `doubts` has a list for each method.
fn gather(doubts: [List<(Size, Size)>], built_on: [Reads], usages: [Usage]) -> List<Guesses> {
  // Many methods may lead to one site, whose changes are then only worked out once.
  var by_site = Map<Size, Set<Size>>()
  for more in doubts { add_doubts(edit by_site, more) }

  var found = List.filled(built_on.size, Guesses {})
  for at, figures in by_site {
    site = usages[at].site else continue
    changed = names.changed_by(at, :named, usages)
    for figure in figures { found[figure].add(at, site.place, changed, built_on[figure]) }
  }

  found
}

fn Guesses.add(edit self, at: Size, place: Place, changed: Set<Change>, reads: Reads) {
  for change in changed {
    if not names.matters(change, reads) { continue }
    @sites.add(at)
    if @are_too_many() { return }
    @listed.add((place, change.name.text()))
  }
}

fn lines_for(found: Guesses, figure: Size, class: Class) -> List<Gap> {
  sorted = found.listed.keys().sorted_by(each => each.1[..])
  sorted.map(each => line_for(each.0, figure, each.1, class))
}

// Returns a line for each method that leads to any of the guesses.
fn summaries(
  found: Guesses,
  figure: Size,
  verdicts: [Verdict],
  doubts: [List<(Size, Size)>],
  class: Class,
) -> List<Gap> {
  var lines = List<Gap>()
  for i, verdict in verdicts {
    if doubts[i].any(doubt => doubt.1 == figure and found.sites.has(doubt.0)) {
      lines.push(summary_for(verdict.method, figure, class))
    }
  }

  lines.sorted_by(line => line.text[..])
}

pub fn summary_for(method: Method, figure: Size, class: Class) -> Gap {
  Gap {
    place: class.routines[method.routine].place,
    text: "{method.name} may change {class.figures[figure].name}, going by names",
  }
}

pub fn line_for(place: Place, figure: Size, name: Str, class: Class) -> Gap {
  Gap { place, text: "`{name}` changes here, and {class.figures[figure].name} may be built on it" }
}

// The site at this position makes the change, which may matter to the figure.
pub spec fn is_guess(
  at: Size,
  figure: Size,
  change: Change,
  built_on: [Reads],
  usages: [Usage],
) -> Bool {
  at < usages.size
    and names.is_changed(change, at, :named, usages)
    and built_on.get(figure) is some(reads)
    and names.may_matter(change, reads)
}

fn add_doubts(edit doubts: Map<Size, Set<Size>>, more: [(Size, Size)]) {
  claim every doubt: (Size, Size) {
    if is_among(doubt, old doubts) or more.has(doubt) { is_among(doubt, doubts) }
  }

  for (at, figure) in more { doubts.get_or_insert(at, Set()).add(figure) }
}

// Pairs the position of each of the method's sites with each figure that it may leave stale.
pub fn doubts_of(verdict: Verdict, nodes: [Node], usages: [Usage]) -> List<(Size, Size)> {
  claim every figure in verdict.may_change {
    if not verdict.method.is_constructor
        and not trail.can_clear(nodes, verdict.method.routine, figure) {
      every at in names.own_code(verdict.method.usage, usages) {
        if usages.get(at)?.site is some(site) {
          is_in_table(site, figure, verdict) or result.has((at, figure))
        }
      }
    }
  }

  var doubts = List<(Size, Size)>()
  if verdict.method.is_constructor { return doubts }
  own = names.own_code(verdict.method.usage, usages)
  for figure in verdict.may_change {
    if not trail.can_clear(nodes, verdict.method.routine, figure) {
      add_sites(edit doubts, figure, own, verdict, usages)
    }
  }

  doubts
}

fn add_sites(
  edit doubts: List<(Size, Size)>,
  figure: Size,
  own: Set<Size>,
  verdict: Verdict,
  usages: [Usage],
) {
  claim has_doubts(doubts, figure, own, verdict, usages)
  claim every doubt in old doubts { doubts.has(doubt) }

  for at in own {
    site = usages[at].site else continue
    if not is_in_table(site, figure, verdict) { doubts.push((at, figure)) }
  }
}

// The table has a row for this very change, which says to clear the figure.
fn is_in_table(site: Site, figure: Size, verdict: Verdict) -> Bool {
  claim result == any change in verdict.faults.changes {
    change.place == site.place
      and site.ingredients.has(change.ingredient)
      and change.must_clear.has(figure)
  }

  verdict.faults.changes.any(change => {
    change.place == site.place
      and site.ingredients.has(change.ingredient)
      and change.must_clear.has(figure)
  })
}
