// Shows that the needs which are noted include each line that a method can't do without.
part of needs

spec fn is_needless(verdict: Verdict, nodes: [Node], watched: Watch) -> Bool {
  not is_guessed(verdict, watched.figure)
    and spare.needs_no_clearing(verdict.method, nodes, watched)
}

spec fn is_settled(
  needed: Needs,
  class: Size,
  place: Place,
  verdict: Verdict,
  spared: [Spare],
  nodes: [Node],
  watched: Watch,
) -> Bool {
  spare.is_listed(spared, place, watched.figure)
    or needed.is_missed(class, place, watched.figure)
    or is_needless(verdict, nodes, watched)
}

spec fn has_needs_of(
  needed: Needs,
  class: Size,
  verdict: Verdict,
  nodes: [Node],
  watched: Watch,
) -> Bool {
  opaque
  (every lines: List<Place> {
    if every line in lines { not needed.is_missed(class, line, watched.figure) } {
      (verdict.faults.would_forget.has(watched.figure)
          or spare.can_do_without(lines, verdict.method, nodes, watched))
        and spare.is_no_worse_without(lines, verdict.method, nodes, watched)
    }
  })
    and every line: Place {
      if is_guessed(verdict, watched.figure)
          and runs_clearing(line, verdict.method, nodes, watched) {
        needed.is_missed(class, line, watched.figure)
      }
    }
}

spec fn has_needs_of_callers(needed: Needs, class: Size, found: Findings) -> Bool {
  every watched in found.watches {
    every line: Place {
      if is_counted_on(line, found, watched) { needed.is_missed(class, line, watched.figure) }
    }
  }
}

pub spec fn has_all_needs(needed: Needs, class: Size, found: Findings) -> Bool {
  has_needs_of_callers(needed, class, found) and every verdict in found.verdicts {
    every watched in found.watches { has_needs_of(needed, class, verdict, found.nodes, watched) }
  }
}

pub spec fn keeps_all(
  lines: Map<(Place, Size), Text>,
  verdicts: [Verdict],
  needed: Needs,
  class: Size,
  classes: [Class],
) -> Bool {
  every verdict in verdicts {
    every clearing in verdict.unnecessary {
      lines.has((clearing.place, clearing.figure))
        or needed.allow(clearing.place, clearing.figure, class, classes)
    }
  }
}

proof fn need_is_kept(
  before: Needs,
  now: Needs,
  class: Size,
  verdict: Verdict,
  nodes: [Node],
  watched: Watch,
) {
  require now.includes(before), has_needs_of(before, class, verdict, nodes, watched)
  claim has_needs_of(now, class, verdict, nodes, watched)
}

pub proof fn needs_are_kept(before: Needs, now: Needs, class: Size, found: Findings) {
  require now.includes(before), has_all_needs(before, class, found)
  claim has_all_needs(now, class, found)

  prove every verdict in found.verdicts {
    every watched in found.watches { has_needs_of(now, class, verdict, found.nodes, watched) }
  } by {
    need_is_kept(before, now, class, verdict, found.nodes, watched)
  }
}

proof fn settled_lines_are_enough(
  needed: Needs,
  class: Size,
  verdict: Verdict,
  spared: [Spare],
  reached: Set<Size>,
  nodes: [Node],
  watched: Watch,
) {
  require reached.has(verdict.method.routine) and flow.is_closed(nodes, reached)
  require watched.left_out.is_empty() and watched.harmless.is_empty()
  require verdict.faults.would_forget.has(watched.figure)
    != faults.is_sound(verdict.method, nodes, watched)
  require verdict.faults.would_forget.has(watched.figure)
    or spare.is_safe_advice(spared, verdict.method, nodes, watched)
  require every clearing in spared {
    not verdict.may_change.has(clearing.figure)
      and not verdict.faults.would_forget.has(clearing.figure)
  }

  require every at in reached {
    if spare.clears_at(nodes, at, watched.figure) {
      is_settled(needed, class, nodes[at].place, verdict, spared, nodes, watched)
    }
  }

  claim has_needs_of(needed, class, verdict, nodes, watched)

  prove every lines: List<Place> {
    if (every line in lines { not needed.is_missed(class, line, watched.figure) })
        and not verdict.faults.would_forget.has(watched.figure)
        and not is_needless(verdict, nodes, watched) {
      spare.can_do_without(lines, verdict.method, nodes, watched)
    }
  } by {
    listed = lines.filter(line => spare.is_listed(spared, line, watched.figure))
    spare.can_do_without_fewer(listed, lines, reached, verdict.method, nodes, watched)
  }

  // A method that would forget the figure keeps all of its clearings.
  prove if is_needless(verdict, nodes, watched) {
    spare.can_do_without(watched.left_out, verdict.method, nodes, watched)
  }

  prove every lines: List<Place> {
    if every line in lines { not needed.is_missed(class, line, watched.figure) } {
      spare.is_no_worse_without(lines, verdict.method, nodes, watched)
    }
  } by {
    spare.marks_make_nothing_needed(lines, reached, verdict.method, nodes, watched)
  }

  prove every route: search.Route {
    reached.has(search.walk(nodes, watched, entry_of(verdict.method), route.choices).here.node)
  } by {
    search.stays_among(nodes, watched, entry_of(verdict.method), reached, route.choices)
  }
}
