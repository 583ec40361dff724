// Says when the line of an unnecessary clearing has to stay, for another method, figure or class.
part proofs/needs

import ./callers
import ./faults { entry_of }
import ./findings { Findings, Verdict }
import ./flow { Node }
import ./outline { Class, Method }
import ./search
import ./spare { Spare }
import ./steps { Place }
import ./watch { Watch }

// A method or its caller `changes` what's behind the figure, if only going by names. A clearing is
// `not_judged` in a method that only clears, for example, or in a constructor that has nothing to
// clear yet.
pub type Reason = changes | not_judged

// A method that runs a line, and can't spare its clearing of the figure. One that `is_outside`
// doesn't belong to the class, and isn't named after it.
pub data Need { place: Place, figure: Size, method: Text, reason: Reason, is_outside: Bool = false }

// Each Need comes with the position of its class.
pub data Needs { by_line: Map<Place, List<(Size, Need)>> = Map() }

// Some method of the class is known to need the line's clearing of the figure.
pub spec fn Needs.is_missed(self, class: Size, place: Place, figure: Size) -> Bool {
  @by_line.get(place) is some(needs) and any each in needs {
    each.0 == class and each.1.figure == figure and each.1.reason != :not_judged
  }
}

pub spec fn Needs.includes(self, earlier: Needs) -> Bool {
  every class: Size {
    every place: Place {
      every figure: Size {
        if earlier.is_missed(class, place, figure) { @is_missed(class, place, figure) }
      }
    }
  }
}

pub fn Needs.add(edit self, class: Size, take need: Need) {
  claim @includes(old self)
  claim (old need).reason == :not_judged or @is_missed(class, (old need).place, (old need).figure)

  @by_line.get_or_insert(need.place, []).push((class, need))
}

// The report on some class says to delete the line, and doesn't say to keep it, in advice that goes
// for this figure of this class.
pub spec fn is_to_delete(
  checked: [Findings],
  classes: [Class],
  place: Place,
  class: Size,
  figure: Size,
) -> Bool {
  any other, found in checked {
    any verdict in found.verdicts {
      any clearing in verdict.unnecessary {
        clearing.place == place
          and not found.to_keep.has((place, clearing.figure))
          and speaks_for(classes, place, other, clearing.figure, class, figure)
      }
    }
  }
}

// Some path through the method clears the figure at this line.
pub spec fn runs_clearing(place: Place, method: Method, nodes: [Node], watched: Watch) -> Bool {
  opaque
  any route: search.Route {
    at = search.walk(nodes, watched, entry_of(method), route.choices).here.node
    spare.clears_at(nodes, at, watched.figure) and nodes[at].place == place
  }
}

pub spec fn is_guessed(verdict: Verdict, figure: Size) -> Bool {
  not verdict.method.is_constructor and verdict.may_change.has(figure)
}

pub spec fn is_counted_on(line: Place, found: Findings, watched: Watch) -> Bool {
  callers.is_line_counted_on(line, found.class.callees, found.counted_on, found.nodes, watched)
}

// Notes each line that one of the class's methods, or a caller of one, can't do without.
pub fn note_class(edit needed: Needs, class: Size, found: Findings, nodes: [Node]) {
  proved require identical(nodes, found.nodes)
  claim needed.includes(old needed) and has_all_needs(needed, class, found)

  // These come first, so that a line is said to be kept for the method that's called.
  callers.note_needs(edit needed, class, found.class.callees, found.counted_on, nodes)
  watches = findings.watches_of(found.built_on)
  listed =
    Set.of(found.verdicts.flat_map(verdict => verdict.unnecessary).map(spared => spared.place))
  for at, verdict in found.verdicts {
    invariant has_needs_of_callers(needed, class, found)

    spec before = needed
    note_method(edit needed, class, verdict, nodes, watches, listed)
    prove every i in 0..at {
      every watched in watches {
        has_needs_of(needed, class, found.verdicts[i], nodes, watched)
      }
    } by {
      need_is_kept(before, needed, class, found.verdicts[i], nodes, watched)
    }
  }
}

// Notes the clearings that the method runs and can't spare. `listed` has the lines that are called
// unnecessary for any of the class's methods.
fn note_method(
  edit needed: Needs,
  class: Size,
  verdict: Verdict,
  nodes: [Node],
  watches: [Watch],
  listed: Set<Place>,
) {
  proved require watch.are_whole(watches) and findings.is_right(verdict, nodes, watches)
  claim needed.includes(old needed)
  claim every watched in watches { has_needs_of(needed, class, verdict, nodes, watched) }

  // Outside code's spare clearings are never reported. Only the lines that are listed for a method
  // may be deleted, so it does without those if it can.
  reached = flow.reachable(nodes, [verdict.method.routine])
  spared = if verdict.method.is_outside {
    spare.for_all_figures(
      reached, verdict.method, nodes, watches, verdict.faults.would_forget, verdict.may_change,
      listed,
    )
  } else {
    copy verdict.unnecessary
  }

  var seen = Set.of(spared.map(clearing => (clearing.place, clearing.figure)))
  for at in reached {
    invariant needed.includes(old needed)
    invariant every key in seen {
      if watches.get(key.1) is some(watched) {
        is_settled(needed, class, key.0, verdict, spared, nodes, watched)
      }
    }

    invariant every done in reached {
      if not _rest.has(done)
          and nodes.get(done) is some(node)
          and node.move is :acts(:clears(cleared), _) {
        seen.has((node.place, cleared))
      }
    }

    :acts(:clears(figure), _) = nodes[at].move else continue
    if not seen.add((nodes[at].place, figure)) { continue }
    reason = reason_for(verdict, reached, nodes, watches, figure)
    needed.add(class, Need {
      place: nodes[at].place,
      figure,
      method: verdict.method.name,
      reason,
      is_outside: verdict.method.is_outside,
    })
  }

  prove every watched in watches { has_needs_of(needed, class, verdict, nodes, watched) } by {
    settled_lines_are_enough(needed, class, verdict, spared, reached, nodes, watched)
  }
}

fn reason_for(
  verdict: Verdict,
  reached: Set<Size>,
  nodes: [Node],
  watches: [Watch],
  figure: Size,
) -> Reason {
  proved require reached.has(verdict.method.routine) and flow.is_closed(nodes, reached)
  proved require watch.are_whole(watches)
  claim if result == :not_judged {
    figure < watches.size and is_needless(verdict, nodes, watches[figure])
  }

  watched = watches[figure]
  if verdict.method.is_constructor {
    return if spare.can_do_without_any(reached, verdict.method, nodes, watched) {
      :not_judged
    } else {
      :changes
    }
  }

  if verdict.may_change.has(figure) { return :changes }
  if reached.any(at => watched.effect_of(nodes[at]) == :outdates) { return :changes }
  proof spare.unaffected_needs_no_clearing(reached, verdict.method, nodes, watched)
  :not_judged
}

// Names a method for each of the class's listed clearings whose line has to stay. Every class has
// to have been noted first.
pub fn lines_to_keep(
  verdicts: [Verdict],
  needed: Needs,
  class: Size,
  classes: [Class],
) -> Map<(Place, Size), Text> {
  claim keeps_all(result, verdicts, needed, class, classes)

  var lines = Map<(Place, Size), Text>()
  for verdict in verdicts {
    for clearing in verdict.unnecessary {
      if needed.method_for(clearing.place, clearing.figure, class, classes) is some(method) {
        lines[(clearing.place, clearing.figure)] = method
      }
    }
  }

  lines
}

// Advice on a class's figure goes for all that the same piece of code clears. In another class, it
// goes for the figures of the same names, and for any that the first class doesn't have.
pub spec fn speaks_for(
  classes: [Class],
  place: Place,
  class: Size,
  listed: Size,
  other: Size,
  figure: Size,
) -> Bool {
  is_alike(classes, class, listed, other, figure)
    or (classes.get(class) is some(own) and any joint in own.joint_clearings {
      joint.place == place
        and joint.figures.has(listed)
        and any each in joint.figures { is_alike(classes, class, each, other, figure) }
    })
}

pub spec fn is_alike(
  classes: [Class],
  class: Size,
  listed: Size,
  other: Size,
  figure: Size,
) -> Bool {
  if other == class { return figure == listed }
  classes.get(class) is some(own)
    and own.figures.get(listed) is some(known)
    and classes.get(other)?.figures.get(figure) is some(theirs)
    and (theirs.name == known.name or every each in own.figures { each.name != theirs.name })
}

// No method of any class needs the line, for any figure that the advice on this one goes for.
pub spec fn Needs.allow(self, place: Place, listed: Size, class: Size, classes: [Class]) -> Bool {
  every other: Size {
    every figure: Size {
      not (@is_missed(other, place, figure)
        and speaks_for(classes, place, class, listed, other, figure))
    }
  }
}

// Names a method that would miss the line, if it were deleted to stop it clearing this figure.
fn Needs.method_for(self, place: Place, figure: Size, class: Size, classes: [Class]) -> Text? {
  claim if result is none { @allow(place, figure, class, classes) }

  // Deleting `self._cache.clear()` takes away the clearings of all the figures in the cache.
  joint = classes[class].joint_clearings.filter(
    clearing => clearing.place == place and clearing.figures.has(figure)
  )
  for each in [figure] + joint.flat_map(clearing => clearing.figures) {
    if @method_for_one(place, each, class, classes) is some(method) { return method }
  }

  none
}

fn Needs.method_for_one(self, place: Place, figure: Size, class: Size, classes: [Class]) -> Text? {
  claim (result is not none)
    == (@by_line.get(place) is some(known)
      and any each in known { is_in_the_way(each.1, each.0, figure, class, classes) })

  needs = try @by_line.get(place)
  own = classes[class]
  for (other, need) in needs {
    if other == class and need.figure == figure { return need.method }
  }

  for (other, need) in needs {
    if other == class or need.reason == :not_judged { continue }
    name = classes[other].figures[need.figure].name
    if name == own.figures[figure].name or own.figures.all(known => known.name != name) {
      return if need.is_outside { need.method } else { "{classes[other].name}.{need.method}" }
    }
  }

  none
}

// In the class itself, any method that runs the line for this figure counts, even if it isn't
// judged.
spec fn is_in_the_way(
  need: Need,
  other: Size,
  figure: Size,
  class: Size,
  classes: [Class],
) -> Bool {
  (other == class or need.reason != :not_judged)
    and is_alike(classes, class, figure, other, need.figure)
}
