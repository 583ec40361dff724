// Checks each method of a class against each of its figures.
import ./faults { Faults, entry_of }
import ./flow { Node }
import ./gaps
import ./guesses
import ./ingredients { Ingredients }
import ./names { Links, Name, Usage }
import ./needs { Need, Needs, Reason }
import ./outline { Class, Gap, Method, Outline }
import ./spare { Spare }
import ./steps { Place }
import ./watch { Watch }

// `may_change` has the figures that the method may change, going by names.
pub data Verdict { method: Method, faults: Faults, unnecessary: List<Spare>, may_change: Set<Size> }

// `built_on` has an item for each of the class's figures, and `verdicts` for each of its methods.
// `to_keep` names a method that can't spare a line, by the line and the figure that it's listed
// for.
pub type Findings {
  pub readonly class: Class,
  pub readonly built_on: List<Ingredients>,
  pub readonly verdicts: List<Verdict>,
  pub readonly gaps: List<Gap>,
  pub readonly to_keep: Map<(Place, Size), Text> = Map(),
  pub readonly nodes: ProofOnly<List<Node>>,
  pub readonly watches: ProofOnly<List<Watch>>,
}
  claim @built_on.size == @class.figures.size and @watches.size == @class.figures.size
  claim @verdicts.size == @class.methods.size
  claim every at, verdict in @verdicts { verdict.method == @class.methods[at] }
  claim watch.are_whole(@watches)

  // Each step is given the results of the one before.
  claim identical(@nodes, flow.graph_of(@class.routines))
  claim identical(@built_on, ingredients_of(@class, flow.graph_of(@class.routines)))
  claim identical(@watches, watches_of(@built_on))

  // So the guesses, which aren't among these arguments, alter no table and no path.
  claim every verdict in @verdicts {
    identical(
      verdict.faults,
      faults.of(verdict.method, @class, flow.graph_of(@class.routines), watches_of(@built_on)),
    )
  }

  claim every verdict in @verdicts { is_right(verdict, @nodes, @watches) }

pub spec fn is_right(verdict: Verdict, nodes: [Node], watches: [Watch]) -> Bool {
  faults.forgets_exactly(verdict.faults.forgets, verdict.method, nodes, watches)
    and faults.is_told_alike(verdict.faults)
    and (every clearing in verdict.unnecessary {
      clearing.figure < watches.size
        and not verdict.faults.forgets.has(clearing.figure)
        and not verdict.may_change.has(clearing.figure)
    })
    and every watched in watches {
      verdict.faults.forgets.has(watched.figure)
        or spare.is_safe_advice(verdict.unnecessary, verdict.method, nodes, watched)
    }
}

// No path through any of the class's methods leaves any of its figures stale, or uses one that is.
pub spec fn is_sound(found: Findings) -> Bool {
  every method in found.class.methods {
    every watched in found.watches { faults.is_sound(method, found.nodes, watched) }
  }
}

pub fn of(outline: Outline) -> List<Findings> {
  claim result.size == outline.classes.size
  claim every index, found in result { identical(found.class, outline.classes[index]) }

  var checked = List<Findings>(), needed = Needs {}
  for index, class in outline.classes {
    nodes = flow.graph_of(class.routines)
    found = of_class(class, nodes, outline.usages)
    for need in needs_in(found, nodes) { needed.add(index, need) }
    checked.push(found)
  }

  for index, edit found in checked {
    found.to_keep = lines_to_keep(found.verdicts, needed, index, outline.classes)
  }

  checked
}

fn lines_to_keep(
  verdicts: [Verdict],
  needed: Needs,
  class: Size,
  classes: [Class],
) -> Map<(Place, Size), Text> {
  var lines = Map<(Place, Size), Text>()
  for verdict in verdicts {
    for clearing in verdict.unnecessary {
      if needed.method_for(clearing.place, clearing.figure, class, classes) is some(method) {
        lines[(clearing.place, clearing.figure)] = method
      }
    }
  }

  lines
}

fn of_class(class: Class, nodes: [Node], usages: [Usage]) -> Findings {
  proved require identical(nodes, flow.graph_of(class.routines))
  claim identical(result.class, class) and identical(result.nodes, nodes)

  built_on = ingredients_of(class, nodes)
  watches = watches_of(built_on)
  implied = names_behind(class, watches, :named_or_implied, usages)
  verdicts = class.methods.map(method => {
    judge(method, class, nodes, watches, names.figures_changed_by(method.usage, implied, usages))
  })

  guessed = guesses.of(class, verdicts, nodes, names_behind(class, watches, :named, usages), usages)
  Findings {
    class,
    built_on,
    verdicts,
    gaps: gaps.of(class, nodes, watches, guessed),
    nodes: proof_only(nodes),
    watches: proof_only(watches),
  }
}

fn ingredients_of(class: Class, nodes: [Node]) -> List<Ingredients> {
  claim result.size == class.figures.size
  claim every at, figure in class.figures {
    identical(result[at], ingredients.of(figure, class.figures, nodes))
  }

  class.figures.map(figure => ingredients.of(figure, class.figures, nodes))
}

fn watches_of(built_on: [Ingredients]) -> List<Watch> {
  claim result.size == built_on.size and watch.are_whole(result)
  claim every figure, watched in result { identical(watched, watch.of(figure, built_on)) }

  List.filled_by(built_on.size, figure => watch.of(figure, built_on))
}

pub fn Findings.faulty_methods(self) -> Int {
  claim (result == 0) == is_sound(self)

  @verdicts.count(verdict => not verdict.faults.forgets.is_empty())
}

// Returns for each figure the names that are read by it, or by the figures that it's built on.
fn names_behind(class: Class, watches: [Watch], links: Links, usages: [Usage]) -> List<Set<Name>> {
  watches.map(own => {
    behind = watches.filter(other => other.figure == own.figure or other.users.has(own.figure))
    names.read_by(behind.flat_map(other => class.figures[other.figure].usages), links, usages)
  })
}

fn judge(
  method: Method,
  class: Class,
  nodes: [Node],
  watches: [Watch],
  take may_change: Set<Size>,
) -> Verdict {
  proved require watch.are_whole(watches)
  claim result.method == method
    and identical(result.faults, faults.of(method, class, nodes, watches))
  claim is_right(result, nodes, watches)

  claim identical(result.may_change, old may_change)

  found = faults.of(method, class, nodes, watches)
  unnecessary = spare.of(method, nodes, watches, found.forgets, may_change)
  Verdict { method, faults: found, unnecessary, may_change }
}

// Returns the clearings that the methods run and can't spare.
fn needs_in(found: Findings, nodes: [Node]) -> List<Need> {
  var needs = List<Need>()
  for verdict in found.verdicts {
    var seen = Set.of(verdict.unnecessary.map(clearing => (clearing.place, clearing.figure)))
    changed = Set.of(verdict.faults.changes.flat_map(change => change.must_clear))
    for at in flow.reachable(nodes, [verdict.method.routine]) {
      :acts(:clears(figure), _) = nodes[at].move else continue
      if not seen.add((nodes[at].place, figure)) { continue }
      reason: Reason = if verdict.method.is_constructor {
        watched = watch.of(figure, found.built_on)
        if spare.can_do_without_any(nodes, watched, entry_of(verdict.method)) {
          :not_judged
        } else {
          :changes
        }
      } else if verdict.may_change.has(figure) {
        :may_change
      } else if changed.has(figure) {
        :changes
      } else {
        :not_judged
      }

      needs.push(Need { place: nodes[at].place, figure, method: verdict.method.name, reason })
    }
  }

  needs
}
