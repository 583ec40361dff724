// Checks each method of a class against each of its figures.
import ./callers
import ./faults { Change, Faults }
import ./flow { Node }
import ./gaps
import ./guesses
import ./ingredients { Ingredients }
import ./names { Links, Reads, Usage }
import ./needs { Needs }
import ./outline { Class, Gap, Method, Outline }
import ./runs
import ./search
import ./spare { Spare }
import ./steps { Place }
import ./unchecked
import ./watch { Watch }

// `may_change` has the figures that the method may change, going by names.
pub data Verdict { method: Method, faults: Faults, unnecessary: List<Spare>, may_change: Set<Size> }

// Returns the changes that the table shows. A constructor's are only of interest if they forget, or
// would without a mark.
pub fn Verdict.rows(self) -> List<Change> {
  claim every change: Change {
    result.has(change)
      == (@faults.changes.has(change)
        and not (@method.is_constructor
          and change.forgets.is_empty()
          and change.accepted.is_empty()))
  }

  @faults.changes.filter(
    change => not (@method.is_constructor
      and change.forgets.is_empty()
      and change.accepted.is_empty())
  )
}

// `built_on` has an item for each of the class's figures, and `verdicts` for each of its methods.
// `counted_on` has for each of its callees the figures that some caller of it may change.
// `to_keep` names a method that can't spare a line, by the line and the figure that it's listed
// for.
pub type Findings {
  pub readonly class: Class,
  pub readonly built_on: List<Ingredients>,
  pub readonly verdicts: List<Verdict>,
  pub readonly counted_on: List<Set<Size>>,
  pub readonly gaps: List<Gap>,
  pub readonly to_keep: Map<(Place, Size), Text> = Map(),
  pub readonly nodes: ProofOnly<List<Node>>,
  pub readonly watches: ProofOnly<List<Watch>>,
}
  claim @built_on.size == @class.figures.size and @watches.size == @class.figures.size
  claim @verdicts.size == @class.methods.size
  claim every at, verdict in @verdicts { verdict.method == @class.methods[at] }
  claim watch.are_whole(@watches)

  // Each step is given the results of the one before.
  claim identical(@nodes, flow.graph_of(@class.routines))
  claim flow.is_graph_of(@nodes, @class.routines)
  claim identical(@built_on, ingredients_of(@class, flow.graph_of(@class.routines)))
  claim identical(@watches, watches_of(@built_on))

  // So the guesses, which aren't among these arguments, alter no table and no path.
  claim every verdict in @verdicts {
    identical(
      verdict.faults,
      faults.of(verdict.method, @class, flow.graph_of(@class.routines), watches_of(@built_on)),
    )
  }

  claim every verdict in @verdicts { is_right(verdict, @nodes, @watches) }
  claim every verdict in @verdicts {
    faults.forgets_despite_marks(verdict.faults.forgets, verdict.method, @class, @nodes, @watches)
  }

  // No clearing is called unnecessary for code outside the class.
  claim every verdict in @verdicts {
    if verdict.method.is_outside { verdict.unnecessary.is_empty() }
  }

  // No clearing is called unnecessary for a method whose caller counts on it.
  claim every verdict in @verdicts {
    every clearing in verdict.unnecessary {
      not callers.is_counted_on(verdict.method, clearing.figure, @class.callees, @counted_on)
    }
  }

// It knows just which figures the method would forget without marks, and any of its listed
// clearings can be left out.
pub spec fn is_right(verdict: Verdict, nodes: [Node], watches: [Watch]) -> Bool {
  faults.forgets_exactly(verdict.faults.would_forget, verdict.method, nodes, watches)
    and faults.is_told_alike(verdict.faults)
    and (every clearing in verdict.unnecessary {
      clearing.figure < watches.size
        and not verdict.faults.would_forget.has(clearing.figure)
        and not verdict.may_change.has(clearing.figure)
    })
    and every watched in watches {
      verdict.faults.would_forget.has(watched.figure)
        or spare.is_safe_advice(verdict.unnecessary, verdict.method, nodes, watched)
    }
}

// No path through any of the class's methods leaves any of its figures stale, or uses one that is,
// except by a change that's marked for that figure.
pub spec fn is_sound(found: Findings) -> Bool {
  every method in found.class.methods {
    every watched in found.watches {
      faults.is_sound(method, found.nodes, faults.with_marks(watched, found.class))
    }
  }
}

// A method that isn't said to forget a figure doesn't harm it in any way that its steps can run,
// except by a change that's marked for it.
pub proof fn holds_for_the_steps(found: Findings, method: Size, figure: Size) {
  require method < found.verdicts.size, figure < found.watches.size

  spec verdict = found.verdicts[method]
  spec watched = faults.with_marks(found.watches[figure], found.class)
  spec start = search.Entry {
    routine: verdict.method.routine,
    state: if verdict.method.is_constructor { :empty } else { :fresh },
  }

  claim verdict.faults.forgets.has(watched.figure)
    or runs.no_run_harms(found.class.routines, watched, start)

  if not verdict.faults.forgets.has(watched.figure) {
    flow.graph_has_every_run(found.nodes, found.class.routines, watched, start)
  }
}

// The guesses are the same too. Only the lines that are to be kept may differ.
spec fn has_same_verdicts(found: Findings, other: Findings) -> Bool {
  identical(found.verdicts, other.verdicts)
    and identical(found.counted_on, other.counted_on)
    and identical(found.gaps, other.gaps)
}

pub fn of(outline: Outline) -> List<Findings> {
  claim result.size == outline.classes.size
  claim every index, found in result { identical(found.class, outline.classes[index]) }
  claim every index, class in outline.classes {
    has_same_verdicts(result[index], of_class(class, flow.graph_of(class.routines), outline.usages))
  }

  // Whichever lines a reader deletes on the report's advice, no method of any class then harms a
  // figure that it didn't already forget. That holds with the marks, and without them.
  claim every class, found in result {
    every verdict in found.verdicts {
      every watched in found.watches {
        every lines: List<Place> {
          if every line in lines {
            needs.is_to_delete(result, outline.classes, line, class, watched.figure)
          } {
            (verdict.faults.forgets.has(watched.figure)
                or spare.can_do_without(
                  lines,
                  verdict.method,
                  found.nodes,
                  faults.with_marks(watched, found.class),
                ))
              and (verdict.faults.would_forget.has(watched.figure)
                or spare.can_do_without(lines, verdict.method, found.nodes, watched))
          }
        }
      }
    }
  }

  // Nor does a caller lose a clearing that it counts on.
  claim every class, found in result {
    every watched in found.watches {
      every line: Place {
        if needs.is_counted_on(line, found, watched) {
          not needs.is_to_delete(result, outline.classes, line, class, watched.figure)
        }
      }
    }
  }

  // Nor does a method lose a clearing of a figure that it may change, going by names.
  claim every class, found in result {
    every verdict in found.verdicts {
      every watched in found.watches {
        every line: Place {
          if needs.is_guessed(verdict, watched.figure)
              and needs.runs_clearing(line, verdict.method, found.nodes, watched) {
            not needs.is_to_delete(result, outline.classes, line, class, watched.figure)
          }
        }
      }
    }
  }

  var checked = List<Findings>(), needed = Needs {}
  for index, class in outline.classes {
    invariant checked.size == index
    invariant every i, found in checked {
      has_same_verdicts(
        found,
        of_class(outline.classes[i], flow.graph_of(outline.classes[i].routines), outline.usages),
      )
    }

    invariant every i, found in checked {
      identical(found.class, outline.classes[i]) and needs.has_all_needs(needed, i, found)
    }

    nodes = flow.graph_of(class.routines)
    found = of_class(class, nodes, outline.usages)
    spec before = needed
    needs.note_class(edit needed, index, found, nodes)
    prove every i, earlier in checked { needs.has_all_needs(needed, i, earlier) } by {
      needs.needs_are_kept(before, needed, i, earlier)
    }

    checked.push(found)
  }

  for index, edit found in checked {
    invariant checked.size == outline.classes.size
    invariant every i, each in checked {
      has_same_verdicts(
        each,
        of_class(outline.classes[i], flow.graph_of(outline.classes[i].routines), outline.usages),
      )
    }

    invariant every i, each in checked {
      identical(each.class, outline.classes[i]) and needs.has_all_needs(needed, i, each)
    }

    invariant every i in 0..index {
      needs.keeps_all(checked[i].to_keep, checked[i].verdicts, needed, i, outline.classes)
    }

    found.to_keep = needs.lines_to_keep(found.verdicts, needed, index, outline.classes)
  }

  prove every class in 0..checked.size {
    every figure: Size {
      every line: Place {
        not (needs.is_to_delete(checked, outline.classes, line, class, figure)
          and needed.is_missed(class, line, figure))
      }
    }
  }

  checked
}

// The names that each of the class's figures may be built on.
spec fn names_for(found: Findings, links: Links, usages: [Usage]) -> List<Reads> {
  names_behind(found.class, watches_of(found.built_on), links, usages)
}

// The class's figures that the code of this usage may change, going by names.
spec fn changed_by_names(usage: Size, found: Findings, usages: [Usage]) -> Set<Size> {
  names.figures_changed_by(usage, names_for(found, :named_or_implied, usages), usages)
}

spec fn guesses_for(found: Findings, nodes: [Node], usages: [Usage]) -> List<Gap> {
  guesses.of(found.class, found.verdicts, nodes, names_for(found, :named, usages), usages)
}

fn of_class(class: Class, nodes: [Node], usages: [Usage]) -> Findings {
  proved require identical(nodes, flow.graph_of(class.routines))
  proved require flow.is_graph_of(nodes, class.routines)
  claim identical(result.class, class) and identical(result.nodes, nodes)

  // The guesses are made from this class's names, and none of their lines is lost.
  claim every verdict in result.verdicts {
    identical(verdict.may_change, changed_by_names(verdict.method.usage, result, usages))
  }

  claim result.counted_on.size == class.callees.size
  claim every at, callee in class.callees {
    identical(result.counted_on[at], changed_by_names(callee.callers, result, usages))
  }

  claim every guess in guesses_for(result, nodes, usages) { result.gaps.has(guess) }

  // Nor is a line for a change to an object that isn't checked.
  claim every line in unchecked.of(
    class,
    result.verdicts,
    watches_of(result.built_on),
    guesses_for(result, nodes, usages),
  ) {
    result.gaps.has(line)
  }

  built_on = ingredients_of(class, nodes)
  watches = watches_of(built_on)
  implied = names_behind(class, watches, :named_or_implied, usages)
  counted_on =
    class.callees.map(callee => names.figures_changed_by(callee.callers, implied, usages))
  verdicts = class.methods.map(method => {
    may_change = names.figures_changed_by(method.usage, implied, usages)
    judge(
      method,
      class,
      nodes,
      watches,
      may_change,
      callers.figures_for(method, class.callees, counted_on),
    )
  })

  guessed = guesses.of(class, verdicts, nodes, names_behind(class, watches, :named, usages), usages)
  mentioned = unchecked.of(class, verdicts, watches, guessed)
  Findings {
    class,
    built_on,
    verdicts,
    counted_on,
    gaps: gaps.of(class, nodes, watches, guessed, mentioned),
    nodes: proof_only(nodes),
    watches: proof_only(watches),
  }
}

fn ingredients_of(class: Class, nodes: [Node]) -> List<Ingredients> {
  claim result.size == class.figures.size
  claim every at, figure in class.figures {
    identical(result[at], ingredients.of(figure, class.figures, nodes))
  }

  class.figures.map(figure => ingredients.of(figure, class.figures, nodes))
}

pub fn watches_of(built_on: [Ingredients]) -> List<Watch> {
  claim result.size == built_on.size and watch.are_whole(result)
  claim every figure, watched in result { identical(watched, watch.of(figure, built_on)) }

  List.filled_by(built_on.size, figure => watch.of(figure, built_on))
}

pub fn Findings.faulty_methods(self) -> Int {
  claim (result == 0) == is_sound(self)

  @verdicts.count(verdict => not verdict.faults.forgets.is_empty())
}

// Returns for each figure its own fields, and the names that are read by it or by the figures that
// it's built on.
fn names_behind(class: Class, watches: [Watch], links: Links, usages: [Usage]) -> List<Reads> {
  claim result.size == watches.size
  claim every at, own in watches {
    names.are_reads_of(
      result[at],
      usages_behind(own, class, watches),
      own.built_on.all,
      links,
      usages,
    )
  }

  watches.map(
    own => names.reads_of(usages_behind(own, class, watches), own.built_on.all, links, usages)
  )
}

fn usages_behind(own: Watch, class: Class, watches: [Watch]) -> List<Size> {
  claim every usage: Size {
    result.has(usage) == any other in watches {
      (other.figure == own.figure or other.users.has(own.figure))
        and class.figures.get(other.figure) is some(figure)
        and figure.usages.has(usage)
    }
  }

  behind = watches.filter(other => other.figure == own.figure or other.users.has(own.figure))
  behind.flat_map(other => class.figures[other.figure].usages)
}

fn judge(
  method: Method,
  class: Class,
  nodes: [Node],
  watches: [Watch],
  take may_change: Set<Size>,
  counted_on: Set<Size>,
) -> Verdict {
  proved require watch.are_whole(watches)
  claim result.method == method
    and identical(result.faults, faults.of(method, class, nodes, watches))
  claim is_right(result, nodes, watches)
  claim faults.forgets_despite_marks(result.faults.forgets, method, class, nodes, watches)
  claim identical(result.may_change, old may_change)
  claim if method.is_outside { result.unnecessary.is_empty() }
  claim every clearing in result.unnecessary { not counted_on.has(clearing.figure) }

  found = faults.of(method, class, nodes, watches)

  // Marks have no say here, or deleting a clearing could leave an accepted figure stale more often.
  unnecessary = spare.of(method, nodes, watches, found.would_forget, may_change.union(counted_on))
  Verdict { method, faults: found, unnecessary, may_change }
}
