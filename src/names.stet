// Guesses from names alone which changes outside an object's own fields may matter to a figure.
import graph
import ./steps { Ingredient, Place }

// An attribute of any object, or a module's variable. `any_field` is one whose name is computed.
// Code outside the files may read all the `attributes_of` what it's given, without naming them.
pub type Name = called(Text) | attributes_of(Text) | any_field

pub fn Name.text(self) -> Text {
  match self {
    :called(name) | :attributes_of(name) => name
    :any_field => "any field"
  }
}

// Returns whether a change to `changed` may matter to code that reads these names.
pub fn matters(changed: Name, reads: Set<Name>) -> Bool {
  claim if changed is :called(_) and reads.has(changed) { result }

  match changed {
    :called(_) => reads.has(changed) or reads.has(:any_field)
    :attributes_of(name) => reads.has(changed) and reads.has(:called(name))
    :any_field => reads.any(other => other is not :attributes_of(_))
  }
}

// The names that some code reads and changes. `uses` has the positions of the usages that it leads
// to, and `implies` those of the special methods that its operators may call on other objects. A
// class's own code has a usage with a `site` for each change, and each call on another object.
pub data Usage {
  reads: List<Name>,
  changes: List<Name>,
  uses: List<Size>,
  implies: List<Size>,
  site: Site?,
}

// `ingredients` are those that the same piece of code is known to change, without any guessing.
pub data Site { place: Place, ingredients: List<Ingredient> }

// Any `+` or `[]` leads to every such method in the files. That's enough reason to keep a clearing,
// but it would bury the report if it were a reason to mention a change.
pub type Links = named | named_or_implied

// Returns the names that these usages read, however indirectly.
pub fn read_by(starts: [Size], links: Links, usages: [Usage]) -> Set<Name> {
  claim every chain: [Size] {
    if is_chain(chain, starts, usages)
        and chain.last() is some(end)
        and usages.get(end) is some(usage) {
      every name in usage.reads { result.has(name) }
    }
  }

  var found = Set<Name>()
  for at in behind(starts, links, usages) { found.extend(usages[at].reads) }
  found
}

// Returns the names that this usage changes, however indirectly.
pub fn changed_by(start: Size, links: Links, usages: [Usage]) -> Set<Name> {
  claim every name: Text {
    every chain: [Size] {
      if leads_to_change(chain, start, name, usages) { result.has(:called(name)) }
    }
  }

  var found = Set<Name>()
  for at in behind([start], links, usages) { found.extend(usages[at].changes) }
  found
}

fn behind(starts: [Size], links: Links, usages: [Usage]) -> Set<Size> {
  claim every chain: [Size] {
    if is_chain(chain, starts, usages) and chain.last() is some(end) { result.has(end) }
  }

  var found = Set.of(starts), done = 0
  while done < found.size {
    invariant every start in starts { found.has(start) }
    invariant every i in 0..done {
      usages.get(found.key_at(i)) is some(usage) and every next in usage.uses { found.has(next) }
    }

    current = usages[found.key_at(done)]
    found.extend(current.uses)
    if links == :named_or_implied { found.extend(current.implies) }
    done += 1
  }

  found
}

// Returns the figures that a method may change. `built_on` has the names that each one reads.
pub fn figures_changed_by(method: Size, built_on: [Set<Name>], usages: [Usage]) -> Set<Size> {
  // A change at the end of any chain of calls counts for each figure that reads its name.
  claim every figure, reads in built_on {
    every name: Text {
      every chain: [Size] {
        if leads_to_change(chain, method, name, usages) and reads.has(:called(name)) {
          result.has(figure)
        }
      }
    }
  }

  var figures = Set<Size>()
  if built_on.all(reads => reads.is_empty()) { return figures }
  changed = changed_by(method, :named_or_implied, usages)
  for figure, reads in built_on {
    if changed.any(name => matters(name, reads)) { figures.add(figure) }
  }

  figures
}

// Returns a method's usage, with those of its helpers and of their sites.
pub fn own_code(method: Size, usages: [Usage]) -> Set<Size> {
  graph.reachable([method], at => if usages[at].site is none { usages[at].uses } else { [] })
}

pub spec fn is_chain(chain: [Size], starts: [Size], usages: [Usage]) -> Bool {
  chain.first() is some(first) and starts.has(first) and every i in 1..chain.size {
    usages.get(chain[i - 1]) is some(usage) and usage.uses.has(chain[i])
  }
}

pub spec fn leads_to_change(chain: [Size], start: Size, name: Text, usages: [Usage]) -> Bool {
  is_chain(chain, [start], usages)
    and chain.last() is some(end)
    and usages.get(end) is some(usage)
    and usage.changes.has(:called(name))
}
