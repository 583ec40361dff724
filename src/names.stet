// Guesses from names alone which changes outside an object's own fields may matter to a figure.
part proofs/names

import ./steps { Ingredient, Place }

// An attribute of any object, or a module's variable. `any_field` is one whose name is computed.
// Code outside the files may read all the `attributes_of` what it's given, without naming them.
pub type Name = called(Text) | attributes_of(Text) | any_field

pub fn Name.text(self) -> Text {
  match self {
    :called(name) | :attributes_of(name) => name
    :any_field => "any field"
  }
}

// A change to something of this name. `is_on_self` says that it's written on the `self` of the
// function that it's in.
pub data NameChange { name: Name, is_on_self: Bool }

// The names that a figure may be built on. Those in `on_others` are read on other objects, or are
// a module's variables. `with_own` adds the figure's own fields.
pub data Reads { on_others: Set<Name>, with_own: Set<Name> }

// A method that changes its own object's field answers for that itself. But anything other than
// `self` may be the figure's object.
pub spec fn may_matter(change: NameChange, reads: Reads) -> Bool {
  may_be_read(change.name, if change.is_on_self { reads.on_others } else { reads.with_own })
}

// Returns whether the change may matter to a figure that reads these names.
pub fn matters(change: NameChange, reads: Reads) -> Bool {
  claim result == may_matter(change, reads)

  if change.is_on_self {
    is_among(change.name, reads.on_others)
  } else {
    is_among(change.name, reads.with_own)
  }
}

// A computed name may be any name. Unknown code only sees a change to an attribute of what it's
// given.
spec fn may_be_read(changed: Name, reads: Set<Name>) -> Bool {
  match changed {
    :called(name) => reads.has(:called(name)) or reads.has(:any_field)
    :attributes_of(name) => reads.has(:attributes_of(name)) and reads.has(:called(name))
    :any_field => reads.has(:any_field) or any other in reads { other is :called(_) }
  }
}

fn is_among(changed: Name, reads: Set<Name>) -> Bool {
  claim result == may_be_read(changed, reads)

  match changed {
    :called(_) => reads.has(changed) or reads.has(:any_field)
    :attributes_of(name) => reads.has(changed) and reads.has(:called(name))
    :any_field => reads.any(other => other is not :attributes_of(_))
  }
}

// The names that some code reads and changes. `uses` has the positions of the usages that it leads
// to, and `implies` those of the special methods that its operators may call on other objects. A
// class's own code has a usage with a `site` for each change, and each call on another object.
pub data Usage {
  reads: List<Name>,
  changes: List<NameChange>,
  uses: List<Size>,
  implies: List<Size>,
  site: Site?,
}

// `ingredients` are those that the same piece of code is known to change, without any guessing.
pub data Site { place: Place, ingredients: List<Ingredient> }

// Any `+` or `[]` leads to every such method in the files. That's enough reason to keep a clearing,
// but it would bury the report if it were a reason to mention a change.
pub type Links = named | named_or_implied

// Each usage in a chain leads to the next. Unlike a list that code can hold, it may be any length.
pub spec data Chain { positions: [Size] }

pub spec fn is_link(from: Size, to: Size, links: Links, usages: [Usage]) -> Bool {
  usages.get(from) is some(usage)
    and (usage.uses.has(to) or (links == :named_or_implied and usage.implies.has(to)))
}

pub spec fn is_chain(positions: [Size], starts: [Size], links: Links, usages: [Usage]) -> Bool {
  positions.first() is some(first)
    and starts.has(first)
    and every i in 1..positions.size { is_link(positions[i - 1], positions[i], links, usages) }
}

pub spec fn leads_to(starts: [Size], end: Size, links: Links, usages: [Usage]) -> Bool {
  opaque
  any chain: Chain {
    is_chain(chain.positions, starts, links, usages) and chain.positions.last() == end
  }
}

pub spec fn is_read(name: Name, starts: [Size], links: Links, usages: [Usage]) -> Bool {
  any at in 0..usages.size {
    leads_to(starts, at, links, usages) and usages[at].reads.has(name)
  }
}

spec fn is_own_field(name: Name, ingredients: Set<Ingredient>) -> Bool {
  match name {
    :called(text) => ingredients.has(:field(text))
    :attributes_of(_) => false
    :any_field => ingredients.has(:any_field)
  }
}

pub spec fn are_reads_of(
  reads: Reads,
  starts: [Size],
  ingredients: Set<Ingredient>,
  links: Links,
  usages: [Usage],
) -> Bool {
  every name: Name {
    reads.on_others.has(name) == is_read(name, starts, links, usages)
      and reads.with_own.has(name) == (reads.on_others.has(name) or is_own_field(name, ingredients))
  }
}

pub spec fn is_changed(change: NameChange, start: Size, links: Links, usages: [Usage]) -> Bool {
  any at in 0..usages.size {
    leads_to([start], at, links, usages) and usages[at].changes.has(change)
  }
}

// The method changes a name that matters, at the end of some chain of calls and special methods.
pub spec fn may_change(method: Size, reads: Reads, usages: [Usage]) -> Bool {
  any change: NameChange {
    is_changed(change, method, :named_or_implied, usages) and may_matter(change, reads)
  }
}

// Returns what a figure may be built on, given the usages and the ingredients that are behind it.
pub fn reads_of(
  starts: [Size],
  ingredients: Set<Ingredient>,
  links: Links,
  usages: [Usage],
) -> Reads {
  claim are_reads_of(result, starts, ingredients, links, usages)

  on_others = read_by(starts, links, usages)
  own = Set.of(ingredients.filter_map(ingredient => name_of_field(ingredient)))
  prove every name: Name { own.has(name) == is_own_field(name, ingredients) }
  Reads { with_own: on_others.union(own), on_others }
}

fn name_of_field(ingredient: Ingredient) -> Name? {
  match ingredient {
    :field(name) => Name.called(name)
    :any_field => Name.any_field
    :figure(_) => none
  }
}

// Returns the names that these usages read, however indirectly.
fn read_by(starts: [Size], links: Links, usages: [Usage]) -> Set<Name> {
  claim every name: Name { result.has(name) == is_read(name, starts, links, usages) }

  var found = Set<Name>()
  reached = behind(starts, links, usages)
  for at in reached {
    invariant every name: Name {
      found.has(name) == any i in 0..usages.size {
        reached.has(i) and not _rest.has(i) and usages[i].reads.has(name)
      }
    }

    found.extend(usages[at].reads)
  }

  found
}

// Returns the changes that this usage makes, however indirectly.
pub fn changed_by(start: Size, links: Links, usages: [Usage]) -> Set<NameChange> {
  claim every change: NameChange {
    result.has(change) == is_changed(change, start, links, usages)
  }

  var found = Set<NameChange>()
  reached = behind([start], links, usages)
  for at in reached {
    invariant every change: NameChange {
      found.has(change) == any i in 0..usages.size {
        reached.has(i) and not _rest.has(i) and usages[i].changes.has(change)
      }
    }

    found.extend(usages[at].changes)
  }

  found
}

fn behind(starts: [Size], links: Links, usages: [Usage]) -> Set<Size> {
  claim every at: Size { result.has(at) == leads_to(starts, at, links, usages) }

  var found = Set.of(starts), done = 0
  prove every start in starts { leads_to(starts, start, links, usages) } by {
    leads_to_start(starts, start, links, usages)
  }

  while done < found.size {
    invariant every start in starts { found.has(start) }
    invariant every at in found { leads_to(starts, at, links, usages) }
    invariant every i in 0..done {
      every next: Size {
        if is_link(found.key_at(i), next, links, usages) { found.has(next) }
      }
    }

    prove every next: Size {
      if is_link(found.key_at(done), next, links, usages) { leads_to(starts, next, links, usages) }
    } by {
      leads_on(starts, found.key_at(done), next, links, usages)
    }

    current = usages[found.key_at(done)]
    found.extend(current.uses)
    if links == :named_or_implied { found.extend(current.implies) }
    done += 1
  }

  proof chains_stay_among(found, starts, links, usages)
  found
}

// Returns the figures that a method may change. `built_on` has the names that each one reads.
pub fn figures_changed_by(method: Size, built_on: [Reads], usages: [Usage]) -> Set<Size> {
  claim every figure: Size {
    result.has(figure) == (figure < built_on.size and may_change(method, built_on[figure], usages))
  }

  var figures = Set<Size>()
  if built_on.all(reads => reads.on_others.is_empty() and reads.with_own.is_empty()) {
    return figures
  }

  changed = changed_by(method, :named_or_implied, usages)
  for figure, reads in built_on {
    if changed.any(change => matters(change, reads)) { figures.add(figure) }
  }

  figures
}

// Returns a method's usage, with those of its helpers and of their sites.
pub fn own_code(method: Size, usages: [Usage]) -> Set<Size> {
  // Whatever the method changes, it changes in one of these, or through one of the sites.
  claim every change: NameChange {
    if is_changed(change, method, :named, usages) {
      any at in result {
        usages.get(at) is some(usage)
          and if usage.site is none {
            usage.changes.has(change)
          } else {
            is_changed(change, at, :named, usages)
          }
      }
    }
  }

  var found = Set.of([method]), done = 0
  while done < found.size {
    invariant found.has(method)
    invariant every i in 0..done { has_helpers(found, found.key_at(i), usages) }

    current = usages[found.key_at(done)]
    if current.site is none { found.extend(current.uses) }
    done += 1
  }

  prove every chain: Chain {
    if is_chain(chain.positions, [method], :named, usages) and chain.positions.last() is some(end) {
      is_own_or_past_a_site(end, found, usages)
    }
  } by {
    chains_leave_by_a_site(chain.positions, method, found, usages)
  }

  found
}
