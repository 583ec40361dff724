// Guesses from names alone which changes outside an object's own fields may matter to a figure.
import graph
import ./steps { Ingredient, Place }

// An attribute of any object, or a module's variable. `any_field` is one whose name is computed.
// Code outside the files may read all the `attributes_of` what it's given, without naming them.
pub type Name = called(Text) | attributes_of(Text) | any_field

pub fn Name.text(self) -> Text {
  match self {
    :called(name) | :attributes_of(name) => name
    :any_field => "any field"
  }
}

// Returns whether a change to `changed` may matter to code that reads these names.
fn matters(changed: Name, reads: Set<Name>) -> Bool {
  match changed {
    :called(_) => reads.has(changed) or reads.has(:any_field)
    :attributes_of(name) => reads.has(changed) and reads.has(:called(name))
    :any_field => reads.any(other => other is not :attributes_of(_))
  }
}

// The attributes and module variables that some code reads and changes. `uses` has the positions of
// the usages that it leads to. A class's own code has a usage with a `site` for each change that it
// makes, and for each call on another object.
pub data Usage { reads: List<Name>, changes: List<Name>, uses: List<Size>, site: Site? }

// `ingredients` are those that the same piece of code is known to change, without any guessing.
pub data Site { place: Place, ingredients: List<Ingredient> }

// The code at `site` changes things of these names, and the figure may be built on each.
pub data Guess { site: Site, figure: Size, names: Set<Name> }

// Returns the names that these usages read, however indirectly.
pub fn read_by(starts: [Size], usages: [Usage]) -> Set<Name> {
  var found = Set<Name>()
  for at in behind(starts, usages) { found.extend(usages[at].reads) }
  found
}

fn changed_by(start: Size, usages: [Usage]) -> Set<Name> {
  var found = Set<Name>()
  for at in behind([start], usages) { found.extend(usages[at].changes) }
  found
}

fn behind(starts: [Size], usages: [Usage]) -> Set<Size> {
  graph.reachable(starts, at => usages[at].uses)
}

// `method` is the position of its usage, and `built_on` has the names that each figure reads.
pub fn guesses(method: Size, built_on: [Set<Name>], usages: [Usage]) -> List<Guess> {
  var found = List<Guess>()
  if built_on.all(reads => reads.is_empty()) { return found }
  for at in own_code(method, usages) {
    site = usages[at].site else continue
    found.append(guesses_at(site, changed_by(at, usages), built_on))
  }

  found
}

// Returns the method's usage, with those of its helpers and their sites.
fn own_code(method: Size, usages: [Usage]) -> Set<Size> {
  graph.reachable([method], at => if usages[at].site is none { usages[at].uses } else { [] })
}

fn guesses_at(site: Site, changed: Set<Name>, built_on: [Set<Name>]) -> List<Guess> {
  var found = List<Guess>()
  for figure, reads in built_on {
    names = changed.filter(name => matters(name, reads))
    if not names.is_empty() { found.push(Guess { site: copy site, figure, names }) }
  }

  found
}
