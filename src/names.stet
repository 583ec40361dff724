// Guesses from names alone which changes outside an object's own fields may matter to a figure.
import graph
import ./steps { Place }

// An attribute of any object, or a module's variable. `any_field` is one whose name is computed.
// Code outside the files may read all the `attributes_of` what it's given, without naming them.
pub type Name = called(Text) | attributes_of(Text) | any_field

fn Name.text(self) -> Text {
  match self {
    :called(name) | :attributes_of(name) => name
    :any_field => "any field"
  }
}

// Returns whether a change to `changed` may matter to code that reads these names.
fn matters(changed: Name, reads: Set<Name>) -> Bool {
  match changed {
    :called(_) => reads.has(changed) or reads.has(:any_field)
    :attributes_of(name) => reads.has(changed) and reads.has(:called(name))
    :any_field => reads.any(other => other is not :attributes_of(_))
  }
}

// The attributes and module variables that some code reads and changes. `uses` has the positions of
// the usages that it leads to. A class's own code has a usage with a `site` for each change that it
// makes, and for each call on another object.
pub data Usage { reads: List<Name>, changes: List<Name>, uses: List<Size>, site: Place? }

// The code at `site` changes something of this name, and the figure may be built on that.
pub data Guess { site: Place, figure: Size, name: Text }

// Returns the names that these usages read, however indirectly.
pub fn read_by(starts: [Size], usages: [Usage]) -> Set<Name> {
  var found = Set<Name>()
  for at in graph.reachable(starts, at => usages[at].uses) { found.extend(usages[at].reads) }
  found
}

// `method` is the position of its usage, and `built_on` has the names that each figure reads.
pub fn guesses(method: Size, built_on: [Set<Name>], usages: [Usage]) -> Set<Guess> {
  var found = Set<Guess>()
  for at in graph.reachable([method], at => if usages[at].site is none {
    usages[at].uses
  } else {
    []
  }) {
    site = usages[at].site else continue
    for behind in graph.reachable([at], from => usages[from].uses) {
      for name in usages[behind].changes {
        for figure, names in built_on {
          if matters(name, names) { found.add(Guess { site, figure, name: name.text() }) }
        }
      }
    }
  }

  found
}
