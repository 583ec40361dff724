// What Python's ast finds in the source files. outline.py answers the port.
import ./names { Usage }
import ./steps { Ingredient, Place, Routine }

// `path` is for the report. Imports go by `real_path`, which is the same wherever the command is
// run. A pipe has none.
pub data Source { path: Text, real_path: Text? = none, code: List<u8> }

// A remembered value. `kept_by` says how it's remembered, such as "@cached_property".
// `calculations` are the positions of the routines that work it out, and `usages` are those of the
// same code in the outline's list.
pub data Figure { name: Text, kept_by: Text, calculations: List<Size>, usages: List<Size> }

// A method that outside code may call. `routine` is a position in its class's list, and `usage` is
// one in the outline's. One that `is_outside` is other code with a name for the object, which is
// checked as if it were a method. Its usage is empty, since it's only checked by its steps. It
// counts as a constructor if the name only holds new objects.
pub data Method { name: Text, routine: Size, usage: Size, is_constructor: Bool, is_outside: Bool }

// A member that clears something, and that other code may call by its name, even if it's private.
// `routines` lead to all of its clearings. `callers` is the position of a usage that leads to each
// function which calls it on something other than `self`, however indirectly.
pub data Callee { name: Text, routines: List<Size>, callers: Size }

// Something that the check doesn't follow, and that a reader should look at.
pub data Gap { place: Place, text: Text }

// Several figures are cleared by one piece of code, such as `self._cache.clear()`, or the `del` of
// a cached_property that overrides another.
pub data JointClearing { place: Place, figures: List<Size> }

// A change to a field of this name, written on something that's neither `self` nor a known name.
pub data UncheckedChange { place: Place, field: Ingredient }

// A `stale-ok:` comment on a line that changes something gives this name, which needn't be a
// figure's.
pub data Mark { place: Place, name: Text }

pub data Class {
  name: Text,
  place: Place,
  figures: List<Figure>,
  methods: List<Method>,
  callees: List<Callee>,
  routines: List<Routine>,
  joint_clearings: List<JointClearing>,
  gaps: List<Gap>,
  unchecked: List<UncheckedChange>,
  marks: List<Mark>,
}

pub fn Class.name_of(self, ingredient: Ingredient) -> Text {
  match ingredient {
    :field(name) => name
    :figure(index) => @figures[index].name
    :any_field => "any field"
  }
}

// A file, or a class or function in it, that couldn't be read.
pub data Problem { place: Place, message: Text }

// `classes` has just those that remember something, or seem to.
pub data Outline { classes: List<Class>, usages: List<Usage>, problems: List<Problem> }

pub port Python {
  outline(sources: [Source], checks_outside: Bool) readonly -> Outline
}
