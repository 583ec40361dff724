// What Python's ast finds in the source files. outline.py answers the port.
import ./steps { Place }

pub data Source { path: Text, code: List<u8> }

// A remembered value. `kept_by` says how it's remembered, such as "@cached_property".
pub data Figure { name: Text, kept_by: Text }

pub data Class { name: Text, place: Place, figures: List<Figure> }

// A file, or a class in it, that couldn't be read.
pub data Problem { place: Place, message: Text }

// `classes` has just those that remember something.
pub data Outline { classes: List<Class>, problems: List<Problem> }

pub port Python {
  outline(sources: [Source]) readonly -> Outline
}
