// Says when the line of an unnecessary clearing has to stay, for another method, figure or class.
import ./outline { Class }
import ./steps { Place }

// A clearing is `not_judged` in a method that only clears, for example, or in a constructor that
// has nothing to clear yet.
pub type Reason = changes | may_change | not_judged

// A method that runs a line, and can't spare its clearing of the figure.
pub data Need { place: Place, figure: Size, method: Text, reason: Reason }

// Each Need comes with the position of its class.
pub data Needs { by_line: Map<Place, List<(Size, Need)>> = Map() }

pub fn Needs.add(edit self, class: Size, take need: Need) {
  @by_line.get_or_insert(need.place, []).push((class, need))
}

// Names a method that would miss the line, if it were deleted to stop it clearing this figure.
pub fn Needs.method_for(self, place: Place, figure: Size, class: Size, classes: [Class]) -> Text? {
  // No line can clear just one of the figures that are stored together.
  for each in [figure] + classes[class].figures[figure].stored_with {
    if @method_for_one(place, each, class, classes) is some(method) { return method }
  }

  none
}

fn Needs.method_for_one(self, place: Place, figure: Size, class: Size, classes: [Class]) -> Text? {
  needs = try @by_line.get(place)
  own = classes[class]
  for (other, need) in needs {
    if other == class and need.figure == figure { return need.method }
  }

  joint =
    own.joint_clearings.filter(clearing => clearing.place == place and clearing.figures.has(figure))
  for (other, need) in needs {
    is_joint = other == class and joint.any(clearing => clearing.figures.has(need.figure))
    if is_joint and need.reason == :may_change { return need.method }
  }

  for (other, need) in needs {
    if other == class or need.reason == :not_judged { continue }
    name = classes[other].figures[need.figure].name
    if name == own.figures[figure].name or own.figures.all(known => known.name != name) {
      return "{classes[other].name}.{need.method}"
    }
  }

  none
}
