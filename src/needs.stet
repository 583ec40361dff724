// Says when the line of an unnecessary clearing has to stay, for another method, figure or class.
import ./outline { Class }
import ./steps { Place }

// A method or its caller `changes` what's behind the figure, if only going by names. A clearing is
// `not_judged` in a method that only clears, for example, or in a constructor that has nothing to
// clear yet.
pub type Reason = changes | not_judged

// A method that runs a line, and can't spare its clearing of the figure. One that `is_outside`
// doesn't belong to the class, and isn't named after it.
pub data Need { place: Place, figure: Size, method: Text, reason: Reason, is_outside: Bool = false }

// Each Need comes with the position of its class.
pub data Needs { by_line: Map<Place, List<(Size, Need)>> = Map() }

// Some method of the class is known to need the line's clearing of the figure.
pub spec fn Needs.is_missed(self, class: Size, place: Place, figure: Size) -> Bool {
  @by_line.get(place) is some(needs) and any each in needs {
    each.0 == class and each.1.figure == figure and each.1.reason != :not_judged
  }
}

pub spec fn Needs.includes(self, earlier: Needs) -> Bool {
  every class: Size {
    every place: Place {
      every figure: Size {
        if earlier.is_missed(class, place, figure) { @is_missed(class, place, figure) }
      }
    }
  }
}

pub fn Needs.add(edit self, class: Size, take need: Need) {
  claim @includes(old self)
  claim (old need).reason == :not_judged or @is_missed(class, (old need).place, (old need).figure)

  @by_line.get_or_insert(need.place, []).push((class, need))
}

// Advice on a class's figure goes for all that the same piece of code clears. In another class, it
// goes for the figures of the same names, and for any that the first class doesn't have.
pub spec fn speaks_for(
  classes: [Class],
  place: Place,
  class: Size,
  listed: Size,
  other: Size,
  figure: Size,
) -> Bool {
  is_alike(classes, class, listed, other, figure)
    or (classes.get(class) is some(own) and any joint in own.joint_clearings {
      joint.place == place
        and joint.figures.has(listed)
        and any each in joint.figures { is_alike(classes, class, each, other, figure) }
    })
}

pub spec fn is_alike(
  classes: [Class],
  class: Size,
  listed: Size,
  other: Size,
  figure: Size,
) -> Bool {
  if other == class { return figure == listed }
  classes.get(class) is some(own)
    and own.figures.get(listed) is some(known)
    and classes.get(other)?.figures.get(figure) is some(theirs)
    and (theirs.name == known.name or every each in own.figures { each.name != theirs.name })
}

// No method of any class needs the line, for any figure that the advice on this one goes for.
pub spec fn Needs.allow(self, place: Place, listed: Size, class: Size, classes: [Class]) -> Bool {
  every other: Size {
    every figure: Size {
      not (@is_missed(other, place, figure)
        and speaks_for(classes, place, class, listed, other, figure))
    }
  }
}

// Names a method that would miss the line, if it were deleted to stop it clearing this figure.
pub fn Needs.method_for(self, place: Place, figure: Size, class: Size, classes: [Class]) -> Text? {
  claim if result is none { @allow(place, figure, class, classes) }

  // Deleting `self._cache.clear()` takes away the clearings of all the figures in the cache.
  joint = classes[class].joint_clearings.filter(
    clearing => clearing.place == place and clearing.figures.has(figure)
  )
  for each in [figure] + joint.flat_map(clearing => clearing.figures) {
    if @method_for_one(place, each, class, classes) is some(method) { return method }
  }

  none
}

fn Needs.method_for_one(self, place: Place, figure: Size, class: Size, classes: [Class]) -> Text? {
  claim (result is not none)
    == (@by_line.get(place) is some(known)
      and any each in known { is_in_the_way(each.1, each.0, figure, class, classes) })

  needs = try @by_line.get(place)
  own = classes[class]
  for (other, need) in needs {
    if other == class and need.figure == figure { return need.method }
  }

  for (other, need) in needs {
    if other == class or need.reason == :not_judged { continue }
    name = classes[other].figures[need.figure].name
    if name == own.figures[figure].name or own.figures.all(known => known.name != name) {
      return if need.is_outside { need.method } else { "{classes[other].name}.{need.method}" }
    }
  }

  none
}

// In the class itself, any method that runs the line for this figure counts, even if it isn't
// judged.
spec fn is_in_the_way(
  need: Need,
  other: Size,
  figure: Size,
  class: Size,
  classes: [Class],
) -> Bool {
  (other == class or need.reason != :not_judged)
    and is_alike(classes, class, figure, other, need.figure)
}
