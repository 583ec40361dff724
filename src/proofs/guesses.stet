// Says what each stage of the guessing has gathered.
part of guesses

spec fn is_among(doubt: (Size, Size), doubts: Map<Size, Set<Size>>) -> Bool {
  doubts.get(doubt.0) is some(figures) and figures.has(doubt.1)
}

spec fn has_guesses(
  found: Set<(Place, Size, Text)>,
  at: Size,
  figures: Set<Size>,
  built_on: [Set<Name>],
  usages: [Usage],
) -> Bool {
  every figure in figures {
    every name: Name {
      if is_guess(at, figure, name, built_on, usages) and usages[at].site is some(site) {
        found.has((site.place, figure, name.text()))
      }
    }
  }
}

spec fn has_name(
  found: Set<(Place, Size, Text)>,
  place: Place,
  name: Name,
  figures: Set<Size>,
  built_on: [Set<Name>],
) -> Bool {
  every figure in figures {
    if built_on.get(figure) is some(reads) and names.may_matter(name, reads) {
      found.has((place, figure, name.text()))
    }
  }
}

spec fn has_doubts(
  doubts: [(Size, Size)],
  figure: Size,
  own: Set<Size>,
  verdict: Verdict,
  usages: [Usage],
) -> Bool {
  every at in own {
    if usages.get(at)?.site is some(site) {
      is_in_table(site, figure, verdict) or doubts.has((at, figure))
    }
  }
}
