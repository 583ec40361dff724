// Says what each stage of the guessing has gathered.
part of guesses

spec fn is_among(doubt: (Size, Size), doubts: Map<Size, Set<Size>>) -> Bool {
  doubts.get(doubt.0) is some(figures) and figures.has(doubt.1)
}

spec fn Guesses.covers(self, at: Size, each: (Place, Text)) -> Bool {
  @sites.has(at) and (@are_too_many() or @listed.has(each))
}

spec fn Guesses.includes(self, earlier: Guesses) -> Bool {
  @listed.size >= earlier.listed.size
    and (every at in earlier.sites { @sites.has(at) })
    and every each in earlier.listed { @listed.has(each) }
}

spec fn has_guesses(
  found: [Guesses],
  at: Size,
  figure: Size,
  built_on: [Reads],
  usages: [Usage],
) -> Bool {
  every change: NameChange {
    if is_guess(at, figure, change, built_on, usages) and usages[at].site is some(site) {
      found.get(figure) is some(known) and known.covers(at, (site.place, change.name.text()))
    }
  }
}

spec fn leads_to_any(doubts: [(Size, Size)], figure: Size, found: Guesses) -> Bool {
  any doubt in doubts { doubt.1 == figure and found.sites.has(doubt.0) }
}

spec fn has_doubts(
  doubts: [(Size, Size)],
  figure: Size,
  own: Set<Size>,
  verdict: Verdict,
  usages: [Usage],
) -> Bool {
  every at in own {
    if usages.get(at)?.site is some(site) {
      is_in_table(site, figure, verdict) or doubts.has((at, figure))
    }
  }
}
