// Says what each stage of the guessing has gathered.
part of guesses

spec fn is_among(doubt: (Size, Size), doubts: Map<Size, Set<Size>>) -> Bool {
  doubts.get(doubt.0) is some(figures) and figures.has(doubt.1)
}

spec fn has_doubts(
  doubts: [(Size, Size)],
  figure: Size,
  own: Set<Size>,
  verdict: Verdict,
  usages: [Usage],
) -> Bool {
  every at in own {
    if usages.get(at)?.site is some(site) {
      is_in_table(site, figure, verdict) or doubts.has((at, figure))
    }
  }
}
