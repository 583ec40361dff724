// Shows that a search over the links finds the ends of all the chains, and nothing else.
part of names

proof fn leads_to_start(starts: [Size], start: Size, links: Links, usages: [Usage]) {
  require starts.has(start)
  claim leads_to(starts, start, links, usages)

  chain = Chain { positions: [start] }
  prove is_chain(chain.positions, starts, links, usages)
}

proof fn leads_on(starts: [Size], from: Size, to: Size, links: Links, usages: [Usage]) {
  require leads_to(starts, from, links, usages), is_link(from, to, links, usages)
  claim leads_to(starts, to, links, usages)

  prove every chain: Chain {
    if is_chain(chain.positions, starts, links, usages) and chain.positions.last() == from {
      leads_to(starts, to, links, usages)
    }
  } by {
    longer = Chain { positions: chain.positions + [to] }
    prove is_chain(longer.positions, starts, links, usages) and longer.positions.last() == to
  }
}

proof fn chains_stay_among(found: Set<Size>, starts: [Size], links: Links, usages: [Usage]) {
  require every start in starts { found.has(start) }
  require every from in found {
    every to: Size {
      if is_link(from, to, links, usages) { found.has(to) }
    }
  }

  claim every at: Size {
    if leads_to(starts, at, links, usages) { found.has(at) }
  }

  prove every chain: Chain {
    if is_chain(chain.positions, starts, links, usages) {
      every at in chain.positions { found.has(at) }
    }
  }
}
