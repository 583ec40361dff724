// Shows that a search over the links finds the ends of all the chains, and nothing else.
part of names

proof fn leads_to_start(starts: [Size], start: Size, links: Links, usages: [Usage]) {
  require starts.has(start)
  claim leads_to(starts, start, links, usages)

  chain = Chain { positions: [start] }
  prove is_chain(chain.positions, starts, links, usages)
}

proof fn leads_on(starts: [Size], from: Size, to: Size, links: Links, usages: [Usage]) {
  require leads_to(starts, from, links, usages), is_link(from, to, links, usages)
  claim leads_to(starts, to, links, usages)

  prove every chain: Chain {
    if is_chain(chain.positions, starts, links, usages) and chain.positions.last() == from {
      leads_to(starts, to, links, usages)
    }
  } by {
    longer = Chain { positions: chain.positions + [to] }
    prove is_chain(longer.positions, starts, links, usages) and longer.positions.last() == to
  }
}

proof fn chains_stay_among(found: Set<Size>, starts: [Size], links: Links, usages: [Usage]) {
  require every start in starts { found.has(start) }
  require every from in found {
    every to: Size {
      if is_link(from, to, links, usages) { found.has(to) }
    }
  }

  claim every at: Size {
    if leads_to(starts, at, links, usages) { found.has(at) }
  }
}

spec fn has_helpers(own: Set<Size>, at: Size, usages: [Usage]) -> Bool {
  usages.get(at) is some(usage)
    and (usage.site is not none or every next in usage.uses { own.has(next) })
}

spec fn is_own_or_past_a_site(end: Size, own: Set<Size>, usages: [Usage]) -> Bool {
  (own.has(end) and usages.get(end) is some(last) and last.site is none) or any at in own {
    usages.get(at) is some(usage) and usage.site is not none and leads_to([at], end, :named, usages)
  }
}

proof fn chains_leave_by_a_site(positions: [Size], method: Size, own: Set<Size>, usages: [Usage]) {
  require own.has(method), every at in own { has_helpers(own, at, usages) }
  require is_chain(positions, [method], :named, usages)
  claim is_own_or_past_a_site(positions[positions.size - 1], own, usages)

  end = positions[positions.size - 1]
  leads_to_start([end], end, :named, usages)
  if positions.size > 1 {
    before = positions[positions.size - 2]
    chains_leave_by_a_site(positions[..positions.size - 1], method, own, usages)
    prove every at in own {
      if leads_to([at], before, :named, usages) { leads_to([at], end, :named, usages) }
    } by {
      leads_on([at], before, end, :named, usages)
    }
  }
}
