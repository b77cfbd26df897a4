// Why no smaller set will do. Each top has a *witness*, which is an announcement at the limit of
// its reach that reaches no further. A rival set has to admit every witness, and an authorization
// that admitted two of them would also admit something that isn't announced.

part of cover

// Follows the half that reaches less, as far as the reach goes.
spec fn witness(announced: Set<Announcement>, route: Announcement) -> Announcement {
  decreases 128 - route.prefix.length

  if route.halves() is some((lower, upper)) and announced.has(lower) and announced.has(upper) {
    witness(
      announced,
      if reach(announced, lower) <= reach(announced, upper) { lower } else { upper },
    )
  } else {
    route
  }
}

proof fn has_a_witness(announced: Set<Announcement>, route: Announcement) {
  require announced.has(route)
  decreases 128 - route.prefix.length

  spec found = witness(announced, route)
  claim announced.has(found) and is_above(route, found)
  claim found.prefix.length == reach(announced, route)
    and reach(announced, found) == found.prefix.length

  if route.halves() is some((lower, upper)) and announced.has(lower) and announced.has(upper) {
    half = if reach(announced, lower) <= reach(announced, upper) { lower } else { upper }
    has_a_witness(announced, half)
    prefix.covering_is_transitive(route.prefix, half.prefix, found.prefix)
  }
}

spec fn is_tight(announced: Set<Announcement>, roa: Authorization) -> Bool {
  every route: Announcement {
    if roa.admits(route) { announced.has(route) }
  }
}

// Whatever a tight authorization admits reaches at least to its maximum length.
proof fn reaches_max_length(announced: Set<Announcement>, roa: Authorization, route: Announcement) {
  require is_tight(announced, roa), roa.admits(route)
  decreases 128 - route.prefix.length
  claim reach(announced, route) >= roa.max_length

  if route.prefix.length < roa.max_length and route.halves() is some((lower, upper)) {
    // The authorization admits both halves too.
    prefix.covering_is_transitive(roa.prefix, route.prefix, lower.prefix)
    prefix.covering_is_transitive(roa.prefix, route.prefix, upper.prefix)
    reaches_max_length(announced, roa, lower)
    reaches_max_length(announced, roa, upper)
  }
}

// A top is never inside another announcement that reaches as far.
proof fn top_is_outermost(announced: Set<Announcement>, top: Announcement, outer: Announcement) {
  require is_top(announced, top), announced.has(outer), is_above(outer, top)
  require reach(announced, outer) >= reach(announced, top)
  claim outer == top

  // If `outer` were any shorter, the top's parent would be within its reach.
  if outer.prefix.length < top.prefix.length and top.parent() is some(parent) {
    prefix.blocks_nest(outer.prefix, parent.prefix, top.prefix)
    within_reach(announced, outer, parent)
  }
}

// A tight authorization that admits a top's witness is inside that top, and ends at its reach.
proof fn witness_pins_down(announced: Set<Announcement>, top: Announcement, roa: Authorization) {
  require is_top(announced, top), is_tight(announced, roa), roa.admits(witness(announced, top))
  claim roa.origin == top.origin and top.prefix.covers(roa.prefix)
  claim roa.max_length == reach(announced, top)

  found = witness(announced, top)
  has_a_witness(announced, top)
  reaches_max_length(announced, roa, found)
  if roa.prefix.length < top.prefix.length {
    outer = Announcement { origin: roa.origin, prefix: roa.prefix }

    // An authorization admits its own prefix.
    prove roa.admits(outer)

    // So `outer` reaches as far as the top, which is impossible.
    reaches_max_length(announced, roa, outer)
    prefix.blocks_nest(roa.prefix, top.prefix, found.prefix)
    top_is_outermost(announced, top, outer)
  } else {
    // Both cover the witness, so the longer is inside the shorter.
    prefix.blocks_nest(top.prefix, roa.prefix, found.prefix)
  }
}

proof fn admits_one_witness(
  announced: Set<Announcement>,
  a: Announcement,
  b: Announcement,
  roa: Authorization,
) {
  require is_top(announced, a), is_top(announced, b), is_tight(announced, roa)
  require roa.admits(witness(announced, a)), roa.admits(witness(announced, b))
  claim a == b

  witness_pins_down(announced, a, roa)
  witness_pins_down(announced, b, roa)
  (outer, inner) = if a.prefix.length <= b.prefix.length { (a, b) } else { (b, a) }
  prefix.blocks_nest(outer.prefix, inner.prefix, roa.prefix)
  top_is_outermost(announced, inner, outer)
}

// Which of a rival set's authorizations admits this top's witness.
spec fn position_for(
  announced: Set<Announcement>,
  rival: [Authorization],
  top: Announcement,
) -> Int {
  rival.find_where(roa => roa.admits(witness(announced, top))) else -1
}

proof fn has_a_position(announced: Set<Announcement>, rival: [Authorization], top: Announcement) {
  require admit_exactly(rival, announced), is_top(announced, top)

  spec at = position_for(announced, rival, top)
  claim 0 <= at < rival.size
    and rival[at].admits(witness(announced, top))
    and is_tight(announced, rival[at])

  has_a_witness(announced, top)
}

proof fn positions_differ(
  announced: Set<Announcement>,
  rival: [Authorization],
  a: Announcement,
  b: Announcement,
) {
  require admit_exactly(rival, announced), is_top(announced, a), is_top(announced, b), a != b
  claim position_for(announced, rival, a) != position_for(announced, rival, b)

  has_a_position(announced, rival, a)  // The authorization there admits a's witness.
  has_a_position(announced, rival, b)  // Likewise for b.

  // If they shared a position, the authorization there would admit both witnesses.
  at = position_for(announced, rival, a)
  if at == position_for(announced, rival, b) { admits_one_witness(announced, a, b, rival[at]) }
}

proof fn needs_one_for_each_top(
  announced: Set<Announcement>,
  tops: [Announcement],
  rival: [Authorization],
) {
  require admit_exactly(rival, announced)
  require tops.all_distinct(top => top), every top in tops { is_top(announced, top) }
  claim tops.size <= rival.size

  prove every top in tops { 0 <= position_for(announced, rival, top) < rival.size } by {
    has_a_position(announced, rival, top)
  }

  prove every j in 0..tops.size {
    every i in 0..j {
      position_for(announced, rival, tops[i]) != position_for(announced, rival, tops[j])
    }
  } by {
    positions_differ(announced, rival, tops[i], tops[j])
  }

  pigeonhole_in_range(tops, top => position_for(announced, rival, top), 0, rival.size)
}
