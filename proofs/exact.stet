// Why the cover admits every announcement, and nothing else.

part of cover

spec fn reach(announced: Set<Announcement>, route: Announcement) -> Int {
  decreases 128 - route.prefix.length
  claim route.prefix.length <= result <= route.prefix.family.width

  if route.halves() is some((lower, upper)) and announced.has(lower) and announced.has(upper) {
    min(reach(announced, lower), reach(announced, upper))
  } else {
    route.prefix.length
  }
}

spec fn are_reaches(announced: Set<Announcement>, reaches: Reaches) -> Bool {
  (every route: Announcement { reaches.has(route) == announced.has(route) })
    and every route, length in reaches { length == reach(announced, route) }
}

// An announcement that gets an authorization of its own.
spec fn is_top(announced: Set<Announcement>, route: Announcement) -> Bool {
  announced.has(route)
    and not (route.parent() is some(parent)
      and announced.has(parent)
      and reach(announced, parent) >= reach(announced, route))
}

spec fn is_above(outer: Announcement, inner: Announcement) -> Bool {
  outer.origin == inner.origin and outer.prefix.covers(inner.prefix)
}

// There's an authorization for each of `tops`, with its reach as the maximum length.
spec fn are_made_from(
  announced: Set<Announcement>,
  tops: [Announcement],
  roas: [Authorization],
) -> Bool {
  roas.size == tops.size and every at in 0..tops.size {
    roas[at].origin == tops[at].origin
      and roas[at].prefix == tops[at].prefix
      and roas[at].max_length == reach(announced, tops[at])
  }
}

// Whatever is within an announcement's reach is announced, and reaches at least as far.
proof fn within_reach(announced: Set<Announcement>, outer: Announcement, inner: Announcement) {
  require announced.has(outer),
    is_above(outer, inner),
    inner.prefix.length <= reach(announced, outer)
  decreases 128 - outer.prefix.length
  claim announced.has(inner) and reach(announced, inner) >= reach(announced, outer)

  if outer.prefix.length == inner.prefix.length {
    prefix.blocks_nest(outer.prefix, inner.prefix, inner.prefix)
  } else if outer.halves() is some((lower, upper)) {
    prefix.is_in_one_half(outer.prefix, inner.prefix)
    within_reach(announced, if is_above(lower, inner) { lower } else { upper }, inner)
  }
}

// The top whose authorization admits this announcement.
spec fn top_of(announced: Set<Announcement>, route: Announcement) -> Announcement {
  decreases route.prefix.length

  if not is_top(announced, route) and route.parent() is some(parent) {
    top_of(announced, parent)
  } else {
    route
  }
}

proof fn has_a_top(announced: Set<Announcement>, route: Announcement) {
  require announced.has(route)
  decreases route.prefix.length

  spec top = top_of(announced, route)
  claim is_top(announced, top)
    and is_above(top, route)
    and reach(announced, top) >= reach(announced, route)

  if not is_top(announced, route) and route.parent() is some(parent) {
    has_a_top(announced, parent)
    prefix.covering_is_transitive(top.prefix, parent.prefix, route.prefix)
  }
}

proof fn tops_admit_exactly(
  announced: Set<Announcement>,
  tops: [Announcement],
  roas: [Authorization],
) {
  require routes.can_be_admitted(announced)
  require are_made_from(announced, tops, roas), every top in tops { is_top(announced, top) }
  require every route in announced {
    if is_top(announced, route) { tops.has(route) }
  }

  claim admit_exactly(roas, announced)

  prove every route in announced {
    any roa in roas { roa.admits(route) }
  } by {
    has_a_top(announced, route)
    if tops.find(top_of(announced, route)) is some(at) { prove roas[at].admits(route) }
  }

  prove every at in 0..roas.size {
    every route: Announcement {
      if roas[at].admits(route) { announced.has(route) }
    }
  } by {
    within_reach(announced, tops[at], route)
  }
}
