// Announcements, and the authorizations that make them valid.

import ./prefix { Length, Prefix, start_alike }

// An autonomous system's number.
pub type Origin = u32

pub data Announcement { origin: Origin, prefix: Prefix }

Announcement is Shown {
  fn text(self) -> Text { "AS{@origin} {@prefix}" }
}

// Lets `origin` announce `prefix`, and any block inside it that's no longer than `max_length`.
pub data Authorization { origin: Origin, prefix: Prefix, max_length: Length }
  where prefix.length <= max_length <= prefix.family.width

Authorization is Shown {
  fn text(self) -> Text { "AS{@origin} {@prefix}-{@max_length}" }
}

// Returns whether this authorization makes the announcement valid, by the rule of RFC 6811.
pub fn Authorization.admits(self, route: Announcement) -> Bool {
  // Every proof about a plan rests on this function, so its claim doesn't use `covers` or a mask.
  claim result
    == (route.origin == @origin
      and route.prefix.family == @prefix.family
      and @prefix.length <= route.prefix.length <= @max_length
      and start_alike(@prefix.address, route.prefix.address, @prefix.length))

  @origin == route.origin and @prefix.covers(route.prefix) and route.prefix.length <= @max_length
}

// The authorizations admit each of these announcements, and no other.
pub spec fn admit_exactly(roas: [Authorization], announced: Set<Announcement>) -> Bool {
  every route: Announcement {
    announced.has(route) == any roa in roas { roa.admits(route) }
  }
}

// Sorts by origin, then IPv4 before IPv6, then by address, with a block before those inside it.
pub fn sorted(announced: Set<Announcement>) -> List<Announcement> {
  claim every route: Announcement { result.has(route) == announced.has(route) }
  claim result.all_distinct(route => route)

  announced.keys().sorted_by(
    route => (route.origin, Int(route.prefix.family), route.prefix.address, route.prefix.length)
  )
}

internal fn Announcement.parent(self) -> Announcement? {
  Announcement { origin: @origin, prefix: try @prefix.parent() }
}

internal fn Announcement.halves(self) -> (Announcement, Announcement)? {
  (lower, upper) = try @prefix.halves()
  (Announcement { origin: @origin, prefix: lower }, Announcement { origin: @origin, prefix: upper })
}
