// Announcements, and the authorizations that make them valid.

import u128 { U128 }
import ./prefix { Length, Prefix }

// An autonomous system's number.
pub type Origin = u32

pub data Announcement { origin: Origin, prefix: Prefix }

Announcement is Shown {
  fn text(self) -> Text { "AS{@origin} {@prefix}" }
}

// Lets `origin` announce `prefix`, and any block inside it that's no longer than `max_length`.
pub data Authorization { origin: Origin, prefix: Prefix, max_length: Length }
  where prefix.length <= max_length <= prefix.family.width

Authorization is Shown {
  fn text(self) -> Text { "AS{@origin} {@prefix}-{@max_length}" }
}

// Returns whether this authorization makes the announcement valid, by the rule of RFC 6811.
pub fn Authorization.admits(self, route: Announcement) -> Bool {
  @origin == route.origin and @prefix.covers(route.prefix) and route.prefix.length <= @max_length
}

// Sorts by origin, then IPv4 before IPv6, then by address, with a block before those inside it.
internal fn Announcement.sort_key(self) -> (Origin, Int, U128, Int) {
  (@origin, Int(@prefix.family), @prefix.address, @prefix.length)
}

internal fn Announcement.parent(self) -> Announcement? {
  Announcement { origin: @origin, prefix: try @prefix.parent() }
}

internal fn Announcement.halves(self) -> (Announcement, Announcement)? {
  (lower, upper) = try @prefix.halves()
  (Announcement { origin: @origin, prefix: lower }, Announcement { origin: @origin, prefix: upper })
}
