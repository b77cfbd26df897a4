// Finds the fewest authorizations that admit exactly a given set of announcements.
//
// An announcement's *reach* is the greatest length down to which every block inside it is announced
// too. That's the largest maximum length that an authorization for its prefix may have. Such an
// authorization is needless if the parent is announced and reaches as far. All the others are
// needed, so the smallest set is exactly those. They can overlap, where one part of a block is
// announced in smaller pieces than the rest.

import ./prefix { Length }
import ./routes { Announcement, Authorization }

// Returns the authorizations in the order of `Announcement.sort_key`.
pub fn smallest_cover(announced: Set<Announcement>) -> List<Authorization> {
  reaches = find_reaches(announced)
  needed = announced.keys().filter(route => is_needed(reaches, route))
  needed.sorted_by(route => route.sort_key()).map(route => Authorization {
    origin: route.origin,
    prefix: route.prefix,
    max_length: reaches[route],
  })
}

fn find_reaches(announced: Set<Announcement>) -> Map<Announcement, Length> {
  var reaches = Map<Announcement, Length>()

  // The longest prefixes go first, so that a block's halves are done before it is.
  for route in announced.keys().sorted_by(route => -route.prefix.length) {
    reaches[route] = reach_of_halves(reaches, route) else route.prefix.length
  }

  reaches
}

// How far both halves reach, or none unless both are announced.
fn reach_of_halves(reaches: Map<Announcement, Length>, route: Announcement) -> Length? {
  (lower, upper) = try route.halves()
  min(try reaches.get(lower), try reaches.get(upper))
}

fn is_needed(reaches: Map<Announcement, Length>, route: Announcement) -> Bool {
  parent = route.parent() else return true
  parent_reach = reaches.get(parent) else return true
  parent_reach < reaches[route]
}
