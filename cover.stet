// Finds the fewest authorizations that admit exactly a given set of announcements.
//
// An announcement's *reach* is the greatest length down to which every block inside it is announced
// too. That's the largest maximum length that an authorization for its prefix may have. Such an
// authorization is needless if the parent is announced and reaches as far. All the others are
// needed, so the smallest set is exactly those. They can overlap, where one part of a block is
// announced in smaller pieces than the rest.

part proofs/exact, proofs/smallest

import ./prefix { Length }
import ./routes { Announcement, Authorization, admit_exactly }

type Reaches = Map<Announcement, Length>

pub fn smallest_cover(announced: Set<Announcement>) -> List<Authorization> {
  // This condition isn't a `proved require`, since a program that forbids panics would then be
  // refused for this function's guards.
  claim if routes.can_be_admitted(announced) { admit_exactly(result, announced) }
  claim every roa in result { announced.has(roa.top()) }
  claim routes.roas_are_in_order(result)
  claim every rival: List<Authorization> {
    if admit_exactly(rival, announced) { result.size <= rival.size }
  }

  reaches = find_reaches(announced)
  tops = routes.sorted(find_tops(reaches))
  var roas = List<Authorization>()
  for at, top in tops {
    invariant are_made_from(announced, tops[..at], roas)

    roas.push(Authorization { origin: top.origin, prefix: top.prefix, max_length: reaches[top] })
  }

  prove if routes.can_be_admitted(announced) { admit_exactly(roas, announced) } by {
    tops_admit_exactly(announced, tops, roas)
  }

  prove every rival: List<Authorization> {
    if admit_exactly(rival, announced) { tops.size <= rival.size }
  } by {
    needs_one_for_each_top(announced, tops, rival)
  }

  roas
}

fn find_reaches(announced: Set<Announcement>) -> Reaches {
  claim are_reaches(announced, result)

  // The longest prefixes go first, so that a block's halves are done before it is.
  longest_first = announced.keys().sorted_by(route => -route.prefix.length)
  var reaches = Reaches()
  for at, route in longest_first {
    invariant every done in longest_first[..at] { reaches.has(done) }
    invariant every done, length in reaches {
      announced.has(done) and length == reach(announced, done)
    }

    prove every other in announced {
      if other.prefix.length > route.prefix.length { reaches.has(other) }
    }

    reaches[route] = reach_of_halves(reaches, route) else route.prefix.length
  }

  reaches
}

// How far both halves reach, or none unless both are announced.
fn reach_of_halves(reaches: Reaches, route: Announcement) -> Length? {
  (lower, upper) = try route.halves()
  min(try reaches.get(lower), try reaches.get(upper))
}

// The announcements that aren't within their parent's reach, or that reach further than it.
fn find_tops(reaches: Reaches) -> Set<Announcement> {
  claim every announced: Set<Announcement> {
    if are_reaches(announced, reaches) {
      every route: Announcement { result.has(route) == is_top(announced, route) }
    }
  }

  var tops = Set<Announcement>()
  for route, length in reaches {
    invariant every other: Announcement {
      tops.has(other)
        == (not _rest.has(other)
          and reaches.get(other) is some(reached)
          and not is_within_parent(reaches, other, reached))
    }

    if not is_within_parent(reaches, route, length) { tops.add(route) }
  }

  tops
}

fn is_within_parent(reaches: Reaches, route: Announcement, length: Length) -> Bool {
  route.parent() is some(parent) and reaches.get(parent) is some(reached) and reached >= length
}
