// Builds tables of a million routes, and times their verdicts and changeovers.

import roa { Announcement, Authorization, Origin, Prefix }
import u128 { U128 }

pub const million = 1_000_000

pub fn block(family: roa.Family, address: U128, length: Int) -> Prefix {
  Prefix.new(family, address.bit_and(u128.max_value.shl(128 - length)), length)
    else panic("{length} isn't a length")
}

pub fn routes(origin_of: fn(Int) -> Int, block_of: fn(Int) -> Prefix) -> List<Announcement> {
  List.filled_by(million, at => Announcement {
    origin: Origin(origin_of(at)),
    prefix: block_of(at),
  })
}

// An authorization that admits everything inside the route's prefix.
pub fn loose(route: Announcement) -> Authorization {
  Authorization {
    origin: route.origin,
    prefix: route.prefix,
    max_length: route.prefix.family.width,
  }
}

// Returns how many of `seen` are invalid at first, and how many steps, authorizations left alone,
// warnings, warnings of a dropped route and opened prefixes there are.
pub fn run(
  name: Str,
  mine: [Announcement],
  published: [Authorization],
  seen: [Announcement],
  retired: [Origin] = [],
) -> [Int; 6] {
  holdings = [block(:v4, u128.zero, 0), block(:v6, u128.zero, 0)]
  table = mine.group_by(route => route.origin)
  start = Clock.monotonic()
  verdicts = roa.verdicts(published, seen)
  middle = Clock.monotonic()
  found = roa.changeover(
    holdings,
    table.keys() + retired,
    origin => (table.get(origin) else []).map(route => route.prefix),
    published,
    seen,
  )

  Console.print("{name}: verdicts {middle - start}, changeover {Clock.monotonic() - middle}")
  invalid_count = verdicts.count(verdict => verdict == :invalid)
  dropped_count = found.warnings.count(warning => warning.worst == :invalid)
  [
    invalid_count,
    found.steps.size,
    found.left_alone.size,
    found.warnings.size,
    dropped_count,
    found.opened.size,
  ]
}
