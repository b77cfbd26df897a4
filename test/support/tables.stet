// Builds large tables of routes, and times their verdicts and changeovers.

import roa { Announcement, Authorization, Family, Origin, Prefix }
import u128

pub const million = 1_000_000

// The block of this length that has `number` in its leading bits.
pub fn block(family: Family, number: Int, length: Int) -> Prefix {
  Prefix.new(family, u128.wrap(number).shl(128 - length), length) else panic("{number} doesn't fit")
}

pub fn routes(origin_of: fn(Int) -> Int, block_of: fn(Int) -> Prefix) -> List<Announcement> {
  List.filled_by(million, at => Announcement {
    origin: Origin(origin_of(at)),
    prefix: block_of(at),
  })
}

// An authorization that admits everything inside the route's prefix.
pub fn loose(route: Announcement) -> Authorization {
  Authorization {
    origin: route.origin,
    prefix: route.prefix,
    max_length: route.prefix.family.width,
  }
}

// How much of each thing a changeover has.
pub data Counts {
  // The seen routes that are invalid before the first step.
  invalid_at_first: Int = 0,
  steps: Int,
  // Each number of changes that some step has, once.
  step_sizes: List<Int>,
  left_alone: Int = 0,
  warnings: Int = 0,
  // The warnings whose worst verdict is invalid.
  dropped: Int = 0,
  opened: Int = 0,
}

// Every address is held. The origins are those in `mine`, and any that are `retired`.
pub fn run(
  name: Str,
  mine: [Announcement],
  published: [Authorization],
  seen: [Announcement],
  retired: [Origin] = [],
  step_size: Int? = none,
) -> Counts {
  holdings = [block(:v4, 0, 0), block(:v6, 0, 0)]
  table = mine.group_by(route => route.origin)
  origins = table.keys() + retired
  start = Clock.monotonic()
  verdicts = roa.verdicts(published, seen)
  middle = Clock.monotonic()
  found = if step_size is some(size) {
    roa.changeover_with_step_size(
      holdings,
      origins,
      origin => look_up(table, origin),
      published,
      seen,
      size,
    )
  } else {
    roa.changeover(holdings, origins, origin => look_up(table, origin), published, seen)
  }

  Console.print("{name}: verdicts {middle - start}, changeover {Clock.monotonic() - middle}")
  Counts {
    invalid_at_first: verdicts.count(verdict => verdict == :invalid),
    steps: found.steps.size,
    step_sizes: Set.of(found.steps.map(step => step.size)).into_list(),
    left_alone: found.left_alone.size,
    warnings: found.warnings.size,
    dropped: found.warnings.count(warning => warning.worst == :invalid),
    opened: found.opened.size,
  }
}

fn look_up(table: Map<Origin, List<Announcement>>, origin: Origin) -> List<Prefix> {
  (table.get(origin) else []).map(route => route.prefix)
}
