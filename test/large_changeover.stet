// Verdicts and changeovers for a million routes and a million authorizations, in the shapes that
// make the most work. It prints how long each took.

import roa { Announcement, Authorization, Origin, Prefix }
import u128 { U128 }

const million = 1_000_000

fn block(family: roa.Family, address: U128, length: Int) -> Prefix {
  Prefix.new(family, address.bit_and(u128.max_value.shl(128 - length)), length)
    else panic("{length} isn't a length")
}

// Different numbers give different /24s, in no order.
fn scattered_v4(number: Int) -> Prefix { block(:v4, u128.wrap(number * 10_368_889).shl(104), 24) }

// Different numbers give different single addresses in ::/96, in no order.
fn scattered_v6(number: Int) -> Prefix {
  block(:v6, U128 { low: u64(u32.wrap(number * 2_654_435_761)) }, 128)
}

fn routes(origin_of: fn(Int) -> Int, block_of: fn(Int) -> Prefix) -> List<Announcement> {
  List.filled_by(million, at => Announcement {
    origin: Origin(origin_of(at)),
    prefix: block_of(at),
  })
}

// An authorization that admits everything inside the route's prefix.
fn loose(route: Announcement) -> Authorization {
  Authorization {
    origin: route.origin,
    prefix: route.prefix,
    max_length: route.prefix.family.width,
  }
}

// Returns how many of `seen` are invalid at first, and how many steps, authorizations left alone,
// warnings, warnings of a dropped route and opened prefixes there are.
fn run(
  name: Str,
  mine: [Announcement],
  published: [Authorization],
  seen: [Announcement],
  retired: [Origin] = [],
) -> [Int; 6] {
  holdings = [block(:v4, u128.zero, 0), block(:v6, u128.zero, 0)]
  table = mine.group_by(route => route.origin)
  start = Clock.monotonic()
  verdicts = roa.verdicts(published, seen)
  middle = Clock.monotonic()
  found = roa.changeover(
    holdings,
    table.keys() + retired,
    origin => (table.get(origin) else []).map(route => route.prefix),
    published,
    seen,
  )

  Console.print("{name}: verdicts {middle - start}, changeover {Clock.monotonic() - middle}")
  invalid_count = verdicts.count(verdict => verdict == :invalid)
  dropped_count = found.warnings.count(warning => warning.worst == :invalid)
  [
    invalid_count,
    found.steps.size,
    found.left_alone.size,
    found.warnings.size,
    dropped_count,
    found.opened.size,
  ]
}

// Each loose authorization is replaced, which cuts off a more specific route.
fn tightens_a_whole_table() -> Bool {
  mine = routes(at => 1 + at % 50_000, scattered_v4)
  seen = routes(at => 1 + at % 50_000, at => block(:v4, scattered_v4(at).address, 25))
  run("a whole table", mine, mine.map(loose), seen) == [0, 2 * million, 0, million, million, 0]
}

// Every origin announces the same block, so they all go up in one step.
fn shares_one_block() -> Bool {
  mine = routes(at => 1 + at, _ => scattered_v4(0))
  others = routes(at => 1 + million + at, _ => scattered_v4(1))
  seen = routes(_ => 0, at => scattered_v4(at))
  run("one block", mine, others.map(loose), seen) == [1, 1, million, 1, 1, 0]
}

// These 97 blocks all cover each of the scattered IPv6 addresses.
fn nest() -> List<Announcement> {
  List.filled_by(97, length => Announcement { origin: 1, prefix: block(:v6, u128.zero, length) })
}

// The nested blocks have authorizations before and after, and each address changes its origin.
fn moves_inside_a_nest() -> Bool {
  mine = nest() + routes(at => 2 + at, scattered_v6)
  seen = routes(at => 3 + at, scattered_v6)
  published = (nest() + seen).map(loose)
  run("a move in a nest", mine, published, seen)
    == [0, 2 * million + 193, 1, million - 1, million - 1, 0]
}

// Every announcement starts as not found, so each has to be followed through the additions.
fn starts_a_nest() -> Bool {
  mine = nest() + routes(at => 2 + at, scattered_v6)
  run("a new nest", mine, [], []) == [0, million + 97, 0, 0, 0, 0]
}

// Everything is withdrawn, so each route has to be followed through the withdrawals. The outermost
// block goes last, and only admits origin 1's half of them.
fn retires_a_nest() -> Bool {
  seen = routes(at => 1 + at % 2, scattered_v6)
  published = (nest() + seen).map(loose)
  run("a retired nest", [], published, seen, retired: [1, 2])
    == [0, million + 97, 0, million, million / 2, million + 97]
}

// A million loose authorizations are replaced, fifty changes at a time.
fn tightens_by_fifty() -> Bool {
  mine = routes(at => 1 + at % 50_000, scattered_v4)
  seen = routes(at => 1 + at % 50_000, at => block(:v4, scattered_v4(at).address, 25))
  published = mine.map(loose)
  table = mine.group_by(route => route.origin)
  start = Clock.monotonic()
  found = roa.changeover_with_step_size(
    [block(:v4, u128.zero, 0)],
    table.keys(),
    origin => table[origin].map(route => route.prefix),
    published,
    seen,
    50,
  )

  Console.print("a whole table by fifty: changeover {Clock.monotonic() - start}")
  found.steps.size == 40_000
    and found.steps.all(step => step.size == 50)
    and found.warnings.size == million
}

fn main() -> u8 {
  results = [
    tightens_a_whole_table(),
    tightens_by_fifty(),
    shares_one_block(),
    moves_inside_a_nest(),
    starts_a_nest(),
    retires_a_nest(),
  ]

  Console.print("{results}")
  if results.all(is_right => is_right) { 0 } else { 1 }
}
