// Compares `minimize` with a search through all the sets of authorizations, in a world of 15
// blocks: a root and three levels below it. The model has no addresses. It names a block by the
// bits that follow the root's, so one block covers another if the other's name starts with its own.

import roa { Announcement, Family, Origin, Prefix, ZeroOrigin }
import u128 { U128 }

pub const depth = 3

pub const names: List<Text> = [
  "", "0", "1", "00", "01", "10", "11", "000", "001", "010", "011", "100", "101", "110", "111",
]

// A set of blocks, with a bit for each of `names`.
pub type Blocks = u16 where it < 0x8000

fn blocks_where(is_member: fn(Str) -> Bool) -> Blocks {
  var set: u16 = 0
  for at, name in names {
    if is_member(name) { set |= u16(1) << at }
  }

  set
}

fn admitted(top: Str, max_size: Int) -> Blocks {
  blocks_where(name => name.starts_with(top) and name.size <= max_size)
}

// What each possible authorization admits.
const candidates: List<Blocks> = all_candidates()

fn all_candidates() -> List<Blocks> {
  var all = List<Blocks>()
  for top in names {
    for max_size in top.size..=depth { all.push(admitted(top, max_size)) }
  }

  all
}

pub fn members(set: Blocks) -> List<Text> {
  var found = List<Text>()
  for at, name in names {
    if (set >> at) & 1 == 1 { found.push(name) }
  }

  found
}

// The smallest blocks inside each of `names`.
const parts: List<Blocks> =
  names.map(top => admitted(top, depth) & blocks_where(name => name.size == depth))

// The blocks that have each of their parts in some holding.
pub fn inside(holdings: Blocks) -> Blocks {
  var held: u16 = 0, filled: u16 = 0
  for at, set in parts {
    if (holdings >> at) & 1 == 1 { held |= set }
  }

  for at, set in parts {
    if set & ~held == 0 { filled |= u16(1) << at }
  }

  filled
}

// The size of the smallest set of authorizations that admits `wanted` and nothing else.
fn fewest(wanted: Blocks) -> Int {
  allowed = candidates.filter(set => set & ~wanted == 0)
  var count = 0
  while not can_cover(allowed, wanted, count) { count += 1 }
  count
}

// Tries every way to cover the first block that's left.
fn can_cover(allowed: [Blocks], left: Blocks, count: Int) -> Bool {
  if left == 0 { return true }
  first = u16(1) << left.trailing_zeros()
  count > 0 and allowed.any(set => set & first != 0 and can_cover(allowed, left & ~set, count - 1))
}

// Where the root is. These reach both ends of each family, and the seam between an address's words.
pub table Root | family: Family | length: Int {
  top_v4       | :v4            | 0
  bottom_v4    | :v4            | 29
  top_v6       | :v6            | 0
  seam_v6      | :v6            | 62
  bottom_v6    | :v6            | 125
}

pub fn prefix_at(root: Root, name: Str) -> Prefix {
  var address = u128.max_value.shl(128 - root.length)
  for at, digit in name.bytes {
    if digit == '1' {
      address = address.bit_or(U128 { low: 1 }.shl(127 - root.length - at))
    }
  }

  Prefix.new(root.family, address, root.length + name.size) else panic("{name} isn't a block")
}

pub fn prefixes_at(root: Root, set: Blocks) -> List<Prefix> {
  members(set).map(name => prefix_at(root, name))
}

// The origins count up from `first`, and each announces one of the sets.
fn check(root: Root, holdings: Blocks, announced: [Blocks], first: Origin = 1) {
  origins = List.filled_by(announced.size, at => first + Origin(at))
  plan = roa.minimize(
    prefixes_at(root, holdings),
    origins,
    origin => prefixes_at(root, announced[origin - first]),
  ) catch ZeroOrigin {
    expect origins.has(0)
    return
  }

  expect not origins.has(0)
  var authorization_count = 0, uncovered = List<Announcement>()
  for at, origin in origins {
    wanted = announced[at] & inside(holdings)
    var covered: u16 = 0
    for found in plan.authorizations.filter(found => found.origin == origin) {
      top = names.first_where(name => prefix_at(root, name) == found.prefix)
        else panic("not a block")
      expect found.max_length <= root.length + depth
      covered |= admitted(top, found.max_length - root.length)
    }

    expect covered == wanted
    authorization_count += fewest(wanted)
    for name in members(announced[at] & ~wanted).sorted() {
      uncovered.push(Announcement { origin, prefix: prefix_at(root, name) })
    }
  }

  expect plan.authorizations.size == authorization_count
  expect plan.uncovered == uncovered
}

test "every set of announcements gets as few authorizations as the search finds" {
  set_time_limit(120s)
  for announced in 0..0x8000 { check(:seam_v6, 1, [u16(announced)]) }
}

test "every set of holdings takes in the right announcements" {
  set_time_limit(120s)
  for holdings in 0..0x8000 { check(:bottom_v4, u16(holdings), [0x7fff]) }
}

// A block is announced if either of two sets has it, so that full levels are common.
test "several origins agree with the search" (
  root: Root,
  holdings: Blocks,
  sets: List<(Blocks, Blocks)>,
) {
  check(root, holdings, sets.map(((one, other)) => one | other), first: each(0, 1))
}
