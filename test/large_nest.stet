// Verdicts and changeovers for a million routes that are each inside a hundred nested
// authorizations. It prints how long each took.

import roa { Announcement, Prefix }
import ./support/tables { Counts, block, loose, million, routes, run }

// Different numbers give different single addresses in ::/96, in no order.
fn scattered_v6(number: Int) -> Prefix { block(:v6, number * 2_654_435_761 % (1 << 32), 128) }

// These 97 blocks all cover each of the scattered IPv6 addresses.
fn nest() -> List<Announcement> {
  List.filled_by(97, length => Announcement { origin: 1, prefix: block(:v6, 0, length) })
}

// The nested blocks have authorizations before and after, and each address changes its origin.
fn moves_inside_a_nest() -> Bool {
  mine = nest() + routes(at => 2 + at, scattered_v6)
  seen = routes(at => 3 + at, scattered_v6)
  published = (nest() + seen).map(loose)
  run("a move in a nest", mine, published, seen) == Counts {
    steps: 2 * million + 193,
    step_sizes: [1],
    left_alone: 1,
    warnings: million - 1,
    dropped: million - 1,
  }
}

// Every announcement starts as not found, so each has to be followed through the additions.
fn starts_a_nest() -> Bool {
  mine = nest() + routes(at => 2 + at, scattered_v6)
  run("a new nest", mine, [], []) == Counts { steps: million + 97, step_sizes: [1] }
}

// Everything is withdrawn, so each route has to be followed through the withdrawals. The outermost
// block goes last, and only admits origin 1's half of them.
fn retires_a_nest() -> Bool {
  seen = routes(at => 1 + at % 2, scattered_v6)
  published = (nest() + seen).map(loose)
  run("a retired nest", [], published, seen, retired: [1, 2]) == Counts {
    steps: million + 97,
    step_sizes: [1],
    warnings: million,
    dropped: million / 2,
    opened: million + 97,
  }
}

fn main() -> u8 {
  results = [moves_inside_a_nest(), starts_a_nest(), retires_a_nest()]

  Console.print("{results}")
  if results.all(is_right => is_right) { 0 } else { 1 }
}
