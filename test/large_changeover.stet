// Verdicts and changeovers for a million routes and a million authorizations, in the shapes that
// make the most work. It prints how long each took. large_nest.stet has the slowest shapes.

import roa { Prefix }
import u128
import ./support/tables { block, loose, million, routes, run }

// Different numbers give different /24s, in no order.
fn scattered_v4(number: Int) -> Prefix { block(:v4, u128.wrap(number * 10_368_889).shl(104), 24) }

// Each loose authorization is replaced, which cuts off a more specific route.
fn tightens_a_whole_table() -> Bool {
  mine = routes(at => 1 + at % 50_000, scattered_v4)
  seen = routes(at => 1 + at % 50_000, at => block(:v4, scattered_v4(at).address, 25))
  run("a whole table", mine, mine.map(loose), seen) == [0, 2 * million, 0, million, million, 0]
}

// Every origin announces the same block, so they all go up in one step.
fn shares_one_block() -> Bool {
  mine = routes(at => 1 + at, _ => scattered_v4(0))
  others = routes(at => 1 + million + at, _ => scattered_v4(1))
  seen = routes(_ => 0, at => scattered_v4(at))
  run("one block", mine, others.map(loose), seen) == [1, 1, million, 1, 1, 0]
}

// A million loose authorizations are replaced, fifty changes at a time.
fn tightens_by_fifty() -> Bool {
  mine = routes(at => 1 + at % 50_000, scattered_v4)
  seen = routes(at => 1 + at % 50_000, at => block(:v4, scattered_v4(at).address, 25))
  published = mine.map(loose)
  table = mine.group_by(route => route.origin)
  start = Clock.monotonic()
  found = roa.changeover_with_step_size(
    [block(:v4, u128.zero, 0)],
    table.keys(),
    origin => table[origin].map(route => route.prefix),
    published,
    seen,
    50,
  )

  Console.print("a whole table by fifty: changeover {Clock.monotonic() - start}")
  found.steps.size == 40_000
    and found.steps.all(step => step.size == 50)
    and found.warnings.size == million
}

fn main() -> u8 {
  results = [tightens_a_whole_table(), tightens_by_fifty(), shares_one_block()]

  Console.print("{results}")
  if results.all(is_right => is_right) { 0 } else { 1 }
}
