// Verdicts and changeovers for a million routes and a million authorizations, in the shapes that
// make the most work. It prints how long each took. large_nest.stet has the slowest shapes.

import roa { Prefix }
import ./support/tables { Counts, block, loose, million, routes, run }

// Different numbers give different /24s, in no order. A greater length gives the start of that /24.
fn scattered_v4(number: Int, length: Int = 24) -> Prefix {
  block(:v4, (number * 10_368_889 % (1 << 24)) << (length - 24), length)
}

// Each loose authorization is replaced, which cuts off a more specific route.
fn tighten(name: Str, step_size: Int?) -> Counts {
  mine = routes(at => 1 + at % 50_000, at => scattered_v4(at))
  seen = routes(at => 1 + at % 50_000, at => scattered_v4(at, length: 25))
  run(name, mine, mine.map(loose), seen, step_size: step_size)
}

fn tightens_a_whole_table() -> Bool {
  tighten("a whole table", none)
    == Counts { steps: 2 * million, step_sizes: [1], warnings: million, dropped: million }
}

fn tightens_by_fifty() -> Bool {
  tighten("a whole table by fifty", 50)
    == Counts { steps: 40_000, step_sizes: [50], warnings: million, dropped: million }
}

// Every origin announces the same block, so they all go up in one step.
fn shares_one_block() -> Bool {
  mine = routes(at => 1 + at, _ => scattered_v4(0))
  others = routes(at => 1 + million + at, _ => scattered_v4(1))
  seen = routes(_ => 0, at => scattered_v4(at))
  run("one block", mine, others.map(loose), seen) == Counts {
    invalid_at_first: 1,
    steps: 1,
    step_sizes: [million],
    left_alone: million,
    warnings: 1,
    dropped: 1,
  }
}

fn main() -> u8 {
  results = [tightens_a_whole_table(), tightens_by_fifty(), shares_one_block()]

  Console.print("{results}")
  if results.all(is_right => is_right) { 0 } else { 1 }
}
