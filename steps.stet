// Cuts a changeover's changes into the smallest steps that leave no announcement worse off.
//
// Adding an authorization can only harm a route that was not found. That route is invalid from the
// first addition that covers it until the first that admits it, so no step may end in between.
// Once the additions are done the whole plan is published, so each withdrawal is a step by itself.

import ./changes { Change }
import ./index { Index }
import ./prefix { Prefix }
import ./routes { Announcement, Authorization }

// `exposed` has the announcements that are not found before the first step.
pub fn cut(
  additions: [Authorization],
  withdrawals: [Authorization],
  exposed: [Announcement],
) -> List<List<Change>> {
  waits_for = find_waits(additions, exposed)
  var steps = List<List<Change>>(), start = 0, due = 0
  for at in 0..additions.size {
    due = max(due, waits_for[at])
    if due <= at {
      steps.push(additions[start..=at].map(roa => Change.add(roa)))
      start = at + 1
    }
  }

  for roa in withdrawals { steps.push([:withdraw(roa)]) }
  steps
}

// For each addition, the position of the last one that's needed to admit the routes that it's the
// first to cover.
fn find_waits(additions: [Authorization], exposed: [Announcement]) -> List<Int> {
  positions = Positions.new(additions)
  var waits_for = List.filled(additions.size, 0)
  for route in exposed {
    (covered_at, admitted_at) = positions.firsts(additions, route)
    if covered_at < admitted_at {
      waits_for[covered_at] = max(waits_for[covered_at], admitted_at)
    }
  }

  waits_for
}

// Where each block first comes among the additions, and where it comes with each origin.
type Positions { blocks: Index, of_block: Map<Prefix, Int>, of_top: Map<Announcement, Int> }

fn Positions.new(additions: [Authorization]) -> Positions {
  var of_block = Map<Prefix, Int>(), of_top = Map<Announcement, Int>()
  for at, roa in additions {
    if not of_block.has(roa.prefix) { of_block[roa.prefix] = at }
    of_top[roa.top()] = at
  }

  Positions { blocks: Index.new(Set.of(of_block.keys())), of_block, of_top }
}

// The positions of the first addition that covers the route, and of the first that admits it. Each
// is the number of additions if there's none.
fn Positions.firsts(self, additions: [Authorization], route: Announcement) -> (Int, Int) {
  var covered_at = additions.size, admitted_at = additions.size
  for block in @blocks.covering(route.prefix) {
    covered_at = min(covered_at, @of_block[block])
    top = Announcement { origin: route.origin, prefix: block }
    if @of_top.get(top) is some(at) and additions[at].admits(route) {
      admitted_at = min(admitted_at, at)
    }
  }

  (covered_at, admitted_at)
}
