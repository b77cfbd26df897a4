// Cuts a changeover's changes into steps that leave no announcement worse off. Each is as near to
// the step size as that allows, and only the last of each kind may be smaller.
//
// Adding an authorization can only harm an announcement that starts as not found, so those are the
// ones *at risk*. Such a route is invalid from the first addition that covers it until the first
// that admits it, so no step may end in between. Once the additions are done the whole plan is
// published, so a step may end after any withdrawal. But a validator may get a step's changes in
// any order, so the withdrawals start a new step, or one could arrive before its replacement.

part proofs/steps

import ./changes { Change }
import ./positions { Positions }
import ./prefix { Prefix }
import ./routes { Announcement, Authorization }
import ./validator { verdict_under }

// `at_risk` has the announcements that are not found before the first step.
pub fn cut(
  additions: [Authorization],
  withdrawals: [Authorization],
  at_risk: [Announcement],
  step_size: Int,
) -> List<List<Change>> {
  // These conditions aren't a `proved require`, since each program that uses the package would have
  // to prove that again, with all that it rests on.
  claim if have_distinct_tops(additions) and spare(additions, at_risk) {
    joined(result) == changes.in_sequence(additions, withdrawals)
      and end_when_spared(result, additions, at_risk, step_size)
      and are_full(result, step_size)
      and are_unmixed(result)
  }

  waits_for = find_waits(additions, at_risk)
  adding = split(additions.map(roa => Change.add(roa)), waits_for, step_size)

  // A withdrawal waits for nothing, and a wait for position 0 never holds a step open. They go
  // through `split` because its claims say what the proof needs, and unlike `chunks` it can't panic
  // for any size.
  no_waits = List.filled(withdrawals.size, 0)
  withdrawing = split(withdrawals.map(roa => Change.withdraw(roa)), no_waits, step_size)
  prove if have_distinct_tops(additions) and spare(additions, at_risk) {
    end_when_spared(adding + withdrawing, additions, at_risk, step_size)
  } by {
    prove are_settled(waits_for, additions.size)
    prove joined(adding).size == additions.size
    prove end_when_spared(adding, additions, at_risk, step_size)
    prove every step in withdrawing { step.size <= max(step_size, 1) } by {
      none_runs_on(withdrawing, no_waits, step_size)
    }

    withdrawals_end_when_spared(adding, withdrawing, additions, at_risk, step_size)
  }

  adding + withdrawing
}

// These additions make none of the routes invalid.
pub spec fn spare(added: [Authorization], at_risk: [Announcement]) -> Bool {
  every route in at_risk { verdict_under(added, route) != :invalid }
}

// No step is empty, and only the last of the additions and the last of the withdrawals may have
// fewer changes than the step size.
pub spec fn are_full(steps: [List<Change>], step_size: Int) -> Bool {
  every n in 0..steps.size {
    steps[n].size > 0
      and (steps[n].size >= step_size
        or n == steps.size - 1
        or (only_adds(steps[n]) and only_withdraws(steps[n + 1])))
  }
}

// No step has both additions and withdrawals.
pub spec fn are_unmixed(steps: [List<Change>]) -> Bool {
  every step in steps { only_adds(step) or only_withdraws(step) }
}

pub spec fn only_adds(step: [Change]) -> Bool {
  every change in step { change is :add(_) }
}

pub spec fn only_withdraws(step: [Change]) -> Bool {
  every change in step { change is :withdraw(_) }
}

// Once it's full, each step ends at the first change after which the additions so far spare the
// routes.
pub spec fn end_when_spared(
  steps: [List<Change>],
  additions: [Authorization],
  at_risk: [Announcement],
  step_size: Int,
) -> Bool {
  every n in 0..steps.size {
    every count in 1..=steps[n].size {
      done = min(joined(steps[..n]).size + count, additions.size)
      if count >= step_size or count == steps[n].size {
        spare(additions[..done], at_risk) == (count == steps[n].size)
      }
    }
  }
}

pub spec fn joined(steps: [List<Change>]) -> [Change] { steps.flat_map(step => step) }

// Ends each step as soon as it's full, and has all that its changes wait for. `waits_for` gives the
// position of the change that each one waits for.
fn split(all: [Change], waits_for: [Int], step_size: Int) -> List<List<Change>> {
  require waits_for.size == all.size
  claim if are_settled(waits_for, all.size) { joined(result) == all }
  claim end_when_settled(result, waits_for, step_size)
  claim are_full(result, step_size)
  claim every step in result {
    every change in step { all.has(change) }
  }

  var steps = List<List<Change>>(), start = 0, furthest = 0
  for at, awaited in waits_for {
    invariant 0 <= start <= at and joined(steps) == all[..start]

    // No wait so far is greater than `furthest`.
    invariant every done in 0..at { waits_for[done] <= furthest }

    // It's one of them, so it's the greatest.
    invariant furthest == 0 or any done in 0..at { waits_for[done] == furthest }
    invariant every count in start + 1..=at {
      if count - start >= step_size or count == all.size { not are_settled(waits_for, count) }
    }

    invariant at == all.size or every step in steps { step.size >= step_size }

    furthest = max(furthest, awaited)

    // No change so far waits for one after `furthest`, so that alone decides.
    prove are_settled(waits_for, at + 1) == (furthest <= at)
    is_full = at + 1 - start >= step_size or at + 1 == all.size
    if is_full and furthest <= at {
      steps.push(all[start..=at])
      start = at + 1
    }
  }

  steps
}

// For each addition, the position of the last one that's needed to admit the routes that it's the
// first to cover.
fn find_waits(additions: [Authorization], at_risk: [Announcement]) -> List<Int> {
  claim result.size == additions.size
  claim if have_distinct_tops(additions) {
    every count in 1..=additions.size {
      are_settled(result, count) == spare(additions[..count], at_risk)
    }
  }

  arriving = Positions.new(additions)
  tops = Tops.new(additions)
  var waits_for = List.filled(additions.size, 0)
  for at, route in at_risk {
    invariant if have_distinct_tops(additions) {
      every count in 1..=additions.size {
        are_settled(waits_for, count) == spare(additions[..count], at_risk[..at])
      }
    }

    covers = arriving.covers_of(route.prefix)
    admitted_at = tops.first_to_admit(route, covers.blocks)
    prove if have_distinct_tops(additions) {
      every count in 0..=additions.size {
        (verdict_under(additions[..count], route) == :invalid)
          == (covers.first < count <= admitted_at)
      }
    }

    if covers.first < admitted_at {
      waits_for[covers.first] = max(waits_for[covers.first], admitted_at)
    }
  }

  waits_for
}

// Where each origin and prefix comes among the additions.
type Tops { additions: [Authorization], positions: Map<Announcement, Int> }
  claim are_tops(@positions, @additions)

fn Tops.new(additions: [Authorization]) -> Tops {
  claim result.additions == additions

  var positions = Map<Announcement, Int>()
  for at, roa in additions {
    invariant are_tops(positions, additions[..at])

    positions[roa.top()] = at
  }

  Tops { additions, positions }
}

// The position of the first addition that admits the route and has one of these prefixes, or the
// number of additions if there's none.
fn Tops.first_to_admit(self, route: Announcement, blocks: [Prefix]) -> Int {
  claim 0 <= result <= @additions.size
  claim result == @additions.size or @additions[result].admits(route)
  claim if have_distinct_tops(@additions) {
    every at in 0..result {
      not (blocks.has(@additions[at].prefix) and @additions[at].admits(route))
    }
  }

  var first = @additions.size
  for done, block in blocks {
    invariant 0 <= first <= @additions.size
    invariant every at in 0..first {
      if have_distinct_tops(@additions) and blocks[..done].has(@additions[at].prefix) {
        not @additions[at].admits(route)
      }
    }

    top = Announcement { origin: route.origin, prefix: block }
    if @positions.get(top) is some(at) and @additions[at].admits(route) { first = min(first, at) }
  }

  first
}

pub spec fn have_distinct_tops(roas: [Authorization]) -> Bool {
  roas.all_distinct(roa => roa.top())
}
