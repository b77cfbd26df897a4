// What the loops that cut the steps keep true.

part of steps

// None of the first `count` changes waits for one after them.
spec fn are_settled(waits_for: [Int], count: Int) -> Bool {
  every at in 0..waits_for.size {
    if at < count { waits_for[at] < count }
  }
}

spec fn end_when_settled(steps: [List<Change>], waits_for: [Int], step_size: Int) -> Bool {
  every n in 0..steps.size {
    every count in 1..=steps[n].size {
      if count >= step_size or count == steps[n].size {
        are_settled(waits_for, joined(steps[..n]).size + count) == (count == steps[n].size)
      }
    }
  }
}

// With nothing to wait for, no step goes past the size.
proof fn none_runs_on(steps: [List<Change>], waits_for: [Int], step_size: Int) {
  require end_when_settled(steps, waits_for, step_size), every awaited in waits_for { awaited == 0 }
  claim every step in steps { step.size <= max(step_size, 1) }
}

// Once all the additions are made the routes are spared, so a later step may end anywhere.
proof fn withdrawals_end_when_spared(
  adding: [List<Change>],
  withdrawing: [List<Change>],
  additions: [Authorization],
  at_risk: [Announcement],
  step_size: Int,
) {
  require end_when_spared(adding, additions, at_risk, step_size)
  require joined(adding).size == additions.size, spare(additions, at_risk)
  require every step in withdrawing { step.size <= max(step_size, 1) }
  claim end_when_spared(adding + withdrawing, additions, at_risk, step_size)

  spec all = adding + withdrawing
  prove every n in adding.size..all.size { joined(all[..n]).size >= additions.size }
}

spec fn are_tops(positions: Map<Announcement, Int>, additions: [Authorization]) -> Bool {
  (every top, at in positions { 0 <= at < additions.size and additions[at].top() == top })
    and every roa in additions { positions.has(roa.top()) }
}
