// Why the steps are safe. `steps.cut` only looks at the additions, and at the announcements that
// start as not found. These lemmas show that nothing else can make an announcement worse off.

part of roa

// What's known by the time that the steps are cut.
spec fn is_setting(
  plan: Plan,
  held: [Prefix],
  published: [Authorization],
  additions: [Authorization],
  withdrawals: [Authorization],
  exposed: [Announcement],
) -> Bool {
  (every roa: Authorization {
    additions.has(roa) == (plan.authorizations.has(roa) and not published.has(roa))
  })
    and (every roa in withdrawals {
      is_held(held, roa.prefix) and not plan.authorizations.has(roa)
    })
    and (every roa in plan.authorizations { is_held(held, roa.prefix) })
    and (every route in plan.uncovered { not is_held(held, route.prefix) })
    and every route: Announcement {
      exposed.has(route) == (plan.lists(route) and verdict_under(published, route) == :not_found)
    }
}

// No authorization that's added or withdrawn covers an announcement that isn't wholly held.
proof fn uncovered_is_untouched(held: [Prefix], roas: [Authorization], route: Announcement) {
  require every roa in roas { is_held(held, roa.prefix) }
  claim is_held(held, route.prefix) or every roa in roas { not roa.prefix.covers(route.prefix) }
}

proof fn whole_plan_spares(
  plan: Plan,
  held: [Prefix],
  published: [Authorization],
  additions: [Authorization],
  withdrawals: [Authorization],
  exposed: [Announcement],
) {
  require is_setting(plan, held, published, additions, withdrawals, exposed)
  claim steps.spare(additions, exposed)

  prove every route in exposed { verdict_under(additions, route) != :invalid } by {
    uncovered_is_untouched(held, plan.authorizations, route)
  }
}

proof fn sequence_has(additions: [Authorization], withdrawals: [Authorization]) {
  spec all = changes.in_sequence(additions, withdrawals)
  claim every roa: Authorization {
    all.has(:add(roa)) == additions.has(roa) and all.has(:withdraw(roa)) == withdrawals.has(roa)
  }

  claim if changes.are_inner_first(additions) and changes.are_inner_first(withdrawals) {
    changes.are_in_order(all)
  }
}

proof fn published_after(
  published: [Authorization],
  additions: [Authorization],
  withdrawals: [Authorization],
  count: Int,
) {
  require 0 <= count <= additions.size + withdrawals.size
  decreases count

  spec all = changes.in_sequence(additions, withdrawals)
  spec added = min(count, additions.size)
  claim every roa: Authorization {
    applied(published, all[..count]).has(roa)
      == ((published.has(roa) or additions[..added].has(roa))
        and not withdrawals[..count - added].has(roa))
  }

  if count > 0 {
    published_after(published, additions, withdrawals, count - 1)
  }
}

// A verdict depends only on the authorizations that cover the route.
proof fn same_verdicts(a: [Authorization], b: [Authorization], route: Announcement) {
  require every roa: Authorization {
    if roa.prefix.covers(route.prefix) { a.has(roa) == b.has(roa) }
  }

  claim verdict_under(a, route) == verdict_under(b, route)
}

// While there are only additions, a route is worse off just if it was not found, and they make it
// invalid.
proof fn harm_of_adding(
  published: [Authorization],
  added: [Authorization],
  now: [Authorization],
  route: Announcement,
) {
  require every roa: Authorization { now.has(roa) == (published.has(roa) or added.has(roa)) }
  claim verdict_under(now, route).is_worse_than(verdict_under(published, route))
    == (verdict_under(published, route) == :not_found and verdict_under(added, route) == :invalid)
}

proof fn spared_just_when(
  plan: Plan,
  held: [Prefix],
  published: [Authorization],
  additions: [Authorization],
  withdrawals: [Authorization],
  exposed: [Announcement],
  count: Int,
) {
  require is_setting(plan, held, published, additions, withdrawals, exposed)
  require 0 <= count <= additions.size + withdrawals.size

  spec done = changes.in_sequence(additions, withdrawals)[..count]
  spec added = additions[..min(count, additions.size)]
  claim plan.is_spared(published, done) == steps.spare(added, exposed)

  now = applied(published, done)
  published_after(published, additions, withdrawals, count)
  if count <= additions.size {
    prove every route: Announcement {
      verdict_under(now, route).is_worse_than(verdict_under(published, route))
        == (verdict_under(published, route) == :not_found
          and verdict_under(added, route) == :invalid)
    } by {
      harm_of_adding(published, added, now, route)
    }
  } else {
    // The whole plan is published, so what it admits is valid. The rest is as it was.
    whole_plan_spares(plan, held, published, additions, withdrawals, exposed)
    prove every roa in plan.authorizations { now.has(roa) }
    prove every route in plan.uncovered {
      verdict_under(now, route) == verdict_under(published, route)
    } by {
      uncovered_is_untouched(held, plan.authorizations, route)
      uncovered_is_untouched(held, withdrawals, route)
      same_verdicts(now, published, route)
    }

    prove plan.is_spared(published, done)
  }
}

// The steps before one, and the first `count` of its own changes, are the start of all the changes.
proof fn start_of_joined(all: [List<Change>], n: Int, count: Int) {
  require 0 <= n < all.size, 0 <= count <= all[n].size

  spec before = joined(all[..n])
  claim before.size + count <= joined(all).size
  claim joined(all)[..before.size + count] == before + all[n][..count]
  claim joined(all[..n + 1]) == before + all[n]
}

proof fn steps_are_safe_and_small(
  made: Changeover,
  held: [Prefix],
  published: [Authorization],
  additions: [Authorization],
  withdrawals: [Authorization],
  exposed: [Announcement],
  step_size: Int,
) {
  require is_setting(made.plan, held, published, additions, withdrawals, exposed)
  require joined(made.steps) == changes.in_sequence(additions, withdrawals)
  require steps.end_when_spared(made.steps, additions, exposed, step_size)
  require steps.are_full(made.steps, step_size), steps.are_unmixed(made.steps)
  claim made.is_safe(published) and made.has_steps_of(step_size, published)

  prove every n in 0..made.steps.size {
    every count in 1..=made.steps[n].size {
      if count >= step_size or count == made.steps[n].size {
        made.plan.is_spared(published, joined(made.steps[..n]) + made.steps[n][..count])
          == (count == made.steps[n].size)
      }
    }
  } by {
    spared_just_when(
      made.plan,
      held,
      published,
      additions,
      withdrawals,
      exposed,
      joined(made.steps[..n]).size + count,
    )
  }

  prove every n in 0..made.steps.size {
    made.plan.is_spared(published, joined(made.steps[..n + 1]))
  } by {
    spared_at_end_of_step(made, held, published, additions, withdrawals, exposed, step_size, n)
  }
}

proof fn spared_at_end_of_step(
  made: Changeover,
  held: [Prefix],
  published: [Authorization],
  additions: [Authorization],
  withdrawals: [Authorization],
  exposed: [Announcement],
  step_size: Int,
  n: Int,
) {
  require is_setting(made.plan, held, published, additions, withdrawals, exposed)
  require joined(made.steps) == changes.in_sequence(additions, withdrawals)
  require steps.end_when_spared(made.steps, additions, exposed, step_size)
  require 0 <= n < made.steps.size, made.steps[n].size > 0
  claim made.plan.is_spared(published, joined(made.steps[..n + 1]))

  count = joined(made.steps[..n]).size + made.steps[n].size
  start_of_joined(made.steps, n, made.steps[n].size)
  spared_just_when(made.plan, held, published, additions, withdrawals, exposed, count)
}

proof fn stays_published(published: [Authorization], done: [Change], roa: Authorization) {
  decreases done.size
  claim if (published.has(roa) or done.has(:add(roa))) and not done.has(:withdraw(roa)) {
    applied(published, done).has(roa)
  }

  if done.size > 0 { stays_published(published, done[..done.size - 1], roa) }
}

// The changes may be in any order, so long as no withdrawal is made without all the additions.
proof fn valid_while_additions_lead(
  plan: Plan,
  held: [Prefix],
  published: [Authorization],
  additions: [Authorization],
  withdrawals: [Authorization],
  exposed: [Announcement],
  done: [Change],
) {
  require is_setting(plan, held, published, additions, withdrawals, exposed)
  require every roa: Authorization {
    if done.has(:withdraw(roa)) { withdrawals.has(roa) }
  }

  require steps.only_adds(done) or every roa in additions { done.has(:add(roa)) }
  claim plan.stays_valid(published, done)

  now = applied(published, done)
  prove every roa in published { now.has(roa) or done.has(:withdraw(roa)) } by {
    stays_published(published, done, roa)
  }

  if not steps.only_adds(done) {
    prove every roa in plan.authorizations { now.has(roa) } by {
      stays_published(published, done, roa)
    }

    prove every route in plan.uncovered {
      every roa in withdrawals { not roa.prefix.covers(route.prefix) }
    } by {
      uncovered_is_untouched(held, withdrawals, route)
    }
  }
}

proof fn steps_are_safe_midway(
  made: Changeover,
  held: [Prefix],
  published: [Authorization],
  additions: [Authorization],
  withdrawals: [Authorization],
  exposed: [Announcement],
) {
  require is_setting(made.plan, held, published, additions, withdrawals, exposed)
  require joined(made.steps) == changes.in_sequence(additions, withdrawals)
  require steps.are_unmixed(made.steps), every step in made.steps { step.size > 0 }
  claim made.is_safe_midway(published)

  prove every n in 0..made.steps.size {
    every arrived: List<Change> {
      if (every change in arrived { made.steps[n].has(change) }) {
        made.plan.stays_valid(published, joined(made.steps[..n]) + arrived)
      }
    }
  } by {
    additions_lead(made.steps, additions, withdrawals, n, arrived)
    valid_while_additions_lead(
      made.plan,
      held,
      published,
      additions,
      withdrawals,
      exposed,
      joined(made.steps[..n]) + arrived,
    )
  }
}

// A step that withdraws has only withdrawals, so every addition is in an earlier one.
proof fn additions_lead(
  all: [List<Change>],
  additions: [Authorization],
  withdrawals: [Authorization],
  n: Int,
  arrived: [Change],
) {
  require joined(all) == changes.in_sequence(additions, withdrawals), steps.are_unmixed(all)
  require 0 <= n < all.size, all[n].size > 0, every change in arrived { all[n].has(change) }

  spec before = joined(all[..n])
  spec done = before + arrived
  claim every roa: Authorization {
    if done.has(:withdraw(roa)) { withdrawals.has(roa) }
  }

  claim steps.only_adds(done) or every roa in additions { done.has(:add(roa)) }

  start_of_joined(all, n, all[n].size)
  sequence_has(additions, withdrawals)
  prove joined(all)[before.size] == all[n][0]
  if steps.only_adds(all[n]) {
    prove steps.only_adds(before)
  } else {
    prove every at in 0..additions.size { before[at] == :add(additions[at]) }
  }
}

// Once the lookups are done, a seen route never changes the plan, the steps or what's opened.
pub proof fn seen_routes_only_warn(
  holdings: [Prefix],
  origins: [Origin],
  announced: Set<Announcement>,
  published: [Authorization],
  seen: [Announcement],
  step_size: Int,
) {
  require routes.can_be_admitted(announced)

  spec watched = changeover_for(holdings, origins, announced, published, seen, step_size)
  spec blind = changeover_for(holdings, origins, announced, published, [], step_size)
  claim watched.plan == blind.plan and watched.steps == blind.steps
  claim watched.opened == blind.opened
}

// Once the lookups are done, the step size only decides where the steps end. `changeover` gives 1.
pub proof fn step_size_only_groups(
  holdings: [Prefix],
  origins: [Origin],
  announced: Set<Announcement>,
  published: [Authorization],
  seen: [Announcement],
  step_size: Int,
) {
  require routes.can_be_admitted(announced)

  spec sized = changeover_for(holdings, origins, announced, published, seen, step_size)
  spec plain = changeover_for(holdings, origins, announced, published, seen, 1)
  claim joined(sized.steps) == joined(plain.steps)
  claim sized.plan == plain.plan
  claim sized.left_alone == plain.left_alone and sized.warnings == plain.warnings
  claim sized.opened == plain.opened
}
