// Why the steps are safe. `steps.cut` only looks at the additions, and at the announcements that
// start as not found. These lemmas show that nothing else can make an announcement worse off.

part of roa

// No authorization that's added or withdrawn covers an announcement that isn't wholly held.
proof fn uncovered_is_untouched(held: [Prefix], roas: [Authorization], route: Announcement) {
  require every roa in roas { is_held(held, roa.prefix) }
  claim is_held(held, route.prefix) or every roa in roas { not roa.prefix.covers(route.prefix) }
}

// This is what `steps.cut` needs to know of the additions.
proof fn Situation.whole_plan_spares(self) {
  claim steps.spare(@additions, @at_risk)

  prove every route in @at_risk { verdict_under(@additions, route) != :invalid } by {
    uncovered_is_untouched(@holdings, @made.plan.authorizations, route)
  }
}

// While there are only additions, a route is worse off just if it was not found, and they make it
// invalid.
proof fn harm_of_adding(
  published: [Authorization],
  added: [Authorization],
  now: [Authorization],
  route: Announcement,
) {
  require every roa: Authorization { now.has(roa) == (published.has(roa) or added.has(roa)) }
  claim verdict_under(now, route).is_worse_than(verdict_under(published, route))
    == (verdict_under(published, route) == :not_found and verdict_under(added, route) == :invalid)
}

proof fn Situation.spared_just_when(self, count: Int) {
  require 0 <= count <= @all().size

  spec plan = @made.plan
  spec added = @additions[..min(count, @additions.size)]
  claim plan.is_spared(@published, @all()[..count]) == steps.spare(added, @at_risk)

  now = @after(count)
  @published_after(count)
  if count <= @additions.size {
    prove every route: Announcement {
      verdict_under(now, route).is_worse_than(verdict_under(@published, route))
        == (verdict_under(@published, route) == :not_found
          and verdict_under(added, route) == :invalid)
    } by {
      harm_of_adding(@published, added, now, route)
    }
  } else {
    // The whole plan is published, so what it admits is valid. The rest is as it was.
    @whole_plan_spares()
    prove every roa in plan.authorizations { now.has(roa) }
    prove every route in plan.uncovered {
      verdict_under(now, route) == verdict_under(@published, route)
    } by {
      uncovered_is_untouched(@holdings, plan.authorizations, route)
      uncovered_is_untouched(@holdings, @withdrawals, route)
      same_verdicts(now, @published, route)
    }

    prove plan.is_spared(@published, @all()[..count])
  }
}

// The steps before one, and the first `count` of its own changes, are the start of all the changes.
proof fn start_of_joined(all: [List<Change>], n: Int, count: Int) {
  require 0 <= n < all.size, 0 <= count <= all[n].size

  spec before = joined(all[..n])
  claim before.size + count <= joined(all).size
  claim joined(all)[..before.size + count] == before + all[n][..count]
  claim joined(all[..n + 1]) == before + all[n]
}

proof fn Situation.steps_are_safe_and_small(self, step_size: Int) {
  spec made = @made

  require joined(made.steps) == @all()
  require steps.end_when_spared(made.steps, @additions, @at_risk, step_size)
  require steps.are_full(made.steps, step_size), steps.are_unmixed(made.steps)

  claim made.is_safe(@published) and made.has_steps_of(step_size, @published)

  prove every n in 0..made.steps.size {
    every count in 1..=made.steps[n].size {
      if count >= step_size or count == made.steps[n].size {
        made.plan.is_spared(@published, joined(made.steps[..n]) + made.steps[n][..count])
          == (count == made.steps[n].size)
      }
    }
  } by {
    @spared_just_when(joined(made.steps[..n]).size + count)
  }

  prove every n in 0..made.steps.size {
    made.plan.is_spared(@published, joined(made.steps[..n + 1]))
  } by {
    @spared_at_end_of_step(step_size, n)
  }
}

proof fn Situation.spared_at_end_of_step(self, step_size: Int, n: Int) {
  require joined(@made.steps) == @all()
  require steps.end_when_spared(@made.steps, @additions, @at_risk, step_size)
  require 0 <= n < @made.steps.size, @made.steps[n].size > 0
  claim @made.plan.is_spared(@published, joined(@made.steps[..n + 1]))

  start_of_joined(@made.steps, n, @made.steps[n].size)
  @spared_just_when(joined(@made.steps[..n]).size + @made.steps[n].size)
}

proof fn stays_published(published: [Authorization], done: [Change], roa: Authorization) {
  decreases done.size
  claim if (published.has(roa) or done.has(:add(roa))) and not done.has(:withdraw(roa)) {
    applied(published, done).has(roa)
  }

  if done.size > 0 { stays_published(published, done[..done.size - 1], roa) }
}

// These changes may be in any order, but no withdrawal is made without all the additions.
spec fn Situation.additions_lead(self, done: [Change]) -> Bool {
  (every roa: Authorization {
    if done.has(:withdraw(roa)) { @withdrawals.has(roa) }
  }) and (steps.only_adds(done) or every roa in @additions { done.has(:add(roa)) })
}

proof fn Situation.valid_while_additions_lead(self, done: [Change]) {
  require @additions_lead(done)
  claim @made.plan.stays_valid(@published, done)

  now = applied(@published, done)
  prove every roa in @published { now.has(roa) or done.has(:withdraw(roa)) } by {
    stays_published(@published, done, roa)
  }

  if not steps.only_adds(done) {
    prove every roa in @made.plan.authorizations { now.has(roa) } by {
      stays_published(@published, done, roa)
    }

    prove every route in @made.plan.uncovered {
      every roa in @withdrawals { not roa.prefix.covers(route.prefix) }
    } by {
      uncovered_is_untouched(@holdings, @withdrawals, route)
    }
  }
}

// A step that withdraws has only withdrawals, so every addition is in an earlier one.
proof fn Situation.additions_lead_midway(self, n: Int, arrived: [Change]) {
  require joined(@made.steps) == @all(), steps.are_unmixed(@made.steps)
  require 0 <= n < @made.steps.size, @made.steps[n].size > 0
  require every change in arrived { @made.steps[n].has(change) }

  spec before = joined(@made.steps[..n])
  claim @additions_lead(before + arrived)

  step = @made.steps[n]
  start_of_joined(@made.steps, n, step.size)
  @has_each_change()
  prove joined(@made.steps)[before.size] == step[0]
  if steps.only_adds(step) {
    prove steps.only_adds(before)
  } else {
    prove every at in 0..@additions.size { before[at] == :add(@additions[at]) }
  }
}

proof fn Situation.steps_are_safe_midway(self) {
  require joined(@made.steps) == @all()
  require steps.are_unmixed(@made.steps), every step in @made.steps { step.size > 0 }
  claim @made.is_safe_midway(@published)

  prove every n in 0..@made.steps.size {
    every arrived: List<Change> {
      if (every change in arrived { @made.steps[n].has(change) }) {
        @made.plan.stays_valid(@published, joined(@made.steps[..n]) + arrived)
      }
    }
  } by {
    @additions_lead_midway(n, arrived)
    @valid_while_additions_lead(joined(@made.steps[..n]) + arrived)
  }
}

// The steps end at the plan and what's left alone, so those give each route its last verdict.
proof fn Situation.steps_end_at_plan(self) {
  require joined(@made.steps) == @all()
  require every roa: Authorization {
    @made.left_alone.has(roa)
      == (@published.has(roa)
        and not @made.plan.authorizations.has(roa)
        and not @withdrawals.has(roa))
  }

  spec kept = @made.plan.authorizations + @made.left_alone
  claim @made.ends_at_plan(@published)
  claim every route: Announcement {
    verdict_under(kept, route) == verdict_under(@at_end(), route)
  } by {
    same_verdicts(kept, @at_end(), route)
  }

  @published_at_end()
}

// Once the lookups are done, a seen route never changes the plan, the steps or what's opened.
pub proof fn seen_routes_only_warn(
  holdings: [Prefix],
  origins: [Origin],
  announced: Set<Announcement>,
  published: [Authorization],
  seen: [Announcement],
  step_size: Int,
) {
  require routes.can_be_admitted(announced)

  spec watched = changeover_for(holdings, origins, announced, published, seen, step_size)
  spec blind = changeover_for(holdings, origins, announced, published, [], step_size)
  claim watched.plan == blind.plan and watched.steps == blind.steps
  claim watched.opened == blind.opened
}

// Once the lookups are done, the step size only decides where the steps end. `changeover` gives 1.
pub proof fn step_size_only_groups(
  holdings: [Prefix],
  origins: [Origin],
  announced: Set<Announcement>,
  published: [Authorization],
  seen: [Announcement],
  step_size: Int,
) {
  require routes.can_be_admitted(announced)

  spec sized = changeover_for(holdings, origins, announced, published, seen, step_size)
  spec plain = changeover_for(holdings, origins, announced, published, seen, 1)
  claim joined(sized.steps) == joined(plain.steps)
  claim sized.plan == plain.plan
  claim sized.left_alone == plain.left_alone and sized.warnings == plain.warnings
  claim sized.opened == plain.opened
}
