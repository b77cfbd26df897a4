// Puts a plan or a changeover together, once the lookups are done.

part of roa

fn plan_for(holdings: [Prefix], announced: Set<Announcement>) -> Plan {
  proved require routes.can_be_admitted(announced)
  claim every route: Announcement {
    result.admits(route) == (announced.has(route) and is_held(holdings, route.prefix))
  }

  claim every route: Announcement {
    result.uncovered.has(route) == (announced.has(route) and not is_held(holdings, route.prefix))
  }

  claim result.keeps_promises(holdings)

  held = Holdings.new(holdings)
  inside = announced.filter(route => held.contains(route.prefix))
  prove every route: Announcement {
    inside.has(route) == (announced.has(route) and is_held(holdings, route.prefix))
  }

  outside = announced.difference(inside)
  Plan { authorizations: smallest_cover(inside), uncovered: routes.sorted(outside) }
}

fn changeover_for(
  holdings: [Prefix],
  origins: [Origin],
  announced: Set<Announcement>,
  published: [Authorization],
  seen: [Announcement],
  step_size: Int,
) -> Changeover {
  proved require routes.can_be_admitted(announced)
  claim result.plan == plan_for(holdings, announced)
  claim result.keeps_promises(holdings, origins, published, seen)
  claim result.has_steps_of(step_size, published)

  // The changes don't depend on the step size.
  claim {
    due = Difference.new(holdings, origins, result.plan.authorizations, published)
    joined(result.steps) == changes.in_sequence(due.additions, due.withdrawals)
  }

  plan = plan_for(holdings, announced)
  Difference { additions, withdrawals, left_alone } =
    Difference.new(holdings, origins, plan.authorizations, published)
  before = Validator.new(published)
  at_risk = before.not_found_among(announced)
  after = Validator.new(plan.authorizations + left_alone)

  // The steps come last, so that they aren't in memory along with what finding the warnings takes.
  made = Changeover {
    plan,
    left_alone,
    warnings: warnings.find(Set.of(seen).difference(announced), before, after, withdrawals),
    opened: warnings.find_opened(withdrawals, after),
    steps: steps.cut(additions, withdrawals, at_risk, step_size),
  }

  // The rest is proof.
  prove every route: Announcement { made.plan.lists(route) == announced.has(route) }
  spec situation = Situation { made, holdings, published, additions, withdrawals, at_risk }
  prove steps.have_distinct_tops(additions)
  proof situation.whole_plan_spares()
  proof situation.has_each_change()
  proof situation.steps_are_safe_and_small(step_size)
  proof situation.steps_are_safe_midway()
  proof situation.steps_end_at_plan()
  proof situation.warnings_are_complete(seen)
  proof situation.openings_are_complete()
  made
}
