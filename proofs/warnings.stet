// Why a warning's worst verdict follows from its first and last, and from one withdrawal,
// and why the opened prefixes have every route that stops being invalid for want of a cover.

part of roa

// The additions are the plan's, and the withdrawals are published, outside the plan and in order.
spec fn lead_to_plan(
  plan: Plan,
  published: [Authorization],
  additions: [Authorization],
  withdrawals: [Authorization],
) -> Bool {
  (every roa in additions { plan.authorizations.has(roa) })
    and (every roa in withdrawals { published.has(roa) and not plan.authorizations.has(roa) })
    and changes.are_inner_first(withdrawals)
}

spec fn verdict_after(
  published: [Authorization],
  additions: [Authorization],
  withdrawals: [Authorization],
  count: Int,
  route: Announcement,
) -> Verdict {
  require 0 <= count <= additions.size + withdrawals.size

  verdict_under(applied(published, changes.in_sequence(additions, withdrawals)[..count]), route)
}

// The worst verdict that a warning gives, or the route's only one if it gets no warning.
spec fn worst_for(
  published: [Authorization],
  additions: [Authorization],
  withdrawals: [Authorization],
  route: Announcement,
) -> Verdict {
  before = verdict_under(published, route)
  after = verdict_under(applied(published, changes.in_sequence(additions, withdrawals)), route)
  if before == after { before } else { warnings.worst_between(before, after, withdrawals, route) }
}

// Whatever admits someone else's route at the end was there all along.
proof fn valid_throughout(
  plan: Plan,
  published: [Authorization],
  additions: [Authorization],
  withdrawals: [Authorization],
  count: Int,
  route: Announcement,
) {
  require lead_to_plan(plan, published, additions, withdrawals), not plan.lists(route)
  require 0 <= count <= additions.size + withdrawals.size

  spec total = additions.size + withdrawals.size
  claim if verdict_after(published, additions, withdrawals, total, route) == :valid {
    verdict_after(published, additions, withdrawals, count, route) == :valid
  }

  published_after(published, additions, withdrawals, total)
  published_after(published, additions, withdrawals, count)
  prove every roa in additions { not roa.admits(route) }
}

// A route that ends as not found is only ever covered by what's still to be withdrawn.
proof fn covered_by_what_remains(
  plan: Plan,
  published: [Authorization],
  additions: [Authorization],
  withdrawals: [Authorization],
  count: Int,
  route: Announcement,
) {
  require lead_to_plan(plan, published, additions, withdrawals)
  require 0 <= count <= additions.size + withdrawals.size

  spec total = additions.size + withdrawals.size
  spec remaining = withdrawals[max(count - additions.size, 0)..]
  claim if verdict_after(published, additions, withdrawals, total, route) == :not_found {
    verdict_after(published, additions, withdrawals, count, route)
      == verdict_under(remaining, route)
  }

  published_after(published, additions, withdrawals, total)
  published_after(published, additions, withdrawals, count)
  all = changes.in_sequence(additions, withdrawals)
  gone = withdrawals[..max(count - additions.size, 0)]
  prove every roa: Authorization {
    remaining.has(roa) == (withdrawals.has(roa) and not gone.has(roa))
  }

  if verdict_after(published, additions, withdrawals, total, route) == :not_found {
    prove every roa in additions { not roa.prefix.covers(route.prefix) }
    prove every roa in published { withdrawals.has(roa) or not roa.prefix.covers(route.prefix) }
    same_verdicts(applied(published, all[..count]), remaining, route)
  }
}

// Just before the last withdrawal that covers a route, that one alone decides its verdict.
proof fn last_cover_decides(withdrawals: [Authorization], start: Int, route: Announcement) {
  require 0 <= start <= withdrawals.size

  spec is_invalid = verdict_under(withdrawals[start..], route) == :invalid
  claim if is_invalid { warnings.is_stranded(withdrawals, route) }
  claim if start == warnings.last_cover(withdrawals, route) {
    is_invalid == warnings.is_stranded(withdrawals, route)
  }
}

proof fn finds_the_worst(
  plan: Plan,
  published: [Authorization],
  additions: [Authorization],
  withdrawals: [Authorization],
  route: Announcement,
) {
  require lead_to_plan(plan, published, additions, withdrawals), not plan.lists(route)

  spec all = changes.in_sequence(additions, withdrawals)
  spec worst = worst_for(published, additions, withdrawals, route)
  claim is_worst(worst, published, all, route)

  before = verdict_under(published, route)
  after = verdict_under(applied(published, all), route)
  prove all[..all.size] == all
  prove verdict_under(applied(published, all[..0]), route) == before
  prove verdict_under(applied(published, all[..all.size]), route) == after
  if after == :valid {
    prove every count in 0..=all.size {
      verdict_under(applied(published, all[..count]), route) == :valid
    } by {
      valid_throughout(plan, published, additions, withdrawals, count, route)
    }
  } else if after == :not_found {
    covered_by_what_remains(plan, published, additions, withdrawals, 0, route)
    if warnings.is_stranded(withdrawals, route) {
      at = warnings.last_cover(withdrawals, route)
      prove before != :not_found
      covered_by_what_remains(plan, published, additions, withdrawals, additions.size + at, route)
      last_cover_decides(withdrawals, at, route)
      prove verdict_under(applied(published, all[..additions.size + at]), route) == :invalid
    } else {
      prove every count in 0..=all.size {
        verdict_under(applied(published, all[..count]), route) != :invalid
      } by {
        covered_by_what_remains(plan, published, additions, withdrawals, count, route)
        last_cover_decides(withdrawals, max(count - additions.size, 0), route)
      }
    }
  }
}

proof fn warnings_are_complete(
  made: Changeover,
  published: [Authorization],
  seen: [Announcement],
  additions: [Authorization],
  withdrawals: [Authorization],
) {
  spec all = changes.in_sequence(additions, withdrawals)

  require lead_to_plan(made.plan, published, additions, withdrawals), joined(made.steps) == all
  require every warning: Warning {
    made.warnings.has(warning)
      == (seen.has(warning.route)
        and not made.plan.lists(warning.route)
        and warning.before == verdict_under(published, warning.route)
        and warning.after == verdict_under(applied(published, all), warning.route)
        and warning.before != warning.after
        and warning.worst == worst_for(published, additions, withdrawals, warning.route))
  }

  claim made.warns_exactly(published, seen)
  claim made.warns_of_every_drop(published, seen)

  prove every warning: Warning {
    if not made.plan.lists(warning.route) {
      is_worst(warning.worst, published, all, warning.route)
        == (warning.worst == worst_for(published, additions, withdrawals, warning.route))
    }
  } by {
    finds_the_worst(made.plan, published, additions, withdrawals, warning.route)
  }

  prove every route in seen {
    every count in 0..=all.size {
      if not made.plan.lists(route)
          and verdict_under(published, route) != :invalid
          and verdict_under(applied(published, all[..count]), route) == :invalid {
        any warning in made.warnings { warning.route == route and warning.worst == :invalid }
      }
    }
  } by {
    finds_the_worst(made.plan, published, additions, withdrawals, route)
    before = verdict_under(published, route)
    after = verdict_under(applied(published, all), route)
    prove made.warnings.has(Warning { route, before, after, worst: :invalid })
  }
}

proof fn openings_are_complete(
  made: Changeover,
  published: [Authorization],
  additions: [Authorization],
  withdrawals: [Authorization],
) {
  spec all = changes.in_sequence(additions, withdrawals)
  spec last = applied(published, all)

  require lead_to_plan(made.plan, published, additions, withdrawals), joined(made.steps) == all
  require every block: Prefix {
    made.opened.has(block) == any roa in withdrawals {
      roa.prefix == block and verdict_under(last, roa.top()) == :not_found
    }
  }

  claim made.opens_exactly(published)
  claim made.hides_no_opening(published)

  sequence_has(additions, withdrawals)
  published_after(published, additions, withdrawals, all.size)
  prove all[..all.size] == all
  prove every roa in published { last.has(roa) or withdrawals.has(roa) }
  prove every roa in withdrawals {
    (verdict_under(last, roa.top()) == :not_found)
      == not any other in last { other.prefix.covers(roa.prefix) }
  }

  prove every roa in published {
    every route: Announcement {
      if roa.prefix.covers(route.prefix) and verdict_under(last, route) == :not_found {
        made.opened.has(roa.prefix)
      }
    }
  } by {
    prove every other in last { not other.prefix.covers(roa.prefix) } by {
      if other.prefix.covers(roa.prefix) {
        prefix.covering_is_transitive(other.prefix, roa.prefix, route.prefix)
      }
    }
  }
}
