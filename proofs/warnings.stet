// Why a warning's worst verdict follows from its first and last, and from one withdrawal,
// and why the opened prefixes have every route that stops being invalid for want of a cover.

part of roa

// The worst verdict that a warning gives, or the route's only one if it gets no warning.
spec fn Situation.worst_for(self, route: Announcement) -> Verdict {
  before = verdict_under(@published, route)
  after = verdict_under(@at_end(), route)
  if before == after { before } else { warnings.worst_between(before, after, @withdrawals, route) }
}

// Whatever admits someone else's route at the end was there all along.
proof fn Situation.valid_throughout(self, count: Int, route: Announcement) {
  require 0 <= count <= @all().size, not @made.plan.lists(route)
  claim if verdict_under(@at_end(), route) == :valid {
    verdict_under(@after(count), route) == :valid
  }

  @published_at_end()
  @published_after(count)
  prove every roa in @additions { not roa.admits(route) }
}

// A route that ends as not found is only ever covered by what's still to be withdrawn.
proof fn Situation.covered_by_what_remains(self, count: Int, route: Announcement) {
  require 0 <= count <= @all().size

  spec remaining = @withdrawals[max(count - @additions.size, 0)..]
  claim if verdict_under(@at_end(), route) == :not_found {
    verdict_under(@after(count), route) == verdict_under(remaining, route)
  }

  @published_at_end()
  @published_after(count)
  gone = @withdrawals[..max(count - @additions.size, 0)]
  prove every roa: Authorization {
    remaining.has(roa) == (@withdrawals.has(roa) and not gone.has(roa))
  }

  if verdict_under(@at_end(), route) == :not_found {
    prove every roa in @additions { not roa.prefix.covers(route.prefix) }
    prove every roa in @published { @withdrawals.has(roa) or not roa.prefix.covers(route.prefix) }
    same_verdicts(@after(count), remaining, route)
  }
}

// Just before the last withdrawal that covers a route, that one alone decides its verdict.
proof fn last_cover_decides(withdrawals: [Authorization], start: Int, route: Announcement) {
  require 0 <= start <= withdrawals.size

  spec is_invalid = verdict_under(withdrawals[start..], route) == :invalid
  claim if is_invalid { warnings.is_stranded(withdrawals, route) }
  claim if start == warnings.last_cover(withdrawals, route) {
    is_invalid == warnings.is_stranded(withdrawals, route)
  }
}

proof fn Situation.finds_the_worst(self, route: Announcement) {
  require not @made.plan.lists(route)
  claim is_worst(@worst_for(route), @published, @all(), route)

  total = @all().size
  before = verdict_under(@published, route)
  after = verdict_under(@at_end(), route)
  prove @all()[..total] == @all()
  prove verdict_under(@after(0), route) == before
  prove verdict_under(@after(total), route) == after
  if after == :valid {
    prove every count in 0..=total { verdict_under(@after(count), route) == :valid } by {
      @valid_throughout(count, route)
    }
  } else if after == :not_found {
    @covered_by_what_remains(0, route)
    if warnings.is_stranded(@withdrawals, route) {
      at = warnings.last_cover(@withdrawals, route)
      prove before != :not_found
      @covered_by_what_remains(@additions.size + at, route)
      last_cover_decides(@withdrawals, at, route)
      prove verdict_under(@after(@additions.size + at), route) == :invalid
    } else {
      prove every count in 0..=total { verdict_under(@after(count), route) != :invalid } by {
        @covered_by_what_remains(count, route)
        last_cover_decides(@withdrawals, max(count - @additions.size, 0), route)
      }

      prove @worst_for(route) == :not_found
      prove any count in 0..=total { verdict_under(@after(count), route) == :not_found }
    }
  }
}

proof fn Situation.warnings_are_complete(self, seen: [Announcement]) {
  require joined(@made.steps) == @all()
  require every warning: Warning {
    @made.warnings.has(warning)
      == (seen.has(warning.route)
        and not @made.plan.lists(warning.route)
        and warning.before == verdict_under(@published, warning.route)
        and warning.after == verdict_under(@at_end(), warning.route)
        and warning.before != warning.after
        and warning.worst == @worst_for(warning.route))
  }

  claim @made.warns_exactly(@published, seen)
  claim @made.warns_of_every_drop(@published, seen)

  prove every warning: Warning {
    if not @made.plan.lists(warning.route) {
      is_worst(warning.worst, @published, @all(), warning.route)
        == (warning.worst == @worst_for(warning.route))
    }
  } by {
    @finds_the_worst(warning.route)
  }

  prove every route in seen {
    every count in 0..=@all().size {
      if not @made.plan.lists(route)
          and verdict_under(@published, route) != :invalid
          and verdict_under(@after(count), route) == :invalid {
        any warning in @made.warnings { warning.route == route and warning.worst == :invalid }
      }
    }
  } by {
    // A route that's invalid at any point has that as its worst verdict.
    @finds_the_worst(route)
    before = verdict_under(@published, route)
    after = verdict_under(@at_end(), route)
    prove @made.warnings.has(Warning { route, before, after, worst: :invalid })
  }
}

proof fn Situation.openings_are_complete(self) {
  spec last = @at_end()

  require joined(@made.steps) == @all()
  require every block: Prefix {
    @made.opened.has(block) == any roa in @withdrawals {
      roa.prefix == block and verdict_under(last, roa.top()) == :not_found
    }
  }

  claim @made.opens_exactly(@published)
  claim @made.hides_no_opening(@published)

  @has_each_change()
  @published_at_end()
  prove every roa in @published { last.has(roa) or @withdrawals.has(roa) }
  prove every roa in @withdrawals {
    (verdict_under(last, roa.top()) == :not_found)
      == not any other in last { other.prefix.covers(roa.prefix) }
  }

  prove every roa in @published {
    every route: Announcement {
      if roa.prefix.covers(route.prefix) and verdict_under(last, route) == :not_found {
        @made.opened.has(roa.prefix)
      }
    }
  } by {
    prove every other in last { not other.prefix.covers(roa.prefix) } by {
      if other.prefix.covers(roa.prefix) {
        // It would then cover the route too, which is not found.
        prefix.covering_is_transitive(other.prefix, roa.prefix, route.prefix)
      }
    }
  }
}
