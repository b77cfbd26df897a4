// The terms in which roa.stet's claims say what a plan and a changeover promise. None of this runs.
// It's a part of roa, so that a caller's own claims can use the same terms.

part of roa

// Every origin was looked up, and the plan is exact for the answers, wherever the lookup got them.
// So the routes that the plan lists are just those that the lookup did.
spec fn Plan.is_exact_for_lookups(self, holdings: [Prefix], origins: [Origin]) -> Bool {
  (every origin in origins { look_up_one(origin) called }) and every route: Announcement {
    @admits(route) == (was_listed(route) and is_held(holdings, route.prefix))
      and @uncovered.has(route) == (was_listed(route) and not is_held(holdings, route.prefix))
  }
}

// The rest of what's promised of every plan. One that had an authorization for AS0 would tell
// validators not to route a block.
spec fn Plan.keeps_promises(self, holdings: [Prefix]) -> Bool {
  @is_smallest()
    and @is_in_order()
    and every roa in @authorizations { roa.origin != 0 and is_held(holdings, roa.prefix) }
}

// What's promised of every changeover, whatever its step size.
spec fn Changeover.keeps_promises(
  self,
  holdings: [Prefix],
  origins: [Origin],
  published: [Authorization],
  seen: [Announcement],
) -> Bool {
  @plan.keeps_promises(holdings)
    and @is_safe(published)
    and @is_safe_midway(published)
    and @makes_due_changes(holdings, origins, published)
    and @ends_at_plan(published)
    and @warns_exactly(published, seen)
    and @warns_of_every_drop(published, seen)
    and @opens_exactly(published)
    and @hides_no_opening(published)
    and @is_in_order()
}

// No shorter list of authorizations admits the same announcements.
pub spec fn Plan.is_smallest(self) -> Bool {
  every rival: List<Authorization> {
    if (every route: Announcement {
      @admits(route) == any roa in rival { roa.admits(route) }
    }) {
      @authorizations.size <= rival.size
    }
  }
}

// Both lists are sorted, and neither has an origin and a prefix twice.
pub spec fn Plan.is_in_order(self) -> Bool {
  routes.roas_are_in_order(@authorizations) and routes.are_in_order(@uncovered)
}

// The route is one of the announcements that the plan was made for, held or not.
pub spec fn Plan.lists(self, route: Announcement) -> Bool {
  @admits(route) or @uncovered.has(route)
}

// After these changes, none of the plan's announcements has a worse verdict than it had before.
pub spec fn Plan.is_spared(self, published: [Authorization], done: [Change]) -> Bool {
  every route: Announcement {
    if @lists(route) {
      not verdict_under(applied(published, done), route)
        .is_worse_than(verdict_under(published, route))
    }
  }
}

pub spec fn Changeover.is_safe(self, published: [Authorization]) -> Bool {
  every n in 0..@steps.size { @plan.is_spared(published, joined(@steps[..n + 1])) }
}

// An announcement that's valid at the start stays valid for a validator that has the earlier steps,
// and any of the next one's changes, in any order.
pub spec fn Changeover.is_safe_midway(self, published: [Authorization]) -> Bool {
  every n in 0..@steps.size {
    every arrived: List<Change> {
      if (every change in arrived { @steps[n].has(change) }) {
        @plan.stays_valid(published, joined(@steps[..n]) + arrived)
      }
    }
  }
}

pub spec fn Plan.stays_valid(self, published: [Authorization], done: [Change]) -> Bool {
  every route: Announcement {
    if @lists(route) and verdict_under(published, route) == :valid {
      verdict_under(applied(published, done), route) == :valid
    }
  }
}

// No step is empty, or could have ended sooner.
pub spec fn Changeover.has_small_steps(self, published: [Authorization]) -> Bool {
  @has_steps_of(1, published)
}

// No step is empty or has both kinds of change, and only the last of each kind has fewer than
// `step_size`. A step has more only if it couldn't have ended there, or anywhere else before its
// end.
pub spec fn Changeover.has_steps_of(self, step_size: Int, published: [Authorization]) -> Bool {
  steps.are_unmixed(@steps) and steps.are_full(@steps, step_size) and every n in 0..@steps.size {
    every count in max(step_size, 1)..@steps[n].size {
      not @plan.is_spared(published, joined(@steps[..n]) + @steps[n][..count])
    }
  }
}

pub spec fn Changeover.makes_due_changes(
  self,
  holdings: [Prefix],
  origins: [Origin],
  published: [Authorization],
) -> Bool {
  every roa: Authorization {
    is_planned = @plan.authorizations.has(roa)
    is_mine = origins.has(roa.origin) and is_held(holdings, roa.prefix)
    joined(@steps).has(:add(roa)) == (is_planned and not published.has(roa))
      and joined(@steps).has(:withdraw(roa)) == (published.has(roa) and not is_planned and is_mine)
      and @left_alone.has(roa) == (published.has(roa) and not is_planned and not is_mine)
  }
}

// The steps end with just the plan and what's left alone published.
pub spec fn Changeover.ends_at_plan(self, published: [Authorization]) -> Bool {
  every roa: Authorization {
    applied(published, joined(@steps)).has(roa)
      == (@plan.authorizations.has(roa) or @left_alone.has(roa))
  }
}

pub spec fn Changeover.warns_exactly(
  self,
  published: [Authorization],
  seen: [Announcement],
) -> Bool {
  every warning: Warning {
    @warnings.has(warning)
      == (seen.has(warning.route)
        and not @plan.lists(warning.route)
        and warning.before == verdict_under(published, warning.route)
        and warning.after == verdict_under(applied(published, joined(@steps)), warning.route)
        and warning.before != warning.after
        and is_worst(warning.worst, published, joined(@steps), warning.route))
  }
}

// The route has this verdict at the start or after one of the changes, and never a worse one.
pub spec fn is_worst(
  worst: Verdict,
  published: [Authorization],
  all: [Change],
  route: Announcement,
) -> Bool {
  (any count in 0..=all.size {
    verdict_under(applied(published, all[..count]), route) == worst
  })
    and every count in 0..=all.size {
      not verdict_under(applied(published, all[..count]), route).is_worse_than(worst)
    }
}

// If routers accept someone else's route at the start, and drop it after any change, a warning says
// that it can be invalid.
pub spec fn Changeover.warns_of_every_drop(
  self,
  published: [Authorization],
  seen: [Announcement],
) -> Bool {
  all = joined(@steps)
  every route in seen {
    every count in 0..=all.size {
      if not @plan.lists(route)
          and verdict_under(published, route) != :invalid
          and verdict_under(applied(published, all[..count]), route) == :invalid {
        any warning in @warnings { warning.route == route and warning.worst == :invalid }
      }
    }
  }
}

pub spec fn Changeover.opens_exactly(self, published: [Authorization]) -> Bool {
  all = joined(@steps)
  every block: Prefix {
    @opened.has(block)
      == ((any roa in published { roa.prefix == block and all.has(:withdraw(roa)) })
        and not any roa in applied(published, all) { roa.prefix.covers(block) })
  }
}

// Every route that goes from invalid to not found, seen or not, is inside an opened prefix.
pub spec fn Changeover.hides_no_opening(self, published: [Authorization]) -> Bool {
  every route: Announcement {
    if verdict_under(published, route) == :invalid
        and verdict_under(applied(published, joined(@steps)), route) == :not_found {
      any block in @opened { block.covers(route.prefix) }
    }
  }
}

// Every list is sorted, and has no repeats.
pub spec fn Changeover.is_in_order(self) -> Bool {
  @plan.is_in_order()
    and changes.are_in_order(joined(@steps))
    and changes.are_by_origin(@left_alone)
    and warnings.are_in_order(@warnings)
    and prefix.are_in_order(@opened)
}
