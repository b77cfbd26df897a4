// The one description of a changeover that the lemmas in changeover.stet and warnings.stet share,
// and what's published at each point in it.

part of roa

// A changeover, with what `changeover_for` made it from. It isn't yet known to keep its promises.
spec type Situation {
  made: Changeover,
  holdings: List<Prefix>,
  published: List<Authorization>,
  additions: List<Authorization>,
  withdrawals: List<Authorization>,
  at_risk: List<Announcement>,
}
  claim every roa in @made.plan.authorizations { is_held(@holdings, roa.prefix) }
  claim every route in @made.plan.uncovered { not is_held(@holdings, route.prefix) }
  claim every roa: Authorization {
    @additions.has(roa) == (@made.plan.authorizations.has(roa) and not @published.has(roa))
  }

  claim every roa in @withdrawals {
    @published.has(roa)
      and not @made.plan.authorizations.has(roa)
      and is_held(@holdings, roa.prefix)
  }

  claim changes.are_inner_first(@withdrawals)
  claim every route: Announcement {
    @at_risk.has(route)
      == (@made.plan.lists(route) and verdict_under(@published, route) == :not_found)
  }

// All the changes, in their order.
spec fn Situation.all(self) -> [Change] { changes.in_sequence(@additions, @withdrawals) }

// What's published after the first `count` changes.
spec fn Situation.after(self, count: Int) -> [Authorization] {
  require 0 <= count <= @all().size

  applied(@published, @all()[..count])
}

spec fn Situation.at_end(self) -> [Authorization] { applied(@published, @all()) }

proof fn Situation.published_after(self, count: Int) {
  require 0 <= count <= @all().size
  decreases count

  spec added = min(count, @additions.size)
  claim every roa: Authorization {
    @after(count).has(roa)
      == ((@published.has(roa) or @additions[..added].has(roa))
        and not @withdrawals[..count - added].has(roa))
  }

  if count > 0 { @published_after(count - 1) }
}

proof fn Situation.published_at_end(self) {
  claim @after(@all().size) == @at_end()
  claim every roa: Authorization {
    @at_end().has(roa)
      == ((@published.has(roa) or @additions.has(roa)) and not @withdrawals.has(roa))
  }

  @published_after(@all().size)
}

proof fn Situation.has_each_change(self) {
  claim every roa: Authorization {
    @all().has(:add(roa)) == @additions.has(roa)
      and @all().has(:withdraw(roa)) == @withdrawals.has(roa)
  }

  claim if changes.are_inner_first(@additions) { changes.are_in_order(@all()) }
}

// A verdict depends only on the authorizations that cover the route.
proof fn same_verdicts(a: [Authorization], b: [Authorization], route: Announcement) {
  require every roa: Authorization {
    if roa.prefix.covers(route.prefix) { a.has(roa) == b.has(roa) }
  }

  claim verdict_under(a, route) == verdict_under(b, route)
}
