// Laws that join several of the package's functions. This file is only here for its proofs.

import addr
import ./changes { applied }
import ./holdings { is_held }
import ./prefix { Prefix }
import ./roa {
  Announcement, Authorization, BadStepSize, Changeover, Origin, Plan, Warning, ZeroOrigin,
}
import ./steps { joined }
import ./validator { verdict_under }

// The harms that an operator is spared, for any table of routes that a lookup might read.
pub fn plan_from_table(holdings: [Prefix], table: Map<Origin, List<Prefix>>) -> Plan
    fails ZeroOrigin {
  claim fails == table.has(0)

  // A forged route never looks valid.
  claim if succeeds {
    every route: Announcement {
      if result.admits(route) { is_in(table, route) }
    }
  }

  // A live route is never made invalid without a word.
  claim if succeeds {
    every route: Announcement {
      if is_in(table, route) { result.admits(route) != result.uncovered.has(route) }
    }
  }

  claim never panics

  roa.minimize(holdings, table.keys(), origin => table.get(origin) else [])
}

// The harms that an operator is spared in a changeover, for any table of routes.
pub fn changeover_from_table(
  holdings: [Prefix],
  table: Map<Origin, List<Prefix>>,
  published: [Authorization],
  seen: [Announcement],
) -> Changeover fails ZeroOrigin {
  claim fails == table.has(0)
  claim if succeeds { drops_no_live_route(result, table, published) }

  // Nobody else's route is cut off without a word.
  claim if succeeds {
    now = applied(published, joined(result.steps))
    every route in seen {
      if not is_in(table, route) and is_dropped(now, route) and not is_dropped(published, route) {
        any warning in result.warnings { warning.route == route and warning.after == :invalid }
      }
    }
  }

  // A customer's or an upstream's authorization is still there at the end.
  claim if succeeds {
    every roa in published {
      if not table.has(roa.origin) or not is_held(holdings, roa.prefix) {
        applied(published, joined(result.steps)).has(roa)
      }
    }
  }

  claim never panics

  made =
    roa.changeover(holdings, table.keys(), origin => table.get(origin) else [], published, seen)
  prove every route: Announcement { made.plan.lists(route) == is_in(table, route) }
  proof safe_steps_drop_no_live_route(made, table, published)
  prove made.makes_due_changes(holdings, table.keys(), published)
  spec last = applied(published, joined(made.steps))
  prove every roa in made.plan.authorizations { made.plan.admits(roa.top()) }
  prove every roa in made.plan.authorizations { table.has(roa.origin) }
  prove every roa in published {
    if not table.has(roa.origin) or not is_held(holdings, roa.prefix) { made.left_alone.has(roa) }
  }

  prove every route in seen {
    if not is_in(table, route) and is_dropped(last, route) and not is_dropped(published, route) {
      any warning in made.warnings { warning.route == route and warning.after == :invalid }
    }
  } by {
    cut_off_route_is_warned(made, published, seen, route)
  }

  made
}

proof fn cut_off_route_is_warned(
  made: Changeover,
  published: [Authorization],
  seen: [Announcement],
  route: Announcement,
) {
  require made.warns_exactly(published, seen), seen.has(route)

  spec all = joined(made.steps)
  claim if not made.plan.lists(route)
      and is_dropped(applied(published, all), route)
      and not is_dropped(published, route) {
    any warning in made.warnings { warning.route == route and warning.after == :invalid }
  }

  before = verdict_under(published, route)
  if not made.plan.lists(route)
      and before != :invalid
      and is_dropped(applied(published, all), route) {
    prove verdict_under(applied(published, all[..all.size]), route) == :invalid
    prove roa.is_worst(:invalid, published, all, route)
    prove made.warnings.has(Warning { route, before, after: :invalid, worst: :invalid })
  }
}

// No step size takes a live route offline, or causes a panic.
pub fn sized_changeover_from_table(
  holdings: [Prefix],
  table: Map<Origin, List<Prefix>>,
  published: [Authorization],
  seen: [Announcement],
  step_size: Int,
) -> Changeover fails ZeroOrigin | BadStepSize {
  claim fails == (table.has(0) or step_size < 1)
  claim if succeeds { drops_no_live_route(result, table, published) }
  claim never panics

  made = roa.changeover_with_step_size(
    holdings,
    table.keys(),
    origin => table.get(origin) else [],
    published,
    seen,
    step_size,
  )
  prove every route: Announcement { made.plan.lists(route) == is_in(table, route) }
  proof safe_steps_drop_no_live_route(made, table, published)
  made
}

// No step takes a live route offline.
pub spec fn drops_no_live_route(
  made: Changeover,
  table: Map<Origin, List<Prefix>>,
  published: [Authorization],
) -> Bool {
  every n in 0..made.steps.size {
    now = applied(published, joined(made.steps[..n + 1]))
    every route: Announcement {
      if is_in(table, route) and not is_dropped(published, route) { not is_dropped(now, route) }
    }
  }
}

proof fn safe_steps_drop_no_live_route(
  made: Changeover,
  table: Map<Origin, List<Prefix>>,
  published: [Authorization],
) {
  require made.is_safe(published)
  require every route: Announcement { made.plan.lists(route) == is_in(table, route) }
  claim drops_no_live_route(made, table, published)
}

pub spec fn is_in(table: Map<Origin, List<Prefix>>, route: Announcement) -> Bool {
  table.get(route.origin) is some(blocks) and blocks.has(route.prefix)
}

// A router that validates drops the route.
pub spec fn is_dropped(roas: [Authorization], route: Announcement) -> Bool {
  (any roa in roas { roa.prefix.covers(route.prefix) })
    and not any roa in roas { roa.admits(route) }
}

// Each of the public calls that take a lookup.
pub type Call = minimize | changeover | changeover_with_step_size(Int)

// The calls' own claims only see the lookups that go through `look_up_one`. These see every one
// that reaches the caller's lookup, here one that fails for an origin that isn't in its table.
// They're proved for any `call`, so they're laws of all three.
pub fn call_with_partial_table(
  call: Call,
  holdings: [Prefix],
  origins: [Origin],
  table: Map<Origin, List<Prefix>>,
  published: [Authorization],
  seen: [Announcement],
) {
  spec has_bad_size = call is :changeover_with_step_size(size) and size < 1

  // Each of the caller's origins is looked up once, and no other is.
  claim before look_up(_, origin) { origins.has(origin) and look_up(_, origin) never called }
  claim if succeeds {
    every origin in origins { look_up(_, origin) called }
  }

  // They're looked up in the order given.
  claim before look_up(_, origin) {
    every at in 0..origins.size {
      if not origins[..=at].has(origin) { look_up(_, origins[at]) called }
    }
  }

  // Origin 0 and then a bad size are refused before any lookup, each with a failure that nothing
  // else gives.
  claim (fails ZeroOrigin) == origins.has(0)
  claim (fails BadStepSize) == (has_bad_size and not origins.has(0))
  claim before look_up(_, _) { not origins.has(0) and not has_bad_size }

  // A lookup's failure is never hidden behind a partial plan, or made up. It's the last lookup, and
  // it reaches the caller unchanged.
  claim fails == (origins.has(0) or has_bad_size or look_up failed _)
  claim before look_up(_, _) { look_up never failed }
  claim if fails NoRoutes(problem) { look_up failed problem }

  match call {
    :minimize => _ = roa.minimize(holdings, origins, origin => look_up(table, origin))
    :changeover => {
      _ = roa.changeover(holdings, origins, origin => look_up(table, origin), published, seen)
    }
    :changeover_with_step_size(size) => {
      _ = roa.changeover_with_step_size(
        holdings,
        origins,
        origin => look_up(table, origin),
        published,
        seen,
        size,
      )
    }
  }
}

pub data NoRoutes { origin: Origin }

fn look_up(table: Map<Origin, List<Prefix>>, origin: Origin) -> List<Prefix> {
  table.get(origin) else fail NoRoutes { origin }
}

// What's printed for a prefix is read back as the same prefix.
pub proof fn prefix_reads_back(block: Prefix) {
  claim Prefix.parse("{block}") == block

  addr.text_round_trip(block.net().first)
}

// What's printed for an authorization is read back as the same authorization.
pub proof fn authorization_reads_back(printed: Authorization) {
  claim Authorization.parse("{printed}") == printed

  prefix_reads_back(printed.prefix)
  prove not addr.text_of(printed.prefix.net().first).has('-')
  cut_join(
    "AS" + decimal(printed.origin),
    ' ',
    printed.prefix.cidr_text() + "-" + decimal(printed.max_length),
  )
  cut_join(printed.prefix.cidr_text(), '-', decimal(printed.max_length))
}

// These two pin down `is_held`, which the claims on `minimize` take as the meaning of the holdings.
pub proof fn a_holding_holds_its_blocks(held: [Prefix], holding: Prefix, block: Prefix) {
  require held.has(holding), holding.covers(block)
  claim is_held(held, block)
}

pub proof fn a_block_apart_from_every_holding_is_not_held(held: [Prefix], block: Prefix) {
  require every holding in held { not holding.covers(block) and not block.covers(holding) }
  claim not is_held(held, block)

  single = block.first_single()
  prove every holding in held { not holding.covers(single) } by {
    if holding.covers(single) {
      (outer, inner) = if holding.length <= block.length {
        (holding, block)
      } else {
        (block, holding)
      }

      prefix.blocks_nest(outer, inner, single)
    }
  }
}

// SPEC.md's fourth rule. Whatever takes the place of two authorizations changes what the plan
// admits, so it loses an announcement, or admits a block that's unannounced or not held.
pub proof fn no_two_can_be_joined(plan: Plan, first: Int, second: Int, joined: Authorization) {
  require plan.is_smallest(), 0 <= first < second < plan.authorizations.size

  spec rival = plan.authorizations.with_item_at(first, joined).without(second)
  claim any route: Announcement {
    plan.admits(route) != any roa in rival { roa.admits(route) }
  }
}
