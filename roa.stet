// Computes the smallest set of route origin authorizations (ROAs) that covers what a network
// announces, and nothing else. Start with `minimize`, or with `changeover` if you've already
// published some.

pub module

must be proved
must only panic explicitly
must terminate

part assembly, promises, proofs/situation, proofs/changeover, proofs/warnings

import ./changes { Difference, applied }
import ./cover { smallest_cover }
import ./holdings { Holdings, is_held }
import ./lookups { look_up_all, look_up_one, may_look_up, was_listed }
import ./prefix
import ./routes
import ./steps { joined }
import ./validator { Validator, verdict_under }
import ./warnings

pub type Announcement = routes.Announcement
pub type Authorization = routes.Authorization
pub type BadAuthorization = routes.BadAuthorization
pub type BadPrefix = prefix.BadPrefix
pub type Change = changes.Change
pub type Family = prefix.Family
pub type Length = prefix.Length
pub type Origin = routes.Origin
pub type Prefix = prefix.Prefix
pub type Verdict = validator.Verdict
pub type Warning = warnings.Warning

// Both lists are sorted by origin, then IPv4 before IPv6, then by address and length, and neither
// has repeats.
pub data Plan {
  authorizations: List<Authorization>,
  // The announcements that aren't wholly inside the holdings. No authorization admits them.
  uncovered: List<Announcement>,
}

// One of the origins given to `minimize` is 0. Validators read an authorization for AS0 as "don't
// route this", so a plan that had one would take its block offline.
pub data ZeroOrigin {}

ZeroOrigin is Shown {
  fn text(self) -> Text { "origin 0 is reserved, and no route can have it" }
}

// The step size that was given to `changeover_with_step_size` is below 1.
pub data BadStepSize { size: Int }

BadStepSize is Shown {
  fn text(self) -> Text { "the step size is {@size}, but has to be at least 1" }
}

// Returns the fewest authorizations that admit exactly what `origins` announce inside `holdings`.
// `announced_by` lists an origin's prefixes of both families, and is called once for each origin.
// If it fails, so does this, since publishing a partial plan could make live routes invalid.
// If 0 is among the origins, this fails before any lookup.
pub fn minimize<E>(
  holdings: [Prefix],
  origins: [Origin],
  announced_by: readonly fn(Origin) -> List<Prefix> fails E,
) -> Plan fails ZeroOrigin | E {
  claim if succeeds { result.is_exact_for_lookups(holdings, origins) }
  claim if succeeds { result.keeps_promises(holdings) }

  // The plan is also exact in a caller's own terms, if the lookup depends only on the origin.
  claim if succeeds {
    every route: Announcement {
      is_announced = origins.has(route.origin) and announced_by(route.origin).has(route.prefix)
      result.admits(route) == (is_announced and is_held(holdings, route.prefix))
        and result.uncovered.has(route) == (is_announced and not is_held(holdings, route.prefix))
    }
  }

  claim fails == (origins.has(0) or look_up_one failed _)
  claim if origins.has(0) { fails ZeroOrigin }
  claim before look_up_one(origin, _) { not origins.has(0) and may_look_up(origins, origin) }

  if origins.has(0) { fail ZeroOrigin {} }
  announced = look_up_all(origins, announced_by)

  // One claim calls the lookup, so it needs those calls to return. Only `stet add`, which proves it
  // for an arbitrary lookup, needs this step, so keep it if `--prune` takes it out.
  prove every origin in origins { announced_by(origin) returns _ }
  plan_for(holdings, announced)
}

// Returns whether publishing the plan would make this announcement valid.
pub fn Plan.admits(self, route: Announcement) -> Bool {
  claim result == any roa in @authorizations { roa.admits(route) }
  claim if result { route.origin != 0 }

  @authorizations.any(roa => roa.admits(route))
}

// Returns each route's verdict, in the order given, if just these authorizations were published.
pub fn verdicts(authorizations: [Authorization], seen: [Announcement]) -> List<Verdict> {
  claim result.size == seen.size
  claim every at in 0..seen.size { result[at] == verdict_under(authorizations, seen[at]) }

  judge = Validator.new(authorizations)
  seen.map(route => judge.verdict(route))
}

// The way from what's published to a plan.
pub data Changeover {
  plan: Plan,
  // Submit each step's changes together, in this order. After every step, none of your
  // announcements has a worse verdict than it had before the first. No step has both additions and
  // withdrawals, so one that starts as valid is also valid while a validator has only part of a
  // step.
  steps: List<List<Change>>,
  // What's published, and is neither in the plan nor withdrawn. It's sorted as the plan is, and
  // then by maximum length.
  left_alone: List<Authorization>,
  // Each seen route that isn't one of your announcements, and that ends with another verdict.
  // They're sorted as uncovered announcements are.
  warnings: List<Warning>,
  // The withdrawn authorizations' prefixes that no single authorization's prefix covers at the end,
  // so that routers accept them from any origin. Each comes once, even inside another. IPv4 comes
  // before IPv6, and then they go by address and length.
  opened: List<Prefix>,
}

// Returns the plan that `minimize` does, with the same lookups and failures, and the steps that
// lead to it from `published`. An authorization that isn't in the plan is withdrawn only if its
// origin is among `origins`, and all of its prefix is inside `holdings`. A route in `seen` may be a
// hijack, so it can only cause a warning.
//
// A lookup that has no data for an origin has to fail, since an empty answer retires that origin
// and withdraws its authorizations.
pub fn changeover<E>(
  holdings: [Prefix],
  origins: [Origin],
  announced_by: readonly fn(Origin) -> List<Prefix> fails E,
  published: [Authorization],
  seen: [Announcement],
) -> Changeover fails ZeroOrigin | E {
  claim if succeeds { result.plan.is_exact_for_lookups(holdings, origins) }
  claim if succeeds { result.keeps_promises(holdings, origins, published, seen) }
  claim if succeeds { result.has_small_steps(published) }

  claim fails == (origins.has(0) or look_up_one failed _)
  claim if origins.has(0) { fails ZeroOrigin }
  claim before look_up_one(origin, _) { not origins.has(0) and may_look_up(origins, origin) }

  if origins.has(0) { fail ZeroOrigin {} }
  changeover_for(holdings, origins, look_up_all(origins, announced_by), published, seen, 1)
}

// Does what `changeover` does, but each step has `step_size` changes. The last step of additions
// has what's left of them, and so does the last of withdrawals. A step has more only if ending it
// there would leave one of your announcements worse off, and then it ends as soon as none is. If
// the size is below 1, this fails before any lookup.
//
// This isn't an optional parameter of `changeover`, since callers that give no size would then have
// to handle `BadStepSize` too.
pub fn changeover_with_step_size<E>(
  holdings: [Prefix],
  origins: [Origin],
  announced_by: readonly fn(Origin) -> List<Prefix> fails E,
  published: [Authorization],
  seen: [Announcement],
  step_size: Int,
) -> Changeover fails ZeroOrigin | BadStepSize | E {
  // These are `changeover`'s claims, in the same order, except where they name the size.
  claim if succeeds { result.plan.is_exact_for_lookups(holdings, origins) }
  claim if succeeds { result.keeps_promises(holdings, origins, published, seen) }
  claim if succeeds { result.has_steps_of(step_size, published) }

  claim fails == (origins.has(0) or step_size < 1 or look_up_one failed _)
  claim if origins.has(0) { fails ZeroOrigin }
  claim before look_up_one(origin, _) {
    not origins.has(0) and step_size >= 1 and may_look_up(origins, origin)
  }

  claim if step_size < 1 and not origins.has(0) { fails BadStepSize { size } and size == step_size }

  if origins.has(0) { fail ZeroOrigin {} }
  if step_size < 1 { fail BadStepSize { size: step_size } }
  changeover_for(holdings, origins, look_up_all(origins, announced_by), published, seen, step_size)
}
