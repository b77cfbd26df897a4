// Compares verdicts and changeovers with a slow model, in the world of 15 blocks that model.tests
// has. The model applies one change at a time, and works out every verdict again after each.

import random
import roa { Announcement, Authorization, Change, Changeover, Origin, Prefix }
import ./model { Blocks, Root, depth, names }

data Route { origin: Origin, name: Text }
data Roa { origin: Origin, name: Text, max_size: Int }

// What a changeover is given. The origins count up from 1, and each announces one of the sets.
data Case {
  root: Root,
  holdings: Blocks,
  announced: List<Blocks>,
  published: List<Roa> = [],
  seen: List<Route> = [],
}

fn Case.origins(self) -> List<Origin> { List.filled_by(@announced.size, at => Origin(at + 1)) }

// What the model says that a changeover with no step size returns.
data Outcome {
  steps: List<List<Change>>,
  left_alone: List<Authorization>,
  warnings: List<WarningInWords>,
  opened: List<Prefix>,
}

data WarningInWords { route: Announcement, before: Text, after: Text, worst: Text }

fn verdict(published: Set<Roa>, route: Route) -> Text {
  covers = published.filter(roa => route.name.starts_with(roa.name))
  if covers.is_empty() { return "not found" }
  is_admitted = covers.any(
    roa => roa.origin != 0 and roa.origin == route.origin and route.name.size <= roa.max_size
  )

  if is_admitted { "valid" } else { "invalid" }
}

const best_first: List<Text> = ["valid", "not found", "invalid"]

fn rank(published: Set<Roa>, route: Route) -> Int {
  words = verdict(published, route)
  best_first.find(words) else panic("{words} isn't a verdict")
}

fn in_change_order(roas: Set<Roa>) -> List<Roa> {
  roas.keys()
    .sorted_by(roa => (roa.name.pad_end(depth, '1'), -roa.name.size, roa.origin, roa.max_size))
}

fn real_route(root: Root, route: Route) -> Announcement {
  Announcement { origin: route.origin, prefix: model.prefix_at(root, route.name) }
}

fn real_roa(root: Root, roa: Roa) -> Authorization {
  block = model.prefix_at(root, roa.name)
  Authorization { origin: roa.origin, prefix: block, max_length: root.length + roa.max_size }
}

fn modeled(root: Root, real: Authorization) -> Roa {
  name =
    names.first_where(name => model.prefix_at(root, name) == real.prefix) else panic("not a block")
  Roa { origin: real.origin, name, max_size: real.max_length - root.length }
}

// The model takes the plan as given, since model.tests checks that.
fn run_model(case: Case, plan: [Authorization]) -> Outcome {
  Case { root, holdings, announced, published, seen } = case
  origins = case.origins()
  mine = origins.flat_map(origin => model.members(announced[origin - 1])
    .map(name => Route { origin, name }))
  first = Set.of(published)
  planned = Set.of(plan.map(real => modeled(root, real)))
  held_names = model.members(model.inside(holdings))
  withdrawn = first.filter(
    one => not planned.has(one) and origins.has(one.origin) and held_names.has(one.name)
  )

  var worst = Map.of(seen, route => (route, rank(first, route)))
  var now = copy first, steps = List<List<Change>>(), step = List<Change>()
  for changed in in_change_order(planned.difference(first)) + in_change_order(withdrawn) {
    if planned.has(changed) {
      now.add(changed)
      step.push(:add(real_roa(root, changed)))
    } else {
      now.swap_remove(changed)
      step.push(:withdraw(real_roa(root, changed)))
    }

    for route in seen { worst[route] = max(worst[route], rank(now, route)) }
    if mine.all(route => rank(now, route) <= rank(first, route)) {
      steps.push(replace(edit step, []))
    }
  }

  if not step.is_empty() { panic("an announcement is worse off after the last change") }

  left_alone = now.difference(planned).keys().sorted_by(one => (one.origin, one.name, one.max_size))
  warned = Set.of(seen)
    .filter(route => not mine.has(route) and verdict(first, route) != verdict(now, route))
    .keys()
    .sorted_by(route => (route.origin, route.name))
  opened = names.filter(name => {
    withdrawn.any(one => one.name == name) and not now.any(one => name.starts_with(one.name))
  })

  Outcome {
    steps,
    left_alone: left_alone.map(one => real_roa(root, one)),
    warnings: warned.map(route => WarningInWords {
      route: real_route(root, route),
      before: verdict(first, route),
      after: verdict(now, route),
      worst: best_first[worst[route]],
    }),
    opened: opened.sorted().map(name => model.prefix_at(root, name)),
  }
}

// A step takes `size` changes, or what's left of its kind, and then one more for as long as it
// isn't safe to stop. It's safe just where one of the smallest steps ends.
fn cut_by_size(smallest: [List<Change>], size: Int) -> List<List<Change>> {
  all = smallest.flat_map(step => step)
  safe_counts = List.filled_by(smallest.size, n => smallest[..=n].sum(step => step.size))
  addition_count = all.count(change => change is :add(_))
  var steps = List<List<Change>>(), start = 0
  while start < all.size {
    var end = min(start + size, if start < addition_count { addition_count } else { all.size })
    while not safe_counts.has(end) { end += 1 }
    steps.push(all[start..end])
    start = end
  }

  steps
}

fn in_words(warning: roa.Warning) -> WarningInWords {
  roa.Warning { route, before, after, worst } = warning
  WarningInWords { route, before: "{before}", after: "{after}", worst: "{worst}" }
}

// Makes each of the package's calls for the case, and compares its answer with the model's.
fn check(case: Case, step_size: Int) {
  origins = case.origins()
  held = model.prefixes_at(case.root, case.holdings)
  lookups = case.announced.map(set => model.prefixes_at(case.root, set))
  published = case.published.map(one => real_roa(case.root, one))
  seen = case.seen.map(route => real_route(case.root, route))

  first = Set.of(case.published)
  expect roa.verdicts(published, seen).map(found_verdict => "{found_verdict}")
    == case.seen.map(route => verdict(first, route))

  plan = roa.minimize(held, origins, origin => lookups[origin - 1])
  expected = run_model(case, plan.authorizations)
  found = roa.changeover(held, origins, origin => lookups[origin - 1], published, seen)
  expect found.plan == plan
  expect found.steps == expected.steps
  expect found.left_alone == expected.left_alone
  expect found.warnings.map(in_words) == expected.warnings
  expect found.opened == expected.opened

  sized = roa.changeover_with_step_size(
    held,
    origins,
    origin => lookups[origin - 1],
    published,
    seen,
    step_size,
  )

  expect sized == Changeover { ..found, steps: cut_by_size(expected.steps, step_size) }
}

fn any_route(edit rng: random.Rng) -> Route {
  Route { origin: Origin(rng.below(5)), name: names[rng.below(names.size)] }
}

fn any_roa(edit rng: random.Rng) -> Roa {
  Route { origin, name } = any_route(edit rng)
  Roa { origin, name, max_size: name.size + rng.below(depth + 1 - name.size) }
}

// About a quarter, a half or three quarters of the blocks.
fn any_blocks(edit rng: random.Rng) -> Blocks {
  one = u16(rng.below(0x8000))
  other = u16(rng.below(0x8000))
  [one & other, one, one | other][rng.below(3)]
}

test "verdicts and changeovers agree with the model" {
  set_time_limit(120s)
  var rng = random.new(1)
  for round in 0..10_000 {
    holdings = any_blocks(edit rng)
    announced = List.filled_by(rng.below(4), _ => any_blocks(edit rng))
    published = List.filled_by(rng.below(8), _ => any_roa(edit rng))
    seen = List.filled_by(20, _ => any_route(edit rng))
    root = Root.all[round % Root.all.size]
    check(Case { root, holdings, announced, published, seen }, step_size: 1 + round % 11)
  }
}

// This is where steps have several changes, since every announcement starts as not found.
test "every way for two origins to share the top seven blocks agrees with the model" {
  set_time_limit(120s)
  for one in 0..0x80 {
    for other in 0..0x80 {
      case = Case { root: :seam_v6, holdings: 1, announced: [u16(one), u16(other)] }
      check(case, step_size: 1 + (one + other) % 5)
    }
  }
}
