// Compares verdicts and changeovers with a slow model, in the world of 15 blocks that model.tests
// has. The model applies one change at a time, and works out every verdict again after each.

import random
import roa { Announcement, Authorization, Change, Changeover, Origin, Warning }
import ./model { Blocks, Root, depth, names }

data Route { origin: Origin, name: Text }
data Roa { origin: Origin, name: Text, max_size: Int }

fn verdict(published: Set<Roa>, route: Route) -> Text {
  covers = published.filter(roa => route.name.starts_with(roa.name))
  if covers.is_empty() { return "not found" }
  is_admitted = covers.any(
    roa => roa.origin != 0 and roa.origin == route.origin and route.name.size <= roa.max_size
  )

  if is_admitted { "valid" } else { "invalid" }
}

const best_first: List<Text> = ["valid", "not found", "invalid"]

fn rank(published: Set<Roa>, route: Route) -> Int {
  words = verdict(published, route)
  best_first.find(words) else panic("{words} isn't a verdict")
}

fn in_change_order(roas: Set<Roa>) -> List<Roa> {
  roas.keys()
    .sorted_by(roa => (roa.name.pad_end(depth, '1'), -roa.name.size, roa.origin, roa.max_size))
}

fn real_route(root: Root, route: Route) -> Announcement {
  Announcement { origin: route.origin, prefix: model.prefix_at(root, route.name) }
}

fn real_roa(root: Root, roa: Roa) -> Authorization {
  block = model.prefix_at(root, roa.name)
  Authorization { origin: roa.origin, prefix: block, max_length: root.length + roa.max_size }
}

fn modeled(root: Root, real: Authorization) -> Roa {
  name =
    names.first_where(name => model.prefix_at(root, name) == real.prefix) else panic("not a block")
  Roa { origin: real.origin, name, max_size: real.max_length - root.length }
}

// A step takes `size` changes, or what's left of its kind, and then one more for as long as it
// isn't safe to stop. `safe_counts` has each number of changes after which it is.
fn cut_by_size(all: [Change], safe_counts: [Int], size: Int) -> List<List<Change>> {
  var steps = List<List<Change>>(), start = 0
  while start < all.size {
    addition_count = all.count(change => change is :add(_))
    var end = min(start + size, if start < addition_count { addition_count } else { all.size })
    while not safe_counts.has(end) { end += 1 }
    steps.push(all[start..end])
    start = end
  }

  steps
}

// The origins count up from 1, and each announces one of the sets.
fn check(
  root: Root,
  holdings: Blocks,
  announced: [Blocks],
  published: [Roa],
  seen: [Route],
  step_size: Int,
) {
  origins = List.filled_by(announced.size, at => Origin(at + 1))
  held = model.prefixes_at(root, holdings)
  real_published = published.map(roa => real_roa(root, roa))
  real_seen = seen.map(route => real_route(root, route))
  lookups = announced.map(set => model.prefixes_at(root, set))
  found = roa.changeover(held, origins, origin => lookups[origin - 1], real_published, real_seen)
  expect found.plan == roa.minimize(held, origins, origin => lookups[origin - 1])

  first = Set.of(published)
  expect roa.verdicts(real_published, real_seen).map(found_verdict => "{found_verdict}")
    == seen.map(route => verdict(first, route))

  mine = origins.flat_map(origin => model.members(announced[origin - 1])
    .map(name => Route { origin, name }))
  planned = Set.of(found.plan.authorizations.map(real => modeled(root, real)))
  held_names = model.members(model.inside(holdings))
  withdrawn = first.filter(
    one => not planned.has(one) and origins.has(one.origin) and held_names.has(one.name)
  )

  var worst = Map.of(seen, route => (route, rank(first, route)))
  var now = copy first, steps = List<List<Change>>(), step = List<Change>()
  for changed in in_change_order(planned.difference(first)) + in_change_order(withdrawn) {
    if planned.has(changed) {
      now.add(changed)
      step.push(:add(real_roa(root, changed)))
    } else {
      now.swap_remove(changed)
      step.push(:withdraw(real_roa(root, changed)))
    }

    for route in seen { worst[route] = max(worst[route], rank(now, route)) }
    if mine.all(route => rank(now, route) <= rank(first, route)) {
      steps.push(replace(edit step, []))
    }
  }

  expect step.is_empty() and found.steps == steps

  all = steps.flat_map(one => one)
  safe_counts = List.filled_by(steps.size, n => steps[..=n].sum(one => one.size))
  sized = roa.changeover_with_step_size(
    held,
    origins,
    origin => lookups[origin - 1],
    real_published,
    real_seen,
    step_size,
  )

  expect sized == Changeover { ..found, steps: cut_by_size(all, safe_counts, step_size) }

  left_alone = now.difference(planned).keys().sorted_by(one => (one.origin, one.name, one.max_size))
  expect found.left_alone == left_alone.map(one => real_roa(root, one))

  opened = names.filter(name => {
    withdrawn.any(one => one.name == name) and not now.any(one => name.starts_with(one.name))
  })

  expect found.opened == opened.sorted().map(name => model.prefix_at(root, name))

  warned = Set.of(seen)
    .filter(route => not mine.has(route) and verdict(first, route) != verdict(now, route))
    .keys()
    .sorted_by(route => (route.origin, route.name))
  expect found.warnings.map(warning => (warning.route, "{warning.before}", "{warning.after}"))
    == warned.map(route => (real_route(root, route), verdict(first, route), verdict(now, route)))
  expect found.warnings.map(warning => "{warning.worst}")
    == warned.map(route => best_first[worst[route]])
}

fn any_route(edit rng: random.Rng) -> Route {
  Route { origin: Origin(rng.below(5)), name: names[rng.below(names.size)] }
}

fn any_roa(edit rng: random.Rng) -> Roa {
  Route { origin, name } = any_route(edit rng)
  Roa { origin, name, max_size: name.size + rng.below(depth + 1 - name.size) }
}

// About a quarter, a half or three quarters of the blocks.
fn any_blocks(edit rng: random.Rng) -> Blocks {
  one = u16(rng.below(0x8000))
  other = u16(rng.below(0x8000))
  [one & other, one, one | other][rng.below(3)]
}

test "verdicts and changeovers agree with the model" {
  set_time_limit(120s)
  var rng = random.new(1)
  for round in 0..10_000 {
    holdings = any_blocks(edit rng)
    announced = List.filled_by(rng.below(4), _ => any_blocks(edit rng))
    published = List.filled_by(rng.below(8), _ => any_roa(edit rng))
    seen = List.filled_by(20, _ => any_route(edit rng))
    check(Root.all[round % Root.all.size], holdings, announced, published, seen, 1 + round % 11)
  }
}

// This is where steps have several changes, since every announcement starts as not found.
test "every way for two origins to share the top seven blocks agrees with the model" {
  set_time_limit(120s)
  for one in 0..0x80 {
    for other in 0..0x80 {
      check(:seam_v6, 1, [u16(one), u16(other)], [], [], 1 + (one + other) % 5)
    }
  }
}
