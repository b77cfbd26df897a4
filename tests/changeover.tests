import roa { BadAuthorization, BadPrefix, BadStepSize, Changeover, Origin, Prefix, ZeroOrigin }
import ./router { FakeRouter, Router, RouterDown, ask_router }
import ./written { announced_by }

// With a step size this calls `changeover_with_step_size`, and with none it calls `changeover`.
fn changeover(
  origins: [Origin],
  announced: Str,
  published: Str = "",
  seen: Str = "",
  step_size: Int? = none,
  holdings: Str = "10.0.0.0/8",
) -> Changeover {
  held = written.prefixes(holdings)
  roas = written.authorizations(published)
  routes = written.routes(seen)
  if step_size is some(size) {
    roa.changeover_with_step_size(
      held,
      origins,
      origin => announced_by(origin, announced),
      roas,
      routes,
      size,
    )
  } else {
    roa.changeover(held, origins, origin => announced_by(origin, announced), roas, routes)
  }
}

fn steps(found: Changeover) -> List<Text> {
  found.steps.map(step => step.map(change => "{change}").join(", "))
}

fn left_alone(found: Changeover) -> List<Text> { found.left_alone.map(roa => "{roa}") }

fn warnings(found: Changeover) -> List<Text> {
  found.warnings.map(
    warning => "{warning.route}: {warning.before} to {warning.after}, at worst {warning.worst}"
  )
}

fn opened(found: Changeover) -> List<Text> { found.opened.map(block => "{block}") }

test "another origin's block goes up before the block around it" {
  seen = "AS64510 10.0.9.0/24, AS64501 10.0.5.0/24"
  found = changeover([64500, 64501], "AS64500 10.0.0.0/16, AS64501 10.0.5.0/24", seen: seen)
  expect steps(found) == ["add AS64501 10.0.5.0/24-24", "add AS64500 10.0.0.0/16-16"]
  expect left_alone(found) == []
  expect warnings(found) == ["AS64510 10.0.9.0/24: not found to invalid, at worst invalid"]
}

const shared_block = "AS64500 10.0.0.0/23, AS64500 10.0.0.0/24, AS64500 10.0.1.0/24, "
  + "AS64501 10.0.0.0/24, AS64501 10.2.0.0/24"

test "a step goes on while one of my announcements is worse off" {
  expect steps(changeover([64500, 64501], shared_block))
    == ["add AS64501 10.0.0.0/24-24, add AS64500 10.0.0.0/23-24", "add AS64501 10.2.0.0/24-24"]
}

test "an announcement that starts as invalid holds no step open" {
  found = changeover([64500, 64501], shared_block, "AS0 10.0.0.0/8-32")
  expect steps(found)
    == ["add AS64501 10.0.0.0/24-24", "add AS64500 10.0.0.0/23-24", "add AS64501 10.2.0.0/24-24"]
  expect left_alone(found) == ["AS0 10.0.0.0/8-32"]
}

test "a step takes in the additions that come between a harm and its cure" {
  found = changeover([64500, 64501, 64502], "{shared_block}, AS64502 10.0.1.128/25")
  expect steps(found) == [
    "add AS64501 10.0.0.0/24-24, add AS64502 10.0.1.128/25-25, add AS64500 10.0.0.0/23-24",
    "add AS64501 10.2.0.0/24-24",
  ]
}

test "a loose authorization is withdrawn once the tight ones are up" {
  announced = "AS64500 10.0.0.0/16, AS64500 10.0.1.0/24"
  seen = "AS64500 10.0.2.0/24, AS64510 10.0.3.0/24"
  found = changeover([64500], announced, "AS64500 10.0.0.0/16-24", seen)
  expect steps(found) == [
    "add AS64500 10.0.1.0/24-24",
    "add AS64500 10.0.0.0/16-16",
    "withdraw AS64500 10.0.0.0/16-24",
  ]

  expect left_alone(found) == []
  expect warnings(found) == ["AS64500 10.0.2.0/24: valid to invalid, at worst invalid"]
  expect opened(found) == []
}

test "an origin with no routes is retired, and what isn't mine to withdraw is left alone" {
  published = "AS64510 10.5.0.0/16-24, AS64500 192.0.2.0/24-24, AS64500 10.1.0.0/16-16, "
    + "AS64502 10.6.0.0/16-16, AS64502 10.6.0.0/16-16"
  announced = "AS64500 10.1.0.0/16, AS64500 192.0.2.0/24"
  found = changeover([64500, 64502], announced, published, "AS64511 10.6.1.0/24")
  expect found.plan.authorizations == written.authorizations("AS64500 10.1.0.0/16-16")
  expect found.plan.uncovered == written.routes("AS64500 192.0.2.0/24")
  expect steps(found) == ["withdraw AS64502 10.6.0.0/16-16"]
  expect left_alone(found) == ["AS64500 192.0.2.0/24-24", "AS64510 10.5.0.0/16-24"]
  expect warnings(found) == ["AS64511 10.6.1.0/24: invalid to not found, at worst invalid"]
}

test "what's left alone never takes the place of one of the plan's" {
  found = changeover([64500], "AS64500 10.1.0.0/16", "AS64500 10.0.0.0/7-16")
  expect steps(found) == ["add AS64500 10.1.0.0/16-16"]
  expect left_alone(found) == ["AS64500 10.0.0.0/7-16"]
}

test "there's nothing to do if just the plan is published" {
  found = changeover([64500], "AS64500 10.1.0.0/16", "AS64500 10.1.0.0/16-16")
  expect steps(found) == [] and left_alone(found) == [] and warnings(found) == []
}

test "warnings are sorted, and have no repeats" {
  seen = "AS9 10.0.0.0/9, AS0 10.1.0.0/16, AS9 10.0.0.0/8, AS9 10.0.0.0/9, AS9 10.0.0.0/7"
  expect warnings(changeover([1], "AS1 10.0.0.0/8", seen: seen)) == [
    "AS0 10.1.0.0/16: not found to invalid, at worst invalid",
    "AS9 10.0.0.0/8: not found to invalid, at worst invalid",
    "AS9 10.0.0.0/9: not found to invalid, at worst invalid",
  ]
}

test "a customer whose authorization is left alone isn't cut off" {
  found = changeover([1], "AS1 10.0.0.0/8", "AS9 10.5.0.0/16", "AS9 10.5.0.0/16")
  expect warnings(found) == []
}

test "a seen route holds no step open, even if it has my origin" {
  announced = "AS1 10.0.0.0/16, AS2 10.0.5.0/24"
  found = changeover([1, 2], announced, seen: "AS1 10.0.5.0/24")
  expect steps(found) == steps(changeover([1, 2], announced))
  expect warnings(found) == ["AS1 10.0.5.0/24: not found to invalid, at worst invalid"]
}

const five_blocks = "AS64500 10.1.0.0/16, AS64500 10.2.0.0/16, AS64500 10.3.0.0/16, "
  + "AS64500 10.4.0.0/16, AS64500 10.5.0.0/16"

const five_additions: List<Text> = [
  "add AS64500 10.1.0.0/16-16",
  "add AS64500 10.2.0.0/16-16",
  "add AS64500 10.3.0.0/16-16",
  "add AS64500 10.4.0.0/16-16",
  "add AS64500 10.5.0.0/16-16",
]

test "each step has as many changes as the size, and the last has what's left" {
  expect steps(changeover([64500], five_blocks, step_size: 2)) == [
    "add AS64500 10.1.0.0/16-16, add AS64500 10.2.0.0/16-16",
    "add AS64500 10.3.0.0/16-16, add AS64500 10.4.0.0/16-16",
    "add AS64500 10.5.0.0/16-16",
  ]
}

test "a size that has room for all the changes gives one step" {
  size = each(5, 1_000_000, Int.max_value())
  expect steps(changeover([64500], five_blocks, step_size: size)) == [five_additions.join(", ")]
}

test "size 1 gives the steps that no size does" {
  expect steps(changeover([64500], five_blocks, step_size: 1)) == five_additions
  expect steps(changeover([64500], five_blocks)) == five_additions
}

const loose_sixteen = "AS64500 10.0.0.0/16-24"
const two_blocks = "AS64500 10.0.0.0/16, AS64500 10.0.1.0/24"

test "a withdrawal never shares a step with its replacement" {
  size = each(2, 3, 1_000_000)
  found = changeover([64500], two_blocks, loose_sixteen, "AS64500 10.0.2.0/24", step_size: size)
  expect steps(found)
    == ["add AS64500 10.0.1.0/24-24, add AS64500 10.0.0.0/16-16", "withdraw AS64500 10.0.0.0/16-24"]
  expect warnings(found) == ["AS64500 10.0.2.0/24: valid to invalid, at worst invalid"]
  expect opened(found) == []
}

test "the withdrawals start a new step, and count from there" {
  announced = "AS64500 10.1.0.0/16, AS64500 10.2.0.0/16, AS64500 10.3.0.0/16"
  published = "AS64502 10.6.0.0/16, AS64502 10.7.0.0/16, AS64502 10.8.0.0/16"
  found = changeover([64500, 64502], announced, published, step_size: 2)
  expect steps(found) == [
    "add AS64500 10.1.0.0/16-16, add AS64500 10.2.0.0/16-16",
    "add AS64500 10.3.0.0/16-16",
    "withdraw AS64502 10.6.0.0/16-16, withdraw AS64502 10.7.0.0/16-16",
    "withdraw AS64502 10.8.0.0/16-16",
  ]

  expect opened(found) == ["10.6.0.0/16", "10.7.0.0/16", "10.8.0.0/16"]
}

test "a lone addition has a step to itself, and what's left alone is in none" {
  published = "AS64502 10.7.0.0/16-16, AS64502 10.6.0.0/16-16, AS64510 10.5.0.0/16-24"
  found = changeover([64500, 64502], "AS64500 10.9.0.0/16", published, step_size: 2)
  expect steps(found) == [
    "add AS64500 10.9.0.0/16-16",
    "withdraw AS64502 10.6.0.0/16-16, withdraw AS64502 10.7.0.0/16-16",
  ]

  expect left_alone(found) == ["AS64510 10.5.0.0/16-24"]
}

test "with a size and no changes, there are no steps" {
  expect steps(changeover([64500], "AS64500 10.1.0.0/16", "AS64500 10.1.0.0/16-16", step_size: 10))
    == []
}

test "a step goes past its size to spare an announcement, and the next counts from there" {
  // Ending the first step after two changes would make 64501's route invalid.
  expect steps(changeover([64500, 64501], "{five_blocks}, AS64501 10.2.0.0/16", step_size: 2)) == [
    "add AS64500 10.1.0.0/16-16, add AS64500 10.2.0.0/16-16, add AS64501 10.2.0.0/16-16",
    "add AS64500 10.3.0.0/16-16, add AS64500 10.4.0.0/16-16",
    "add AS64500 10.5.0.0/16-16",
  ]
}

test "size 1 doesn't part changes that have to go together" {
  expect steps(changeover([64500, 64501], "AS64500 10.1.0.0/16, AS64501 10.1.0.0/16", step_size: 1))
    == ["add AS64500 10.1.0.0/16-16, add AS64501 10.1.0.0/16-16"]
}

test "changes that have to go together count one by one toward the size" {
  found = changeover([64500, 64501], "{five_blocks}, AS64501 10.2.0.0/16", step_size: 3)
  expect found.steps.map(step => step.size) == [3, 3]
}

test "a warning gives the worst verdict on the way, whatever the step size" {
  published = "AS64500 10.0.0.0/16, AS64500 10.0.1.0/24"
  seen = "AS64500 10.0.1.0/24, AS64500 10.0.0.0/16, AS64511 10.0.9.0/24"
  size: Int? = each(none, 2)
  found = changeover([64500], "", published, seen, step_size: size)
  expect warnings(found) == [
    "AS64500 10.0.0.0/16: valid to not found, at worst not found",
    "AS64500 10.0.1.0/24: valid to not found, at worst invalid",
    "AS64511 10.0.9.0/24: invalid to not found, at worst invalid",
  ]

  expect opened(found) == ["10.0.0.0/16", "10.0.1.0/24"]
}

test "a route isn't dropped on the way if the last authorization over it admits it" {
  published = "AS64500 10.0.0.0/16-24, AS64500 10.0.1.0/24"
  found = changeover([64500], "", published, "AS64500 10.0.1.0/24")
  expect steps(found) == ["withdraw AS64500 10.0.1.0/24-24", "withdraw AS64500 10.0.0.0/16-24"]
  expect warnings(found) == ["AS64500 10.0.1.0/24: valid to not found, at worst not found"]
}

test "of two origins that share a block, the one that's withdrawn first is dropped on the way" {
  both = "AS1 10.0.0.0/16, AS2 10.0.0.0/16"
  expect warnings(changeover([1, 2], "", both, both)) == [
    "AS1 10.0.0.0/16: valid to not found, at worst invalid",
    "AS2 10.0.0.0/16: valid to not found, at worst not found",
  ]
}

const two_loose = "AS64500 10.0.0.0/16-24, AS64500 10.0.0.0/16-20"

const two_loose_steps: List<Text> = [
  "add AS64500 10.0.1.0/24-24",
  "withdraw AS64500 10.0.0.0/16-20",
  "withdraw AS64500 10.0.0.0/16-24",
]

test "a prefix that loses its last authorization is listed as opened, once" {
  found = changeover([64500], "AS64500 10.0.1.0/24", two_loose)
  expect steps(found) == two_loose_steps
  expect opened(found) == ["10.0.0.0/16"] and warnings(found) == []
}

test "nothing is opened under an authorization that's left alone" {
  found = changeover([64500], "AS64500 10.0.1.0/24", "{two_loose}, AS0 10.0.0.0/8-32")
  expect steps(found) == two_loose_steps
  expect left_alone(found) == ["AS0 10.0.0.0/8-32"] and opened(found) == []
}

test "a prefix is opened even if its halves have authorizations" {
  found = changeover([1], "AS1 10.0.0.0/17, AS1 10.0.128.0/17", "AS1 10.0.0.0/16-17")
  expect opened(found) == ["10.0.0.0/16"]
}

test "what's opened goes by family, address and length, whatever the origin" {
  published =
    "AS1 8000::/1, AS1 ::/0, AS1 200.0.0.0/8, AS2 10.0.0.0/9, AS3 10.0.0.0/8, AS1 10.0.0.0/9"
  expect opened(changeover([1, 2, 3], "", published, holdings: "0.0.0.0/0 ::/0"))
    == ["10.0.0.0/8", "10.0.0.0/9", "200.0.0.0/8", "::/0", "8000::/1"]
}

test "an AS0 authorization closes what's opened, and cuts off a route with no authorization" {
  mine = "AS64500 10.0.1.0/24"
  ended = changeover([64500], mine, two_loose).plan.authorizations
  closed = ended + written.authorizations("AS0 10.0.0.0/16")
  seen = written.routes("{mine}, AS64666 10.0.0.0/16, AS64510 10.0.9.0/24")
  expect roa.verdicts(ended, seen) == [:valid, :not_found, :not_found]
  expect roa.verdicts(closed, seen) == [:valid, :invalid, :invalid]
}

test "the changeover after a prefix is closed has nothing to do" {
  published = "AS64500 10.0.1.0/24, AS0 10.0.0.0/16"
  found = changeover([64500], "AS64500 10.0.1.0/24", published, "AS64511 10.0.0.0/16")
  expect steps(found) == [] and warnings(found) == [] and opened(found) == []
  expect left_alone(found) == ["AS0 10.0.0.0/16-16"]
}

test "both families share a step, with IPv4 first" {
  found = changeover(
    [64500],
    announced: "AS64500 2001:db8::/32, AS64500 10.1.0.0/16",
    published: "AS64500 2001:db8::/32-48, AS64500 10.1.0.0/16-24",
    seen: "AS64500 2001:db8:1::/48",
    step_size: 3,
    holdings: "10.0.0.0/8 2001:db8::/32",
  )

  expect steps(found) == [
    "add AS64500 10.1.0.0/16-16, add AS64500 2001:db8::/32-32",
    "withdraw AS64500 10.1.0.0/16-24, withdraw AS64500 2001:db8::/32-48",
  ]

  expect warnings(found) == ["AS64500 2001:db8:1::/48: valid to invalid, at worst invalid"]
  expect opened(found) == [] and left_alone(found) == []
}

test "the withdrawals keep to the size after a step of additions that runs past it" {
  announced = "AS64500 10.1.0.0/16, AS64501 10.1.0.0/16, AS64502 10.1.0.0/16"
  published = "AS64500 10.6.0.0/16, AS64500 10.7.0.0/16, AS64500 10.8.0.0/16"
  found = changeover([64500, 64501, 64502], announced, published, step_size: 2)
  expect steps(found) == [
    "add AS64500 10.1.0.0/16-16, add AS64501 10.1.0.0/16-16, add AS64502 10.1.0.0/16-16",
    "withdraw AS64500 10.6.0.0/16-16, withdraw AS64500 10.7.0.0/16-16",
    "withdraw AS64500 10.8.0.0/16-16",
  ]

  expect opened(found) == ["10.6.0.0/16", "10.7.0.0/16", "10.8.0.0/16"]
  expect warnings(found) == [] and left_alone(found) == []
}

test "a block that moves to another origin is cut off from the old one" {
  seen = "AS64500 10.1.0.0/16, AS64501 10.1.0.0/16"
  found = changeover([64500, 64501], "AS64501 10.1.0.0/16", "AS64500 10.1.0.0/16", seen)
  expect steps(found) == ["add AS64501 10.1.0.0/16-16", "withdraw AS64500 10.1.0.0/16-16"]
  expect warnings(found) == ["AS64500 10.1.0.0/16: valid to invalid, at worst invalid"]
  expect opened(found) == [] and left_alone(found) == []
}

test "an authorization that two holdings fill is withdrawn, and an uncovered route is still mine" {
  found = changeover(
    [64500],
    announced: "AS64500 10.0.0.0/22, AS64500 10.0.0.0/24",
    published: "AS64500 10.0.0.0/23-24",
    seen: "AS64500 10.0.0.0/22, AS64500 10.0.1.0/24",
    holdings: "10.0.0.0/24 10.0.1.0/24",
  )

  expect found.plan.uncovered == written.routes("AS64500 10.0.0.0/22")
  expect steps(found) == ["add AS64500 10.0.0.0/24-24", "withdraw AS64500 10.0.0.0/23-24"]
  expect warnings(found) == ["AS64500 10.0.1.0/24: valid to not found, at worst not found"]
  expect opened(found) == ["10.0.0.0/23"] and left_alone(found) == []
}

// The list of failures shows that a caller who gives no size needn't handle `BadStepSize`.
fn changeover_by_router(origins: [Origin]) -> Changeover
    fails ZeroOrigin | RouterDown | BadAuthorization | BadPrefix {
  published = written.authorizations("AS64500 10.1.0.0/16-16")
  roa.changeover([Prefix.parse("10.0.0.0/8")], origins, ask_router, published, [])
}

fn with_size_by_router(step_size: Int, origins: [Origin]) -> Changeover {
  holdings = [Prefix.parse("10.0.0.0/8")]
  published = written.authorizations("AS64500 10.1.0.0/16-16")
  roa.changeover_with_step_size(holdings, origins, ask_router, published, [], step_size)
}

with Router = FakeRouter { down_for: 64500 }

test "each origin is looked up once, in the order given" {
  _ = changeover_by_router([3, 1, 3, 2, 1])
  expect Router.announced.calls.map(call => call.args.origin) == [3, 1, 2]
}

test "origin 0 is refused before any lookup" {
  expect changeover_by_router([64500, 0]) fails ZeroOrigin
  expect Router.announced never called
}

test "a failed lookup gives the caller's failure, and no steps" {
  expect changeover_by_router([1, 64500, 2]) fails RouterDown { origin: 64500 }
  expect Router.announced.calls.size == 2
}

test "a size below 1 is refused before any lookup, with a failure that holds it" {
  given = each(0, -3, Int.min_value())
  expect with_size_by_router(given, [64500]) fails BadStepSize { size } and size == given
  expect Router.announced never called
}

expect "{BadStepSize { size: -3 }}" == "the step size is -3, but has to be at least 1"

test "origin 0 is refused ahead of a bad size" {
  expect with_size_by_router(each(0, 10), [64500, 0]) fails ZeroOrigin
  expect Router.announced never called
}

test "with a size, the lookups and their failures are the same" {
  expect with_size_by_router(10, [3, 1, 3, 64500, 2]) fails RouterDown { origin: 64500 }
  expect Router.announced.calls.map(call => call.args.origin) == [3, 1, 64500]
}
