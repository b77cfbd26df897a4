import ./tests/router { FakeRouter, Router, RouterDown, ask_router }
import ./tests/written { prefixes }

// Each line of `table` is an origin followed by its prefixes.
fn look_up(table: [Str], origin: Origin) -> List<Prefix> {
  table.filter_map(line => line.strip_prefix("{origin} ")).flat_map(prefixes)
}

fn summary(plan: Plan) -> Text {
  authorizations = plan.authorizations.map(roa => "{roa}").join(", ")
  uncovered = plan.uncovered.map(route => "{route}").join(", ")
  "[{authorizations}] [{uncovered}]"
}

fn plan_of(holdings: Str, origins: [Origin], table: [Str]) -> Text {
  summary(minimize(prefixes(holdings), origins, origin => look_up(table, origin)))
}

expect plan_of("", [], []) == "[] []"
expect plan_of("10.0.0.0/8", [1], []) == "[] []"
expect plan_of("", [1], ["1 10.0.0.0/8"]) == "[] [AS1 10.0.0.0/8]"

test "both families are covered, and what's outside the holdings is listed" {
  table: List<Str> = ["1 2001:db8::/32 2001:db9::/32 10.0.0.0/9 10.0.0.0/8 10.128.0.0/9 11.0.0.0/8"]
  expect plan_of("10.0.0.0/8 2001:db8::/32", [1], table)
    == "[AS1 10.0.0.0/8-9, AS1 2001:db8::/32-32] [AS1 11.0.0.0/8, AS1 2001:db9::/32]"
}

test "one origin's announcements don't loosen another's authorization" {
  expect plan_of("10.0.0.0/8", [2, 1], ["1 10.0.0.0/8 10.0.0.0/9", "2 10.0.0.0/9 10.128.0.0/9"])
    == "[AS1 10.0.0.0/8-8, AS1 10.0.0.0/9-9, AS2 10.0.0.0/9-9, AS2 10.128.0.0/9-9] []"
}

test "an announcement that's only partly held is uncovered, and isn't used to join others" {
  expect plan_of("10.0.0.0/9", [1], ["1 10.0.0.0/8 10.0.0.0/9 10.128.0.0/9"])
    == "[AS1 10.0.0.0/9-9] [AS1 10.0.0.0/8, AS1 10.128.0.0/9]"
}

test "an authorization can span neighboring holdings" {
  expect plan_of("10.128.0.0/9 10.0.0.0/9", [1], ["1 10.0.0.0/8 10.0.0.0/9 10.128.0.0/9"])
    == "[AS1 10.0.0.0/8-9] []"
}

test "blocks aren't joined under a prefix that isn't announced, though that takes more entries" {
  announced = prefixes("10.0.0.0/22 10.0.0.0/24 10.0.1.0/24 10.0.2.0/24 10.0.3.0/24")
  plan = minimize(prefixes("10.0.0.0/8"), [64500], _ => announced)
  expect plan.authorizations.map(roa => "{roa}") == [
    "AS64500 10.0.0.0/22-22",
    "AS64500 10.0.0.0/24-24",
    "AS64500 10.0.1.0/24-24",
    "AS64500 10.0.2.0/24-24",
    "AS64500 10.0.3.0/24-24",
  ]

  expect not plan.admits(Announcement { origin: 64500, prefix: Prefix.parse("10.0.0.0/23") })
}

test "repeats count once" {
  expect plan_of("10.0.0.0/8 10.0.0.0/8", [1, 1], ["1 10.0.0.0/8 ::/0 10.0.0.0/8 ::/0"])
    == "[AS1 10.0.0.0/8-8] [AS1 ::/0]"
}

// The low 16 bits of these origins are in the opposite order, and two of them are alike.
test "both lists keep 32-bit origins apart, and sort them by all their bits" {
  origins: List<Origin> = [0xffff_0000, 65_538, 2, 0x8000_0001]
  plan = minimize(prefixes("10.0.0.0/8"), origins, _ => prefixes("11.0.0.0/8 10.0.0.0/8"))
  expect plan.authorizations.map(roa => roa.origin) == [2, 65_538, 0x8000_0001, 0xffff_0000]
  expect plan.uncovered.map(route => route.origin) == [2, 65_538, 0x8000_0001, 0xffff_0000]
}

test "the lookup is asked about all 32 bits of an origin" {
  expect plan_of("10.0.0.0/8", [65_537], ["1 10.1.0.0/16", "65537 10.2.0.0/16"])
    == "[AS65537 10.2.0.0/16-16] []"
}

const two_origins = "AS1 10.1.0.0/16, AS1 11.1.0.0/16, AS2 10.2.0.0/16, AS2 11.2.0.0/16"

test "each origin is looked up once, in the order given"
    with Router = FakeRouter { routes: two_origins } {
  _ = minimize([], [3, 1, 3, 2, 1], ask_router)
  expect Router.announced.calls.map(call => call.args.origin) == [3, 1, 2]
}

test "a router's answers are planned for the origins that gave them"
    with Router = FakeRouter { routes: two_origins } {
  expect summary(minimize(prefixes("10.0.0.0/8"), [2, 1], ask_router))
    == "[AS1 10.1.0.0/16-16, AS2 10.2.0.0/16-16] [AS1 11.1.0.0/16, AS2 11.2.0.0/16]"
}

test "a failed lookup gives the caller's failure, and no plan"
    with Router = FakeRouter { routes: two_origins, down_for: 2 } {
  expect minimize([], [1, 2, 3], ask_router) fails RouterDown { origin: 2 }
  expect Router.announced.calls.size == 2
}

test "a route listed for origin 0 is refused, before any lookup"
    with Router = FakeRouter { routes: "AS64500 10.1.0.0/16, AS0 10.0.0.0/24" } {
  expect minimize(prefixes("10.0.0.0/8"), [64500, 0], ask_router) fails ZeroOrigin
  expect Router.announced never called
}

test "origin 0 is refused even if it has no routes, and ahead of the lookup's own failure" {
  expect minimize([], [64500, 0], only_origin_0_answers) fails ZeroOrigin
  expect minimize([], [64500], only_origin_0_answers) fails RouterDown { origin: 64500 }
}

fn only_origin_0_answers(origin: Origin) -> List<Prefix> {
  if origin != 0 { fail RouterDown { origin } }
  []
}

test "the refusal names origin 0, and says that no route can have it" {
  expect minimize([], [0], _ => []) fails problem
    and "{problem}" == "origin 0 is reserved, and no route can have it"
}

test "the lowest and highest origins are planned, and the plan admits nothing from origin 0" {
  block = Prefix.parse("10.0.0.0/24")
  plan = minimize(prefixes("10.0.0.0/8"), [1, 4_294_967_295], _ => [block])
  expect summary(plan) == "[AS1 10.0.0.0/24-24, AS4294967295 10.0.0.0/24-24] []"
  expect not plan.admits(Announcement { origin: 0, prefix: block })
}

test "an authorization for AS0 can be built and printed, but admits nothing" {
  roa = Authorization { origin: 0, prefix: Prefix.parse("10.0.0.0/23"), max_length: 24 }
  expect "{roa}" == "AS0 10.0.0.0/23-24"

  block = Prefix.parse(each("10.0.0.0/23", "10.0.1.0/24"))
  route = Announcement { origin: each(0, 64500), prefix: block }
  expect not roa.admits(route)
  expect not Plan { authorizations: [roa], uncovered: [] }.admits(route)
}

test "a route that's printed with no length gives no plan" {
  holdings = prefixes("192.0.2.0/24")
  expect minimize(holdings, [64500], _ => prefixes("192.0.2.0")) fails BadPrefix { entry }
    and entry == "192.0.2.0"

  expect plan_of("192.0.2.0/24", [64500], ["64500 192.0.2.0/24"]) == "[AS64500 192.0.2.0/24-24] []"
}
