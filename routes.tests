fn route(origin: Origin, text: Str) -> Announcement {
  Announcement { origin, prefix: Prefix.parse(text) }
}

test "an authorization admits its origin's blocks, down to its maximum length" {
  roa = Authorization { origin: 64500, prefix: Prefix.parse("10.0.0.0/22"), max_length: 23 }
  expect roa.admits(route(64500, each("10.0.0.0/22", "10.0.0.0/23", "10.0.2.0/23")))
  expect not roa.admits(route(64500, each("10.0.0.0/21", "10.0.0.0/24", "10.0.4.0/23", "a00::/22")))
  expect not roa.admits(route(64501, "10.0.0.0/22"))
  expect "{roa}" == "AS64500 10.0.0.0/22-23"
}

test "announcements sort by origin, family, address and length" {
  routes = [
    route(9, "9.0.0.0/24"),
    route(9, "10.0.0.0/8"),
    route(9, "10.0.0.0/9"),
    route(9, "200.0.0.0/8"),
    route(9, "::/0"),
    route(9, "::1/128"),
    route(9, "0:0:0:1::/64"),
    route(10, "0.0.0.0/0"),
  ]

  expect sorted(Set.of(routes.reversed())) == routes
}

expect "{route(64500, "2001:db8::/32")}" == "AS64500 2001:db8::/32"
