fn route(origin: Origin, text: Str) -> Announcement {
  Announcement { origin, prefix: Prefix.parse(text) }
}

test "an authorization admits its origin's blocks, down to its maximum length" {
  roa = Authorization { origin: 64500, prefix: Prefix.parse("10.0.0.0/22"), max_length: 23 }
  expect roa.admits(route(64500, each("10.0.0.0/22", "10.0.0.0/23", "10.0.2.0/23")))
  expect not roa.admits(route(64500, each("10.0.0.0/21", "10.0.0.0/24", "10.0.4.0/23", "a00::/22")))
  expect not roa.admits(route(64501, "10.0.0.0/22"))
  expect "{roa}" == "AS64500 10.0.0.0/22-23"
}

test "an IPv6 authorization admits blocks on both sides of the middle of an address" {
  roa = Authorization { origin: 1, prefix: Prefix.parse("2001:db8::/63"), max_length: 65 }
  expect roa.admits(route(1, each("2001:db8::/63", "2001:db8:0:1::/64", "2001:db8:0:1:8000::/65")))
  expect not roa.admits(route(1, each("2001:db8::/62", "2001:db8::/66", "2001:db8:0:2::/64")))
}

test "an IPv6 authorization compares the low half of an address too" {
  roa = Authorization { origin: 1, prefix: Prefix.parse("2001:db8::10/126"), max_length: 128 }
  expect roa.admits(route(1, each("2001:db8::10/128", "2001:db8::13/128")))
  expect not roa.admits(route(1, each("2001:db8::f/128", "2001:db8::14/128", "2001:db9::10/128")))
}

test "an authorization for a whole family admits nothing of the other" {
  all_v4 = Authorization { origin: 1, prefix: Prefix.parse("0.0.0.0/0"), max_length: 32 }
  all_v6 = Authorization { origin: 1, prefix: Prefix.parse("::/0"), max_length: 128 }
  v4 = route(1, each("0.0.0.0/0", "10.0.0.1/32"))
  v6 = route(1, each("::/0", "a00:1::/32", "::ffff:10.0.0.1/128"))
  expect all_v4.admits(v4) and not all_v4.admits(v6)
  expect all_v6.admits(v6) and not all_v6.admits(v4)
}

test "an authorization admits no origin that differs from its own in one bit" {
  origin: Origin = each(0, 1, 64500, 4_200_000_000)
  roa = Authorization { origin, prefix: Prefix.parse("10.0.0.0/8"), max_length: 8 }
  expect roa.admits(route(origin, "10.0.0.0/8")) == (origin != 0)
  for at in 0..32 {
    expect not roa.admits(route(origin ^ (u32(1) << at), "10.0.0.0/8"))
  }
}

test "announcements sort by origin, family, address and length" {
  routes = [
    route(9, "9.0.0.0/24"),
    route(9, "10.0.0.0/8"),
    route(9, "10.0.0.0/9"),
    route(9, "200.0.0.0/8"),
    route(9, "::/0"),
    route(9, "::1/128"),
    route(9, "::8000:0:0:0/65"),
    route(9, "0:0:0:1::/64"),
    route(9, "8000::/1"),
    route(10, "0.0.0.0/0"),
    route(65_535, "0.0.0.0/0"),
    route(65_536, "0.0.0.0/0"),
    route(0x7fff_ffff, "0.0.0.0/0"),
    route(0x8000_0000, "0.0.0.0/0"),
    route(0xffff_ffff, "0.0.0.0/0"),
  ]

  expect sorted(Set.of(routes.reversed())) == routes
}

expect "{route(64500, "2001:db8::/32")}" == "AS64500 2001:db8::/32"

test "an origin prints as one unsigned number, whatever its size" {
  (origin, name): (Origin, Str) = each(
    (0, "AS0"),
    (65_535, "AS65535"),
    (65_536, "AS65536"),
    (0x8000_0000, "AS2147483648"),
    (0xffff_ffff, "AS4294967295"),
  )

  roa = Authorization { origin, prefix: Prefix.parse("2001:db8::/32"), max_length: 128 }
  expect "{roa}" == "{name} 2001:db8::/32-128"
  expect "{route(origin, "192.0.2.0/24")}" == "{name} 192.0.2.0/24"
}

test "an authorization that's read prints as it was written" {
  text = each(
    "AS64500 10.0.0.0/23-24",
    "AS0 2001:db8::/32-128",
    "AS0 0.0.0.0/0-0",
    "AS1 192.0.2.1/32-32",
    "AS4294967295 ::ffff:10.0.0.0/104-128",
  )
  expect "{Authorization.parse(text)}" == text
}

test "with no maximum length, the maximum is the prefix's own length" {
  expect "{Authorization.parse("AS4294967295 10.0.0.0/23")}" == "AS4294967295 10.0.0.0/23-23"
  expect "{Authorization.parse("AS1 2001:DB8:0::/48")}" == "AS1 2001:db8::/48-48"
}

test "an authorization with a bad prefix or maximum length is refused" {
  text = each(
    "AS64500 10.0.0.0/23-22",
    "AS64500 10.0.0.0/23-33",
    "AS64500 10.0.0.0/23-",
    "AS64500 10.0.0.0-24",
    "AS64500 10.0.1.0/23-24",
    "AS64500 10.0.0.0/23-024",
    "AS64500 10.0.0.0/23-+24",
    "AS64500 10.0.0.0/23--24",
    "AS64500 10.0.0.0/23-24-24",
    "AS64500 10.0.0.0/23-280",
    "AS64500 10.0.0.0/23-18446744073709551640",
    "AS64500 0.0.0.0/0-00",
    "AS64500 ::/0-129",
  )
  expect Authorization.parse(text) fails BadAuthorization { entry } and entry == text
}

test "an authorization with a bad origin is refused" {
  origin = each(
    "AS4294967296",
    "AS18446744073709551617",
    "AS064500",
    "AS00",
    "64500",
    "as64500",
    "AS",
    "AS+1",
    "AS-0",
    "AS1.10",
    "AS1_000",
    "AS١",
  )
  text = "{origin} 10.0.0.0/23"
  expect Authorization.parse(text) fails BadAuthorization { entry } and entry == text
}

test "an authorization with a part missing, or any space but its one, is refused" {
  text = each(
    "",
    "AS1",
    "AS1 ",
    " AS1 10.0.0.0/8",
    "AS 1 10.0.0.0/8",
    "AS1  10.0.0.0/8",
    "AS1\t10.0.0.0/8",
    "AS1 10.0.0.0/8 ",
    "AS1 10.0.0.0/8 -9",
    "AS1 10.0.0.0/8- 9",
    "AS1 10.0.0.0/8-9\n",
  )
  expect Authorization.parse(text) fails BadAuthorization { entry } and entry == text
}

test "a refusal quotes the text, and shows what an authorization looks like" {
  expect Authorization.parse("AS1") fails problem
    and "{problem}" == `"AS1" isn't an authorization, such as AS64500 192.0.2.0/24-24`
}
