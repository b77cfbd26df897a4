import ./prefix { Prefix }

// The authorizations for one origin's prefixes, without the origin.
fn cover_of(prefixes: Str) -> Text {
  announced = prefixes.words().map(text => Announcement { origin: 1, prefix: Prefix.parse(text) })
  smallest_cover(Set.of(announced)).map(roa => "{roa.prefix}-{roa.max_length}").join(" ")
}

expect cover_of("") == ""
expect cover_of("10.0.0.0/8") == "10.0.0.0/8-8"

test "a block and both its halves need one authorization" {
  expect cover_of("10.0.1.0/24 10.0.0.0/23 10.0.0.0/24") == "10.0.0.0/23-24"
}

test "a maximum length never admits a half that isn't announced" {
  expect cover_of("10.0.0.0/23 10.0.1.0/24") == "10.0.0.0/23-23 10.0.1.0/24-24"
}

test "two halves aren't joined under a block that isn't announced" {
  expect cover_of("10.0.0.0/24 10.0.1.0/24") == "10.0.0.0/24-24 10.0.1.0/24-24"
}

test "a maximum length never skips a length that isn't announced" {
  expect cover_of("10.0.0.0/22 10.0.0.0/24 10.0.1.0/24 10.0.2.0/24 10.0.3.0/24")
    == "10.0.0.0/22-22 10.0.0.0/24-24 10.0.1.0/24-24 10.0.2.0/24-24 10.0.3.0/24-24"
}

test "authorizations overlap where that saves one" {
  expect cover_of("10.0.0.0/22 10.0.0.0/23 10.0.2.0/23 10.0.2.0/24 10.0.3.0/24")
    == "10.0.0.0/22-23 10.0.2.0/23-24"
}

test "the shortest and longest prefixes are no different" {
  expect cover_of("0.0.0.0/0 0.0.0.0/1 128.0.0.0/1 ::/0 ::/1") == "0.0.0.0/0-1 ::/0-0 ::/1-1"
  expect cover_of("1.1.1.0/31 1.1.1.0/32 1.1.1.1/32") == "1.1.1.0/31-32"
  expect cover_of("::2/127 ::2/128 ::3/128") == "::2/127-128"
}

test "a maximum length can cross the middle of an IPv6 address" {
  halves = "1::/64 1:0:0:1::/64"
  quarters = "1::/65 1:0:0:0:8000::/65 1:0:0:1::/65 1:0:0:1:8000::/65"
  expect cover_of("1::/63 {halves} {quarters}") == "1::/63-65"
}
