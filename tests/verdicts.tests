import roa
import ./written

fn verdicts(authorizations: Str, routes: Str) -> Text {
  found = roa.verdicts(written.authorizations(authorizations), written.routes(routes))
  found.map(verdict => "{verdict}").join(", ")
}

expect verdicts("AS1 10.0.0.0/8", "") == ""
expect verdicts("", "AS1 10.0.0.0/8, AS0 ::/0") == "not found, not found"

test "each route gets its verdict, in the order given" {
  routes = "AS64500 10.0.16.0/20, AS64500 10.0.1.0/24, AS64501 10.0.0.0/16, AS0 10.9.0.0/16, "
    + "AS64500 10.0.0.0/7, AS64500 a00::/16, AS64500 10.0.16.0/20"
  expect verdicts("AS64500 10.0.0.0/16-20, AS0 10.0.0.0/8-32", routes)
    == "valid, invalid, invalid, invalid, not found, not found, valid"
}

test "the greatest maximum length for a prefix counts, wherever it's listed" {
  published = each("AS1 10.0.0.0/8-9, AS1 10.0.0.0/8-8", "AS1 10.0.0.0/8-8, AS1 10.0.0.0/8-9")
  expect verdicts(published, "AS1 10.0.0.0/9, AS1 10.0.0.0/10") == "valid, invalid"
}

test "a nearer authorization that refuses a route doesn't hide one that admits it" {
  expect verdicts("AS1 10.0.0.0/8-24, AS1 10.0.0.0/16, AS2 10.0.0.0/24", "AS1 10.0.0.0/24")
    == "valid"
}

test "one origin's maximum length does nothing for another" {
  expect verdicts("AS1 ::/0-128, AS65537 ::/0", "AS1 ::1/128, AS65537 ::1/128") == "valid, invalid"
}

test "authorizations that fill a block between them don't cover it" {
  expect verdicts("AS1 10.0.0.0/24, AS1 10.0.1.0/24", "AS1 10.0.0.0/23") == "not found"
}
