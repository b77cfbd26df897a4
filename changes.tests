fn roas(texts: [Str]) -> List<Authorization> { texts.map(Authorization.parse) }

test "a change prints as a word and the authorization" {
  roa = Authorization.parse("AS64500 10.0.0.0/23-24")
  expect "{Change.add(roa)}" == "add AS64500 10.0.0.0/23-24"
  expect "{Change.withdraw(roa)}" == "withdraw AS64500 10.0.0.0/23-24"
}

test "additions and withdrawals go by family, last address, length, origin and maximum length" {
  in_order = roas([
    "AS9 10.0.0.0/24",
    "AS8 10.0.1.0/24-32",
    "AS9 10.0.1.0/24-24",
    "AS9 10.0.1.0/24-25",
    "AS2147483648 10.0.1.0/24",
    "AS8 10.0.0.0/23",
    "AS9 255.255.255.255/32",
    "AS9 0.0.0.0/0",
    "AS9 ::1/128",
    "AS9 ::8000:0:0:0/65",
    "AS9 ::/64",
    "AS9 8000::/2",
    "AS9 ::/0",
  ])

  held = [Prefix.parse("0.0.0.0/0"), Prefix.parse("::/0")]
  origins: List<Origin> = [8, 9, 0x8000_0000]
  expect Difference.new(held, origins, in_order.reversed(), []).additions == in_order
  expect Difference.new(held, origins, [], in_order.reversed() + in_order).withdrawals == in_order
}

test "what's left alone goes by origin, family, address, length and maximum length" {
  in_order = roas([
    "AS0 ::/0",
    "AS1 10.0.0.0/8-8",
    "AS1 10.0.0.0/8-32",
    "AS1 10.0.0.0/9",
    "AS1 200.0.0.0/7",
    "AS1 ::/0",
    "AS2147483648 0.0.0.0/0",
  ])

  expect Difference.new([], [], [], in_order.reversed() + in_order).left_alone == in_order
}

test "only a listed origin's authorization for a block that's wholly held is withdrawn" {
  held = [Prefix.parse("10.0.0.0/24"), Prefix.parse("10.0.1.0/24")]
  published = roas(["AS1 10.0.0.0/23", "AS1 10.0.0.0/22", "AS2 10.0.0.0/23"])
  expect Difference.new(held, [1], [], published)
    == Difference { additions: [], withdrawals: published[..1], left_alone: published[1..] }
}

test "an authorization with another maximum length isn't the same one" {
  planned = roas(["AS1 10.0.0.0/9", "AS1 10.128.0.0/9"])
  published = roas(["AS1 10.0.0.0/9-10", "AS1 10.128.0.0/9"])
  expect Difference.new([Prefix.parse("10.0.0.0/8")], [1], planned, published)
    == Difference { additions: planned[..1], withdrawals: published[..1], left_alone: [] }
}
