fn v4(address: u32, length: Int) -> Prefix? {
  Prefix.new(:v4, U128 { high: u64(address) << 32 }, length)
}

fn block(family: Family, address: U128, length: Length) -> Prefix {
  Prefix { family, address: leading_bits(address, length), length }
}

test "a length has to suit the family, and the bits after it have to be clear" {
  expect v4(0x0a00_0000, 8) is not none
  expect v4(0xffff_ffff, 32) is not none
  expect v4(0x0a01_0203, 8) is none
  expect v4(0, each(-1, 33)) is none
  expect Prefix.new(:v6, u128.max_value, 128) is not none
  expect Prefix.new(:v6, u128.max_value, each(127, 129)) is none
}

test "a prefix never covers one of the other family" {
  all_v4 = block(:v4, u128.zero, 0)
  all_v6 = block(:v6, u128.zero, 0)
  expect all_v4.covers(all_v4) and all_v6.covers(all_v6)
  expect not all_v4.covers(all_v6) and not all_v6.covers(all_v4)
}

test "a prefix never covers a shorter one" {
  expect block(:v4, u128.zero, 8).covers(block(:v4, u128.zero, 9))
  expect not block(:v4, u128.zero, 9).covers(block(:v4, u128.zero, 8))
}

test "a flipped bit leaves a block just when it's one of the leading bits" {
  address = U128 { high: 0x2001_0db8_85a3_1234, low: 0x8000_8a2e_0370_7335 }
  for at in 0..128 {
    flipped = block(:v6, address.bit_xor(U128 { low: 1 }.shl(127 - at)), 128)
    for length in 0..=128 {
      expect block(:v6, address, length).covers(flipped) == (at >= length)
    }
  }
}

test "a prefix prints as it was written" {
  text = each(
    "0.0.0.0/0",
    "192.0.2.0/24",
    "192.0.2.1/32",
    "255.255.255.255/32",
    "::/0",
    "2001:db8::1/128",
  )
  expect "{Prefix.parse(text)}" == text
}

test "text that isn't exactly one block is refused" {
  text =
    each("", "10.1.2.3/8", "10.0.0.0/33", "10.0.0/8", "10.0.0.0/-1", "2001:db8::1/64", "::/129")
  expect Prefix.parse(text) fails BadPrefix { entry } and entry == text
}

test "text with anything around or inside the block is refused, and kept as it was written" {
  text = each(" 10.0.0.0/8", "10.0.0.0/8\n", "10.0.0.0/8-9", "010.0.0.0/8", "FE80::%eth0/64")
  expect Prefix.parse(text) fails BadPrefix { entry } and entry == text
}

test "an address with no length is refused, in either family" {
  text = each("192.0.2.0", "192.0.2.1", "0.0.0.0", "2001:db8::", "::", "::ffff:10.0.0.1")
  expect Prefix.parse(text) fails BadPrefix { entry } and entry == text
}

expect Prefix.parse("192.0.2.0/") fails BadPrefix { entry: "192.0.2.0/" }

test "a refusal quotes the text, and shows what a prefix looks like" {
  expect Prefix.parse("10.1.2.3/8") fails problem
    and "{problem}" == `"10.1.2.3/8" isn't a prefix, such as 192.0.2.0/24 or 2001:db8::/32`
}

test "each part of an IPv6 address is read into its own bits" {
  made = Prefix.parse("2001:DB8:1:2:3:4:5:0/112")
  expect made.family == :v6 and made.length == 112
  expect made.address == U128 { high: 0x2001_0db8_0001_0002, low: 0x0003_0004_0005_0000 }
}

expect v4(0x0a00_0000, 8) == Prefix.parse("10.0.0.0/8")

test "an IPv4-mapped prefix is IPv6" {
  mapped = Prefix.parse("::ffff:10.0.0.0/104")
  expect mapped.family == :v6 and not Prefix.parse("10.0.0.0/8").covers(mapped)
}

test "any network reads back the same" (first: addr.Addr, length: Length) {
  net = addr.Net.new(first, length) else return
  made = Prefix.from_net(net)
  expect made.net() == net
  expect Prefix.parse("{made}") == made
}

test "covering agrees with std's networks" (first: addr.Addr, a: Length, b: Length) {
  one = addr.Net.new(first, a) else return
  other = addr.Net.new(first.next() else first, b) else return
  expect Prefix.from_net(one).covers(Prefix.from_net(other)) == one.contains_net(other)
}

test "a block is the parent of both its halves" {
  (whole, lower, upper) = each(
    ("0.0.0.0/0", "0.0.0.0/1", "128.0.0.0/1"),
    ("10.0.0.2/31", "10.0.0.2/32", "10.0.0.3/32"),
    ("2001:db8::/63", "2001:db8::/64", "2001:db8:0:1::/64"),
    ("2001:db8::/64", "2001:db8::/65", "2001:db8:0:0:8000::/65"),
    ("::2/127", "::2/128", "::3/128"),
  )

  expect Prefix.parse(whole).halves() == (Prefix.parse(lower), Prefix.parse(upper))
  expect Prefix.parse(each(lower, upper)).parent() == Prefix.parse(whole)
}

expect Prefix.parse("::/0").parent() is none
expect Prefix.parse("10.0.0.1/32").halves() is none
expect Prefix.parse("::1/128").halves() is none
