// Blocks of IPv4 and IPv6 addresses, their order, and the bit logic that says when one covers
// another.

part proofs/prefix

import addr
import u128 { U128 }

pub table Family | width: Length {
  v4             | 32
  v6             | 128
}

// A number of leading bits.
pub type Length = Int where 0 <= it <= 128

// The addresses of one family that share their first `length` bits. An IPv4 address is kept in the
// top 32 bits of `address`, so that the same masks serve both families. The bits after the first
// `length` are 0, so two prefixes are equal just when they're the same block.
pub type Prefix {
  pub readonly family: Family,
  pub readonly address: U128,
  pub readonly length: Length,
} where length <= family.width and leading_bits(address, length) == address

pub Prefix is Equal

// Text that isn't a prefix.
pub data BadPrefix { entry: Text }

BadPrefix is Shown {
  fn text(self) -> Text {
    claim appears_at(result, "\"" + @entry + "\" isn't a prefix", 0)

    "\"{@entry}\" isn't a prefix, such as 192.0.2.0/24 or 2001:db8::/32"
  }
}

Prefix is Shown {
  fn text(self) -> Text {
    claim result == @cidr_text()

    "{@net()}"
  }
}

// This lets a prefix be a field in JSON, where it's a string.
pub Prefix is FromText {
  misfit = "must be a prefix, such as 192.0.2.0/24 or 2001:db8::/32"

  fn read(text: Str) -> Prefix? {
    claim (result is not none) == (Prefix.parse(text) returns _)
    claim if result is some(block) { block == Prefix.parse(text) }
    claim never panics

    Prefix.parse(text) catch _ { none }
  }
}

// Returns the block of this length that starts at `address`. It's none if the family has no such
// length, or if the address has a bit set after it, as in 10.1.2.3/8. That's likely a slip, and
// clearing the bits could take in far more than was meant.
pub fn Prefix.new(family: Family, address: U128, length: Int) -> Prefix? {
  claim (result is not none) == (0 <= length <= family.width and is_clear_from(address, length))
  claim if result is some(made) {
    made.family == family and made.address == address and made.length == length
  }

  if not (0 <= length <= family.width) { return none }
  proof mask_clears_bits(address, length)
  if leading_bits(address, length) != address { return none }
  Prefix { family, address, length }
}

// Reads CIDR notation, such as 192.0.2.0/24 or 2001:db8::/32. Like `new`, this refuses a bit that's
// set after the length. It also refuses an address with no length, since 192.0.2.0 may mean that
// one address, or be how a router prints 192.0.2.0/24.
pub fn Prefix.parse(text: Str) -> Prefix fails BadPrefix {
  spec written = addr.parsed_cidr(text)
  claim succeeds
    == (text.has('/') and written is some((first, length)) and addr.is_network_start(first, length))
  claim if succeeds {
    written is some((first, length)) and result.is_block(first, length)
  }

  // The length is never a guess. It's the number that the text has after its slash.
  claim if succeeds {
    text.cut('/').1 is some(digits) and digits.parse_digits(10) == Int(result.length)
  }

  claim if fails BadPrefix { entry } { entry == text }
  claim never panics

  if not text.has('/') { fail BadPrefix { entry: text } }
  Prefix.from_net(addr.parse_net(text) else fail BadPrefix { entry: text })
}

// std reads an address with no length as that one address, so for text use `parse`, and for JSON
// make the field a Prefix.
pub fn Prefix.from_net(net: addr.Net) -> Prefix {
  claim result.is_block(net.first, net.prefix_length)

  made = match net.first {
    :v4(bits) => Prefix.new(:v4, U128 { high: u64(bits) << 32 }, net.prefix_length)
    :v6(high, low) => Prefix.new(:v6, U128 { high, low }, net.prefix_length)
  }

  made else panic("a Net has no bits set after its length")
}

pub fn Prefix.net(self) -> addr.Net {
  claim @is_block(result.first, result.prefix_length)
  claim never panics

  first: addr.Addr = match @family {
    :v4 => :v4(u32(@address.high >> 32))
    :v6 => :v6(@address.high, @address.low)
  }

  net = addr.Net.new(first, @length) else panic("a prefix's length suits its family")
  proof is_a_network_start(self, first)
  proof one_start_for_each_network(first, net.first, @length)
  net
}

// Keeps the first `count` bits of an address, and clears the rest.
fn leading_bits(address: U128, count: Length) -> U128 {
  address.bit_and(u128.max_value.shl(128 - count))
}

// Returns whether every address of `other` is in this block. A prefix covers itself.
pub fn Prefix.covers(self, other: Prefix) -> Bool {
  claim result
    == (@family == other.family
      and @length <= other.length
      and start_alike(@address, other.address, @length))

  proof mask_compares_bits(@address, other.address, @length)
  @family == other.family
    and @length <= other.length
    and leading_bits(other.address, @length) == @address
}

// The address with every bit after the length set. For IPv4 that includes the 96 unused bits, which
// makes no difference to the order of two of these.
internal fn Prefix.last_address(self) -> U128 {
  claim result.value() == @address.value() + (1 << (128 - @length)) - 1

  proof set_bits_add_up(@address, @length)
  @address.bit_or(u128.max_value.shr(@length))
}

// The block that this is one half of, or none for a whole family's addresses.
internal fn Prefix.parent(self) -> Prefix? {
  claim (result is none) == (@length == 0)
  claim if result is some(parent) { parent.covers(self) and parent.length == @length - 1 }

  if @length == 0 { return none }
  Prefix { family: @family, address: leading_bits(@address, @length - 1), length: @length - 1 }
}

// The lower and upper halves of this block, or none for a single address.
internal fn Prefix.halves(self) -> (Prefix, Prefix)? {
  claim (result is none) == (@length == @family.width)
  claim if result is some((lower, upper)) {
    @covers(lower)
      and @covers(upper)
      and lower.length == @length + 1
      and upper.length == @length + 1
  }

  claim if result is some((lower, upper)) { lower.parent() == self and upper.parent() == self }

  if @length == @family.width { return none }
  next_bit = U128 { low: 1 }.shl(127 - @length)
  lower = Prefix { family: @family, address: @address, length: @length + 1 }
  upper = Prefix { family: @family, address: @address.bit_or(next_bit), length: @length + 1 }
  (lower, upper)
}

// Prefixes sort by this, into the order of `precedes`.
internal fn Prefix.sort_key(self) -> (Int, u64, u64, Int) {
  (Int(@family), @address.high, @address.low, @length)
}

pub fn sorted(blocks: Set<Prefix>) -> List<Prefix> {
  claim every block: Prefix { result.has(block) == blocks.has(block) }
  claim are_in_order(result)

  blocks.keys().sorted_by(block => block.sort_key())
}

// The order is IPv4 before IPv6, then by address and length. So a block is followed at once by all
// those inside it.
pub spec fn precedes(a: Prefix, b: Prefix) -> Bool {
  if a.family != b.family { return a.family == :v4 }
  if a.address != b.address { return a.address.value() < b.address.value() }
  a.length < b.length
}

// Nothing precedes itself, so a list that's in this order has no repeats.
pub spec fn are_in_order(blocks: [Prefix]) -> Bool {
  every j in 0..blocks.size {
    every i in 0..j { precedes(blocks[i], blocks[j]) }
  }
}

// The address as std writes it, which for IPv6 is by RFC 5952, and then a slash and the length.
pub spec fn Prefix.cidr_text(self) -> [u8] { addr.text_of(@net().first) + "/" + decimal(@length) }

// This is the block of that length that starts at one of std's addresses.
pub spec fn Prefix.is_block(self, first: addr.Addr, length: Int) -> Bool {
  @length == length and match first {
    :v4(bits) => @family == :v4 and @address.high == bits * (1 << 32) and @address.low == 0
    :v6(high, low) => @family == :v6 and @address.high == high and @address.low == low
  }
}

// Compares the first `count` bits of two addresses, one bit at a time and with no mask.
pub spec fn start_alike(a: U128, b: U128, count: Int) -> Bool {
  every at in 0..128 {
    if at < count { bit(a, at) == bit(b, at) }
  }
}

pub spec fn is_clear_from(address: U128, first: Int) -> Bool {
  every at in 0..128 {
    if at >= first { bit(address, at) == 0 }
  }
}

// Bit 0 is the most significant.
pub spec fn bit(address: U128, at: Int) -> Int {
  require 0 <= at < 128

  if at < 64 { (address.high >> (63 - at)) & 1 } else { (address.low >> (127 - at)) & 1 }
}
