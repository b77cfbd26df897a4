// Lemmas about masks, and about the tree that prefixes form. Other proofs use these in place of
// bits.

part of prefix

proof fn mask_compares_bits(a: U128, b: U128, count: Length) {
  claim (leading_bits(a, count) == leading_bits(b, count)) == start_alike(a, b, count) by bits
}

proof fn mask_clears_bits(address: U128, count: Length) {
  claim (leading_bits(address, count) == address) == is_clear_from(address, count) by bits
}

pub proof fn covers_itself(block: Prefix) { claim block.covers(block) }

pub proof fn covering_is_transitive(a: Prefix, b: Prefix, c: Prefix) {
  require a.covers(b), b.covers(c)
  claim a.covers(c)
}

// Two blocks never overlap in part.
pub proof fn blocks_nest(a: Prefix, b: Prefix, shared: Prefix) {
  require a.covers(shared), b.covers(shared), a.length <= b.length
  claim a.covers(b)
  claim if a.length == b.length { a == b }
}

pub proof fn is_in_one_half(whole: Prefix, inner: Prefix) {
  require whole.covers(inner), whole.length < inner.length
  claim whole.halves() is some((lower, upper)) and (lower.covers(inner) or upper.covers(inner))

  next_bit_chooses(whole.address, inner.address, whole.length)
}

// This is `a.value() < b.value()`, word by word, as a proof by bits needs it.
spec fn is_lower(a: U128, b: U128) -> Bool {
  a.high < b.high or (a.high == b.high and a.low < b.low)
}

pub proof fn cover_comes_first(outer: Prefix, inner: Prefix) {
  claim if outer.covers(inner) { not precedes(inner, outer) }
}

// A block that comes after `outer`, and no later than something inside it, is longer than it.
pub proof fn between_is_longer(outer: Prefix, between: Prefix, inner: Prefix) {
  require precedes(outer, between), not precedes(inner, between)
  claim if outer.covers(inner) { outer.length < between.length }

  mask_rounds_down(between.address, inner.address, between.length, outer.length)
}

// A mask gives the nearest start of a block at or below the address.
proof fn mask_rounds_down(start: U128, address: U128, length: Length, count: Length) {
  claim not is_lower(address, leading_bits(address, count)) by bits
  claim if leading_bits(start, length) == start
      and length <= count
      and not is_lower(address, start) {
    not is_lower(leading_bits(address, count), start)
  } by bits
}

proof fn set_bits_add_up(address: U128, count: Length) {
  require leading_bits(address, count) == address

  spec last = address.bit_or(u128.max_value.shr(count))
  claim if count <= 64 {
    last.high == address.high + (1 << (64 - count)) - 1
      and address.low == 0
      and last.low == (1 << 64) - 1
  } else {
    last.high == address.high and last.low == address.low + (1 << (128 - count)) - 1
  } by bits
}

// No block is empty.
pub spec fn Prefix.first_single(self) -> Prefix {
  claim result.length == @family.width and @covers(result)

  Prefix { family: @family, address: @address, length: @family.width }
}

proof fn next_bit_chooses(start: U128, address: U128, count: Length) {
  require count < 128, leading_bits(address, count) == start
  claim leading_bits(address, count + 1) == start
    or leading_bits(address, count + 1) == start.bit_or(U128 { low: 1 }.shl(127 - count)) by bits
}

// The rest say why std's masking leaves a prefix's address as it is.
proof fn is_a_network_start(block: Prefix, first: addr.Addr) {
  require block.is_block(first, block.length)
  claim addr.is_network_start(first, block.length)

  match first {
    :v4(bits) => v4_is_clear_after(block.address, bits, block.length)
    :v6(_, _) => v6_is_clear_after(block.address, block.length)
  }
}

proof fn v4_is_clear_after(address: U128, bits: u32, count: Length) {
  require count <= 32, address.high == bits * (1 << 32), leading_bits(address, count) == address
  claim count == 32 or u64(bits) <<% (32 + count) == 0 by bits
}

proof fn v6_is_clear_after(address: U128, count: Length) {
  require leading_bits(address, count) == address
  claim if count >= 64 {
    count == 128 or address.low <<% (count - 64) == 0
  } else {
    address.low == 0 and address.high <<% count == 0
  } by bits
}

proof fn one_start_for_each_network(a: addr.Addr, b: addr.Addr, length: Length) {
  require addr.is_network_start(a, length), addr.is_network_start(b, length)
  require addr.shares_prefix(a, length, b)
  claim a == b
}
