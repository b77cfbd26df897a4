// Lemmas about masks, and about the tree that prefixes form. Other proofs use these in place of
// bits.

part of prefix

proof fn mask_compares_bits(a: U128, b: U128, count: Length) {
  claim (leading_bits(a, count) == leading_bits(b, count)) == start_alike(a, b, count) by bits
}

proof fn mask_clears_bits(address: U128, count: Length) {
  claim (leading_bits(address, count) == address) == is_clear_from(address, count) by bits
}

pub proof fn covers_itself(block: Prefix) { claim block.covers(block) }

pub proof fn covering_is_transitive(a: Prefix, b: Prefix, c: Prefix) {
  require a.covers(b), b.covers(c)
  claim a.covers(c)
}

// Two blocks never overlap in part.
pub proof fn blocks_nest(a: Prefix, b: Prefix, shared: Prefix) {
  require a.covers(shared), b.covers(shared), a.length <= b.length
  claim a.covers(b)
  claim if a.length == b.length { a == b }
}

pub proof fn is_in_one_half(whole: Prefix, inner: Prefix) {
  require whole.covers(inner), whole.length < inner.length
  claim whole.halves() is some((lower, upper)) and (lower.covers(inner) or upper.covers(inner))

  next_bit_chooses(whole.address, inner.address, whole.length)
}

proof fn next_bit_chooses(start: U128, address: U128, count: Length) {
  require count < 128, leading_bits(address, count) == start
  claim leading_bits(address, count + 1) == start
    or leading_bits(address, count + 1) == start.bit_or(U128 { low: 1 }.shl(127 - count)) by bits
}
