// Lemmas that tie the joined blocks to the addresses that are held.

part of holdings

proof fn part_is_held(held: [Prefix], whole: Prefix, inner: Prefix) {
  require is_held(held, whole), whole.covers(inner)
  claim is_held(held, inner)
}

proof fn halves_fill_whole(held: [Prefix], whole: Prefix) {
  require whole.halves() is some((lower, upper)) and is_held(held, lower) and is_held(held, upper)
  claim is_held(held, whole)

  if whole.halves() is some((lower, upper)) {
    prove every single: Prefix {
      if single.length == single.family.width and whole.covers(single) {
        lower.covers(single) or upper.covers(single)
      }
    } by {
      prefix.is_in_one_half(whole, single)
    }
  }
}

proof fn covered_block_is_held(held: [Prefix], joined: Holdings, block: Prefix) {
  require every added in joined.blocks { is_held(held, added) }
  claim if joined.has_cover(block) { is_held(held, block) }

  prove every added in joined.blocks {
    if added.covers(block) { is_held(held, block) }
  }
}

// By induction, each half has a cover. Either that covers the whole too, or it's the half itself.
proof fn held_block_has_cover(held: [Prefix], joined: Holdings, block: Prefix) {
  require is_held(held, block), every holding in held { joined.blocks.has(holding) }
  require every whole: Prefix {
    if has_both_halves(joined.blocks, whole) { joined.blocks.has(whole) }
  }

  decreases 128 - block.length
  claim joined.has_cover(block)

  prefix.covers_itself(block)
  if block.halves() is some((lower, upper)) {
    // Both halves are held, so the induction applies to each.
    part_is_held(held, block, lower)
    part_is_held(held, block, upper)
    held_block_has_cover(held, joined, lower)
    held_block_has_cover(held, joined, upper)
    cover_of_half(joined, block, lower)
    cover_of_half(joined, block, upper)
  }
}

proof fn cover_of_half(joined: Holdings, whole: Prefix, half: Prefix) {
  require whole.covers(half), half.length == whole.length + 1, joined.has_cover(half)
  claim joined.blocks.has(half) or joined.has_cover(whole)

  prove every added in joined.blocks {
    if added.covers(half) { added == half or added.covers(whole) }
  }
}
