// The address space that an operator holds.

part proofs/holdings

import ./prefix { Prefix }

// Whenever both halves of a block are in `blocks`, so is the block. So a prefix that takes several
// holdings to fill is still found by looking only at itself and the blocks above it.
pub type Holdings { blocks: Set<Prefix> }

// Each single address in the block is in one of the holdings.
pub spec fn is_held(held: [Prefix], block: Prefix) -> Bool {
  every single: Prefix {
    if single.length == single.family.width and block.covers(single) {
      any holding in held { holding.covers(single) }
    }
  }
}

// The holdings may come in any order, and may overlap.
pub fn Holdings.new(held: [Prefix]) -> Holdings {
  claim every block: Prefix { result.has_cover(block) == is_held(held, block) }

  var blocks = Set<Prefix>()
  for at, holding in held {
    invariant every added in blocks { is_held(held, added) }
    invariant every done in held[..at] { blocks.has(done) }
    invariant every whole: Prefix {
      if has_both_halves(blocks, whole) { blocks.has(whole) }
    }

    // Adds the holding, and each block above it that it completes.
    var block = holding
    loop {
      invariant is_held(held, block)
      invariant every added in blocks { is_held(held, added) }
      invariant every done in held[..at] { blocks.has(done) }
      invariant block == holding or blocks.has(holding)
      invariant every whole: Prefix {
        if has_both_halves(blocks, whole) { blocks.has(whole) or whole == block }
      }

      blocks.add(block)
      parent = block.parent() else break
      if not has_both_halves(blocks, parent) { break }
      proof halves_fill_whole(held, parent)
      block = parent
    }
  }

  made = Holdings { blocks }
  prove every block: Prefix { made.has_cover(block) == is_held(held, block) } by {
    if is_held(held, block) {
      held_block_has_cover(held, made, block)
    } else {
      covered_block_is_held(held, made, block)
    }
  }

  made
}

fn has_both_halves(blocks: Set<Prefix>, block: Prefix) -> Bool {
  block.halves() is some((lower, upper)) and blocks.has(lower) and blocks.has(upper)
}

// Returns whether every address of the prefix is held.
pub fn Holdings.contains(self, wanted: Prefix) -> Bool {
  claim result == @has_cover(wanted)

  var block = wanted
  while not @blocks.has(block) {
    invariant every other in @blocks {
      if other.covers(wanted) { other.length <= block.length }
    }

    prove every other in @blocks {
      if other.covers(wanted) { other.length < block.length }
    } by {
      if other.length == block.length { prefix.blocks_nest(other, block, wanted) }
    }

    parent = block.parent() else return false
    block = parent
  }

  true
}

pub spec fn Holdings.has_cover(self, wanted: Prefix) -> Bool {
  any block in @blocks { block.covers(wanted) }
}
