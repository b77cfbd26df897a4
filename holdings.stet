// The address space that an operator holds.

import ./prefix { Prefix }

// Whenever both halves of a block are in `blocks`, so is the block. So a prefix that takes several
// holdings to fill is still found by looking only at itself and the blocks above it.
pub type Holdings { blocks: Set<Prefix> }

// The holdings may come in any order, and may overlap.
pub fn Holdings.new(held: [Prefix]) -> Holdings {
  var blocks = Set<Prefix>()
  for block in held { add_and_join(edit blocks, block) }
  Holdings { blocks }
}

// Adds a block, and each block above it that it completes.
fn add_and_join(edit blocks: Set<Prefix>, first: Prefix) {
  var block = first
  loop {
    blocks.add(block)
    parent = block.parent() else return
    if not has_both_halves(blocks, parent) { return }
    block = parent
  }
}

fn has_both_halves(blocks: Set<Prefix>, block: Prefix) -> Bool {
  block.halves() is some((lower, upper)) and blocks.has(lower) and blocks.has(upper)
}

// Returns whether every address of the prefix is held.
pub fn Holdings.contains(self, wanted: Prefix) -> Bool {
  var block = wanted
  while not @blocks.has(block) { block = block.parent() else return false }
  true
}
