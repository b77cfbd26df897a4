// Finds which of a set of blocks cover a given one.
//
// Looking up each block above the given one, as Holdings does, can take 129 lookups in a large Set.
// This takes one binary search, and then follows links back to ever shorter blocks.

import ./prefix { Prefix }

pub type Index { entries: List<Entry> }

// `shorter` is the position of the nearest earlier block that's shorter than this one, or -1.
type Entry { block: Prefix, shorter: Int }

pub fn Index.new(blocks: Set<Prefix>) -> Index {
  var entries = List<Entry>()
  for block in blocks.keys().sorted_by(sort_key) {
    var shorter = entries.size - 1
    while shorter >= 0 and entries[shorter].block.length >= block.length {
      shorter = entries[shorter].shorter
    }

    entries.push(Entry { block, shorter })
  }

  Index { entries }
}

// In this order, a block is followed at once by all those inside it.
fn sort_key(block: Prefix) -> (Int, u64, u64, Int) {
  (Int(block.family), block.address.high, block.address.low, block.length)
}

// Returns the blocks that cover `wanted`.
pub fn Index.covering(self, wanted: Prefix) -> List<Prefix> {
  var found = List<Prefix>()

  // Whatever is between a cover and `wanted` is inside that cover, so no link passes over one.
  var at = @entries.partition_point(entry => sort_key(entry.block) <= sort_key(wanted)) - 1
  while at >= 0 {
    entry = @entries[at]
    if entry.block.covers(wanted) { found.push(entry.block) }
    at = entry.shorter
  }

  found
}
