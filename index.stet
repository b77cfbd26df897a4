// Finds which of a set of blocks cover a given one.
//
// Looking up each block above the given one, as Holdings does, can take 129 lookups in a large Set.
// This takes one binary search, and then follows links back to ever shorter blocks.

part proofs/index

import ./prefix { Prefix, precedes }

pub type Index { entries: List<Entry> }
  claim are_in_order(@entries) and are_linked(@entries)

// `shorter` is the position of the nearest earlier block that's shorter than this one, or -1.
type Entry { block: Prefix, shorter: Int }

pub fn Index.new(blocks: Set<Prefix>) -> Index {
  claim every block: Prefix { result.has(block) == blocks.has(block) }

  in_order = prefix.sorted(blocks)
  var entries = List<Entry>()
  for at, block in in_order {
    invariant entries.size == at and every done in 0..at { entries[done].block == in_order[done] }
    invariant are_linked(entries)

    var shorter = entries.size - 1
    while shorter >= 0 and entries[shorter].block.length >= block.length {
      invariant -1 <= shorter < at
      invariant every between in shorter + 1..at { entries[between].block.length >= block.length }
      decreases shorter + 1

      shorter = entries[shorter].shorter
    }

    entries.push(Entry { block, shorter })
  }

  Index { entries }
}

pub spec fn Index.has(self, block: Prefix) -> Bool {
  any entry in @entries { entry.block == block }
}

// Returns the blocks that cover `wanted`.
pub fn Index.covering(self, wanted: Prefix) -> List<Prefix> {
  claim every block: Prefix { result.has(block) == (@has(block) and block.covers(wanted)) }

  var found = List<Prefix>()

  // Whatever is between a cover and `wanted` is inside that cover, so no link passes over one.
  var at = @entries.partition_point(entry => entry.block.sort_key() <= wanted.sort_key()) - 1
  spec last = at
  prove every i in 0..@entries.size { (i <= last) == not precedes(wanted, @entries[i].block) }

  // No cover sorts after `wanted`, so the search has left none out.
  prove every i in last + 1..@entries.size { not @entries[i].block.covers(wanted) } by {
    // A cover starts no later than what's inside it, and is no longer.
    prefix.cover_comes_first(@entries[i].block, wanted)
  }

  while at >= 0 {
    invariant -1 <= at <= last
    invariant every i in at + 1..@entries.size {
      if @entries[i].block.covers(wanted) { found.has(@entries[i].block) }
    }

    decreases at + 1

    entry = @entries[at]
    prove every i in entry.shorter + 1..at { not @entries[i].block.covers(wanted) } by {
      prefix.between_is_longer(@entries[i].block, entry.block, wanted)
    }

    if entry.block.covers(wanted) { found.push(entry.block) }
    at = entry.shorter
  }

  found
}
