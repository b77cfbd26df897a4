// What an Index keeps true of its entries.

part of index

spec fn are_in_order(entries: [Entry]) -> Bool {
  every j in 0..entries.size {
    every i in 0..j { precedes(entries[i].block, entries[j].block) }
  }
}

// Each link goes back, and passes over no block that's shorter than its own.
spec fn are_linked(entries: [Entry]) -> Bool {
  every at in 0..entries.size {
    -1 <= entries[at].shorter < at and every between in entries[at].shorter + 1..at {
      entries[between].block.length >= entries[at].block.length
    }
  }
}
