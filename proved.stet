// Laws that join several of the package's functions. This file is only here for its proofs.

import addr
import ./prefix { Prefix }

// What's printed for a prefix is read back as the same prefix.
pub proof fn prefix_reads_back(block: Prefix) {
  claim Prefix.parse("{block}") == block

  addr.text_round_trip(block.net().first)
}
