// Laws that join several of the package's functions. This file is only here for its proofs.

import addr
import ./holdings { is_held }
import ./prefix { Prefix }
import ./roa { Announcement, Authorization, Origin, Plan }

// The harms that an operator is spared, for any table of routes that a lookup might read.
pub fn plan_from_table(holdings: [Prefix], table: Map<Origin, List<Prefix>>) -> Plan {
  // A forged route never looks valid.
  claim every route: Announcement {
    if result.admits(route) {
      table.get(route.origin) is some(blocks) and blocks.has(route.prefix)
    }
  }

  // A live route is never made invalid without a word.
  claim every route: Announcement {
    if table.get(route.origin) is some(blocks) and blocks.has(route.prefix) {
      result.admits(route) != result.uncovered.has(route)
    }
  }

  claim never panics

  roa.minimize(holdings, table.keys(), origin => table.get(origin) else [])
}

// What's printed for a prefix is read back as the same prefix.
pub proof fn prefix_reads_back(block: Prefix) {
  claim Prefix.parse("{block}") == block

  addr.text_round_trip(block.net().first)
}

// These two pin down `is_held`, which the claims on `minimize` take as the meaning of the holdings.
pub proof fn a_holding_holds_its_blocks(held: [Prefix], holding: Prefix, block: Prefix) {
  require held.has(holding), holding.covers(block)
  claim is_held(held, block)
}

pub proof fn a_block_apart_from_every_holding_is_not_held(held: [Prefix], block: Prefix) {
  require every holding in held { not holding.covers(block) and not block.covers(holding) }
  claim not is_held(held, block)

  single = block.first_single()
  prove every holding in held { not holding.covers(single) } by {
    if holding.covers(single) {
      (outer, inner) = if holding.length <= block.length {
        (holding, block)
      } else {
        (block, holding)
      }

      prefix.blocks_nest(outer, inner, single)
    }
  }
}

// SPEC.md's fourth rule, which follows from `minimize`'s claim that its plan is the smallest.
// Whatever takes the place of two authorizations, that changes what the plan admits.
pub proof fn no_two_can_be_joined(plan: Plan, first: Int, second: Int, joined: Authorization) {
  require plan.is_smallest(), 0 <= first < second < plan.authorizations.size

  spec rival = plan.authorizations.with_item_at(first, joined).without(second)
  claim any route: Announcement {
    plan.admits(route) != any roa in rival { roa.admits(route) }
  }
}
