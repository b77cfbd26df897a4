// What has to change for a plan to be published, and in what order.

import ./holdings { Holdings, is_held }
import ./prefix { Prefix }
import ./routes { Authorization, Origin }
import ./sets { set_of, without }

pub type Change = add(Authorization) | withdraw(Authorization)

Change is Shown {
  fn text(self) -> Text {
    claim if self is :add(roa) { result == "add " + "{roa}" }
    claim if self is :withdraw(roa) { result == "withdraw " + "{roa}" }

    match self {
      :add(roa) => "add {roa}"
      :withdraw(roa) => "withdraw {roa}"
    }
  }
}

pub data Difference {
  additions: List<Authorization>,
  withdrawals: List<Authorization>,
  left_alone: List<Authorization>,
}

pub fn Difference.new(
  held: [Prefix],
  origins: [Origin],
  planned: [Authorization],
  published: [Authorization],
) -> Difference {
  claim every roa: Authorization {
    result.additions.has(roa) == (planned.has(roa) and not published.has(roa))
  }

  claim every roa: Authorization {
    is_unplanned = published.has(roa) and not planned.has(roa)
    is_mine = origins.has(roa.origin) and is_held(held, roa.prefix)
    result.withdrawals.has(roa) == (is_unplanned and is_mine)
      and result.left_alone.has(roa) == (is_unplanned and not is_mine)
  }

  claim are_inner_first(result.additions) and are_inner_first(result.withdrawals)
  claim are_by_origin(result.left_alone)

  wanted = set_of(planned)
  present = set_of(published)
  unplanned = without(present, wanted)
  listed = Set.of(origins)
  space = Holdings.new(held)
  unwanted = unplanned.filter(roa => listed.has(roa.origin) and space.contains(roa.prefix))
  prove every roa: Authorization {
    unwanted.has(roa)
      == (unplanned.has(roa) and origins.has(roa.origin) and is_held(held, roa.prefix))
  }

  Difference {
    additions: inner_first(without(wanted, present)),
    withdrawals: inner_first(unwanted),
    left_alone: by_origin(without(unplanned, unwanted)),
  }
}

// Going by last address, and then longest first, puts a block after all those inside it.
fn inner_first(roas: Set<Authorization>) -> List<Authorization> {
  claim every roa: Authorization { result.has(roa) == roas.has(roa) }
  claim are_inner_first(result)

  roas.keys().sorted_by(roa => {
    block = roa.prefix
    (Int(block.family), block.last_address(), -block.length, roa.origin, roa.max_length)
  })
}

fn by_origin(roas: Set<Authorization>) -> List<Authorization> {
  claim every roa: Authorization { result.has(roa) == roas.has(roa) }
  claim are_by_origin(result)

  roas.keys().sorted_by(roa => (roa.origin, roa.prefix.sort_key(), roa.max_length))
}

// The order is IPv4 before IPv6, then by last address, longest prefix, origin and maximum length.
// Nothing goes before itself, so a list that's in this order has no repeats.
pub spec fn goes_before(a: Authorization, b: Authorization) -> Bool {
  a_end = a.prefix.address.value() + (1 << (128 - a.prefix.length))
  b_end = b.prefix.address.value() + (1 << (128 - b.prefix.length))
  if a.prefix.family != b.prefix.family { return a.prefix.family == :v4 }
  if a_end != b_end { return a_end < b_end }
  if a.prefix.length != b.prefix.length { return a.prefix.length > b.prefix.length }
  if a.origin != b.origin { return a.origin < b.origin }
  a.max_length < b.max_length
}

pub spec fn are_inner_first(roas: [Authorization]) -> Bool {
  every j in 0..roas.size {
    every i in 0..j { goes_before(roas[i], roas[j]) }
  }
}

// They're sorted as a plan is, and then by maximum length, with no repeats.
pub spec fn are_by_origin(roas: [Authorization]) -> Bool {
  every j in 0..roas.size {
    every i in 0..j {
      routes.comes_before(roas[i].top(), roas[j].top())
        or (roas[i].top() == roas[j].top() and roas[i].max_length < roas[j].max_length)
    }
  }
}

pub spec fn in_sequence(additions: [Authorization], withdrawals: [Authorization]) -> [Change] {
  additions.map(roa => Change.add(roa)) + withdrawals.map(roa => Change.withdraw(roa))
}

// What's published once these changes have been made, one after another.
pub spec fn applied(published: [Authorization], done: [Change]) -> [Authorization] {
  last = done.last() else return published
  before = applied(published, done[..done.size - 1])
  match last {
    :add(roa) => before + [roa]
    :withdraw(roa) => before.filter(other => other != roa)
  }
}

// Additions come before withdrawals, and each are in the order of `goes_before`.
pub spec fn are_in_order(all: [Change]) -> Bool {
  every j in 0..all.size {
    every i in 0..j {
      match (all[i], all[j]) {
        (:add(a), :add(b)) | (:withdraw(a), :withdraw(b)) => goes_before(a, b)
        (:add(_), :withdraw(_)) => true
        (:withdraw(_), :add(_)) => false
      }
    }
  }
}
