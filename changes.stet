// What has to change for a plan to be published, and in what order.

import ./holdings { Holdings }
import ./prefix { Prefix }
import ./routes { Authorization, Origin }

pub type Change = add(Authorization) | withdraw(Authorization)

Change is Shown {
  fn text(self) -> Text {
    match self {
      :add(roa) => "add {roa}"
      :withdraw(roa) => "withdraw {roa}"
    }
  }
}

pub data Difference {
  additions: List<Authorization>,
  withdrawals: List<Authorization>,
  left_alone: List<Authorization>,
}

pub fn Difference.new(
  held: [Prefix],
  origins: [Origin],
  planned: [Authorization],
  published: [Authorization],
) -> Difference {
  wanted = Set.of(planned)
  present = Set.of(published)
  unplanned = present.difference(wanted)
  listed = Set.of(origins)
  space = Holdings.new(held)
  unwanted = unplanned.filter(roa => listed.has(roa.origin) and space.contains(roa.prefix))
  Difference {
    additions: inner_first(wanted.difference(present)),
    withdrawals: inner_first(unwanted),
    left_alone: by_origin(unplanned.difference(unwanted)),
  }
}

// Going by last address, and then longest first, puts a block after all those inside it.
fn inner_first(roas: Set<Authorization>) -> List<Authorization> {
  roas.keys().sorted_by(roa => {
    block = roa.prefix
    (Int(block.family), block.last_address(), -block.length, roa.origin, roa.max_length)
  })
}

fn by_origin(roas: Set<Authorization>) -> List<Authorization> {
  roas.keys().sorted_by(roa => {
    block = roa.prefix
    (roa.origin, Int(block.family), block.address, block.length, roa.max_length)
  })
}
