// Plans for more announcements than the whole Internet's routing table has, in the shapes that make
// the most work.

import roa { Family, Origin, Prefix }
import ./support/tables { block }

fn level(family: Family, length: Int) -> List<Prefix> {
  List.filled_by(1 << length, number => block(family, number, length))
}

fn announced_by(origin: Origin) -> List<Prefix> {
  match origin {
    // Every block down to /19, which is 1,048,575 of them, under one authorization.
    1 => List.filled_by(20, length => level(:v4, length)).flat_map(blocks => blocks)
    // Single addresses outside the holdings, which are the slowest to look for.
    2 => List.filled_by(250_000, number => block(:v6, number * 3, 128))
    // Many small origins.
    else => [block(:v4, origin, 24), block(:v6, 0x2001_0000_0000 + origin, 48)]
  }
}

fn main() -> u8 {
  holdings = level(:v4, 18) + [block(:v6, 0x2001, 16)]
  origins = List.filled_by(100_002, at => Origin(at + 1))
  plan = roa.minimize(holdings, origins, announced_by)
  Console.print("{plan.authorizations.size} authorizations, {plan.uncovered.size} uncovered")
  is_right = plan.authorizations.size == 200_001
    and "{plan.authorizations[0]}" == "AS1 0.0.0.0/0-19"
    and plan.uncovered.size == 250_000

  if is_right { 0 } else { 1 }
}
