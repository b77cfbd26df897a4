// Computes the smallest set of route origin authorizations (ROAs) that covers what a network
// announces, and nothing else. Start with `minimize`.

pub module

must be proved
must only panic explicitly

import ./cover { smallest_cover }
import ./holdings { Holdings }
import ./prefix
import ./routes

pub type Announcement = routes.Announcement
pub type Authorization = routes.Authorization
pub type BadPrefix = prefix.BadPrefix
pub type Family = prefix.Family
pub type Length = prefix.Length
pub type Origin = routes.Origin
pub type Prefix = prefix.Prefix

// Both lists are sorted by origin, then IPv4 before IPv6, then by address and length, and neither
// has repeats.
pub data Plan {
  authorizations: List<Authorization>,
  // The announcements that aren't wholly inside the holdings. No authorization admits them.
  uncovered: List<Announcement>,
}

// Returns the fewest authorizations that admit exactly what `origins` announce inside `holdings`.
// `announced_by` lists an origin's prefixes of both families, and is called once for each origin.
// If it fails, so does this, since publishing a partial plan could make live routes invalid.
pub fn minimize<E>(
  holdings: [Prefix],
  origins: [Origin],
  announced_by: readonly fn(Origin) -> List<Prefix> fails E,
) -> Plan fails E {
  var announced = Set<Announcement>()
  for origin in Set.of(origins) {
    for block in announced_by(origin) { announced.add(Announcement { origin, prefix: block }) }
  }

  plan_for(holdings, announced)
}

fn plan_for(holdings: [Prefix], announced: Set<Announcement>) -> Plan {
  held = Holdings.new(holdings)
  inside = announced.filter(route => held.contains(route.prefix))
  outside = announced.difference(inside)
  Plan { authorizations: smallest_cover(inside), uncovered: routes.sorted(outside) }
}
