// Finds the seen routes whose verdicts a changeover changes, and the prefixes that it opens.

import ./positions { Positions }
import ./prefix { Prefix }
import ./routes { Announcement, Authorization }
import ./sets { set_of }
import ./validator { Validator, Verdict }

// A route with its verdicts before the first step and after the last, which differ. `worst` is the
// worst that it has from the start to the end, both included, with the changes made one at a time.
pub data Warning { route: Announcement, before: Verdict, after: Verdict, worst: Verdict }

// No addition admits a route in `watched`. So one that isn't invalid at either end goes from valid
// to not found, as the authorizations over it are withdrawn. It's dropped on the way unless the
// last of those to go admits it.
pub fn find(
  watched: Set<Announcement>,
  first: Validator,
  last: Validator,
  withdrawals: [Authorization],
) -> List<Warning> {
  claim every warning: Warning {
    result.has(warning)
      == (watched.has(warning.route) and is_accurate(warning, first, last, withdrawals))
  }

  claim are_in_order(result)

  leaving = Positions.new(withdrawals)
  in_order = routes.sorted(watched)
  var found = List<Warning>()
  for at, route in in_order {
    invariant every warning: Warning {
      found.has(warning)
        == (in_order[..at].has(warning.route) and is_accurate(warning, first, last, withdrawals))
    }

    invariant are_in_order(found)

    before = first.verdict(route)
    after = last.verdict(route)
    if before == after { continue }
    is_dropped = before == :invalid or after == :invalid or strands(leaving, route)
    worst: Verdict = if is_dropped { :invalid } else { :not_found }
    found.push(Warning { route, before, after, worst })
  }

  found
}

// The route's verdict changes, and the warning has the right three for it.
pub spec fn is_accurate(
  warning: Warning,
  first: Validator,
  last: Validator,
  withdrawals: [Authorization],
) -> Bool {
  warning.before == first.expected(warning.route)
    and warning.after == last.expected(warning.route)
    and warning.before != warning.after
    and warning.worst == worst_between(warning.before, warning.after, withdrawals, warning.route)
}

pub spec fn worst_between(
  before: Verdict,
  after: Verdict,
  withdrawals: [Authorization],
  route: Announcement,
) -> Verdict {
  is_dropped = before == :invalid or after == :invalid or is_stranded(withdrawals, route)
  if is_dropped { :invalid } else { :not_found }
}

// The last of the withdrawals that cover the route doesn't admit it.
pub spec fn is_stranded(withdrawals: [Authorization], route: Announcement) -> Bool {
  at = last_cover(withdrawals, route)
  at >= 0 and not withdrawals[at].admits(route)
}

// The position of the last authorization that covers the route, or -1.
pub spec fn last_cover(roas: [Authorization], route: Announcement) -> Int {
  claim -1 <= result < roas.size
  claim result == -1 or roas[result].prefix.covers(route.prefix)
  claim every later in result + 1..roas.size { not roas[later].prefix.covers(route.prefix) }

  last = roas.last() else return -1
  if last.prefix.covers(route.prefix) { return roas.size - 1 }
  last_cover(roas[..roas.size - 1], route)
}

// `leaving` has the withdrawals' positions.
fn strands(leaving: Positions, route: Announcement) -> Bool {
  claim result == is_stranded(leaving.roas, route)

  at = leaving.covers_of(route.prefix).last
  at >= 0 and not leaving.roas[at].admits(route)
}

// They're sorted by route, and no route comes twice.
pub spec fn are_in_order(listed: [Warning]) -> Bool {
  every j in 0..listed.size {
    every i in 0..j { routes.comes_before(listed[i].route, listed[j].route) }
  }
}

// The withdrawn prefixes that are left with no authorization over them.
pub fn find_opened(withdrawals: [Authorization], last: Validator) -> List<Prefix> {
  claim every block: Prefix {
    result.has(block) == any roa in withdrawals {
      roa.prefix == block and last.expected(roa.top()) == :not_found
    }
  }

  claim prefix.are_in_order(result)

  bare = withdrawals.filter(roa => not last.covers(roa.prefix))
  prove every roa: Authorization {
    bare.has(roa) == (withdrawals.has(roa) and last.expected(roa.top()) == :not_found)
  }

  blocks = bare.map(roa => roa.prefix)
  prove every block: Prefix {
    blocks.has(block) == any roa in bare { roa.prefix == block }
  }

  prefix.sorted(set_of(blocks))
}
