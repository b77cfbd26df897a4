// The routes whose verdicts a changeover changes.

import ./routes { Announcement }
import ./validator { Validator, Verdict }

// A route with its verdicts before the first step and after the last, which differ. `worst` is the
// worst that it has from the start to the end, both included, with the changes made one at a time.
pub data Warning { route: Announcement, before: Verdict, after: Verdict, worst: Verdict }

pub fn find(watched: Set<Announcement>, first: Validator, last: Validator) -> List<Warning> {
  claim every warning: Warning {
    result.has(warning) == (watched.has(warning.route) and is_due(warning, first, last))
  }

  claim are_in_order(result)

  in_order = routes.sorted(watched)
  var found = List<Warning>()
  for at, route in in_order {
    invariant every warning: Warning {
      found.has(warning) == (in_order[..at].has(warning.route) and is_due(warning, first, last))
    }

    invariant are_in_order(found)

    before = first.verdict(route)
    after = last.verdict(route)
    if before == after { continue }
    is_dropped = before == :invalid or after == :invalid
    found.push(Warning {
      route,
      before,
      after,
      worst: if is_dropped { :invalid } else { :not_found },
    })
  }

  found
}

pub spec fn is_due(warning: Warning, first: Validator, last: Validator) -> Bool {
  warning.before == first.expected(warning.route)
    and warning.after == last.expected(warning.route)
    and warning.before != warning.after
}

// They're sorted by route, and no route comes twice.
pub spec fn are_in_order(listed: [Warning]) -> Bool {
  every j in 0..listed.size {
    every i in 0..j { routes.comes_before(listed[i].route, listed[j].route) }
  }
}
