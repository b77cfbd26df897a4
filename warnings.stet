// The routes whose verdicts a changeover changes.

import ./routes { Announcement }
import ./validator { Validator, Verdict }

// A route with its verdicts before the first step and after the last, which differ.
pub data Warning { route: Announcement, before: Verdict, after: Verdict }

pub fn find(watched: Set<Announcement>, first: Validator, last: Validator) -> List<Warning> {
  var found = List<Warning>()
  for route in routes.sorted(watched) {
    warning = Warning { route, before: first.verdict(route), after: last.verdict(route) }
    if warning.before != warning.after { found.push(warning) }
  }

  found
}
