// What a validator makes of a route, given the authorizations that are published (RFC 6811).

import ./index { Index }
import ./prefix { Length, Prefix }
import ./routes { Announcement, Authorization }

// These are in order from best to worst.
pub table Verdict | words: Str {
  valid           | "valid"
  not_found       | "not found"
  invalid         | "invalid"
}

Verdict is Shown {
  fn text(self) -> Text { @words }
}

pub type Validator {
  blocks: Index,
  // The greatest maximum length among the authorizations that have each origin and prefix.
  max_lengths: Map<Announcement, Length>,
}

pub fn Validator.new(roas: [Authorization]) -> Validator {
  var max_lengths = Map<Announcement, Length>()
  for roa in roas {
    edit longest = max_lengths.get_or_insert(roa.top(), roa.max_length)
    longest = max(longest, roa.max_length)
  }

  Validator { blocks: Index.new(Set.of(roas.map(roa => roa.prefix))), max_lengths }
}

pub fn Validator.verdict(self, route: Announcement) -> Verdict {
  covers = @blocks.covering(route.prefix)
  if covers.is_empty() { return :not_found }

  // Nothing is valid for origin 0, even under an authorization for AS0.
  is_admitted = route.origin != 0 and covers.any(block => {
    @max_lengths.get(Announcement { origin: route.origin, prefix: block }) is some(longest)
      and route.prefix.length <= longest
  })

  if is_admitted { :valid } else { :invalid }
}
