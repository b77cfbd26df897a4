// What a validator makes of a route, given the authorizations that are published (RFC 6811).

import ./index { Index }
import ./prefix { Length, Prefix }
import ./routes { Announcement, Authorization, Origin }
import ./sets { set_of }

// These are in order from best to worst.
pub table Verdict | words: Str {
  valid           | "valid"
  not_found       | "not found"
  invalid         | "invalid"
}

Verdict is Shown {
  fn text(self) -> Text { @words }
}

pub spec fn verdict_under(roas: [Authorization], route: Announcement) -> Verdict {
  if any roa in roas { roa.admits(route) } { return :valid }
  if any roa in roas { roa.prefix.covers(route.prefix) } { :invalid } else { :not_found }
}

pub spec fn Verdict.is_worse_than(self, other: Verdict) -> Bool {
  self != other and (self == :invalid or other == :valid)
}

pub type Validator {
  blocks: Index,
  // The greatest maximum length among the authorizations that have each origin and prefix.
  max_lengths: Map<Announcement, Length>,
}

pub fn Validator.new(roas: [Authorization]) -> Validator {
  claim every route: Announcement { result.expected(route) == verdict_under(roas, route) }

  var max_lengths = Map<Announcement, Length>()
  for at, roa in roas {
    invariant every done in roas[..at] {
      max_lengths.get(done.top()) is some(longest) and done.max_length <= longest
    }

    invariant every top, longest in max_lengths {
      any done in roas[..at] { done.top() == top and done.max_length == longest }
    }

    edit longest = max_lengths.get_or_insert(roa.top(), roa.max_length)
    longest = max(longest, roa.max_length)
  }

  Validator { blocks: Index.new(set_of(roas.map(roa => roa.prefix))), max_lengths }
}

pub fn Validator.verdict(self, route: Announcement) -> Verdict {
  claim result == @expected(route)

  covers = @blocks.covering(route.prefix)
  if covers.is_empty() { return :not_found }

  // Nothing is valid for origin 0, even under an authorization for AS0.
  is_admitted = route.origin != 0 and covers.any(block => {
    @max_lengths.get(Announcement { origin: route.origin, prefix: block }) is some(longest)
      and route.prefix.length <= longest
  })

  if is_admitted { :valid } else { :invalid }
}

// Returns whether one authorization's prefix covers all of the block.
pub fn Validator.covers(self, block: Prefix) -> Bool {
  claim every origin: Origin {
    result == (@expected(Announcement { origin, prefix: block }) != :not_found)
  }

  not @blocks.covering(block).is_empty()
}

pub fn Validator.not_found_among(self, announced: Set<Announcement>) -> List<Announcement> {
  claim every route: Announcement {
    result.has(route) == (announced.has(route) and @expected(route) == :not_found)
  }

  announced.filter(route => @verdict(route) == :not_found).into_list()
}

// The verdict, in terms of what a Validator keeps.
pub spec fn Validator.expected(self, route: Announcement) -> Verdict {
  is_admitted = route.origin != 0 and any top, longest in @max_lengths {
    top.origin == route.origin
      and @blocks.has(top.prefix)
      and top.prefix.covers(route.prefix)
      and route.prefix.length <= longest
  }

  if is_admitted { return :valid }
  if any block: Prefix { @blocks.has(block) and block.covers(route.prefix) } {
    :invalid
  } else {
    :not_found
  }
}
