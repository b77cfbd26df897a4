// Reads the lists that other tests write as text.

import roa { Announcement, Authorization, Origin, Prefix }

// These have a space between them.
pub fn prefixes(text: Str) -> List<Prefix> { text.words().map(Prefix.parse) }

// These have a comma and a space between them, and so do routes.
pub fn authorizations(text: Str) -> List<Authorization> {
  if text.is_empty() { return [] }
  text.split_text(", ").map(Authorization.parse)
}

pub fn routes(text: Str) -> List<Announcement> {
  authorizations(text).map(roa => Announcement { origin: roa.origin, prefix: roa.prefix })
}

// What a lookup answers for the origin, if these routes are all that's announced.
pub fn announced_by(origin: Origin, announced: Str) -> List<Prefix> {
  routes(announced).filter(route => route.origin == origin).map(route => route.prefix)
}
