// Reads the lists that other tests write as text, with a comma and a space between the items.

import roa { Announcement, Authorization }

pub fn authorizations(text: Str) -> List<Authorization> {
  if text.is_empty() { return [] }
  text.split_text(", ").map(Authorization.parse)
}

pub fn routes(text: Str) -> List<Announcement> {
  authorizations(text).map(roa => Announcement { origin: roa.origin, prefix: roa.prefix })
}
