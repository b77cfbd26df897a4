// Plans the authorizations for a small network, and then tries a hijack against them.

import roa { Announcement, Origin, Prefix }

const holdings = "198.18.0.0/15 2001:db8::/32"

// A real lookup would read a dump of the routers' tables, or a Map that was filled from them.
fn announced_by(origin: Origin) -> List<Prefix> {
  match origin {
    64500 => prefixes("198.18.0.0/22 198.18.0.0/23 198.18.2.0/23 198.18.3.0/24 2001:db8::/32")
    64501 => prefixes("2001:db8:10::/47 2001:db8:10::/48 2001:db8:11::/48 203.0.113.0/24")
    else => []
  }
}

fn prefixes(text: Str) -> List<Prefix> { text.words().map(Prefix.parse) }

fn main() {
  plan = roa.minimize(prefixes(holdings), [64500, 64501], announced_by)
  for authorization in plan.authorizations { Console.print("publish {authorization}") }
  for route in plan.uncovered { Console.print("not held: {route}") }

  // The usual shortcut, 198.18.0.0/22-24, would let this through.
  forged = Announcement { origin: 64500, prefix: Prefix.parse("198.18.1.0/24") }
  Console.print("forged {forged} is {if plan.admits(forged) { "valid" } else { "invalid" }}")
}
