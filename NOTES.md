# Notes

## Rules that must always hold
1. Everything that I announce inside my holdings is covered by an authorization for its origin.
   Holdings that fill a block between them hold it.
2. No authorization makes a block look valid that I don't announce from that origin, and that
   includes its own prefix. This is what SPEC.md's second rule means, and its fourth is read in that
   light.
3. No authorization reaches outside my holdings, even where that would save one.
4. I'm told of every announcement that's left uncovered, and of no other.
5. No smaller set keeps those rules, so no two authorizations could be replaced by one.
6. One prefix covers another just when it's of the same family, is no longer, and has the same
   leading bits.
7. The lookup only reads, so a caller fetches its routes first.
8. No plan that I'm given has an authorization for AS0. Nothing is ever called valid for origin 0,
   or by an AS0 authorization.
9. A prefix that's read from text has just the length that the text gives.

## Other rules
- Authorizations may overlap where that makes the set smaller, as `10.0.0.0/22-23` and
  `10.0.2.0/23-24` do.
- An announcement that's only partly held is uncovered as a whole, and isn't split.
- A block that several origins announce gets an authorization for each.
- An IPv4-mapped prefix, such as ::ffff:10.0.0.0/104, is IPv6, and no IPv4 holding covers it.
- A prefix's text is refused if it has spaces around it, a zone such as %eth0, or a leading zero in
  an IPv4 number or in the length.
