# Notes

## Rules that must always hold
1. Everything that I announce inside my holdings is covered by an authorization for its origin.
   Holdings that fill a block between them hold it. I'm told of every announcement that's left
   uncovered, and of no other.
2. No authorization in a plan makes a block look valid that I don't announce from that origin, and
   that includes its own prefix. This is what SPEC.md's second rule means, and its fourth is read in
   that light.
3. No authorization in a plan reaches outside my holdings, even where that would save one.
4. No smaller set keeps those rules, so no two authorizations could be replaced by one.
5. One prefix covers another just when it's of the same family, is no longer, and has the same
   leading bits.
6. The lookup only reads, so a caller fetches its routes first.
7. No plan that I'm given has an authorization for AS0. Nothing is ever called valid for origin 0,
   or by an AS0 authorization.
8. A prefix that's read from text, or from JSON, has just the length that the text gives.
9. After every step of a changeover, none of my announcements has a worse verdict than it had before
   the first. One that's valid at the start also stays valid whichever of a step's changes a
   validator has yet to see. My announcements are all that the lookup lists, held or not.
10. The steps make each change once, and end with just the plan and what's left alone published.
    Nothing is withdrawn that I don't wholly hold, or whose origin I didn't list.
11. I'm warned of every seen route that isn't mine and ends with another verdict, and of no other.
    No warned route is ever worse off, after any change, than its warning says.
12. Every route that goes from invalid to not found is inside a prefix that's listed as opened.
13. A seen route changes nothing but the warnings, since it may be a hijack. The step size changes
    nothing but where the steps end.

## Other rules
- Authorizations may overlap where that makes the set smaller, as `10.0.0.0/22-23` and
  `10.0.2.0/23-24` do.
- An announcement that's only partly held isn't split, so its held part gets no authorization.
- An IPv4-mapped prefix, such as ::ffff:10.0.0.0/104, is IPv6, and no IPv4 holding covers it.
- A prefix's text is refused if it has spaces around it, a zone such as %eth0, or a leading zero in
  an IPv4 number or in the length.
- Two authorizations are the same only if origin, prefix and maximum length all agree.
- An authorization that's left alone counts in every verdict, but never takes the place of one of
  the plan's.
