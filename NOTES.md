# Notes

## Open question
**Does a pattern that names every field count as only reading?** The ticket says that a program that
only reads today's answers needs no edit, and also that a warning and a changeover give more. Those
are new fields, `worst` and `opened`. Reading fields by name works as before, but Stet refuses a
pattern such as `Warning { route, before, after }` until it ends in `..`, and a whole record prints
with its new field. Keeping those as they were would mean separate calls in place of the fields.

## Rules that must always hold
1. Everything that I announce inside my holdings is covered by an authorization for its origin.
   Holdings that fill a block between them hold it.
2. No authorization in a plan makes a block look valid that I don't announce from that origin, and
   that includes its own prefix. This is what SPEC.md's second rule means, and its fourth is read in
   that light.
3. No authorization in a plan reaches outside my holdings, even where that would save one.
4. I'm told of every announcement that's left uncovered, and of no other.
5. No smaller set keeps those rules, so no two authorizations could be replaced by one.
6. One prefix covers another just when it's of the same family, is no longer, and has the same
   leading bits.
7. The lookup only reads, so a caller fetches its routes first.
8. No plan that I'm given has an authorization for AS0. Nothing is ever called valid for origin 0,
   or by an AS0 authorization.
9. A prefix that's read from text, or from JSON, has just the length that the text gives.
10. After every step of a changeover, none of my announcements has a worse verdict than it had
    before the first. My announcements are all that the lookup lists, held or not.
11. The steps end with just the plan and what's left alone published. Nothing is withdrawn that I
    don't wholly hold, or whose origin I didn't list.
12. I'm warned of every seen route that isn't mine and ends with another verdict, and of no other.
13. A seen route never changes the plan, the steps or what's opened, since it may be a hijack.
14. Whatever the step size, the steps have the same changes in the same order as with none, and each
    comes once.
15. The step size never changes the plan, what's left alone, the warnings or what's opened.
16. An announcement of mine that's valid at the start stays valid, whichever of a step's changes a
    validator has yet to see.
17. No warned route is ever worse off, after any change, than its warning says.
18. Every route that goes from invalid to not found is inside a prefix that's listed as opened.

## Other rules
- Authorizations may overlap where that makes the set smaller, as `10.0.0.0/22-23` and
  `10.0.2.0/23-24` do.
- An announcement that's only partly held is uncovered as a whole, and isn't split.
- A block that several origins announce gets an authorization for each.
- An IPv4-mapped prefix, such as ::ffff:10.0.0.0/104, is IPv6, and no IPv4 holding covers it.
- A prefix's text is refused if it has spaces around it, a zone such as %eth0, or a leading zero in
  an IPv4 number or in the length.
- An authorization's text is a capital `AS`, the origin, one space and a prefix, and then perhaps a
  dash and the maximum length, which is otherwise the prefix's own. Anything else is refused, such
  as a number out of range, a sign, a leading zero or an extra space.
- A route is `valid` if some authorization admits it, `not found` if no authorization's prefix
  covers it, and otherwise `invalid`. That's from best to worst. Any origin's authorization can make
  a route invalid, AS0's too.
- A changeover has the plan, the lookups and the failures that minimizing has. It adds what's in the
  plan and isn't published. It withdraws what's published and isn't in the plan, if I listed its
  origin and hold all of its prefix. The rest is left alone, and counts in every verdict, but never
  takes the place of one of the plan's. Two authorizations are the same only if origin, prefix and
  maximum length all agree, and repeats count once.
- Additions come before withdrawals. Within each, IPv4 comes before IPv6, and then they go by last
  address, longest prefix, origin and maximum length.
- A step ends as soon as it has as many changes as the step size and rule 10 allows. Safety comes
  before the size, so it runs on however far that takes. No step is empty, or has both additions and
  withdrawals. The last step of additions has what's left of them, and the withdrawals start a new
  step and count from there. Giving no size is the same as giving 1, and there's no greatest size.
- A step size below 1 is a failure that holds the size. It comes after the failure for origin 0, and
  before any lookup.
- What's left alone is sorted as the plan is, and then by maximum length. Warnings are sorted as
  uncovered announcements are, and include a route whose verdict gets better.
- A warning's worst verdict is the worst that its route has from the start to the end, both
  included. The changes are taken one at a time in their order, whatever the step size.
- The opened prefixes are the withdrawn authorizations' prefixes that no single authorization's
  prefix covers at the end, counting those left alone. So one is listed even if smaller
  authorizations fill it. Each comes once, even inside another. IPv4 comes before IPv6, and then
  they go by address and length.
