# Reviews

## 2027-01-07, at 547242d
**No bug found.** The package was added to a new project with `stet add`, and called from there.

- 12,000 random cases gave the same plans, steps, verdicts, warnings and left-alone lists as a
  separate model in Python. They had both families, lengths around /0, /32, /64 and /128, holdings
  that join, repeats, shared blocks, AS0, the largest origin, and step sizes from 1 to the largest
  Int. `minimize` and both changeovers always returned the same plan.
- 400,000 prefixes and authorizations, most of them mangled, were read or refused as README.md and
  NOTES.md say, with Python's `ipaddress` as the judge of an address.
- Sizes of 0 and the smallest Int fail as the ticket says. A lookup that reads files works, and its
  failure comes back. Such a program passes `stet release`.
- With a million each of announcements, authorizations and seen routes, a changeover took at most
  5.5 s. That included a million holdings, a million repeats, and addresses that differ in only a
  few bits. Sizes 1, 50 and 1,000,000,000 took 3.6, 5.0 and 4.7 s, in one run each.

### For the owner to decide
Each of these follows README.md and NOTES.md, but could hurt a user. The holdings are 10.0.0.0/8
unless others are given.

1. **A warning can look harmless for a route that's dropped between steps.** `AS64500 10.0.0.0/16`
   and `AS64500 10.0.1.0/24` are published, 64500 is listed with no routes, and
   `AS64500 10.0.1.0/24` is seen. The warning says that it goes from valid to not found, and routers
   accept both. But step 1 withdraws the /24, so the route is invalid until step 2 withdraws the
   /16. Should a warning give the worst verdict on the way?
2. **A step can be far larger than the size.** This is the open question in NOTES.md. The ticket
   says "that many", and README.md's example is just one over, but there's no bound. Nothing is
   published. 64500 announces 10.0.0.0/16 and both its /17s, 64501 announces 10.0.0.0/17, and 64502
   announces the 128 /24s in 10.0.128.0/17. With size 20 there's one step of 130 changes. Only the
   first and the last need to go together, but the fixed order puts the others between them.
3. **With a size, a withdrawal can share a step with its replacement.** The ticket allows it, and
   the proofs take a step to happen at once. In the ticket's case 3 with size 3, a validator that
   has the withdrawal and the new /16, but not yet the /24, finds `AS64500 10.0.1.0/24` invalid.
   With no size, each withdrawal is a step of its own.
4. **A live route that's in neither the lookup nor `seen` is cut off with no warning.** An empty
   answer, as from an empty dump, retires the origin. With `AS64500 10.1.0.0/16` and
   `AS0 10.0.0.0/8-32` published, the first is withdrawn, which makes its route invalid. Likewise,
   if 64501 announces 10.0.1.0/24 but isn't listed, adding 64500's 10.0.0.0/16 makes it invalid.
5. **A loose authorization of your own stays if you hold only part of it.** With just 10.0.0.0/24
   held, `AS64500 10.0.0.0/16-24` is left alone, and a forged `AS64500 10.0.1.0/24` stays valid.
   It's in `left_alone`, but gets no warning even if it's seen, since its verdict doesn't change.

## 2027-01-07, at b92ca0a
**No bug found.** This review looked where the one above didn't, again from a new project.

- 30,000 random changeovers, with sizes 1 to 5, were stopped after each step and worked out again
  from what was then published. All 122,618 of those gave just the steps that were left, and a
  finished one gave no steps or warnings. No step left an announcement worse off than the step
  before it did, or made anyone else's route valid. Every seen route that became invalid on the way
  had a warning. Reversing the inputs and repeating some of them changed nothing.
- Networks from std's `parse_net_masked`, `Net.from_mask` and JSON, IPv4-mapped ones among them,
  never made `Prefix.from_net` panic. A lookup that itself calls `minimize` works, and so do 200
  changeovers in concurrent tasks.
- Eight more shapes of a million routes took at most 7 s, and 10 to 21 times as long as a tenth as
  many. They included addresses chosen to collide in a weak hash, 7,752 origins that share 129
  nested blocks, and full trees, which gave one authorization each.
- The programs in test/ peak at 285 MB for a plan and 918 MB for changeovers, in line with
  README.md.
- A program with no step size builds unedited against e955e8d, from before the ticket, and against
  this commit. Its million steps were the same, and took 1.9 to 2.8 s with each.

### For the owner to decide
The five above are still open. The holdings are 10.0.0.0/8, and 64500 is the only origin.

6. **A changeover can open unused space to a hijack from any origin.** `AS64500 10.0.0.0/16-24` is
   published, 64500 announces only 10.0.1.0/24, and nothing is seen. The /16 is withdrawn, so
   `AS64666 10.0.2.0/24` and `AS64666 10.0.0.0/16` go from invalid to not found, which routers
   accept. That follows the rules, but there's no warning, and README.md doesn't mention it. Should
   it advise an AS0 authorization for the holdings, which a changeover would leave alone?
7. **An address with no length still gets in through `Prefix.from_net`.** README.md says to use
   `Prefix.parse` for text. But a `Prefix` can't be a JSON field and an `addr.Net` can, and that
   reads an address with no length as a /32. Say that `AS64500 10.0.1.0/24` and
   `AS0 10.0.0.0/8-32` are published, and the lookup gives `Prefix.from_net` of std's reading of
   `10.0.1.0`. The steps add 10.0.1.0/32 and withdraw the /24, so the live /24 goes from valid to
   invalid. Should a `Prefix` be readable from JSON, by its own rules?
8. **A caller with `must not panic` is refused at first.** README.md says that `minimize` can't
   panic with a lookup that reads a Map. But `stet release` rejects such a caller, for "an unproved
   guard" at cover.stet:31, and `stet prove` says the same of `changeover`. No panic was seen.
   `stet prove` accepts the call to `minimize` once the caller's own function has
   `claim never panics`, which neither the error nor README.md suggests.
