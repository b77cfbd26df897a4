# roa

This Stet package is for network operators who publish route origin authorizations (ROAs). An
authorization says that an origin, which is an AS number, may announce a prefix and the blocks
inside it down to a maximum length. If that length is loose, an attacker can announce a forged
more-specific block that still looks valid.

`minimize` works out a plan, which is the smallest set of authorizations that admits what you
announce and nothing else. `changeover` gives the steps that take you safely from what you've
published to that plan. IPv4 and IPv6 work alike. The main rules are [proved](#whats-proved) for
every input, and a few things are [only tested](#whats-only-tested).

## Making a plan
In your project, run `stet add PATH/TO/THIS/FOLDER net/roa`. Then give `minimize` the addresses that
you hold, your origins, and a lookup that lists what each origin announces. Save this as
src/main.stet, and run it with `stet run src/main.stet`:

```stet
import net/roa { Origin, Prefix }

data NoData { origin: Origin }

fn announced_by(origin: Origin) -> List<Prefix> {
  routes = match origin {
    64500 => "10.0.0.0/23 10.0.0.0/24 10.0.1.0/24 2001:db8::/48"
    64501 => "10.9.0.0/16 192.0.2.0/24"
    else => fail NoData { origin }
  }

  routes.words().map(Prefix.parse)
}

fn main() {
  holdings = [Prefix.parse("10.0.0.0/8"), Prefix.parse("2001:db8::/32")]
  plan = roa.minimize(holdings, [64500, 64501], announced_by)
  for authorization in plan.authorizations { Console.print("publish {authorization}") }
  for route in plan.uncovered { Console.print("not held: {route}") }
}
```

It prints this, where the number after the dash is the maximum length:

```text
publish AS64500 10.0.0.0/23-24
publish AS64500 2001:db8::/48-48
publish AS64501 10.9.0.0/16-16
not held: AS64501 192.0.2.0/24
```

**List every origin that announces your addresses.** One that's left out gets no authorization, and
publishing the plan may make its routes invalid.

## Changing over to the plan
A validator calls a route *valid* if an authorization admits it, *not found* if no authorization's
prefix covers it, and otherwise *invalid*. Those verdicts go from best to worst, and routers drop an
invalid route. So order matters when you publish. If a /16's authorization goes up before that of
your other origin's /24 inside it, the /24 turns invalid.

`changeover` takes what `minimize` does, the authorizations that are published, and the routes seen
on the internet from any origin. It returns the plan, the steps to it, and warnings about other
people's routes.

**A lookup that has no data for an origin has to fail.** An empty answer says that the origin
announces nothing, so the changeover retires that origin and withdraws its authorizations.

```stet
import net/roa { Announcement, Authorization, Origin, Prefix }

data NoData { origin: Origin }

fn announced_by(origin: Origin) -> List<Prefix> {
  if origin != 64500 { fail NoData { origin } }
  [Prefix.parse("10.0.0.0/16"), Prefix.parse("10.0.1.0/24")]
}

fn main() {
  holdings = [Prefix.parse("10.0.0.0/8")]
  published = [
    Authorization.parse("AS64500 10.0.0.0/16-24"),
    Authorization.parse("AS64500 10.2.0.0/16"),
    Authorization.parse("AS64510 10.5.0.0/16"),
  ]

  seen = [Announcement { origin: 64500, prefix: Prefix.parse("10.0.2.0/24") }]
  found = roa.changeover(holdings, [64500], announced_by, published, seen)
  for warning in found.warnings {
    Console.print("{warning.route} goes from {warning.before} to {warning.after}")
    Console.print("  at worst it's {warning.worst}")
  }

  for block in found.opened { Console.print("opened: {block}") }
  for authorization in found.left_alone { Console.print("left alone: {authorization}") }
  for at, step in found.steps {
    for change in step { Console.print("step {at + 1}: {change}") }
  }
}
```

It prints this:

```text
AS64500 10.0.2.0/24 goes from valid to invalid
  at worst it's invalid
opened: 10.2.0.0/16
left alone: AS64510 10.5.0.0/16-16
step 1: add AS64500 10.0.1.0/24-24
step 2: add AS64500 10.0.0.0/16-16
step 3: withdraw AS64500 10.0.0.0/16-24
step 4: withdraw AS64500 10.2.0.0/16-16
```

**Read the warnings first.** The steps protect your announcements, which are all that the lookup
lists. A seen route may be a hijack, so it never changes the plan or the steps. If the plan cuts off
a customer, you only get a warning. Go by its `worst`, since a route that goes from valid to not
found may be invalid, and so dropped, between two withdrawals.

**Then read `opened`.** Each of those prefixes loses an authorization and ends with none that covers
it, so a hijack of it from any origin is not found, and routers accept it. To close one, publish an
AS0 authorization for it after the last step, such as `AS0 10.2.0.0/16`. That also cuts off any
route there that has no authorization, such as a customer's. Later changeovers leave it alone.

**Then submit each step's changes together,** and wait for validators to have them before the next.
After every step, none of your announcements has a worse verdict than it had before the first.

## Fine points
### What a plan admits
**An authorization admits nothing unannounced, its own prefix included.** If you announce
10.0.0.0/24 and 10.0.1.0/24 but not 10.0.0.0/23, they aren't joined as `10.0.0.0/23-24`. That would
make a forged /23 valid, and it would draw traffic wherever one of the /24s is withdrawn or
filtered. The price is more entries, here two in place of one.

No authorization reaches outside your holdings either, since you couldn't sign it. Holdings that
fill a block between them hold it, as two /24s do their /23. "Smallest" means among the sets that
keep these rules.

**Origin 0 is refused.** Validators read an authorization for AS0 as "don't route this". So if 0 is
among the origins, `minimize` and a changeover fail with `ZeroOrigin` before any lookup, whatever 0
announces. If your export writes 0 for a local route, list that route under your own AS number. You
can still build and print an `Authorization` for AS0, but it admits nothing.

### Writing a lookup
The lookup is a `readonly fn`, so it can read a file or a table but can't change one. It's called
once for each origin. If it fails, `minimize` fails in the same way, and returns no partial plan.

A `readonly fn` can't use the network or run a program either, even just to read. So ask your
routers first, put their answers in a Map, and call
`roa.minimize(holdings, table.keys(), origin => table[origin])`.
[demo/main.stet](demo/main.stet) is another program to start from.

A module that says `must not panic` has nothing to add, but its own lookup mustn't panic either.
`table[origin]` panics for an origin that isn't in the table, so there write
`origin => table.get(origin) else fail NoData { origin }`, with a failure of your own.

### What a changeover changes
An authorization that's in the plan is added, unless it's already published. One that isn't in the
plan is withdrawn if you listed its origin and hold all of its prefix. So to retire an origin, list
it with no routes. The others are left alone, and may be loose.

Additions come before withdrawals, and no step has both. Within each, IPv4 comes before IPv6, and
then they go by last address, longest prefix, origin and maximum length. A step ends as soon as none
of your announcements is worse off, so most have one change unless you give a step size.

### Choosing how many changes go in a step
To wait for validators less often, call `changeover_with_step_size`. Each step has that many
changes. The last step of additions has what's left of them, and the withdrawals start a new step
and count from there. The changes and their order, the plan, what's left alone, the warnings and
what's opened are the same as with no size, and it takes about as long.

```stet
import net/roa { Origin, Prefix }

fn announced_by(origin: Origin) -> List<Prefix> {
  routes = match origin {
    64500 => "10.1.0.0/16 10.2.0.0/16 10.3.0.0/16 10.4.0.0/16 10.5.0.0/16"
    else => "10.4.0.0/16"
  }

  routes.words().map(Prefix.parse)
}

fn main() {
  holdings = [Prefix.parse("10.0.0.0/8")]
  origins: List<Origin> = [64500, 64501]
  found = roa.changeover_with_step_size(holdings, origins, announced_by, [], [], step_size: 2)
  for at, step in found.steps {
    for change in step { Console.print("step {at + 1}: {change}") }
  }
}
```

```text
step 1: add AS64500 10.1.0.0/16-16
step 1: add AS64500 10.2.0.0/16-16
step 2: add AS64500 10.3.0.0/16-16
step 2: add AS64500 10.4.0.0/16-16
step 2: add AS64501 10.4.0.0/16-16
step 3: add AS64500 10.5.0.0/16-16
```

**A step has more changes than the size if ending it there would leave one of your announcements
worse off.** It then ends as soon as none is, and the next counts from there. Here, ending step 2
after two changes would make 64501's route invalid until step 3. So don't split such a step.

Any size from 1 up is allowed, and 1 gives the steps that `changeover` does. A size below 1 fails
with a `BadStepSize` that holds the `size`, before any lookup. If 0 is among the origins too, the
failure is `ZeroOrigin`.

### Reading prefixes from JSON
**Make the field a `Prefix`.** It's a string, which is written as the prefix prints, and is read or
refused just as `Prefix.parse` would. Don't read an `addr.Net` and convert it. That takes
`"10.0.1.0"` for a /32, and a changeover would then withdraw your live /24's authorization.

```stet
import json { Json }
import net/roa { Prefix }

data Route is Json { prefix: Prefix }

fn main() {
  for line in [`{"prefix":"10.0.1.0/24"}`, `{"prefix":"10.0.1.0"}`] {
    route = json.decode<Route>(line) catch problem {
      Console.print("refused: {problem}")
      return
    }

    Console.print("announced: {route.prefix}")
  }
}
```

```text
announced: 10.0.1.0/24
refused: "prefix": must be a prefix, such as 192.0.2.0/24 or 2001:db8::/32
```

### Time and memory
A plan for 1.5 million announcements takes about 1.3 seconds and 280 MB. `plan.admits` tries each
authorization in turn, so it suits spot checks: 80,000 calls on a plan of 80,000 take about 7
seconds. To check a whole table, use `verdicts`.

For a million routes against a million authorizations, `verdicts` takes 1 to 2 seconds. With a
million announcements too, `changeover` takes about 6 seconds, or 13 if every route is inside a
hundred nested authorizations, and under 1 GB.

## Reference
The lists that you give `minimize` or a changeover may be in any order. Repeats count once, and
holdings may overlap. Both of a plan's lists are sorted by origin, then IPv4 before IPv6, then by
address and length.

| Name | What it is |
|-|-|
| `minimize(holdings, origins, announced_by)` | It returns a `Plan`, or fails with `ZeroOrigin` or the lookup's own failure. |
| `plan.authorizations` | Each has an `origin`, a `prefix` and a `max_length`. |
| `plan.uncovered` | These are the announcements that aren't wholly inside the holdings, each with an `origin` and a `prefix`. |
| `plan.admits(announcement)` | It says whether the plan makes the announcement valid. An authorization has `admits` too. |
| `changeover(holdings, origins, announced_by, published, seen)` | It returns a `Changeover`. Its lookups and failures are those of `minimize`. |
| `changeover_with_step_size(holdings, origins, announced_by, published, seen, step_size)` | It does the same, with `step_size` changes in a step, or more where that's needed to keep it safe. It can also fail with `BadStepSize`. |
| `found.plan` | This is the plan that `minimize` returns. |
| `found.steps` | Each is a list of `Change`s, which are `:add(authorization)` or `:withdraw(authorization)`. |
| `found.left_alone` | This is what's published, and is neither in the plan nor withdrawn. It's sorted as the plan is, and then by maximum length. |
| `found.warnings` | There's one for each seen `route` that isn't yours and ends with another verdict, better or worse, with the verdicts `before` and `after`. `worst` is the worst that it has from the start to the end, both included, with the changes made one at a time whatever the step size. They're sorted as `uncovered` is. |
| `found.opened` | These are the withdrawn authorizations' prefixes that no single authorization's prefix covers at the end, counting those left alone. So one is listed even if smaller authorizations fill it. Each comes once, even inside another. IPv4 comes before IPv6, and then they go by address and length. |
| `verdicts(authorizations, routes)` | It returns each route's `Verdict`, in the order given, which is `:valid`, `:not_found` or `:invalid`. |
| `Authorization.parse(text)` | It reads `AS64500 10.0.0.0/23-24`, AS0 too. Without the `-24`, the maximum is the prefix's own length. It fails with `BadAuthorization` for anything else, such as a number that's out of range, a sign, a leading zero or an extra space. |
| `Prefix.parse(text)` | It reads CIDR notation. It fails with `BadPrefix` for anything else, such as 10.1.2.3/8, or 192.0.2.0 with no length. Write a host route with /32 or /128. |
| `Prefix.from_net(net)`, `prefix.net()` | These convert from and to std's `addr.Net`. Read text with `Prefix.parse`, and JSON into a `Prefix` field, since std takes an address with no length for that one address. |
| `Prefix.new(family, address, length)` | It takes a `U128`, with an IPv4 address in its top 32 bits. It returns none for a bad length, or a bit that's set after it. |
| `prefix.covers(other)` | It says whether all of `other` is inside `prefix`. |

## What's proved
These are proved of `minimize`, for any holdings and whatever the lookup answers:
- If 0 is among the origins, `minimize` fails with `ZeroOrigin`. No plan that it returns has an
  authorization for AS0.
- Every announcement inside the holdings is covered by an authorization for its origin.
- No authorization admits a block that its origin doesn't announce. That includes its own prefix.
- No authorization reaches outside the holdings.
- `uncovered` has exactly the announcements with an address outside the holdings.
- No shorter list of authorizations admits the same announcements. So no two could be replaced by
  one without losing an announcement, or admitting a block that's unannounced or not held.
- Both lists are sorted, and neither has the same origin and prefix twice.

These are proved of `changeover`, for any published authorizations and seen routes too:
- Its plan keeps all the rules above, and it refuses origin 0 in the same way.
- After every step, none of your announcements has a worse verdict than it had before the first. No
  step is empty, could have ended sooner, or has both additions and withdrawals.
- An announcement of yours that's valid at the start stays valid for a validator that has the
  earlier steps, whichever of the next one's changes it has, and in whatever order they came.
- It adds just what's in the plan and isn't published. It withdraws just what's published and isn't
  in the plan, has an origin that you listed, and is wholly held. `left_alone` has the rest.
- Making the changes one after another ends with just the plan and what's left alone published.
- There's a warning, with both verdicts, for every seen route that isn't yours and ends with another
  verdict, and for no other. Its route has the `worst` verdict at the start or after some change,
  and never has a worse one.
- If a seen route that isn't yours is accepted at the start and dropped after any change, it has a
  warning whose `worst` is invalid.
- `opened` has just the withdrawn authorizations' prefixes that no single authorization's prefix
  covers at the end. Every route that goes from invalid to not found, seen or not, is inside one.
- The changes, what's left alone, the warnings and what's opened are in the orders given above, with
  no repeats.
- A seen route never changes the plan, the steps or what's opened. This is proved from the point
  where the lookups are done.

These are proved of `changeover_with_step_size`, for any size:
- It keeps all of `changeover`'s rules, except that steps needn't be as small as possible.
- Only the last step of additions and the last of withdrawals can have fewer changes than the size.
  Once a step has that many, it ends as soon as none of your announcements is worse off. That can be
  far past the size.
- The size never changes the plan, what's left alone, the warnings, what's opened, or the changes
  and their order. This too is proved from the point where the lookups are done.
- If the size is below 1 and 0 isn't among the origins, it fails with a `BadStepSize` that holds the
  size, and looks up nothing.

These are proved of all three, if your lookup reads a Map and fails for an origin that isn't in it,
and any step size is at least 1:
- The call fails with `ZeroOrigin` just when 0 is among the origins, and then looks up nothing.
- Otherwise each of your origins is looked up once, in the order given, and no other is.
- If a lookup fails, the call stops there with the same failure. Nothing else makes it fail.

These are proved for any prefix and any authorization:
- One prefix covers another just when it's of the same family, is no longer, and its leading bits
  equal the other's, compared one at a time.
- An authorization admits an announcement just when the origin is the same and isn't 0, the family
  is the same, the length is between its own and its maximum, and the leading bits are equal in the
  same way. So no plan, even one that you build, admits anything from origin 0.
- An authorization prints as its whole origin, its prefix and its maximum length, and an
  announcement as its origin and its prefix. A printed prefix reads back as the same prefix.
- `Prefix.parse` accepts just CIDR notation that has a length, with no bit set after it. It returns
  that block, whose length is the number after the slash. Otherwise its `BadPrefix` holds the whole
  text, and its message quotes that.
- The reader that JSON calls with a field's string accepts just what `Prefix.parse` does, returns
  the same prefix, and can't panic.
- `Authorization.parse` accepts just what an authorization prints as, but with the prefix in any
  form that `Prefix.parse` reads, and perhaps without a maximum length that's the prefix's own. It
  returns that authorization. Otherwise its `BadAuthorization` holds the whole text, and its message
  quotes that. A printed authorization reads back the same.
- A change prints as `add` or `withdraw`, a space and the authorization.
- `verdicts` gives each route the verdict that's described above, in the order given.
- Converting from or to an `addr.Net` keeps the family, the address and the length.

The package's own loops end, and its indexes and arithmetic can't panic. Nor can `Prefix.parse`,
`Authorization.parse`, `prefix.net()`, or `minimize` or a changeover with a lookup that reads a Map,
whatever the step size. The laws that join several functions are in [proved.stet](proved.stet).

## Where the proofs stop
- They can't know whether your lookup tells the truth, or whether you've listed every origin,
  every published authorization and every route that matters.
- The plan admits nothing unannounced, but an authorization that's left alone still can.
- The steps protect only your announcements. A warning's `worst` takes the changes in their order,
  so a validator that gets one step's withdrawals in another order may drop a route whose `worst` is
  not found.
- For a validator that has only some of a step's changes, they protect just the announcements that
  start as valid. One that starts as not found may be invalid there until the rest arrive. They say
  nothing of a validator that gets a later step's changes before an earlier one's.
- If your lookup reads a file, or anything else outside the program, it's only tested that it's
  called once with each origin, and that its answers and failures arrive unchanged.
- They suppose that your lookup doesn't itself call `minimize` or a changeover.
- They rely on std's claims, and take the way that an address is written from std's `addr`.
- They say nothing of time or memory.

## What's checked at run time
- `Prefix.from_net` checks on every call that it was given a valid network, and panics if not. std's
  constructors only make valid ones, but the type doesn't say so.
- If you build an `Authorization` yourself, it panics unless the maximum length is between the
  prefix's length and the family's width.

## What's only tested
- `minimize`, `changeover` and `changeover_with_step_size` return the very same plan. Each is proved
  to return a smallest one, but there can be several.
- The messages of `ZeroOrigin` and `BadStepSize` and the words of a verdict are as they should be,
  and so are the examples at the end of a `BadPrefix`'s or a `BadAuthorization`'s message.
- std's JSON gives a prefix's string to the proved reader and refuses any other value, and it writes
  a prefix as it prints.
- `stet add` accepts the package, and `stet prove` accepts a program that uses it, even in a module
  that forbids panics.
- The examples above print what's shown, and a lookup doesn't compile if it writes a file, uses the
  network or runs a program.
- A plan for 1.5 million announcements finishes, as do verdicts and changeovers for a million routes
  and authorizations. Their time and memory were measured by hand.

The tests also compare `minimize` with a search through all the sets of authorizations, for every
subset of a tree of 15 blocks. In the same tree, they compare verdicts and changeovers, with and
without a step size, with a model that works out every verdict again after each change.

## Working on the package
[roa.stet](roa.stet) has the public calls and their claims, and [promises.stet](promises.stet)
defines the terms that those claims use. [lookups.stet](lookups.stet) calls the lookup, and
[assembly.stet](assembly.stet) puts a plan or a changeover together from the other modules, each of
which says at its top what it's for. The lemmas are in proofs/, and [NOTES.md](NOTES.md) has the
rules that must always hold. To check a change, run `stet prove --thorough`, and then
`stet test --thorough --scripts`.
