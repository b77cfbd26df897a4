# roa

A Stet package that computes the smallest set of route origin authorizations (ROAs) that covers
what a network announces, and nothing else. A loose maximum length lets an attacker announce a
forged more-specific block that still looks valid, so these use one only where every block that it
admits is really announced. IPv4 and IPv6 work alike.

## Using it
Add it to your project with `stet add PATH/TO/THIS/FOLDER net/roa`. Then give `minimize` your
holdings, your origins, and a lookup that lists what each origin announces:

```stet
import net/roa { Origin, Prefix }

fn announced_by(origin: Origin) -> List<Prefix> {
  routes = match origin {
    64500 => "10.0.0.0/23 10.0.0.0/24 10.0.1.0/24 2001:db8::/48"
    64501 => "10.9.0.0/16 192.0.2.0/24"
    else => ""
  }

  routes.words().map(Prefix.parse)
}

fn main() {
  holdings = [Prefix.parse("10.0.0.0/8"), Prefix.parse("2001:db8::/32")]
  plan = roa.minimize(holdings, [64500, 64501], announced_by)
  for authorization in plan.authorizations { Console.print("publish {authorization}") }
  for route in plan.uncovered { Console.print("not held: {route}") }
}
```

It prints this, where the number after the dash is the maximum length:

```text
publish AS64500 10.0.0.0/23-24
publish AS64500 2001:db8::/48-48
publish AS64501 10.9.0.0/16-16
not held: AS64501 192.0.2.0/24
```

**List every origin that announces your addresses.** One that's left out gets no authorization, and
publishing the plan may make its routes invalid.

The lookup is a `readonly fn`, so it can read a file or a table but can't change one. It's called
once for each origin. If it fails, `minimize` fails in the same way, and returns no partial plan.
[demo/main.stet](demo/main.stet) is another program to start from.

| Name | What it is |
|-|-|
| `minimize(holdings, origins, announced_by)` | Returns a `Plan`. The inputs may be in any order, and may repeat or overlap. |
| `plan.authorizations` | Each has an `origin`, a `prefix` and a `max_length`. |
| `plan.uncovered` | The announcements that aren't wholly inside the holdings, each with an `origin` and a `prefix`. |
| `plan.admits(announcement)` | Whether the plan makes it valid. An authorization has `admits` too. |
| `Prefix.parse(text)` | Reads CIDR notation. It fails with `BadPrefix` for anything else, such as 10.1.2.3/8. |
| `Prefix.from_net(net)`, `prefix.net()` | Convert from and to std's `addr.Net`. |
| `Prefix.new(family, address, length)` | Takes a `U128`, with an IPv4 address in its top 32 bits. It returns none for a bad length, or a bit that's set after it. |
| `prefix.covers(other)` | Whether all of `other` is inside `prefix`. |

Both lists are sorted by origin, then IPv4 before IPv6, then by address and length. A plan for 1.5
million announcements takes about 1.3 seconds and 280 MB.

## What's proved
For any holdings, and any announcements that the lookup gives:
- Every announcement inside the holdings is covered by an authorization for its origin.
- No authorization admits a block that its origin doesn't announce. That includes its own prefix, so
  two announced /24s aren't joined under an unannounced /23 ([NOTES.md](NOTES.md) says why).
- No authorization reaches outside the holdings.
- `uncovered` has exactly the announcements with an address outside the holdings.
- No shorter list of authorizations admits the same announcements. So no two could be replaced by
  one without losing an announcement, or admitting a block that's unannounced or not held.
- One prefix covers another just when it's of the same family, is no longer, and its leading bits
  equal the other's, compared one at a time.
- The package's own loops end, and its indexes and arithmetic can't panic.

The step that gathers the lookup's answers is proved for lookups that depend only on the origin.
With one that asks a router or can fail, that step is only tested. All that follows it is proved
for any answers.

## What's only tested
- Reading and printing prefixes, and converting them from and to `addr.Net`. A conversion checks
  that its result is a valid prefix on every call.
- The order of the two lists, that `uncovered` has no repeats, and that each origin is looked up once.
- That `admits`, which the proofs take as the meaning of an authorization, is the usual rule.

The tests also compare `minimize` with a search through all the sets of authorizations, for every
subset of a tree of 15 blocks.
