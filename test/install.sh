#!/bin/sh
# Adds the package to a new project, as README.md says to. `stet add` proves some claims for an
# arbitrary lookup, so it can fail even though `stet prove` passes here. So can the proof of a
# program that uses the package, above all if it forbids panics.
set -eu

package=$(pwd)
project=$(mktemp -d)
trap 'rm -rf "$project"' EXIT
cd "$project"

stet new . tool empty
stet add "$package" net/roa

cat > src/main.stet <<'END'
import net/roa { Authorization }

fn main() {
  published = [Authorization.parse("AS1 10.0.0.0/8-9")]
  blocks = [published[0].prefix]
  plan = roa.minimize(blocks, [1], _ => blocks)
  found = roa.changeover(blocks, [1], _ => blocks, published, plan.uncovered)
  sized = roa.changeover_with_step_size(blocks, [1], _ => blocks, published, plan.uncovered, 2)
  Console.print("{found.steps} {sized.steps} {roa.verdicts(published, plan.uncovered)}")
}
END
stet prove

echo "A module that forbids panics can use the package, with nothing added."
cat > src/planning.stet <<'END'
must not panic

import net/roa { Authorization, Origin, Prefix }

pub fn count_all(
  holdings: [Prefix],
  origins: [Origin],
  table: Map<Origin, List<Prefix>>,
  published: [Authorization],
  size: Int,
) -> [Int; 3] {
  plan = roa.minimize(holdings, origins, origin => table.get(origin) else [])
  seen = plan.uncovered
  found = roa.changeover(holdings, origins, origin => table.get(origin) else [], published, seen)
  sized = roa.changeover_with_step_size(
    holdings,
    origins,
    origin => table.get(origin) else [],
    published,
    seen,
    size,
  )

  [plan.authorizations.size, found.steps.size, sized.steps.size]
}

pub data NoData { origin: Origin }

// This is the lookup that README.md advises.
pub fn count_steps(
  holdings: [Prefix],
  origins: [Origin],
  table: Map<Origin, List<Prefix>>,
  published: [Authorization],
) -> Int {
  found = roa.changeover(
    holdings,
    origins,
    origin => table.get(origin) else fail NoData { origin },
    published,
    [],
  )

  found.steps.size
}
END

cat > src/reading.stet <<'END'
must not panic

import json { Json }
import net/roa { Announcement, Authorization, Prefix }

data Export is Json { prefix: Prefix }

pub fn describe(text: Str) -> Text {
  block = json.decode<Export>(text).prefix catch _ { Prefix.parse(text) }
  published = [Authorization.parse(text)]
  route = Announcement { origin: 1, prefix: Prefix.new(:v4, block.address, 8) else block }
  verdicts = roa.verdicts(published, [route])
  exported = json.encode(Export { prefix: block })
  "{exported} {block.net()} {block.covers(route.prefix)} {published[0].admits(route)} {verdicts}"
}
END

cat > src/main.stet <<'END'
import net/roa { Authorization, Origin, Prefix }
import ./planning
import ./reading

fn main() {
  published = [Authorization.parse("AS1 10.0.0.0/8-9")]
  blocks = [published[0].prefix]
  var table = Map<Origin, List<Prefix>>()
  table[1] = blocks
  Console.print("{planning.count_all(blocks, [1, 2], table, published, 2)}")
  Console.print("{planning.count_steps(blocks, [1], table, published)}")
  Console.print(reading.describe("10.0.0.0/8"))
}
END

# This fails if it leaves a guard that a release would reject.
stet prove
