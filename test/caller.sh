#!/bin/sh
# Builds small programs against the package, as a caller would. They import it from tmp/, and
# test/install.sh tries `stet add`.
set -eu

package=$(pwd)
mkdir -p tmp
programs=$(mktemp -d "$package/tmp/caller_XXXXXX")
trap 'rm -rf "$programs"' EXIT
cd "$programs"

# Prints one of the README's code blocks. Takes its language, and which of those it is.
readme_block() {
  awk -v fence='```'"$1" -v wanted="$2" '
    $0 == "```" { inside = 0 }
    inside { print }
    $0 == fence { inside = (++count == wanted) }
  ' "$package/README.md"
}

echo "The README's examples print what the README says."
for number in 1 2 3 4; do
  readme_block stet $number | sed 's|^import net/roa|import roa|' > example.stet
  readme_block text $number > expected.txt
  test -s expected.txt
  stet run example.stet > printed.txt
  diff expected.txt printed.txt
done

# Writes a program whose lookup runs a statement first. Takes the module that it needs, and then the
# statement.
program_with() {
  cat <<END
import $1
import roa

fn main() {
  _ = roa.minimize([], [1], _ => {
    $2
    []
  })
}
END
}

expect_refusal() {
  program_with "$1" "$2" > refused.stet
  if stet check refused.stet > refusal.txt 2>&1; then exit 1; fi
  grep 'effect-not-allowed.*only allowed to read' refusal.txt
}

echo "A lookup may read a file."
program_with io '_ = io.read("routes.txt")' > reads.stet
stet check reads.stet

echo "A lookup that changes a file is refused."
expect_refusal io 'io.save("routes.txt", "")'

echo "So is one that asks a router, by HTTP or by running a program."
expect_refusal web '_ = web.get_text("https://router.example/routes")'
expect_refusal exec '_ = exec.run("birdc show route")'

echo "The README's way round that compiles."
call=$(sed -n 's/^`\(roa\.minimize(.*)\)`\.$/\1/p' "$package/README.md")
cat > fetched.stet <<END
import roa { Origin, Plan, Prefix }

pub fn plan(holdings: [Prefix], table: Map<Origin, List<Prefix>>) -> Plan { $call }
END
stet check fetched.stet
