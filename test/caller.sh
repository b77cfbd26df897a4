#!/bin/sh
# Builds small programs against the package, as a caller would. They import it from tmp/, since
# `stet add` would spend over a minute proving it again.
set -eu

package=$(pwd)
mkdir -p tmp
programs=$(mktemp -d "$package/tmp/caller_XXXXXX")
trap 'rm -rf "$programs"' EXIT
cd "$programs"

# Prints the README's code block in this language.
readme_block() { sed -n "/^\`\`\`$1\$/,/^\`\`\`\$/p" "$package/README.md" | sed '1d;$d'; }

echo "The README's example prints what the README says."
readme_block stet | sed 's|^import net/roa|import roa|' > example.stet
readme_block text > expected.txt
test -s expected.txt
stet run example.stet > printed.txt
diff expected.txt printed.txt

# Writes a program whose lookup runs this statement first.
program_with() {
  cat <<END
import io
import roa

fn main() {
  _ = roa.minimize([], [1], _ => {
    $1
    []
  })
}
END
}

echo "A lookup may read a file."
program_with '_ = io.read("routes.txt")' > reads.stet
stet check reads.stet

echo "A lookup that changes a file is refused."
program_with 'io.save("routes.txt", "")' > writes.stet
if stet check writes.stet > refusal.txt 2>&1; then exit 1; fi
grep 'effect-not-allowed.*only allowed to read' refusal.txt
