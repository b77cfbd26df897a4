#!/bin/sh
# Adds the package to a new project, as README.md says to. `stet add` proves some claims for an
# arbitrary lookup, so it can fail even though `stet prove` passes here.
set -eu

package=$(pwd)
project=$(mktemp -d)
trap 'rm -rf "$project"' EXIT
cd "$project"

stet new . tool empty
stet add "$package" net/roa
