#!/bin/sh
# Adds the package to an empty project, as a user would, and proves the programs in tests/callers/
# there. Proving them here isn't enough. A user proves again each of the package's claims that they
# rely on, without proofs/, and can't assume that the code in a spec function returns.
set -eu

package=$PWD
project=$(mktemp -d)
trap 'rm -rf "$project"' EXIT

mkdir "$project/src"
grep '^stet ' package.stet > "$project/package.stet"
for program in tests/callers/*.stet; do
  sed 's|^import meterday|import utility/meterday|' "$program" > "$project/src/${program##*/}"
done

cd "$project"
stet add "$package" utility/meterday
stet prove
