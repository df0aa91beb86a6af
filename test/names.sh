#!/bin/sh
# Checks that tests/callers/names.stet uses every name in the package's reference, so that a name
# that's added today can't be lost later without that program failing to build.
set -eu

callers=tests/callers/names.stet

fail() {
  echo "$1" >&2
  exit 1
}

reference=$(for module in $(grep -l '^pub module' ./*.stet); do stet doc "$module" -v; done)

# The reference declares most names, and lists those for proofs at its end.
declared=$(echo "$reference" | sed -nE 's/^ *pub ([a-z]+ )+([A-Za-z0-9_.]+)([(:<]| [={]).*/\2/p')
for_proofs=$(echo "$reference" | sed -n '/^For proofs/,$s/^- [^:]*: //p' | tr -d ,)
[ -n "$declared" ] && [ -n "$for_proofs" ] || fail "the reference's layout has changed"

code=$(sed 's|//.*||' $callers)
unused=
for name in $declared $for_proofs; do
  echo "$code" | grep -qw "${name#*.}" || unused="$unused $name"
done

[ -z "$unused" ] || fail "the package offers names that $callers doesn't use:$unused"
echo "$callers uses every name that the package offers"
