#!/bin/sh
# Builds the encoder as firmware would, and checks that it needs only integers and a small stack.
# No claim can say either, so this reads the build. That it needs no heap is proved.
set -eu

max_stack=4096

if [ "$(uname -sm)" != "Linux x86_64" ] || ! command -v objdump > /dev/null; then
  echo "it reads x86-64 machine code, with objdump" > "$SKIP_FILE"
  exit 0
fi

out=$(mktemp -d)
trap 'rm -rf "$out"' EXIT

fail() {
  echo "$1" >&2
  exit 1
}

build() {
  stet build "test/firmware/$1.stet" --lib c --freestanding -o "$out/$1"
}

# The compiler works out the most that the library's frames take in any call.
stack_of() {
  awk -v name="$1_stet_own_stack" '$1 == "#define" && $2 == name { print $3 }' "$out/$1/$1.h"
}

# Moves and logic such as movups and xorps aren't listed, since integers use them too.
float_instructions_of() {
  operations='add|sub|mul|div|sqrt|rcp|min|max|round|rndscale|cmp|comi'
  objdump --disassemble --no-show-raw-insn "$out/$1/lib$1.a" > "$out/$1.txt"
  grep -E "[[:space:]]v?(cvt[a-z0-9]+|(h|r|u|fn?m)?($operations)[a-z0-9_]*[sp][sdh]) " \
    "$out/$1.txt" || true
}

# These checks would pass on anything if the tools' output changed, so try them on a bad library.
build wasteful
[ "$(stack_of wasteful)" -gt $max_stack ] || fail "a large stack went unnoticed"
[ -n "$(float_instructions_of wasteful)" ] || fail "floating point went unnoticed"

build meter
stack=$(stack_of meter)
[ "$stack" -le $max_stack ] || fail "the encoder takes $stack bytes of stack, over $max_stack"
floats=$(float_instructions_of meter)
[ -z "$floats" ] || fail "the encoder uses floating point:
$floats"

# The figure for the stack leaves out recursion, and a library that has any says so here.
grep -q '^#define meter_stet_tests_stack 0$' "$out/meter/meter_rt.h" || fail "the encoder recurses"

echo "the encoder takes $stack bytes of stack, and uses no floating point"
