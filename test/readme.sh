#!/bin/sh
# Runs README.md's examples in a project of their own, and expects the notices that it shows.
set -e

package=$PWD
project=$(mktemp -d)
trap 'rm -rf "$project"' EXIT

# Prints the first or the second block of code under a heading.
block() {
  awk -v heading="## $1" -v wanted="$2" '
    $0 == heading { found = 1 }
    found && /^```/ { fences++; next }
    found && fences == 2 * wanted - 1
  ' "$package/README.md"
}

# A notice's text ends its last line, and printing it adds a blank one.
expect_notice() {
  { block "$1" 2; echo; } > expected
  stet run src/main.stet > printed 2> log || { cat log printed; exit 1; }
  diff expected printed
}

cd "$project"
mkdir src
head -1 "$package/package.stet" > package.stet

block 'Examining a record' 1 > src/main.stet
stet add "$package" registry/requisitions > log 2>&1 || { cat log; exit 1; }
expect_notice 'Examining a record'

{ block 'Examining a record' 1 | grep '^import'; block 'Parts and wholes' 1; } > src/main.stet
expect_notice 'Parts and wholes'
