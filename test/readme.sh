#!/bin/sh
# Runs README.md's example as a separate program, and compares what it prints with what's shown.
set -eu
package=$PWD
station=$(mktemp -d)
trap 'rm -rf "$station"' EXIT
cd "$station"
mkdir src
echo 'stet 2' > package.stet
stet add "$package" plant/wrench

first_block() {
  awk -v fence='```'"$1" '$0 == fence { on = 1; next } on && $0 == "```" { exit } on' "$package/README.md"
}

first_block stet > src/main.stet
first_block text > expected
stet run src/main.stet > printed
diff expected printed
