#!/bin/sh
# Adds the package to a program that asks for proofs with a `must` line, and proves that program.
set -eu

package=$PWD
program=$(mktemp -d)
trap 'rm -rf "$program"' EXIT
cd "$program"

stet new . tool empty
stet add "$package" me/tree_edit

cat > src/main.stet <<'END'
must not panic

import me/tree_edit { Costs, Forest, compare }

fn main() {
  first = Forest<Text>.tree("Bread", [Forest.leaf("Flour")])
  second = Forest<Text>.leaf("Flour")
  found = compare(first, second, Costs.unit())
  Console.print("{found.distance} {first.after(found.script)}")
}
END

stet prove --thorough
