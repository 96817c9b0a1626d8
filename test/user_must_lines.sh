#!/bin/sh
# Adds the package to programs that ask for proofs of their own, and proves them. A user's prover
# takes less on trust than the package's does, so the package's own proofs can't show this.
#
# A label holds a Text, unless the arguments give other fields and their values. BODIES picks
# the programs.
. test/helpers/new_program.sh

fields=${1:-'name: Text'}
values=${2:-'name: word'}

# What a prover has to assume depends on what else a program calls, so one of them is small.
cat > small.txt <<'END'
import me/tree_edit { Costs, Forest, compare }

fn main() {
  first = Forest<Text>.tree("Bread", [Forest.leaf("Flour")])
  second = Forest<Text>.leaf("Flour")
  found = compare(first, second, Costs.unit())
  Console.print("{found.distance} {first.after(found.script)}")
}
END

# These two call all of the package's functions, on labels and shapes that the prover can't know.
cat > whole.txt <<END
import me/tree_edit { Cost, Costs, Forest, compare }

pub data Label { $fields }

fn flat(_label: Label, cost: Cost) -> Cost { cost }

pub fn report(lines: List<(Size, Label)>, root: Label, cost: Cost) -> Text {
  var first = Forest.from_outline(lines)
  first.apply(:insert(0, root, 0, 0))
  second = Forest.tree(root, [Forest.leaf(root), first])
  costs = Costs<Label> { ..Costs<Label>.unit(), insert: flat(_, cost) }
  found = compare(first, second, costs)
  changed = first.after(found.script)
  if changed.size() == 0 { return "nothing" }
  relatives = "{changed.parent(0) is none} {changed.children(0)} {changed.subtree_end(0)}"
  "{found.pairs} {found.script.map(change => costs.of(change))} {relatives}"
}

fn main() {
  for arg in Env.args() {
    word = arg.text()
    label = Label { $values }
    Console.print(report([(word.size, label)], label, word.size))
  }
}
END

cat > moves.txt <<END
import me/tree_edit { Cost, Costs, Forest, compare_with_moves }

pub data Label { $fields }

pub fn report(lines: List<(Size, Label)>, root: Label, to: Size, price: Cost) -> Text {
  first = Forest.from_outline(lines)
  var second = Forest.tree(root, [Forest.leaf(root), first])
  second.apply_step(:move(1, root, to, 1))
  costs = Costs<Label>.unit()
  found = compare_with_moves(first, second, costs, price)
  prices = found.script.map(step => costs.of_step(step, price))
  "{found.pairs} {found.moved} {prices} {first.after_steps(found.script).size()}"
}

fn main() {
  for arg in Env.args() {
    word = arg.text()
    label = Label { $values }
    Console.print(report([(word.size, label)], label, word.size, word.size))
  }
}
END

for body in ${BODIES:-small.txt whole.txt}; do
  for line in 'must not panic' 'must only panic explicitly' 'must terminate' ''; do
    echo "Proving $body with '$line'"
    { echo "$line"; cat "$body"; } > src/main.stet
    stet prove --thorough
  done

  # A fact is of no use to a `must` line if it supposes that some of the package's code returns.
  stet prove -v > proved.txt 2>&1
  if grep 'me/tree_edit.*return' proved.txt; then exit 1; fi
done
