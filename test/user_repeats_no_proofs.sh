#!/bin/sh
# Checks that a program with no claims or `must` line never has to prove one of the package's claims,
# so that no label or cost can stop its release. This one calls all of the package's functions, with
# a label and costs of which those claims are false.
. test/helpers/new_program.sh

ships '21 [] [7, 7, 7] true 4' <<'END'
import me/tree_edit { Cost, Costs, Forest, compare, compare_with_moves }

type Reading { level: Int, width: F64, notes: Map<Text, Text>, parts: List<Reading> }

// This isn't symmetric or transitive, and it can panic.
Reading is Equal {
  fn equals(self, other: Reading) -> Bool {
    (@level - other.level).abs() <= 1 and @width <= other.width
  }
}

fn reading(level: Int) -> Reading { Reading { level, width: 0.5, notes: Map(), parts: [] } }

// This can overflow, and may never end.
fn steps_to_one(label: Reading) -> Cost {
  var n = label.level, steps = 0
  while n != 1 {
    n = if n % 2 == 0 { n / 2 } else { 3 * n + 1 }
    steps += 1
  }

  steps
}

fn flat(parts: List<Reading>) -> Forest<Reading> {
  Forest.from_outline(parts.map(part => (Size(0), part))) catch _ { panic("a root has no parent") }
}

// This calls the comparison that calls it.
fn gap(from: Reading, to: Reading) -> Cost {
  inner = compare(flat(from.parts), flat(to.parts), costs()) catch _ { panic("too dear") }
  inner.distance + ((from.width - to.width).to_int() else panic("too wide")) + from.notes.size
}

fn costs() -> Costs<Reading> { Costs { insert: steps_to_one, delete: steps_to_one, relabel: gap } }

pub fn report(lines: List<(Size, Reading)>, root: Reading, to: Size) -> Text {
  first = Forest.from_outline(lines)
  var second = Forest.tree(root, [Forest.leaf(root), first])
  second.apply_step(:move(1, root, to, 1))
  second.apply(:insert(0, root, 0, 0))
  found = compare(first, second, costs())
  moving = compare_with_moves(first, second, Costs { ..Costs<Reading>.unit(), relabel: gap }, 1)
  prices = moving.script.map(step => costs().of_step(step, 1))
  (edited, moved) = (first.after(found.script), first.after_steps(moving.script))
  relatives = "{moved.parent(1) is none} {moved.subtree_end(1)}"
  "{found.distance} {edited.children(0)} {prices} {relatives}"
}

fn main() { Console.print(report([(0, reading(6))], reading(3), 2)) }
END

# This is how a release reports a guard that it could only prove from the package's claims.
if grep 'that claims prove' out/main.report; then exit 1; fi
