// Labels for which `==` is awkward.
import tree_edit { Costs, Forest, compare }

const nan = 0.0 / 0.0

test "a tree with a NaN isn't said to differ from itself" {
  tree = Forest<F64>.from_outline([(0, 1.0), (1, nan)])
  found = compare(tree, tree, Costs.unit()) catch _ { return }
  expect found.distance == 0
}

test "a tree with a NaN isn't given a script that it refuses" {
  (first, second) = (Forest<F64>.from_outline([(0, 1.0), (1, nan)]), Forest<F64>.leaf(1.0))
  found = compare(first, second, Costs.unit()) catch _ { return }
  expect first.after(found.script) == second
}
