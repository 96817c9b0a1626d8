// Which pairing `compare` returns when several are cheapest.
import tree_edit { Comparison, Cost, Costs, Forest, compare }
import ./helpers/flat { flat_costs }

fn bread(take sections: List<Forest<Text>>) -> Forest<Text> { Forest<Text>.tree("Bread", sections) }
fn over_flour(heading: Str) -> Forest<Text> { Forest<Text>.tree(heading, [Forest.leaf("Flour")]) }
fn baking() -> Forest<Text> { Forest.leaf("Baking") }

fn summary(found: Comparison<Text>) -> Text { "{found.distance} {found.pairs}" }

test "a renamed heading is paired when a heading is added after it" {
  (first, second) = (bread([over_flour("Mix")]), bread([over_flour("Dough"), baking()]))
  found = compare(first, second, flat_costs<Text>(1, 1, 2))
  expect summary(found) == "3 [0->0, 1->1, 2->2]"
  expect found.script == [:relabel(1, "Mix", "Dough"), :insert(3, "Baking", 1, 0)]
}

test "a renamed heading is paired when a heading is added before it" {
  (first, second) = (bread([over_flour("Mix")]), bread([baking(), over_flour("Dough")]))
  found = compare(first, second, flat_costs<Text>(1, 1, 2))
  expect summary(found) == "3 [0->0, 1->2, 2->3]"
  expect found.script == [:relabel(1, "Mix", "Dough"), :insert(1, "Baking", 1, 0)]
}

test "a renamed heading is paired when a heading is removed after it" {
  (first, second) = (bread([over_flour("Dough"), baking()]), bread([over_flour("Mix")]))
  found = compare(first, second, flat_costs<Text>(1, 1, 2))
  expect summary(found) == "3 [0->0, 1->1, 2->2]"
  expect found.script == [:relabel(1, "Dough", "Mix"), :delete(3, "Baking")]
}

test "a renamed heading isn't paired if that costs more" {
  (first, second) = (bread([over_flour("Mix")]), bread([over_flour("Dough"), baking()]))
  found = compare(first, second, flat_costs<Text>(1, 1, 3))
  expect summary(found) == "3 [0->0, 2->2]"
  expect found.script == [:delete(1, "Mix"), :insert(1, "Dough", 1, 1), :insert(3, "Baking", 1, 0)]
}

fn length(heading: Text) -> Cost { heading.size }

test "a heading is paired below one that's too costly to pair it with" {
  costs = Costs<Text> { ..flat_costs<Text>(0, 0, 8), insert: length, delete: length }
  found = compare(Forest<Text>.leaf("Rye"), Forest<Text>.tree("Pie", [Forest.leaf("Wheat")]), costs)
  expect summary(found) == "11 [0->1]"
  expect found.script == [:relabel(0, "Rye", "Wheat"), :insert(0, "Pie", 0, 1)]
}

test "a renamed heading is paired under the largest costs" {
  (first, second) = (bread([over_flour("Mix")]), bread([over_flour("Dough"), baking()]))
  cost = 1_317_624_576_693_539_401
  found = compare(first, second, flat_costs<Text>(cost, cost, 2 * cost))
  expect summary(found) == "3952873730080618203 [0->0, 1->1, 2->2]"
  expect found.script == [:relabel(1, "Mix", "Dough"), :insert(3, "Baking", 1, 0)]
}

test "a tree is paired with itself node for node when edits are free" {
  tree = Forest<Text>.from_outline([(0, "a"), (1, "a"), (1, "a"), (2, "a")])
  found = compare(tree, tree, flat_costs<Text>(0, 0, 0))
  expect summary(found) == "0 [0->0, 1->1, 2->2, 3->3]"
  expect found.script.is_empty()
}
