// Which pairing `compare` returns when several are cheapest.
import tree_edit { Comparison, Cost, Costs, Edit, Forest, Pair, compare }
import ./helpers/checking { is_pairing }
import ./helpers/flat { flat_costs }
import ./helpers/prices as pricing { Prices, largest_factor, with_more_ties }
import ./helpers/samples { Sketch, drawn, parse }
import ./models/textbook

fn summary(found: Comparison<Text>) -> Text { "{found.distance} {found.pairs}" }

// It leaves the most nodes unchanged.

fn answer(first: Str, second: Str, leave_out: Cost, relabel: Cost) -> Text {
  summary(compare(parse(first), parse(second), flat_costs<Text>(leave_out, leave_out, relabel)))
}

test answer {
  "r(b c)", "r(c d)", 1, 1                     => "2 [0->0, 2->1]"
  "r(c d)", "r(b c)", 1, 1                     => "2 [0->0, 1->2]"
  "r(b(c))", "r(c(d))", 1, 1                   => "2 [0->0, 2->1]"
  "r(A(b c) B(e f))", "r(A(c d) B(g e))", 1, 1 => "4 [0->0, 1->1, 3->2, 4->4, 5->6]"
  "r(a b c d)", "r(c d a e)", 1, 1             => "4 [0->0, 3->1, 4->2]"
  "r(a b c)", "r(c d e)", 1, 1                 => "3 [0->0, 1->1, 2->2, 3->3]"
  "r(a b c)", "r(c d e)", 3, 4                 => "12 [0->0, 3->1]"
  "r(a b c)", "r(b)", 1, 0                     => "2 [0->0, 2->1]"
}

fn edits(first: Str, second: Str, relabel: Cost) -> List<Edit<Text>> {
  compare(parse(first), parse(second), flat_costs<Text>(1, 1, relabel)).script
}

test edits {
  "r(b c)", "r(c d)", 1   => [:delete(1, "b"), :insert(2, "d", 1, 0)]
  "r(c d)", "r(b c)", 1   => [:delete(2, "d"), :insert(1, "b", 1, 0)]
  "r(b(c))", "r(c(d))", 1 => [:delete(1, "b"), :insert(2, "d", 2, 0)]
  "r(a b c)", "r(b)", 0   => [:delete(3, "c"), :delete(1, "a")]
}

test "untouched headings aren't relabelled" {
  expect edits("r(A(b c) B(e f))", "r(A(c d) B(g e))", 1)
    == [:delete(6, "f"), :delete(2, "b"), :insert(3, "d", 2, 0), :insert(5, "g", 2, 0)]
  expect edits("r(a b c d)", "r(c d a e)", 1)
    == [:delete(2, "b"), :delete(1, "a"), :insert(3, "a", 1, 0), :insert(4, "e", 1, 0)]
}

test "no number of unchanged nodes is worth any extra cost" {
  expect edits("r(a b c)", "r(c d e)", 1)
    == [:relabel(1, "a", "c"), :relabel(2, "b", "d"), :relabel(3, "c", "e")]

  // Relabelling all seven costs 1 less than keeping six of them.
  relabel = each(1, 1_000_001, (1 << 56) + 1)
  expect answer("a b c d e f g", "b c d e f g h", (7 * relabel + 1) / 2, relabel)
    == "{7 * relabel} [0->0, 1->1, 2->2, 3->3, 4->4, 5->5, 6->6]"
}

test "an untouched heading is kept under costs of every size" {
  cost = (Int.max_value() / 6) >> each(0..62)
  expect answer("r(b c)", "r(c d)", cost, cost) == "{2 * cost} [0->0, 2->1]"
}

test "an untouched heading is kept under large costs in trees that lean left" {
  cost = 1_000_000_000_000_000
  costs = flat_costs<Text>(cost, cost, cost)
  found = compare(parse("a(b(c(d e) f) g)"), parse("a(b(c(e x) f) g)"), costs)
  expect summary(found) == "{2 * cost} [0->0, 1->1, 2->2, 4->3, 5->5, 6->6]"
  expect found.script == [:delete(3, "d"), :insert(4, "x", 3, 0)]
}

test "no cheapest pairing leaves more nodes unchanged" (
  first: Sketch,
  second: Sketch,
  any_prices: Prices,
) {
  (a, b) = (drawn(first), drawn(second))
  unit = Prices { insert: [1; 3], delete: [1; 3], relabel: [[1; 3]; 3] }
  prices = each(any_prices, with_more_ties(any_prices), unit)
  best = textbook.best(a, b, prices)
  for factor in [1, largest_factor(a, b, prices) / (a.size() + 1), largest_factor(a, b, prices)] {
    found = compare(a, b, prices.costs(factor))
    expect found.distance == best.cost * factor
    expect found.pairs.count(pair => a.labels[pair.first] == b.labels[pair.second])
      == best.unchanged
  }
}

// No pair can be added to it for the same cost.

test "a relabelling is preferred to a deletion and an insertion that cost the same" {
  expect compare(parse("a"), parse("b"), flat_costs<Text>(1, 1, 2)).pairs.size == 1
  expect compare(parse("a"), parse("b"), flat_costs<Text>(1, 1, 3)).pairs.size == 0
}

fn bread(take sections: List<Forest<Text>>) -> Forest<Text> { Forest<Text>.tree("Bread", sections) }
fn over_flour(heading: Str) -> Forest<Text> { Forest<Text>.tree(heading, [Forest.leaf("Flour")]) }
fn baking() -> Forest<Text> { Forest.leaf("Baking") }

test "a renamed heading is paired when a heading is added after it" {
  (first, second) = (bread([over_flour("Mix")]), bread([over_flour("Dough"), baking()]))
  found = compare(first, second, flat_costs<Text>(1, 1, 2))
  expect summary(found) == "3 [0->0, 1->1, 2->2]"
  expect found.script == [:relabel(1, "Mix", "Dough"), :insert(3, "Baking", 1, 0)]
}

test "a renamed heading is paired when a heading is added before it" {
  (first, second) = (bread([over_flour("Mix")]), bread([baking(), over_flour("Dough")]))
  found = compare(first, second, flat_costs<Text>(1, 1, 2))
  expect summary(found) == "3 [0->0, 1->2, 2->3]"
  expect found.script == [:relabel(1, "Mix", "Dough"), :insert(1, "Baking", 1, 0)]
}

test "a renamed heading is paired when a heading is removed after it" {
  (first, second) = (bread([over_flour("Dough"), baking()]), bread([over_flour("Mix")]))
  found = compare(first, second, flat_costs<Text>(1, 1, 2))
  expect summary(found) == "3 [0->0, 1->1, 2->2]"
  expect found.script == [:relabel(1, "Dough", "Mix"), :delete(3, "Baking")]
}

test "a renamed heading isn't paired if that costs more" {
  (first, second) = (bread([over_flour("Mix")]), bread([over_flour("Dough"), baking()]))
  found = compare(first, second, flat_costs<Text>(1, 1, 3))
  expect summary(found) == "3 [0->0, 2->2]"
  expect found.script == [:delete(1, "Mix"), :insert(1, "Dough", 1, 1), :insert(3, "Baking", 1, 0)]
}

fn length(heading: Text) -> Cost { heading.size }

test "a heading is paired below one that's too costly to pair it with" {
  costs = Costs<Text> { ..flat_costs<Text>(0, 0, 8), insert: length, delete: length }
  found = compare(Forest<Text>.leaf("Rye"), Forest<Text>.tree("Pie", [Forest.leaf("Wheat")]), costs)
  expect summary(found) == "11 [0->1]"
  expect found.script == [:relabel(0, "Rye", "Wheat"), :insert(0, "Pie", 0, 1)]
}

test "a renamed heading is paired under the largest costs" {
  (first, second) = (bread([over_flour("Mix")]), bread([over_flour("Dough"), baking()]))
  cost = 1_317_624_576_693_539_401
  found = compare(first, second, flat_costs<Text>(cost, cost, 2 * cost))
  expect summary(found) == "3952873730080618203 [0->0, 1->1, 2->2]"
  expect found.script == [:relabel(1, "Mix", "Dough"), :insert(3, "Baking", 1, 0)]
}

test "no deletion and insertion could have been one more pair for the same cost" (
  first: Sketch,
  second: Sketch,
  any_prices: Prices,
) {
  (a, b) = (drawn(first), drawn(second))
  prices = each(any_prices, with_more_ties(any_prices))
  costs = prices.costs(each(0, 1, largest_factor(a, b, prices)))
  found = compare(a, b, costs)
  for deletion in found.script {
    :delete(i, from) = deletion else continue
    for insertion in found.script {
      :insert(j, to, _, _) = insertion else continue
      pairs = (found.pairs + [Pair { first: i, second: j }]).sorted_by(pair => pair.first)
      if is_pairing(a, b, pairs) {
        expect costs.of(:relabel(i, from, to)) > costs.of(deletion) + costs.of(insertion)
      }
    }
  }
}

// Equal forests are paired node for node.

test "a tree is paired with itself node for node when edits are free" {
  tree = Forest<Text>.from_outline([(0, "a"), (1, "a"), (1, "a"), (2, "a")])
  found = compare(tree, tree, flat_costs<Text>(0, 0, 0))
  expect summary(found) == "0 [0->0, 1->1, 2->2, 3->3]"
  expect found.script.is_empty()
}

test "equal forests need no edits, even where edits are free" (sketch: Sketch, prices: Prices) {
  costs = each(prices, with_more_ties(prices)).costs(each(0, 1))
  expect compare(drawn(sketch), drawn(sketch), costs).script.is_empty()
  expect compare(parse("a(a a(a))"), parse("a(a a(a))"), flat_costs<Text>(0, 0, 0)).script
    .is_empty()
}
