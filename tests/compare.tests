import tree_edit { Cost, CostOverflow, Costs, Edit, Forest, Pair, compare }
import ./helpers/checking { is_ancestor, is_pairing }
import ./helpers/flat { flat_costs }
import ./helpers/prices as pricing { Prices, largest_factor }
import ./helpers/samples { Color, Sketch, drawn, parse }
import ./models/textbook

fn edits_between(first: Str, second: Str) -> Int {
  compare(parse(first), parse(second), Costs.unit()).distance
}

test edits_between {
  "f(d(a c(b)) e)", "f(c(d(a b)) e)"        => 2  // This is the example in Zhang and Shasha's paper.
  "a(b c)", "a(b c)"                        => 0
  "a(b c)", "a(c b)"                        => 2
  "a(b(c))", "a(b c)"                       => 2
  "a(b c d)", "a(b x(c d))"                 => 1
  "a(b(c))", "b(c)"                         => 1
  "k(i(t(t(e(n)))))", "s(i(t(t(i(n(g))))))" => 3
  "k i t t e n", "s i t t i n g"            => 3
  "", "a(b)"                                => 2
  "a(b)", ""                                => 2
  "", ""                                    => 0
}

test "the distance is the textbook's" (first: Sketch, second: Sketch, prices: Prices) {
  found = compare(drawn(first), drawn(second), prices.costs())
  expect found.distance == textbook.distance(drawn(first), drawn(second), prices)
}

test "keeping a label is free, whatever the costs say" {
  expect compare(parse("a(b)"), parse("a(b)"), flat_costs<Text>(1, 1, 5)).distance == 0
}

fn never_equal(from: Color, to: Color) -> Cost {
  if from == to { panic("relabel was asked about equal labels") }
  1
}

test "the cost of relabelling is never asked about equal labels" (first: Sketch, second: Sketch) {
  costs = Costs<Color> { ..Costs<Color>.unit(), relabel: never_equal }
  found = compare(drawn(first), drawn(second), costs)
  expect found.script.sum(change => costs.of(change)) == found.distance
  expect costs.of(:relabel(0, :red, :red)) == 0
}

test "the largest cost rules relabelling out" {
  costs = flat_costs<Text>(2, 3, Int.max_value())
  expect compare(parse("a(b(c) d)"), parse("x(y(c) z)"), costs).distance == 15
}

test "costs may add up to the largest Int, and no more" {
  most = Int.max_value()
  expect compare(parse("a(b)"), parse("x"), flat_costs<Text>(1, most / 2, most)).distance == most
  expect compare(parse("a(b)"), parse("a(b)"), flat_costs<Text>(0, most / 2, most)).distance == 0
  expect compare(parse("a(b)"), parse("x"), flat_costs<Text>(2, most / 2, 1)) fails CostOverflow {}
  expect compare(parse("a(b)"), parse(""), flat_costs<Text>(0, most, 1)) fails CostOverflow {}
  expect "{CostOverflow {}}".contains("more than an Int holds")
}

test "the costs can be just either side of what one digit or an Int holds" {
  cost = each(1 << 52, Int.max_value() / 2) + each(-2..3)
  found = compare(parse("a"), parse("a"), flat_costs<Text>(0, cost, Int.max_value()))
  expect found.distance == 0 and found.script.is_empty()
}

fn pairs_between(first: Str, second: Str) -> Text {
  found = compare(parse(first), parse(second), Costs.unit())
  found.pairs.map(pair => "{pair}").join(" ")
}

test pairs_between {
  "f(d(a c(b)) e)", "f(c(d(a b)) e)" => "0->0 1->2 2->3 4->4 5->5"
  "a(b(c))", "b(c)"                  => "1->0 2->1"
  "a", ""                            => ""
}

test "the pairing is one-to-one, and preserves ancestry and order" (
  first: Sketch,
  second: Sketch,
  prices: Prices,
) {
  expect is_pairing(
    drawn(first),
    drawn(second),
    compare(drawn(first), drawn(second), prices.costs()).pairs,
  )
}

fn script_between(first: Str, second: Str) -> List<Edit<Text>> {
  compare(parse(first), parse(second), Costs.unit()).script
}

test script_between {
  "f(d(a c(b)) e)", "f(c(d(a b)) e)" => [:delete(3, "c"), :insert(1, "c", 1, 3)]
  "a(b c d)", "a(b x(c y))"          => [:relabel(3, "d", "y"), :insert(2, "x", 1, 2)]
  "r(a(b) c(d))", "a(b) c(d)"        => [:delete(0, "r")]
  "a(b)", ""                         => [:delete(1, "b"), :delete(0, "a")]
  "", "a(b)"                         => [:insert(0, "a", 0, 0), :insert(1, "b", 1, 0)]
}

test "inserting and deleting have their own costs" {
  (small, large) = (parse("r(a b)"), parse("r(x(a b) c)"))
  costs = flat_costs<Text>(insert: 2, delete: 5, relabel: 1)
  grown = compare(small, large, costs)
  expect grown.distance == 4
  expect grown.script.map(change => "{change}")
    == ["insert x at 1, depth 1, above 2 nodes", "insert c at 4, depth 1, above 0 nodes"]

  shrunk = compare(large, small, costs)
  expect shrunk.distance == 10 and shrunk.script == [:delete(4, "c"), :delete(1, "x")]
}

test "the script gives the second forest, and costs the distance" (
  first: Sketch,
  second: Sketch,
  prices: Prices,
) {
  costs = prices.costs()
  found = compare(drawn(first), drawn(second), costs)
  expect drawn(first).after(found.script) == drawn(second)
  expect found.script.sum(change => costs.of(change)) == found.distance
}

test "the script deletes and inserts just the nodes that aren't paired" (
  first: Sketch,
  second: Sketch,
  prices: Prices,
) {
  found = compare(drawn(first), drawn(second), prices.costs())
  var in_first = found.pairs.map(pair => Int(pair.first))
  var in_second = found.pairs.map(pair => Int(pair.second))
  for change in found.script {
    match change {
      :relabel(at, _, _) => expect found.pairs.any(pair => pair.first == at)
      :delete(at, _) => in_first.push(at)
      :insert(at, _, _, _) => in_second.push(at)
    }
  }

  expect in_first.sorted() == List.filled_by(first.size, at => Int(at))
  expect in_second.sorted() == List.filled_by(second.size, at => Int(at))
}

// The script that README.md describes for a pairing.
fn script_for(first: Forest<Color>, second: Forest<Color>, pairs: [Pair]) -> List<Edit<Color>> {
  var script = List<Edit<Color>>()
  for pair in pairs {
    (from, to) = (first.labels[pair.first], second.labels[pair.second])
    if from != to { script.push(:relabel(pair.first, from, to)) }
  }

  for at, label in reverse first.labels {
    if pairs.all(pair => pair.first != at) { script.push(:delete(at, label)) }
  }

  for at, label in second.labels {
    if pairs.any(pair => pair.second == at) { continue }
    descendants = pairs.count(pair => is_ancestor(second, at, pair.second))
    script.push(:insert(at, label, second.depths[at], descendants))
  }

  script
}

test "the script relabels, deletes from last to first, and inserts from first to last" (
  first: Sketch,
  second: Sketch,
  prices: Prices,
) {
  found = compare(drawn(first), drawn(second), prices.costs())
  expect found.script == script_for(drawn(first), drawn(second), found.pairs)
}

test "no sum overflows when the costs are as large as they can be" (
  first: Sketch,
  second: Sketch,
  prices: Prices,
) {
  (a, b) = (drawn(first), drawn(second))
  factor = largest_factor(a, b, prices)
  expect compare(a, b, prices.costs(factor)).distance == textbook.distance(a, b, prices) * factor
}
