// Of the cheapest pairings, `compare` returns one with the most unchanged nodes.
import tree_edit { Cost, Edit, compare }
import ./helpers/flat { flat_costs }
import ./helpers/prices as pricing { Prices, largest_factor, with_more_ties }
import ./helpers/samples { Sketch, drawn, parse }
import ./models/textbook

fn answer(first: Str, second: Str, leave_out: Cost, relabel: Cost) -> Text {
  found = compare(parse(first), parse(second), flat_costs<Text>(leave_out, leave_out, relabel))
  "{found.distance} {found.pairs}"
}

test answer {
  "r(b c)", "r(c d)", 1, 1                     => "2 [0->0, 2->1]"
  "r(c d)", "r(b c)", 1, 1                     => "2 [0->0, 1->2]"
  "r(b(c))", "r(c(d))", 1, 1                   => "2 [0->0, 2->1]"
  "r(A(b c) B(e f))", "r(A(c d) B(g e))", 1, 1 => "4 [0->0, 1->1, 3->2, 4->4, 5->6]"
  "r(a b c d)", "r(c d a e)", 1, 1             => "4 [0->0, 3->1, 4->2]"
  "r(a b c)", "r(c d e)", 1, 1                 => "3 [0->0, 1->1, 2->2, 3->3]"
  "r(a b c)", "r(c d e)", 3, 4                 => "12 [0->0, 3->1]"
  "r(a b c)", "r(b)", 1, 0                     => "2 [0->0, 2->1]"
}

fn edits(first: Str, second: Str, relabel: Cost) -> List<Edit<Text>> {
  compare(parse(first), parse(second), flat_costs<Text>(1, 1, relabel)).script
}

test edits {
  "r(b c)", "r(c d)", 1   => [:delete(1, "b"), :insert(2, "d", 1, 0)]
  "r(c d)", "r(b c)", 1   => [:delete(2, "d"), :insert(1, "b", 1, 0)]
  "r(b(c))", "r(c(d))", 1 => [:delete(1, "b"), :insert(2, "d", 2, 0)]
  "r(a b c)", "r(b)", 0   => [:delete(3, "c"), :delete(1, "a")]
}

test "untouched headings aren't relabelled" {
  expect edits("r(A(b c) B(e f))", "r(A(c d) B(g e))", 1)
    == [:delete(6, "f"), :delete(2, "b"), :insert(3, "d", 2, 0), :insert(5, "g", 2, 0)]
  expect edits("r(a b c d)", "r(c d a e)", 1)
    == [:delete(2, "b"), :delete(1, "a"), :insert(3, "a", 1, 0), :insert(4, "e", 1, 0)]
}

test "no number of unchanged nodes is worth any extra cost" {
  expect edits("r(a b c)", "r(c d e)", 1)
    == [:relabel(1, "a", "c"), :relabel(2, "b", "d"), :relabel(3, "c", "e")]

  // Relabelling all seven costs 1 less than keeping six of them.
  relabel = each(1, 1_000_001, (1 << 56) + 1)
  expect answer("a b c d e f g", "b c d e f g h", (7 * relabel + 1) / 2, relabel)
    == "{7 * relabel} [0->0, 1->1, 2->2, 3->3, 4->4, 5->5, 6->6]"
}

test "an untouched heading is kept under costs of every size" {
  cost = (Int.max_value() / 6) >> each(0..62)
  expect answer("r(b c)", "r(c d)", cost, cost) == "{2 * cost} [0->0, 2->1]"
}

test "the costs can be just either side of what one digit or an Int holds" {
  cost = each(1 << 52, Int.max_value() / 2) + each(-2..3)
  found = compare(parse("a"), parse("a"), flat_costs<Text>(0, cost, Int.max_value()))
  expect found.distance == 0 and found.script.is_empty()
}

test "no cheapest pairing leaves more nodes unchanged" (
  first: Sketch,
  second: Sketch,
  any_prices: Prices,
) {
  (a, b) = (drawn(first), drawn(second))
  unit = Prices { insert: [1; 3], delete: [1; 3], relabel: [[1; 3]; 3] }
  prices = each(any_prices, with_more_ties(any_prices), unit)
  best = textbook.best(a, b, prices)
  for factor in [1, largest_factor(a, b, prices) / (a.size() + 1), largest_factor(a, b, prices)] {
    found = compare(a, b, prices.costs(factor))
    expect found.distance == best.cost * factor
    expect found.pairs.count(pair => a.labels[pair.first] == b.labels[pair.second])
      == best.unchanged
  }
}
