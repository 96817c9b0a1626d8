import tree_edit { Cost, CostOverflow, Costs, compare }
import ../trees/samples { Prices, Sketch, drawn, parse }
import ./textbook

fn edits_between(first: Str, second: Str) -> Int {
  compare(parse(first), parse(second), Costs.unit()).distance
}

test edits_between {
  "f(d(a c(b)) e)", "f(c(d(a b)) e)"        => 2  // This is the example in Zhang and Shasha's paper.
  "a(b c)", "a(b c)"                        => 0
  "a(b c)", "a(c b)"                        => 2
  "a(b(c))", "a(b c)"                       => 2
  "a(b c d)", "a(b x(c d))"                 => 1
  "a(b(c))", "b(c)"                         => 1
  "k(i(t(t(e(n)))))", "s(i(t(t(i(n(g))))))" => 3
  "k i t t e n", "s i t t i n g"            => 3
  "", "a(b)"                                => 2
  "a(b)", ""                                => 2
  "", ""                                    => 0
}

test "the distance is the textbook's" (first: Sketch, second: Sketch, prices: Prices) {
  found = compare(drawn(first), drawn(second), prices.costs())
  expect found.distance == textbook.distance(drawn(first), drawn(second), prices)
}

fn flat(_label: Char, cost: Cost) -> Cost { cost }
fn flat_change(_from: Char, _to: Char, cost: Cost) -> Cost { cost }

fn flat_costs(insert: Cost, delete: Cost, relabel: Cost) -> Costs<Char> {
  Costs { insert: flat(_, insert), delete: flat(_, delete), relabel: flat_change(_, _, relabel) }
}

test "keeping a label is free, whatever the costs say" {
  expect compare(parse("a(b)"), parse("a(b)"), flat_costs(1, 1, 5)).distance == 0
}

test "the largest cost rules relabelling out" {
  costs = flat_costs(2, 3, Int.max_value())
  expect compare(parse("a(b(c) d)"), parse("x(y(c) z)"), costs).distance == 15
}

test "costs may add up to the largest Int, and no more" {
  most = Int.max_value()
  expect compare(parse("a(b)"), parse("x"), flat_costs(1, most / 2, most)).distance == most
  expect compare(parse("a(b)"), parse("a(b)"), flat_costs(0, most / 2, most)).distance == 0
  expect compare(parse("a(b)"), parse("x"), flat_costs(2, most / 2, 1)) fails CostOverflow {}
  expect compare(parse("a(b)"), parse(""), flat_costs(0, most, 1)) fails CostOverflow {}
  expect "{CostOverflow {}}".contains("more than an Int holds")
}
