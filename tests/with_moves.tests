// The comparison with moves.
import sim
import tree_edit {
  ComparisonWithMoves, Cost, CostOverflow, Forest, IncomparableLabel, Pair, compare_with_moves,
}
import ./helpers/checking { checked }
import ./helpers/flat { flat_costs }
import ./helpers/nesting { forest_of, nested }
import ./helpers/prices as pricing { Price, Prices }
import ./helpers/samples { Sketch, drawn, labelled, parse }
import ./models/nested_moves { one_move_away }

fn between(first: Str, second: Str, price: Cost = 1, cost: Cost = 1) -> ComparisonWithMoves<Text> {
  checked(parse(first), parse(second), flat_costs<Text>(cost, cost, cost), price)
}

// Returns the total and the number of moves.
fn summary(first: Str, second: Str, price: Cost = 1, cost: Cost = 1) -> (Int, Int) {
  found = between(first, second, price, cost)
  (found.total, found.moved.size)
}

test "two sections are swapped by one move, unless that's no cheaper" {
  (first, second) = ("r(A(a1 a2 a3) B(b1 b2 b3))", "r(B(b1 b2 b3) A(a1 a2 a3))")
  expect "{between(first, second).pairs}"
    == "[0->0, 1->5, 2->6, 3->7, 4->8, 5->1, 6->2, 7->3, 8->4]"
  expect summary(first, second) == (1, 1)
  expect summary(first, second, 7) == (7, 1)
  expect summary(first, second, 8) == (8, 0)
  expect summary(first, second, Int.max_value()) == (8, 0)
}

test "a section is moved, and then a heading in it is renamed" {
  (first, second) = ("r(A(a1 a2 a3) B(b1 b2) C(c1 c2))", "r(B(b1 b2) C(c1 c2 A(a1 x a3)))")
  found = between(first, second)
  expect found.script == [:move(1, "A", 7, 2), :plain(:relabel(9, "a2", "x"))]
  expect found.total == 2 and found.moved == [1]
  expect "{found.pairs}" == "[0->0, 1->7, 2->8, 3->9, 4->10, 5->1, 6->2, 7->3, 8->4, 9->5, 10->6]"
  expect summary(first, second, Int.max_value()) == (8, 0)
}

test "headings that every chapter has are paired within their own chapters" {
  first = "r(A(Intro a Quiz) B(Intro b Quiz) C(Intro c Quiz))"
  second = "r(C(Intro c Quiz) B(Intro b Quiz) A(Intro a Quiz))"
  expect between(first, second).pairs.map(pair => pair.second)
    == [0, 9, 10, 11, 12, 5, 6, 7, 8, 1, 2, 3, 4]
  expect summary(first, second) == (2, 2)
  expect summary(first, second, 2) == (4, 0)
}

test "a move is found among a deletion and an insertion" {
  (first, second) = ("r(A(a1 a2) B(b1 b2 old) C(c1 c2))", "r(New(A(a1 a2) C(c1 c2)) B(b1 b2))")
  expect between(first, second).script[1..]
    == [:plain(:delete(10, "old")), :plain(:insert(1, "New", 1, 6))]
  expect summary(first, second) == (3, 1)
  expect summary(first, second, 6) == (8, 0)
}

test "an untouched heading is left unchanged after a move" {
  found = between("r(A(a1 a2 a3) B(b c) C(c1 c2))", "r(B(c d) C(c1 c2) A(a1 a2 a3))")
  expect found.script
    == [:move(1, "A", 7, 1), :plain(:delete(2, "b")), :plain(:insert(3, "d", 2, 0))]
  expect found.total == 3 and found.pairs.has(Pair { first: 7, second: 2 })
}

test "a chain is turned upside down by moving each node once" {
  expect summary("a(b(c(d)))", "d(c(b(a)))", 1, 10) == (4, 4)
  expect summary("a(b(c(d)))", "d(c(b(a)))", 10, 10) == (40, 0)
}

test "the price of many moves doesn't overflow" {
  cost = Int.max_value() / 8
  expect summary("a(b(c(d)))", "d(c(b(a)))", 4 * cost - 1, cost) == (4 * cost, 0)
  expect summary("a(b(c(d)))", "d(c(b(a)))", cost - 1, cost) == (4 * cost - 4, 4)
}

test "a hairpin moves in an RNA fold" {
  (first, second) = ("p(p(p(u u u)) u p(u p(u u u u) u))", "p(u p(u p(u u u u) p(p(u u u)) u))")
  expect summary(first, second) == (1, 1)
  expect summary(first, second, Int.max_value()) == (8, 0)
}

test "a subtree can move out to be a root" {
  (first, second) = ("r(a(b c) d)", "a(b c) r(d)")
  found = between(first, second)
  expect found.total == 1 and found.moved == [1]
  expect found.script.map(step => "{step}") == ["move a at 1 to 0, depth 0"]
  expect "{found.pairs}" == "[0->3, 1->0, 2->1, 3->2, 4->4]"
  expect summary(first, second, Int.max_value()) == (2, 0)
}

// README.md gives this limit and the next. One move and two relabellings would cost 5.
test "the proposed moves are taken all or none" {
  first = "r(A(a1 a2 a3) B(b1 b2 b3 b4) C(c d e))"
  second = "r(B(b1 b2 b3 b4) A(a1 a2 a3) C(e d c))"
  found = between(first, second, 3)
  expect found.total == 9 and found.moved.size == 3 and found.script.size == 3
  expect summary(first, second, Int.max_value()) == (10, 0)
}

// A move and an insertion would cost 2.
test "among repeated labels, one other edit can hide a move" {
  first = "r(p(p(p(u u u))) u p(u p(u u u u) u))"
  second = "r(u p(u p(u u u u) u) p(p(p(u u u))) u)"
  expect summary(first, second) == (11, 0)
}

test "equal forests need no steps, even if they're free" (sketch: Sketch, prices: Prices) {
  found = between("r(a a b)", "r(a a b)", 0, 0)
  expect found.total == 0 and found.script.is_empty()
  expect checked(drawn(sketch), drawn(sketch), prices.costs(), 0).script.is_empty()
}

test "it fails as the plain comparison does" {
  nan = 0.0 / 0.0
  first = Forest<F64>.from_outline([(0, 1.0), (1, 2.0), (2, nan), (1, 3.0), (2, 4.0)])
  second = Forest<F64>.from_outline([(0, 1.0), (1, 3.0), (2, 4.0), (1, 2.0), (2, nan)])
  (cost, price) = (each(1, Int.max_value()), each(0, 1, Int.max_value()))
  costs = flat_costs<F64>(cost, cost, cost)
  expect compare_with_moves(first, second, costs, price) fails IncomparableLabel.in_first(2)
  expect compare_with_moves(
    Forest.leaf(1.0),
    second,
    costs,
    price,
  ) fails IncomparableLabel.in_second(4)
  expect between("a b", "b a", price, Int.max_value() / 4 + 1) fails CostOverflow {}
}

test "every answer keeps the rules" (first: Sketch, second: Sketch, prices: Prices, price: Price) {
  _ = checked(drawn(first), drawn(second), prices.costs(), price)
}

test "a single move is always found, however labels repeat" (sketch: Sketch) {
  kinds = 1 + Sim.below(3)
  first = labelled(drawn(sketch).depths, at => Int(sketch[at].1) % kinds)
  for trees in one_move_away(nested(first)) {
    second = forest_of(trees)
    expect checked(first, second, flat_costs<Int>(10, 10, 10), 3).total
      == if first == second { 0 } else { 3 }
  }
}
