// Labels for which `==` is awkward.
import sim
import tree_edit { Costs, Forest, IncomparableLabel, compare }
import ./helpers/checking { checked }
import ./helpers/flat { flat_costs }
import ./helpers/samples { Sketch, drawn }

const nan = 0.0 / 0.0

test "a tree with a NaN isn't said to differ from itself" {
  tree = Forest<F64>.from_outline([(0, 1.0), (1, nan)])
  expect compare(tree, tree, Costs.unit()) fails IncomparableLabel.in_first(1)
}

test "a tree with a NaN isn't given a script that it refuses" {
  (first, second) = (Forest<F64>.from_outline([(0, 1.0), (1, nan)]), Forest<F64>.leaf(1.0))
  expect compare(first, second, Costs.unit()) fails IncomparableLabel.in_first(1)
}

test "the refusal names the first label that doesn't equal itself" {
  second = Forest<F64>.from_outline([(0, 1.0), (1, F64.infinity()), (1, nan), (1, nan)])
  expect compare(Forest<F64>.leaf(1.0), second, Costs.unit()) fails IncomparableLabel.in_second(2)
  expect "{IncomparableLabel.in_second(2)}"
    == "the label of node 2 in the second forest doesn't equal itself"
}

test "a NaN is reported even if the costs overflow too" {
  first = Forest<F64>.from_outline([(0, 1.0), (1, 2.0), (1, nan)])
  costs = flat_costs<F64>(Int.max_value(), Int.max_value(), 1)
  expect compare(first, Forest.leaf(nan), costs) fails IncomparableLabel.in_first(2)
  expect "{IncomparableLabel.in_first(2)}"
    == "the label of node 2 in the first forest doesn't equal itself"
}

// These are all the ways in which `==` can differ from being the same value. A NaN doesn't equal
// itself, -0.0 equals 0.0, the order of a Map is ignored, and a type can have its own `equals`.
type Awkward = number(F64) | readings(Map<Int, F64>) | name(Name)

// Case is ignored, and an empty name equals nothing, as with SQL's NULL.
type Name { text: Text }

Name is Equal {
  fn equals(self, other: Self) -> Bool {
    not @text.is_empty() and @text.equals_no_case_ascii(other.text)
  }
}

// The first three don't equal themselves, and each of the others equals one more.
fn awkward_labels() -> List<Awkward> {
  [
    :number(nan),
    :readings(Map.of_pairs([(1, 0.5), (2, nan)])),
    :name(Name { text: "" }),
    :number(0.0),
    :number(-0.0),
    :readings(Map.of_pairs([(1, 0.5), (2, 1.5)])),
    :readings(Map.of_pairs([(2, 1.5), (1, 0.5)])),
    :name(Name { text: "rye" }),
    :name(Name { text: "RYE" }),
  ]
}

fn with_awkward_labels(sketch: Sketch, labels: [Awkward]) -> Forest<Awkward> {
  Forest.from_outline(drawn(sketch).depths.map(depth => (depth, labels[Sim.below(labels.size)])))
}

test "any answer keeps the rules, however its labels compare" (a: Sketch, b: Sketch) {
  labels = awkward_labels()
  first = with_awkward_labels(a, labels[each(0, 3)..])
  second = with_awkward_labels(b, labels[each(0, 3)..])
  costs = Costs<Awkward>.unit()
  found = compare(first, second, costs) catch _ {
    expect first != first or second != second
    return
  }

  expect first.after(found.script) == second
  expect found.script.sum(change => costs.of(change)) == found.distance
  expect found.script.is_empty() == (first == second)

  // The proofs cover Int labels, so this carries the rest of them over.
  proved = compare(numbered(first, labels), numbered(second, labels), Costs.unit())
  expect found.distance == proved.distance and found.pairs == proved.pairs

  moving = checked(first, second, costs, 0)
  by_number = checked(numbered(first, labels), numbered(second, labels), Costs.unit(), 0)
  expect moving.total == by_number.total and moving.pairs == by_number.pairs
}

// Gives equal labels the same number.
fn numbered(forest: Forest<Awkward>, labels: [Awkward]) -> Forest<Int> {
  Forest.from_outline(List.filled_by(forest.size(), at => {
    (forest.depths[at], labels.find(forest.labels[at]) else panic("this label equals nothing"))
  }))
}
