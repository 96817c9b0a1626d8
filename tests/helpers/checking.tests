// What README.md says of answers, for tests to check.
import tree_edit {
  ComparisonWithMoves, Cost, Costs, Forest, Pair, Step, compare, compare_with_moves,
}
import ./samples { Color, labelled }

pub fn is_ancestor(forest: Forest<Color>, above: Size, below: Size) -> Bool {
  parent = forest.parent(below) else return false
  parent == above or is_ancestor(forest, above, parent)
}

pub fn is_pairing(first: Forest<Color>, second: Forest<Color>, pairs: [Pair]) -> Bool {
  for at, later in pairs {
    if later.first >= first.size() or later.second >= second.size() { return false }
    for earlier in pairs[..at] {
      keeps_order = earlier.first < later.first and earlier.second < later.second
      keeps_ancestry = is_ancestor(first, earlier.first, later.first)
        == is_ancestor(second, earlier.second, later.second)
      if not (keeps_order and keeps_ancestry) { return false }
    }
  }

  true
}

// Compares with moves, and checks all that README.md says of every answer.
pub fn checked<Label: Owned + Equal + Copy>(
  first: Forest<Label>,
  second: Forest<Label>,
  costs: Costs<Label>,
  price: Cost,
) -> ComparisonWithMoves<Label> {
  found = compare_with_moves(first, second, costs, price)
  expect first.after_steps(found.script) == second
  expect found.script.sum(step => costs.of_step(step, price)) == found.total

  plain = compare(first, second, costs)
  expect found.total <= plain.distance
  expect found.moved.is_empty() == (found.total == plain.distance)
  expect Set.of(found.moved).size == found.moved.size

  // A move is refused here unless `moved` has the right number for it.
  var numbered = labelled(first.depths, at => at), carried = Set<Int>()
  for step, node in found.moved {
    :move(at, _, to, depth) = found.script[step] else panic("the moves don't come first")
    carried.extend(numbered.labels[at..numbered.subtree_end(at)])
    numbered.apply_step(:move(at, node, to, depth))
  }

  rest = compare(first.after_steps(found.script[..found.moved.size]), second, costs)
  expect found.script[found.moved.size..] == rest.script.map(change => Step<Label>.plain(change))
  pairs = rest.pairs.map(pair => Pair { first: numbered.labels[pair.first], second: pair.second })
  expect found.pairs == pairs.sorted_by(pair => pair.first)

  unmoved = found.pairs.filter(pair => not carried.has(pair.first))
  for at, later in unmoved {
    for earlier in unmoved[..at] {
      expect earlier.second < later.second
      expect (later.first < first.subtree_end(earlier.first))
        == (later.second < second.subtree_end(earlier.second))
    }
  }

  found
}
