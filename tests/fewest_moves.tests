// Checks the total against the cost of keeping just the namesakes. The fewest moves come from
// trying every move on nested trees, so this knows nothing of how the package picks them.
import random
import tree_edit { Cost, Costs, Forest }
import ./helpers/checking { checked }
import ./helpers/flat { flat_costs }
import ./helpers/nesting { Tree, nested }
import ./helpers/samples { labelled }
import ./models/namesakes
import ./models/nested_moves { one_move_away }

// A breadth-first search from both ends, since every move can be undone by another.
fn fewest_moves(from: List<Tree<Int>>, to: List<Tree<Int>>) -> Int {
  var near = Set.of([from]), far = Set.of([to]), moves = 0
  while not near.has_any(far) {
    near = Set.of(near.keys().flat_map(trees => one_move_away(trees)))
    swap(edit near, edit far)
    moves += 1
  }

  moves
}

// Deletes all but the kept nodes, and labels each of those by its place in that list.
fn keeping(forest: Forest<Int>, kept: [Size]) -> List<Tree<Int>> {
  without_unnamed(nested(labelled(forest.depths, at => kept.find(at) else -1)))
}

fn without_unnamed(trees: [Tree<Int>]) -> List<Tree<Int>> {
  trees.flat_map(tree => {
    children = without_unnamed(tree.children)
    if tree.label < 0 { children } else { [Tree { label: tree.label, children }].list() }
  })
}

fn cost_by_namesakes(
  first: Forest<Int>,
  second: Forest<Int>,
  costs: Costs<Int>,
  price: Cost,
) -> Int {
  pairs = namesakes.by_definition(first, second)
  (in_first, in_second) = (pairs.map(pair => pair.first), pairs.map(pair => pair.second))
  var cost = price * fewest_moves(keeping(first, in_first), keeping(second, in_second))
  for at, label in first.labels {
    if not in_first.has(at) { cost += costs.delete(label) }
  }

  for at, label in second.labels {
    if not in_second.has(at) { cost += costs.insert(label) }
  }

  cost
}

// A forest of any shape, with these labels in any order.
fn shuffled(labels: [Int], edit rng: random.Rng) -> Forest<Int> {
  var order = copy labels, depths = List<Size>(), deepest = 0
  rng.shuffle(edit order)
  for _ in labels {
    depth = max(deepest - rng.below(4), 0)
    depths.push(depth)
    deepest = depth + 1
  }

  labelled(depths, at => order[at])
}

// Makes this many moves, of which some may change nothing.
fn after_moves(forest: Forest<Int>, count: Int, edit rng: random.Rng) -> Forest<Int> {
  var changed = copy forest, left = count
  while left > 0 {
    (at, to) = (rng.below(forest.size()), rng.below(forest.size()))
    changed.apply_step(:move(at, changed.labels[at], to, rng.below(8))) catch _ { continue }
    left -= 1
  }

  changed
}

fn dear(label: Int, base: Cost) -> Cost { base + label }
fn dearer(from: Int, to: Int) -> Cost { 60 + from * to }

test "the total is never more than the cost of keeping just the namesakes" {
  set_time_limit(120s)
  var rng = random.new(u64(each(0..300)))
  kinds = 2 + rng.below(20)
  common = List.filled_by(1 + rng.below(5), _ => rng.below(kinds))
  first = shuffled(common + List.filled_by(rng.below(5), _ => 30 + rng.below(3)), edit rng)
  second = shuffled(common + List.filled_by(rng.below(5), _ => 40 + rng.below(3)), edit rng)
  costs = Costs<Int> { insert: dear(_, 20), delete: dear(_, 30), relabel: dearer }
  price = rng.below(4)
  expect checked(first, second, costs, price).total
    <= cost_by_namesakes(first, second, costs, price)
}

test "a larger forest takes no more moves than were made, among nodes that come and go" {
  var rng = random.new(u64(each(0..200)))
  kept = shuffled(List.filled_by(30, at => Int(at)), edit rng)
  (made, extra) = (rng.below(12), rng.below(10))
  first = with_insertions(kept, -1, extra, edit rng)
  second = with_insertions(after_moves(kept, made, edit rng), -2, extra, edit rng)
  costs = flat_costs<Int>(100, 100, Int.max_value())
  expect checked(first, second, costs, 1).total <= made + 200 * extra
}

fn with_insertions(
  forest: Forest<Int>,
  label: Int,
  count: Int,
  edit rng: random.Rng,
) -> Forest<Int> {
  var changed = copy forest
  while changed.size() < forest.size() + count {
    changed.apply(:insert(rng.below(changed.size()), label, rng.below(8), rng.below(8))) catch _ {
      continue
    }
  }

  changed
}
