// The distance by its textbook recurrence, on nested trees. It shares no code with the package.
import tree_edit { Forest }
import ../trees/samples { Color, Prices }

pub data Tree { color: Color, children: List<Tree> }

pub fn nested(forest: Forest<Color>) -> List<Tree> {
  var at = 0
  read_trees(forest, edit at, 0)
}

fn read_trees(forest: Forest<Color>, edit at: Int, depth: Int) -> List<Tree> {
  var trees = List<Tree>()
  while at < forest.depths.size and forest.depths[at] == depth {
    color = forest.labels[at]
    at += 1
    trees.push(Tree { color, children: read_trees(forest, edit at, depth + 1) })
  }

  trees
}

type Known = Map<(List<Tree>, List<Tree>), Int>

pub fn distance(first: Forest<Color>, second: Forest<Color>, prices: Prices) -> Int {
  var known = Known()
  between(nested(first), nested(second), prices, edit known)
}

// The last root of the first forest is deleted, or that of the second is inserted, or one becomes
// the other.
fn between(first: List<Tree>, second: List<Tree>, prices: Prices, edit known: Known) -> Int {
  if known.get((first, second)) is some(cost) { return cost }

  var options = List<Int>()
  if first.last() is some(a) {
    rest = between(others(first) + a.children, second, prices, edit known)
    options.push(prices.delete[Int(a.color)] + rest)
  }

  if second.last() is some(b) {
    rest = between(first, others(second) + b.children, prices, edit known)
    options.push(prices.insert[Int(b.color)] + rest)
  }

  if first.last() is some(a) and second.last() is some(b) {
    change = if a.color == b.color { 0 } else { prices.relabel[Int(a.color)][Int(b.color)] }
    below = between(a.children, b.children, prices, edit known)
    beside = between(others(first), others(second), prices, edit known)
    options.push(change + below + beside)
  }

  cost = options.min() else 0
  known[(first, second)] = cost
  cost
}

fn others(trees: [Tree]) -> List<Tree> { copy trees[..trees.size - 1] }
