// Large trees of awkward shapes, for the programs in test/.
import random
import tree_edit { Forest }

pub type Kind = chain | star | bushy | left_comb | right_comb | zigzag

fn depths(kind: Kind, size: Size, edit rng: random.Rng) -> List<Int> {
  match kind {
    :chain => List.filled_by(size, at => Int(at))
    :star => List.filled_by(size, at => min(at, 1))
    :bushy => bushy(size, edit rng)
    :left_comb => comb(size / 2, _ => false)
    :right_comb => comb(size / 2, _ => true)
    :zigzag => comb(size / 2, depth => depth % 2 == 0)
  }
}

// A random tree of up to eight levels.
fn bushy(size: Size, edit rng: random.Rng) -> List<Int> {
  var depths: List<Int> = [0]
  for at in 1..size {
    var depth = min(depths[at - 1] + 1, 7)
    while depth > 1 and rng.below(2) == 0 { depth -= 1 }
    depths.push(depth)
  }

  depths
}

// A chain with one leaf beside each node but the root.
fn comb(levels: Size, is_leaf_first: fn(Int) -> Bool) -> List<Int> {
  var depths: List<Int> = [0]
  for depth in 1..=levels {
    if is_leaf_first(depth) { depths.push(depth) }
    depths.push(depth)
  }

  for depth in reverse 1..=levels {
    if not is_leaf_first(depth) { depths.push(depth) }
  }

  depths
}

pub fn tree(kind: Kind, size: Size, edit rng: random.Rng) -> Forest<Int> {
  shape = depths(kind, size, edit rng)
  root = rng.below(10)
  below = Forest.from_outline(shape[1..].map(depth => (Size(depth - 1), rng.below(10))))

  // `stet prove` calls a loop's invariant "Not proved" unless every program here builds its code.
  // So they all call `Forest.tree`, and make both comparisons and apply their scripts.
  Forest.tree(root, [below])
}

// Moves this many random subtrees, each to just before another node. They have descendants, unless
// only roots do.
pub fn with_moves<Label: Owned + Equal + Copy>(
  given: Forest<Label>,
  count: Size,
  edit rng: random.Rng,
) -> Forest<Label> {
  var forest = copy given
  for _ in 0..count {
    inner = List.filled_by(forest.size(), at => Size(at)).filter(at => forest.depths[at] > 0)
    sections = inner.filter(at => forest.depths.get(at + 1) == forest.depths[at] + 1)
    at = rng.choice(sections) else rng.choice(inner) else panic("there's nothing to move")
    size = forest.subtree_end(at) - at
    to = rng.below(forest.size() - size)
    depth = forest.depths[if to < at { to } else { to + size }]
    forest.apply_step(:move(at, forest.labels[at], to, depth))
  }

  forest
}

// Returns a forest of the same shape, labelled in any order by the numbers from `lowest` up.
pub fn shuffled(forest: Forest<Int>, lowest: Int, edit rng: random.Rng) -> Forest<Int> {
  var labels = List.filled_by(forest.size(), at => lowest + at)
  rng.shuffle(edit labels)
  Forest.from_outline(List.filled_by(forest.size(), at => (forest.depths[at], labels[at])))
}
