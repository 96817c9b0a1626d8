// What's left of a forest as its unpaired nodes are deleted, for the script's proofs. None of this
// runs.
import ./forest { Model }
import ./outline { deleted, is_ancestor, is_outline, is_subtree_end }

// Where a node was before the one at `at` was deleted.
pub spec fn before_deleting(at: Int, node: Int) -> Int {
  if node < at { node } else { node + 1 }
}

pub proof fn deleting_keeps_outline(depths: [Int], at: Int) {
  require is_outline(depths), 0 <= at < depths.size
  claim is_outline(deleted(depths, at))
}

// A node's depth follows from which of the earlier nodes are its ancestors.
pub proof fn ancestry_decides_depths(a: [Int], b: [Int]) {
  require is_outline(a), is_outline(b), a.size == b.size
  require every t in 0..a.size {
    every s in 0..t { is_ancestor(a, s, t) == is_ancestor(b, s, t) }
  }

  claim a == b

  prove every t in 0..a.size { a[t] == b[t] } by { same_depth(a, b, t) }
}

proof fn same_depth(a: [Int], b: [Int], at: Int) {
  require is_outline(a), is_outline(b), 0 <= at < a.size == b.size
  require every t in 0..a.size {
    every s in 0..t { is_ancestor(a, s, t) == is_ancestor(b, s, t) }
  }

  decreases at
  claim a[at] == b[at]

  if a[at] > 0 {
    parent = parent_of(a, at, at)
    same_depth(a, b, parent)
  }

  if b[at] > 0 {
    parent = parent_of(b, at, at)
    same_depth(a, b, parent)
  }
}

// Looks for a node's parent before position `from`.
spec fn parent_of(depths: [Int], at: Int, from: Int) -> Int {
  require is_outline(depths), 0 <= from <= at < depths.size, depths[at] > 0
  require every inner in from..at + 1 { depths[inner] >= depths[at] }
  decreases from
  claim is_ancestor(depths, result, at) and depths[result] == depths[at] - 1

  if depths[from - 1] < depths[at] { from - 1 } else { parent_of(depths, at, from - 1) }
}

// Whether `kept` is positions in increasing order, of which just those from `next` on are `from` or
// later.
pub spec fn is_cursor(kept: [Int], size: Int, from: Int, next: Int) -> Bool {
  0 <= from <= size
    and 0 <= next <= kept.size
    and (every t, node in kept { 0 <= node < size and (t < next) == (node < from) })
    and every t in 0..kept.size {
      every s in 0..t { kept[s] < kept[t] }
    }
}

// The forest once every node from `from` on has been deleted, apart from `kept[next..]`.
pub spec fn pruned<Label: Owned>(
  forest: Model<Label>,
  kept: [Int],
  from: Int,
  next: Int,
) -> Model<Label> {
  decreases forest.depths.size - from

  if from >= forest.depths.size { return forest }
  if 0 <= next < kept.size and kept[next] == from {
    return pruned(forest, kept, from + 1, next + 1)
  }

  pruned(forest, kept, from + 1, next).without(from)
}

// Which node of the whole forest a node of the pruned one is.
pub spec fn source(kept: [Int], from: Int, next: Int, at: Int) -> Int {
  if from <= at and 0 <= next + at - from < kept.size { kept[next + at - from] } else { at }
}

// Whether `part` is the nodes before `from` and those of `kept[next..]`, with their labels and
// ancestry.
pub spec fn is_part<Label: Owned + Equal>(
  part: Model<Label>,
  forest: Model<Label>,
  kept: [Int],
  from: Int,
  next: Int,
) -> Bool {
  part.is_forest()
    and part.depths.size == from + kept.size - next
    and (every at, label in part.labels {
      forest.labels.get(source(kept, from, next, at)) == some(label)
    })
    and (every at in 0..from { part.depths.get(at) == forest.depths.get(at) })
    and every t in 0..part.depths.size {
      every s in 0..t {
        is_ancestor(part.depths, s, t)
          == is_ancestor(forest.depths, source(kept, from, next, s), source(kept, from, next, t))
      }
    }
}

pub proof fn pruned_is_part<Label: Owned + Equal>(
  forest: Model<Label>,
  kept: [Int],
  from: Int,
  next: Int,
) {
  require forest.is_forest(), is_cursor(kept, forest.depths.size, from, next)
  decreases forest.depths.size - from
  claim is_part(pruned(forest, kept, from, next), forest, kept, from, next)

  if from == forest.depths.size { return }
  if next < kept.size and kept[next] == from {
    pruned_is_part(forest, kept, from + 1, next + 1)
  } else {
    pruned_is_part(forest, kept, from + 1, next)
    smaller_part(pruned(forest, kept, from + 1, next), forest, kept, from, next)
  }
}

proof fn smaller_part<Label: Owned + Equal>(
  part: Model<Label>,
  forest: Model<Label>,
  kept: [Int],
  from: Int,
  next: Int,
) {
  require 0 <= from, 0 <= next <= kept.size, is_part(part, forest, kept, from + 1, next)
  claim is_part(part.without(from), forest, kept, from, next)

  prove every t in 0..part.depths.size - 1 {
    every s in 0..t {
      is_ancestor(deleted(part.depths, from), s, t)
        == is_ancestor(part.depths, before_deleting(from, s), before_deleting(from, t))
    }
  }
}

// In a pruned forest, a node's descendants are the kept nodes in its subtree.
pub proof fn kept_descendants<Label: Owned + Equal>(
  part: Model<Label>,
  forest: Model<Label>,
  kept: [Int],
  at: Int,
  next: Int,
  end: Int,
  count: Int,
) {
  require is_cursor(kept, forest.depths.size, at + 1, next),
    is_part(part, forest, kept, at + 1, next)
  require is_subtree_end(forest.depths, at, end),
    is_cursor(kept, forest.depths.size, end, next + count)
  claim is_subtree_end(part.depths, at, at + 1 + count)
}
