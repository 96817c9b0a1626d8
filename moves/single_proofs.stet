// Why a move turns one forest into another exactly when their nodes line up. None of this runs.
part of single

pub spec fn turns_into<Label: Owned + Equal>(
  first: Model<Label>,
  second: Model<Label>,
  move: Move,
) -> Bool {
  first.labels.size == first.depths.size
    and outline.can_move(first.depths, move.at, move.to, move.depth)
    and first.moved(move.at, move.to, move.depth) == second
}

spec fn same_node<Label: Owned + Equal>(
  first: Model<Label>,
  second: Model<Label>,
  i: Int,
  j: Int,
) -> Bool {
  0 <= i < first.labels.size == first.depths.size
    and 0 <= j < second.labels.size == second.depths.size
    and first.depths[i] == second.depths[j]
    and first.labels[i] == second.labels[j]
}

spec fn same_subtree<Label: Owned + Equal>(
  first: Model<Label>,
  second: Model<Label>,
  at: Int,
  to: Int,
  size: Int,
) -> Bool {
  require 0 <= at, at + size <= first.labels.size == first.depths.size
  require 0 <= to, to + size <= second.labels.size == second.depths.size

  every j in to..to + size {
    first.depths[j - to + at] - first.depths[at] == second.depths[j] - second.depths[to]
      and first.labels[j - to + at] == second.labels[j]
  }
}

// Whether the first forest, without `size` nodes at `at`, starts with the second's first `to`
// nodes.
spec fn starts_alike<Label: Owned + Equal>(
  first: Model<Label>,
  second: Model<Label>,
  at: Int,
  size: Int,
  to: Int,
) -> Bool {
  every j in 0..to {
    same_node(first, second, if j < at { j } else { j + size }, j)
  }
}

// Whether it ends with the second's nodes from `to + size` on.
spec fn ends_alike<Label: Owned + Equal>(
  first: Model<Label>,
  second: Model<Label>,
  at: Int,
  size: Int,
  to: Int,
) -> Bool {
  every j in to + size..second.depths.size {
    same_node(first, second, if j < at + size { j - size } else { j }, j)
  }
}

// Whether the subtrees at `at` and `to` are equal, and so is the rest of each forest.
spec fn lines_up<Label: Owned + Equal>(
  first: Model<Label>,
  second: Model<Label>,
  at: Int,
  to: Int,
) -> Bool {
  same_size = first.depths.size == first.labels.size == second.depths.size == second.labels.size
  if not (same_size and 0 <= at < first.depths.size) { return false }
  size = outline.end_of(first.depths, at) - at
  outline.is_subtree_end(second.depths, to, to + size)
    and same_subtree(first, second, at, to, size)
    and starts_alike(first, second, at, size, to)
    and ends_alike(first, second, at, size, to)
}

spec fn none_line_up<Label: Owned + Equal>(
  first: Model<Label>,
  second: Model<Label>,
  before: Int,
) -> Bool {
  every at in 0..before {
    every to in 0..second.depths.size { not lines_up(first, second, at, to) }
  }
}

proof fn lined_up_move<Label: Owned + Equal>(
  first: Model<Label>,
  second: Model<Label>,
  move: Move,
) {
  require second.is_forest(),
    lines_up(first, second, move.at, move.to),
    second.depths[move.to] == move.depth
  claim outline.can_move(first.depths, move.at, move.to, move.depth)
  claim turns_into(first, second, move)
}

proof fn only_lined_up_moves<Label: Owned + Equal>(first: Model<Label>, second: Model<Label>) {
  claim every move: Move {
    if turns_into(first, second, move) { lines_up(first, second, move.at, move.to) }
  }
}
