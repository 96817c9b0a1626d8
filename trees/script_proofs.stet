// The definitions and lemmas behind the script's claims. None of this runs.
part of script

// Whether this is the first forest, but with the second's labels on the paired nodes.
spec fn is_renamed<Label: Owned + Equal>(
  renamed: Model<Label>,
  first: Model<Label>,
  second: Model<Label>,
  pairs: [Pair],
) -> Bool {
  renamed.depths == first.depths
    and renamed.labels.size == first.labels.size
    and (every pair in pairs {
      renamed.labels.get(pair.first) == second.labels.get(pair.second)
    })
    and every at, label in first.labels {
      renamed.labels[at] == label or any pair in pairs { pair.first == at }
    }
}

// A deleted node's own insertion brings the forest back.
proof fn put_back<Label: Owned + Equal>(
  forest: Model<Label>,
  at: Int,
  count: Int,
  change: Edit<Label>,
) {
  require forest.is_forest(), outline.is_subtree_end(forest.depths, at, at + 1 + count)
  require change is :insert(place, label, depth, descendants)
    and place == at
    and label == forest.labels[at]
    and depth == forest.depths[at]
    and descendants == count
  claim forest.without(at).fits(change) and forest.without(at).edited(change) == forest
}

// With only the paired nodes left, the two forests are the same.
proof fn same_when_pruned<Label: Owned + Equal>(
  first: Model<Label>,
  second: Model<Label>,
  pairs: [Pair],
  kept_first: [Int],
  kept_second: [Int],
) {
  require first.is_forest(), second.is_forest(), is_pairing(first.depths, second.depths, pairs)
  require kept_first.size == pairs.size == kept_second.size
  require every at, pair in pairs {
    kept_first[at] == pair.first and kept_second[at] == pair.second
  }

  require every pair in pairs { first.labels[pair.first] == second.labels[pair.second] }
  claim is_cursor(kept_first, first.depths.size, 0, 0)
    and is_cursor(kept_second, second.depths.size, 0, 0)
  claim pruned(first, kept_first, 0, 0) == pruned(second, kept_second, 0, 0)

  pruned_is_part(first, kept_first, 0, 0)
  pruned_is_part(second, kept_second, 0, 0)
  pruning.ancestry_decides_depths(
    pruned(first, kept_first, 0, 0).depths,
    pruned(second, kept_second, 0, 0).depths,
  )
}

// Two scripts in a row do what one does and then the other.
proof fn joined<Label: Owned + Equal>(
  start: Model<Label>,
  earlier: [Edit<Label>],
  middle: Model<Label>,
  later: [Edit<Label>],
) {
  require start.replayed(earlier) == some(middle)
  claim start.replayed(earlier + later) == middle.replayed(later)
}

// The pairs' savings are the deletions and insertions that they avoid, less their relabellings.
proof fn three_parts<Label: Owned + Equal>(
  costs: Costs<Label>,
  first: [Label],
  second: [Label],
  pairs: [Pair],
  kept_first: [Size],
  kept_second: [Size],
) {
  require every pair in pairs { pair.first < first.size and pair.second < second.size }
  require kept_first.size == pairs.size == kept_second.size
  require every at, pair in pairs {
    kept_first[at] == pair.first and kept_second[at] == pair.second
  }

  decreases pairs.size
  claim pairs.sum(pair => costs.saving(first, second, pair))
    == kept_first.sum(at => costs.delete(first[at]))
      + kept_second.sum(at => costs.insert(second[at]))
      - pairs.sum(pair => costs.of_change(first[pair.first], second[pair.second]))

  last = pairs.size - 1
  if last >= 0 {
    three_parts(costs, first, second, pairs[..last], kept_first[..last], kept_second[..last])
  }
}
