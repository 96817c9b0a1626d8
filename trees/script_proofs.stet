// The definitions and lemmas behind the script's claims. None of this runs.
part of script

// Whether this is the first forest, but with the second's labels on the paired nodes.
spec fn is_renamed<Label: Owned + Equal>(
  renamed: Model<Label>,
  first: Model<Label>,
  second: Model<Label>,
  pairs: [Pair],
) -> Bool {
  renamed.depths == first.depths
    and renamed.labels.size == first.labels.size
    and (every pair in pairs {
      renamed.labels.get(pair.first) == second.labels.get(pair.second)
    })
    and every at, label in first.labels {
      renamed.labels[at] == label or any pair in pairs { pair.first == at }
    }
}

// A deleted node's own insertion brings the forest back.
proof fn put_back<Label: Owned + Equal>(
  forest: Model<Label>,
  at: Int,
  count: Int,
  change: Edit<Label>,
) {
  require forest.is_forest(), outline.is_subtree_end(forest.depths, at, at + 1 + count)
  require change is :insert(place, label, depth, descendants)
    and place == at
    and label == forest.labels[at]
    and depth == forest.depths[at]
    and descendants == count
  claim forest.without(at).fits(change) and forest.without(at).edited(change) == forest
}

// With only the paired nodes left, the two forests are the same.
proof fn same_when_pruned<Label: Owned + Equal>(
  first: Model<Label>,
  second: Model<Label>,
  pairs: [Pair],
  kept_first: [Int],
  kept_second: [Int],
) {
  require first.is_forest(), second.is_forest(), is_pairing(first.depths, second.depths, pairs)
  require kept_first.size == pairs.size == kept_second.size
  require every at, pair in pairs {
    kept_first[at] == pair.first and kept_second[at] == pair.second
  }

  require every pair in pairs { first.labels[pair.first] == second.labels[pair.second] }
  claim is_cursor(kept_first, first.depths.size, 0, 0)
    and is_cursor(kept_second, second.depths.size, 0, 0)
  claim pruned(first, kept_first, 0, 0) == pruned(second, kept_second, 0, 0)

  pruned_is_part(first, kept_first, 0, 0)
  pruned_is_part(second, kept_second, 0, 0)
  pruning.ancestry_decides_depths(
    pruned(first, kept_first, 0, 0).depths,
    pruned(second, kept_second, 0, 0).depths,
  )
}

// Two scripts in a row do what one does and then the other.
proof fn joined<Label: Owned + Equal>(
  start: Model<Label>,
  earlier: [Edit<Label>],
  middle: Model<Label>,
  later: [Edit<Label>],
) {
  require start.replayed(earlier) == some(middle)
  claim start.replayed(earlier + later) == middle.replayed(later)
}

// The pairs' savings are the deletions and insertions that they avoid, less their relabellings.
proof fn three_parts<Label: Owned + Equal>(
  costs: Costs<Label>,
  first: [Label],
  second: [Label],
  pairs: [Pair],
  kept_first: [Size],
  kept_second: [Size],
) {
  require every pair in pairs { pair.first < first.size and pair.second < second.size }
  require kept_first.size == pairs.size == kept_second.size
  require every at, pair in pairs {
    kept_first[at] == pair.first and kept_second[at] == pair.second
  }

  decreases pairs.size
  claim pairs.sum(pair => costs.saving(first, second, pair))
    == kept_first.sum(at => costs.delete_cost(first[at]))
      + kept_second.sum(at => costs.insert_cost(second[at]))
      - pairs.sum(pair => costs.change_cost(first[pair.first], second[pair.second]))

  last = pairs.size - 1
  if last >= 0 {
    three_parts(costs, first, second, pairs[..last], kept_first[..last], kept_second[..last])
  }
}

// Whether these are the relabellings of the first `done` pairs, in order.
spec fn are_relabellings<Label: Owned + Equal>(
  script: [Edit<Label>],
  first: Model<Label>,
  second: Model<Label>,
  pairs: [Pair],
  done: Int,
) -> Bool {
  0 <= done <= pairs.size
    and is_in_order(script)
    and (every change in script {
      change is :relabel(at, _, _)
        and is_called_for(change, first, second, pairs)
        and (done == pairs.size or at < pairs[done].first)
    })
    and every pair in pairs[..done] {
      first.labels.get(pair.first) == second.labels.get(pair.second) or relabels(script, pair.first)
    }
}

// Whether these are the deletions of the nodes from `from` on that aren't kept, in order.
spec fn are_deletions<Label: Owned + Equal>(
  script: [Edit<Label>],
  first: Model<Label>,
  kept: [Int],
  from: Int,
) -> Bool {
  is_in_order(script)
    and (every change in script {
      change is :delete(at, label)
        and at >= from
        and first.labels.get(at) == some(label)
        and not kept.has(at)
    })
    and every at in from..first.labels.size { kept.has(at) or deletes(script, at) }
}

// Whether these are the insertions of the nodes before `end` that aren't kept, in order.
spec fn are_insertions<Label: Owned + Equal>(
  script: [Edit<Label>],
  second: Model<Label>,
  kept: [Int],
  end: Int,
) -> Bool {
  is_in_order(script)
    and (every change in script {
      change is :insert(at, label, depth, descendants)
        and at < end
        and second.labels.get(at) == some(label)
        and second.depths.get(at) == some(depth)
        and descendants == count_below(second.depths, kept, at)
        and not kept.has(at)
    })
    and every at in 0..end { kept.has(at) or inserts(script, at) }
}

spec fn count_below(depths: [Int], kept: [Int], at: Int) -> Int {
  kept.count(node => outline.is_ancestor(depths, at, node))
}

// The kept nodes below a node are a run of `kept`.
proof fn kept_below(depths: [Int], kept: [Int], at: Int, next: Int, end: Int, count: Int) {
  require is_cursor(kept, depths.size, at + 1, next),
    is_cursor(kept, depths.size, end, next + count)
  require outline.is_subtree_end(depths, at, end), count >= 0
  claim count_below(depths, kept, at) == count
}

// One after another, the three parts are the script that README.md describes.
proof fn parts_follow_rules<Label: Owned + Equal>(
  first: Model<Label>,
  second: Model<Label>,
  pairs: [Pair],
  kept_first: [Int],
  kept_second: [Int],
  relabelling: [Edit<Label>],
  deleting: [Edit<Label>],
  inserting: [Edit<Label>],
) {
  require kept_first == pairs.map(pair => Int(pair.first))
  require kept_second == pairs.map(pair => Int(pair.second))
  require are_relabellings(relabelling, first, second, pairs, pairs.size)
  require are_deletions(deleting, first, kept_first, 0)
  require are_insertions(inserting, second, kept_second, second.labels.size)

  spec script = relabelling + deleting + inserting
  claim is_in_order(script)
  claim every change in script { is_called_for(change, first, second, pairs) }
  claim is_complete(script, first, second, pairs)
}
