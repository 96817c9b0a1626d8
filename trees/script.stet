// Writes the script that a pairing stands for.
part script_proofs

import ./costs { Costs }
import ./forest { Edit, Forest, Model }
import ./outline
import ./pairing { Pair, is_pairing }
import ./pruning { is_cursor, pruned, pruned_is_part }
import ./script_rules { deletes, inserts, is_called_for, is_complete, is_in_order, relabels }

// Returns the edits that turn the first forest into the second and keep just the nodes of `pairs`.
//
// It relabels, then deletes from the last node to the first, and then inserts from the first to the
// last. So the nodes before an edit are always as they are in one of the two forests, and its
// position needs no adjusting. Only kept nodes come after it, which makes it quick to apply.
//
// Here and in its helpers, the costs are only for the claims. For `is_valid`, see WORKAROUNDS.md.
// allow(slow-guard): it goes through the pairs anyway
pub fn for_pairing<Label: Owned + Equal + Copy>(
  first: Forest<Label>,
  second: Forest<Label>,
  pairs: [Pair],
  costs: Costs<Label>,
) -> List<Edit<Label>> {
  spec is_valid = is_pairing(first.depths, second.depths, pairs)
  require pairs.all(pair => pair.first < first.size() and pair.second < second.size())
  claim if is_valid { first.model().replayed(result) == some(second.model()) }
  claim if is_valid {
    costs.script_cost(result) == costs.pairing_cost(first.labels, second.labels, pairs)
  }

  claim if is_valid { is_in_order(result) }
  claim if is_valid {
    every change in result { is_called_for(change, first.model(), second.model(), pairs) }
  }

  claim if is_valid { is_complete(result, first.model(), second.model(), pairs) }

  (kept_first, kept_second) = (pairs.map(pair => pair.first), pairs.map(pair => pair.second))
  var script = relabellings(first, second, pairs, costs)
  spec renamed = first.model().replayed(script) else first.model()
  deleting = deletions(first, kept_first, proof_only(renamed), costs)
  inserting = insertions(second, kept_second, costs)
  proof if is_valid {
    same_when_pruned(renamed, second.model(), pairs, kept_first, kept_second)
    joined(first.model(), script, renamed, deleting)
    joined(first.model(), script + deleting, pruned(renamed, kept_first, 0, 0), inserting)
    three_parts(costs, first.labels, second.labels, pairs, kept_first, kept_second)
    parts_follow_rules(
      first.model(),
      second.model(),
      pairs,
      kept_first,
      kept_second,
      script,
      deleting,
      inserting,
    )
  }

  script.append(deleting)
  script.append(inserting)
  script
}

fn relabellings<Label: Owned + Equal + Copy>(
  first: Forest<Label>,
  second: Forest<Label>,
  pairs: [Pair],
  _costs: Costs<Label>,
) -> List<Edit<Label>> {
  spec is_valid = is_pairing(first.depths, second.depths, pairs)
  require pairs.all(pair => pair.first < first.size() and pair.second < second.size())
  claim if is_valid {
    first.model().replayed(result) is some(renamed)
      and is_renamed(renamed, first.model(), second.model(), pairs)
  }

  claim if is_valid {
    _costs.script_cost(result)
      == pairs.sum(pair => _costs.change_cost(first.labels[pair.first], second.labels[pair.second]))
  }

  claim if is_valid {
    are_relabellings(result, first.model(), second.model(), pairs, pairs.size)
  }

  var script = List<Edit<Label>>()
  for done, pair in pairs {
    invariant if is_valid {
      first.model().replayed(script) is some(renamed)
        and is_renamed(renamed, first.model(), second.model(), pairs[..done])
    }

    // A pair that keeps its label has no edit, and costs nothing.
    invariant if is_valid {
      _costs.script_cost(script) == pairs[..done].sum(
        p => _costs.change_cost(first.labels[p.first], second.labels[p.second])
      )
    }

    invariant if is_valid {
      are_relabellings(script, first.model(), second.model(), pairs, done)
    }

    (from, to) = (first.labels[pair.first], second.labels[pair.second])
    if from != to { script.push(:relabel(pair.first, from, to)) }
  }

  script
}

// `_renamed` is the first forest after the relabellings, which is what these edits are made to.
fn deletions<Label: Owned + Equal + Copy>(
  first: Forest<Label>,
  kept: [Size],
  _renamed: ProofOnly<Model<Label>>,
  _costs: Costs<Label>,
) -> List<Edit<Label>> {
  spec is_valid = is_cursor(kept, first.depths.size, 0, 0)
    and _renamed.is_forest()
    and _renamed.depths == first.depths
    and every at, label in first.labels { _renamed.labels[at] == label or kept.has(at) }
  claim if is_valid {
    _renamed.replayed(result) == some(pruned(_renamed, kept, 0, 0))
  }

  claim if is_valid {
    _costs.script_cost(result)
      == first.labels.sum(label => _costs.delete_cost(label))
        - kept.sum(at => _costs.delete_cost(first.labels[at]))
  }

  claim if is_valid { are_deletions(result, first.model(), kept, 0) }

  var script = List<Edit<Label>>()
  var next = kept.size  // The kept nodes from `next` on have been passed.
  for at, label in reverse first.labels {
    invariant if is_valid {
      is_cursor(kept, first.depths.size, at, next)
        and _renamed.replayed(script) == some(pruned(_renamed, kept, at, next))
    }

    invariant if is_valid {
      _costs.script_cost(script)
        == first.labels[at..].sum(each => _costs.delete_cost(each))
          - kept[next..].sum(node => _costs.delete_cost(first.labels[node]))
    }

    invariant if is_valid { are_deletions(script, first.model(), kept, at) }

    if next > 0 and kept[next - 1] == at {
      next -= 1
    } else {
      proof if is_valid { pruned_is_part(_renamed, kept, at + 1, next) }
      script.push(:delete(at, label))
    }
  }

  script
}

fn insertions<Label: Owned + Equal + Copy>(
  second: Forest<Label>,
  kept: [Size],
  _costs: Costs<Label>,
) -> List<Edit<Label>> {
  spec is_valid = is_cursor(kept, second.depths.size, 0, 0)
  spec start = pruned(second.model(), kept, 0, 0)
  claim if is_valid { start.replayed(result) == some(second.model()) }
  claim if is_valid {
    _costs.script_cost(result)
      == second.labels.sum(label => _costs.insert_cost(label))
        - kept.sum(at => _costs.insert_cost(second.labels[at]))
  }

  claim if is_valid {
    are_insertions(result, second.model(), kept, second.labels.size)
  }

  ends = outline.subtree_ends(second.depths)
  var script = List<Edit<Label>>()
  var next = 0  // The kept nodes before `next` have been passed.
  for at, label in second.labels {
    invariant if is_valid {
      is_cursor(kept, second.depths.size, at, next)
        and start.replayed(script) == some(pruned(second.model(), kept, at, next))
    }

    invariant if is_valid {
      _costs.script_cost(script)
        == second.labels[..at].sum(each => _costs.insert_cost(each))
          - kept[..next].sum(node => _costs.insert_cost(second.labels[node]))
    }

    invariant if is_valid { are_insertions(script, second.model(), kept, at) }

    if next < kept.size and kept[next] == at {
      next += 1
    } else {
      descendants = kept[next..].partition_point(node => node < ends[at])
      proof if is_valid {
        part = pruned(second.model(), kept, at + 1, next)
        pruned_is_part(second.model(), kept, at + 1, next)
        pruning.kept_descendants(part, second.model(), kept, at, next, ends[at], descendants)
        kept_below(second.depths, kept, at, next, ends[at], descendants)
        put_back(part, at, descendants, :insert(at, label, second.depths[at], descendants))
      }

      script.push(:insert(at, label, second.depths[at], descendants))
    }
  }

  script
}
