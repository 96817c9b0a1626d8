// Which edits a pairing's script has, and in what order, as README.md gives them. None of this
// runs.
import ./forest { Edit, Model }
import ./outline { is_ancestor }
import ./pairing { Pair }

// Relabellings come first, then deletions from last to first, and then insertions from first to
// last.
pub spec fn comes_before<Label: Owned>(earlier: Edit<Label>, later: Edit<Label>) -> Bool {
  match (earlier, later) {
    (:relabel(a, _, _), :relabel(b, _, _)) => a < b
    (:delete(a, _), :delete(b, _)) => a > b
    (:insert(a, _, _, _), :insert(b, _, _, _)) => a < b
    (:relabel(_, _, _), _) | (_, :insert(_, _, _, _)) => true
    else => false
  }
}

pub spec fn is_in_order<Label: Owned>(script: [Edit<Label>]) -> Bool {
  every t in 0..script.size {
    every s in 0..t { comes_before(script[s], script[t]) }
  }
}

// Whether an edit changes a pair's label, deletes an unpaired node or inserts one, and names that
// node by its number in its own forest. An inserted node adopts the paired nodes below it.
pub spec fn is_called_for<Label: Owned + Equal>(
  change: Edit<Label>,
  first: Model<Label>,
  second: Model<Label>,
  pairs: [Pair],
) -> Bool {
  match change {
    :relabel(at, from, to) => from != to
      and first.labels.get(at) == some(from)
      and any pair in pairs {
        pair.first == at and second.labels.get(pair.second) == some(to)
      }
    :delete(at, label) => first.labels.get(at) == some(label)
      and every pair in pairs { pair.first != at }
    :insert(at, label, depth, descendants) => second.labels.get(at) == some(label)
      and second.depths.get(at) == some(depth)
      and descendants == pairs.count(pair => is_ancestor(second.depths, at, pair.second))
      and every pair in pairs { pair.second != at }
  }
}

// Whether every pair whose labels differ is relabelled, and every unpaired node is deleted or
// inserted.
pub spec fn is_complete<Label: Owned + Equal>(
  script: [Edit<Label>],
  first: Model<Label>,
  second: Model<Label>,
  pairs: [Pair],
) -> Bool {
  (every pair in pairs {
    first.labels.get(pair.first) == second.labels.get(pair.second) or relabels(script, pair.first)
  })
    and (every i in 0..first.labels.size {
      deletes(script, i) or any pair in pairs { pair.first == i }
    })
    and every j in 0..second.labels.size {
      inserts(script, j) or any pair in pairs { pair.second == j }
    }
}

pub spec fn relabels<Label: Owned>(script: [Edit<Label>], node: Int) -> Bool {
  any change in script { change is :relabel(at, _, _) and at == node }
}

pub spec fn deletes<Label: Owned>(script: [Edit<Label>], node: Int) -> Bool {
  any change in script { change is :delete(at, _) and at == node }
}

pub spec fn inserts<Label: Owned>(script: [Edit<Label>], node: Int) -> Bool {
  any change in script { change is :insert(at, _, _, _) and at == node }
}
