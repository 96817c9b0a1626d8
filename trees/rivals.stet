// Why no script beats the cheapest pairing. Following each node through a script shows which ones
// it keeps. Those are a pairing, and the script costs at least what that pairing does. None of this
// runs.
import ./costs { Costs }
import ./forest { Edit, Model }
import ./outline { inserted, is_ancestor }
import ./pairing { Pair, is_pairing }
import ./pruning { before_deleting }

// A node partway through a script. `origin` is where it was at the start, or -1 if it was inserted.
pub spec data Tracked<Label: Owned> { label: Label, origin: Int, is_edited: Bool }

// The nodes that a script leaves, in preorder.
pub spec fn tracked<Label: Owned>(start: [Label], script: [Edit<Label>]) -> [Tracked<Label>] {
  last = script.last() else return range_list(0, start.size)
    .map(origin => Tracked { label: start[origin], origin, is_edited: false })
  tracked_once(tracked(start, script[..script.size - 1]), last)
}

pub spec fn tracked_once<Label: Owned>(
  nodes: [Tracked<Label>],
  change: Edit<Label>,
) -> [Tracked<Label>] {
  match change {
    :relabel(at, _, label) if at < nodes.size =>
      nodes.with_item_at(at, Tracked { label, origin: nodes[at].origin, is_edited: true })
    :delete(at, _) if at < nodes.size => nodes.without(at)
    :insert(at, label, _, _) if at <= nodes.size =>
      nodes[..at] + [Tracked { label, origin: -1, is_edited: true }] + nodes[at..]
    else => nodes
  }
}

// Whether a script never relabels or deletes a node that it has already inserted or relabelled.
pub spec fn edits_each_once<Label: Owned>(start: [Label], script: [Edit<Label>]) -> Bool {
  last = script.last() else return true
  earlier = script[..script.size - 1]
  edits_each_once(start, earlier) and not edits_again(tracked(start, earlier), last)
}

pub spec fn edits_again<Label: Owned>(nodes: [Tracked<Label>], change: Edit<Label>) -> Bool {
  match change {
    :relabel(at, _, _) | :delete(at, _) => at < nodes.size and nodes[at].is_edited
    :insert(_, _, _, _) => false
  }
}

// Whether it never helps to go through another label on the way to a relabelling, a deletion or an
// insertion.
pub spec fn obeys_triangle<Label: Owned + Equal>(costs: Costs<Label>) -> Bool {
  every a: Label {
    every b: Label {
      costs.delete_cost(a) <= costs.change_cost(a, b) + costs.delete_cost(b)
        and costs.insert_cost(b) <= costs.insert_cost(a) + costs.change_cost(a, b)
        and every c: Label {
          costs.change_cost(a, c) <= costs.change_cost(a, b) + costs.change_cost(b, c)
        }
    }
  }
}

// Whether the nodes are those of `now`, and the ones from `start` have kept their order and
// ancestry.
spec fn is_tracking<Label: Owned + Equal>(
  nodes: [Tracked<Label>],
  start: Model<Label>,
  now: Model<Label>,
) -> Bool {
  now.is_forest()
    and nodes.size == now.labels.size
    and (every at, node in nodes {
      node.label == now.labels[at] and -1 <= node.origin < start.labels.size
    })
    and every t in 0..nodes.size {
      every s in 0..t {
        (a, b) = (nodes[s].origin, nodes[t].origin)
        if a >= 0 and b >= 0 {
          a < b and is_ancestor(start.depths, a, b) == is_ancestor(now.depths, s, t)
        }
      }
    }
}

proof fn script_is_tracked<Label: Owned + Equal>(start: Model<Label>, script: [Edit<Label>]) {
  require start.is_forest()
  decreases script.size
  claim if start.replayed(script) is some(now) {
    is_tracking(tracked(start.labels, script), start, now)
  }

  if script.last() is some(last) {
    earlier = script[..script.size - 1]
    script_is_tracked(start, earlier)
    if start.replayed(earlier) is some(now) and now.fits(last) {
      edit_is_tracked(tracked(start.labels, earlier), start, now, last)
    }
  }
}

proof fn edit_is_tracked<Label: Owned + Equal>(
  nodes: [Tracked<Label>],
  start: Model<Label>,
  now: Model<Label>,
  change: Edit<Label>,
) {
  require is_tracking(nodes, start, now), now.fits(change)
  claim is_tracking(tracked_once(nodes, change), start, now.edited(change))

  if change is :delete(at, _) {
    pruning.deleting_keeps_outline(now.depths, at)
    deleting_keeps_ancestry(now.depths, at)
  }

  if change is :insert(at, _, depth, count) {
    prove every t in 0..now.depths.size + 1 {
      every s in 0..t {
        if s != at and t != at {
          is_ancestor(inserted(now.depths, at, depth, count), s, t)
            == is_ancestor(now.depths, s - Int(s > at), t - Int(t > at))
        }
      }
    }
  }
}

// Deleting a node doesn't change which of the others are ancestors of which.
proof fn deleting_keeps_ancestry(depths: [Int], at: Int) {
  require outline.is_outline(depths), 0 <= at < depths.size
  claim every t in 0..depths.size - 1 {
    every s in 0..t {
      is_ancestor(outline.deleted(depths, at), s, t)
        == is_ancestor(depths, before_deleting(at, s), before_deleting(at, t))
    }
  }
}

// What it costs to have this node, beyond deleting all of `start`.
spec fn extra<Label: Owned + Equal>(
  costs: Costs<Label>,
  start: [Label],
  node: Tracked<Label>,
) -> Int {
  if not (0 <= node.origin < start.size) { return costs.insert_cost(node.label) }
  costs.change_cost(start[node.origin], node.label) - costs.delete_cost(start[node.origin])
}

// What it costs to get these nodes by editing each one directly.
spec fn direct_cost<Label: Owned + Equal>(
  costs: Costs<Label>,
  start: [Label],
  nodes: [Tracked<Label>],
) -> Int {
  start.sum(label => costs.delete_cost(label)) + nodes.sum(node => extra(costs, start, node))
}

spec fn is_untouched<Label: Owned + Equal>(start: [Label], node: Tracked<Label>) -> Bool {
  0 <= node.origin < start.size and start[node.origin] == node.label
}

proof fn unedited_are_untouched<Label: Owned + Equal>(start: [Label], script: [Edit<Label>]) {
  decreases script.size
  claim every node in tracked(start, script) { node.is_edited or is_untouched(start, node) }

  if script.size > 0 { unedited_are_untouched(start, script[..script.size - 1]) }
}

proof fn direct_is_cheapest<Label: Owned + Equal>(
  costs: Costs<Label>,
  start: Model<Label>,
  script: [Edit<Label>],
) {
  require start.is_forest(), start.replayed(script) is not none
  require edits_each_once(start.labels, script) or obeys_triangle(costs)
  decreases script.size
  claim direct_cost(costs, start.labels, tracked(start.labels, script)) <= costs.script_cost(script)

  if script.last() is some(last) {
    earlier = script[..script.size - 1]
    direct_is_cheapest(costs, start, earlier)
    script_is_tracked(start, earlier)
    unedited_are_untouched(start.labels, earlier)
    if start.replayed(earlier) is some(now) {
      edit_pays_its_way(costs, start.labels, tracked(start.labels, earlier), now, last)
    }
  }
}

proof fn edit_pays_its_way<Label: Owned + Equal>(
  costs: Costs<Label>,
  start: [Label],
  nodes: [Tracked<Label>],
  now: Model<Label>,
  change: Edit<Label>,
) {
  require now.fits(change), nodes.size == now.labels.size
  require every at, node in nodes {
    node.label == now.labels[at] and (node.is_edited or is_untouched(start, node))
  }

  require not edits_again(nodes, change) or obeys_triangle(costs)
  claim direct_cost(costs, start, tracked_once(nodes, change))
    <= direct_cost(costs, start, nodes) + costs.edit_cost(change)
}

// The pairs of the first `size` nodes.
spec fn kept_pairs<Label: Owned>(nodes: [Tracked<Label>], size: Int) -> [Pair] {
  require 0 <= size <= nodes.size <= 1 << 48, every node in nodes { node.origin < 1 << 48 }
  claim every pair in result {
    pair.second < size and nodes[pair.second].origin == pair.first
  }

  claim every t in 0..result.size {
    every s in 0..t { result[s].second < result[t].second }
  }

  claim result.size <= size

  if size == 0 { return [] }
  origin = nodes[size - 1].origin
  if origin < 0 {
    kept_pairs(nodes, size - 1)
  } else {
    kept_pairs(nodes, size - 1) + [Pair { first: origin, second: size - 1 }]
  }
}

proof fn kept_pairs_cost<Label: Owned + Equal>(
  costs: Costs<Label>,
  start: [Label],
  end: [Label],
  nodes: [Tracked<Label>],
  size: Int,
) {
  require 0 <= size <= nodes.size == end.size, end.size <= 1 << 48, start.size <= 1 << 48
  require every at, node in nodes { node.label == end[at] and node.origin < start.size }
  decreases size
  claim nodes[..size].sum(node => extra(costs, start, node))
    == end[..size].sum(label => costs.insert_cost(label))
      - kept_pairs(nodes, size).sum(pair => costs.saving(start, end, pair))

  if size > 0 { kept_pairs_cost(costs, start, end, nodes, size - 1) }
}

// Whether every pairing costs at least this much.
pub spec fn no_pairing_is_cheaper<Label: Owned + Equal>(
  costs: Costs<Label>,
  first: Model<Label>,
  second: Model<Label>,
  cost: Int,
) -> Bool {
  every pairs: List<Pair> {
    if is_pairing(first.depths, second.depths, pairs) {
      cost <= costs.pairing_cost(first.labels, second.labels, pairs)
    }
  }
}

pub proof fn no_script_is_cheaper<Label: Owned + Equal>(
  costs: Costs<Label>,
  first: Model<Label>,
  second: Model<Label>,
  cost: Int,
  script: [Edit<Label>],
) {
  require first.is_forest(), first.labels.size <= 1 << 48, second.labels.size <= 1 << 48
  require no_pairing_is_cheaper(costs, first, second, cost)
  require first.replayed(script) == some(second),
    edits_each_once(first.labels, script) or obeys_triangle(costs)
  claim cost <= costs.script_cost(script)

  nodes = tracked(first.labels, script)
  script_is_tracked(first, script)
  direct_is_cheapest(costs, first, script)
  kept_pairs_cost(costs, first.labels, second.labels, nodes, nodes.size)
}
