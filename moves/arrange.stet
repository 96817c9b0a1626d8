// Finds the fewest moves that arrange some nodes as their namesakes are arranged among themselves.
//
// Here a node's parent is its nearest ancestor that has a namesake, and its siblings are the others
// with that parent. A move changes the parent of just one node, and keeps the order of the siblings
// that it leaves and joins. So every node whose parent differs has to move, and of the others, only
// siblings that are already in order can stay. That many moves are also enough.
import ../trees/forest { Forest }
import ../trees/outline
import ../trees/pairing { Pair }
import ../trees/rearrangement { Move, Rearrangement }

// A node, and its parent in each forest. All three go by their numbers in the first.
data Member { node: Size, old_parent: Size?, new_parent: Size? }

// Adds those moves to a plan that has none. The namesakes are in the first forest's preorder.
pub fn add_moves(edit plan: Rearrangement, second: [Size], namesakes: [Pair]) {
  require namesakes.all(pair => pair.first < plan.size and pair.second < second.size)
  claim plan.start == old plan.start
  claim if (old plan.moved).is_empty() and namesakes.all_distinct(pair => pair.first) {
    plan.moved.all_distinct(node => node)
  }

  members = members_of(plan.numbered.depths, second, namesakes)
  staying = staying_nodes(members)

  // In the second forest's preorder, a node's new parent and its sibling to the left are in place
  // before it moves, so neither can be inside it.
  for done, member in members {
    invariant if (old plan.moved).is_empty() and members.all_distinct(other => other.node) {
      plan.moved.all_distinct(node => node)
        and every later in done..members.size { not plan.moved.has(members[later].node) }
    }

    if staying.has(member.node) { continue }
    sibling = members[..done].last_where(other => other.new_parent == member.new_parent)?.node
    plan.add(move_of(plan.numbered, plan.position_of(member.node), sibling, member.new_parent))
  }
}

// Returns the nodes that have namesakes, in the second forest's preorder.
fn members_of(first: [Size], second: [Size], namesakes: [Pair]) -> List<Member> {
  proved require every pair in namesakes { pair.first < first.size and pair.second < second.size }
  claim every member in result { member.node < first.size }
  claim if namesakes.all_distinct(pair => pair.first) { result.all_distinct(member => member.node) }

  (first_ends, second_ends) = (outline.subtree_ends(first), outline.subtree_ends(second))
  by_second = namesakes.sorted_by(pair => pair.second)
  by_second.map(pair => Member {
    node: pair.first,
    old_parent: namesakes.last_where(p => p.first < pair.first < first_ends[p.first])?.first,
    new_parent: by_second.last_where(p => p.second < pair.second < second_ends[p.second])?.first,
  })
}

fn staying_nodes(members: [Member]) -> List<Size> {
  with_same_parent = members.filter(member => member.old_parent == member.new_parent)
  families = with_same_parent.group_by(member => member.new_parent).values()
  families.flat_map(siblings => longest_rising(siblings.map(member => member.node)))
}

// Returns a longest increasing subsequence.
fn longest_rising(nodes: [Size]) -> List<Size> {
  // This is the length of the longest one that starts at each position.
  var lengths = List.filled(nodes.size, 0)
  for at, node in reverse nodes {
    var longest = 0
    for later in at + 1..nodes.size {
      if nodes[later] > node { longest = max(longest, lengths[later]) }
    }

    lengths[at] = longest + 1
  }

  // Nodes with the same length decrease, so the first of them is sure to be high enough.
  var rising = List<Size>(), wanted = lengths.max() else 0
  for at, node in nodes {
    if lengths[at] == wanted {
      rising.push(node)
      wanted -= 1
    }
  }

  rising
}

// Returns the move that puts the node at `at` just after a sibling. If there's none, it becomes its
// parent's first child, and if there's no parent either, the first root.
fn move_of(numbered: Forest<Size>, at: Size, sibling: Size?, parent: Size?) -> Move {
  require at < numbered.size()
  claim outline.can_move(numbered.depths, result.at, result.to, result.depth)
  claim result.at == at

  end = numbered.subtree_end(at)
  (nodes, depths) =
    (outline.outside(numbered.labels, at, end), outline.outside(numbered.depths, at, end))
  if nodes.find_where(other => other == sibling) is some(beside) {
    Move { at, to: outline.subtree_end(depths, beside), depth: depths[beside] }
  } else if nodes.find_where(other => other == parent) is some(above) {
    Move { at, to: above + 1, depth: depths[above] + 1 }
  } else {
    Move { at, to: 0, depth: 0 }
  }
}
