// Finds one move that turns a forest into another, however their labels repeat.
import ../trees/forest { Forest }
import ../trees/outline
import ../trees/rearrangement { Move }

// Returns such a move if there is one. It takes at most the square of their size.
//
// A move from `at` to `to` does it if the subtrees there are equal, and so is the rest of each
// forest. The first's rest is then the second's first `to` nodes, followed by its last ones. So how
// far that rest matches the second from each end gives the range in which `to` has to be.
pub fn find<Label: Owned + Equal>(first: Forest<Label>, second: Forest<Label>) -> Move? {
  if first.size() != second.size() { return none }

  second_ends = outline.subtree_ends(second.depths)
  for at, end in outline.subtree_ends(first.depths) {
    size = end - at
    for to in earliest_place(first, second, at, size)..latest_place(first, second, at, size) + 1 {
      // Subtrees of one size don't overlap, so this loop compares each node at most once.
      if second_ends[to] == to + size and is_same_subtree(first, second, at, to, size) {
        return Move { at, to, depth: second.depths[to] }
      }
    }
  }

  none
}

// Returns how many nodes the forests share at the start, if the first loses `size` nodes at `at`.
fn latest_place<Label: Owned + Equal>(
  first: Forest<Label>,
  second: Forest<Label>,
  at: Size,
  size: Size,
) -> Size {
  require at + size <= first.size() == second.size()

  for kept in 0..first.size() - size {
    if not is_same_node(first, second, skipping(kept, at, size), kept) { return kept }
  }

  first.size() - size
}

// Returns the position in that rest of the first forest from which it's the end of the second.
fn earliest_place<Label: Owned + Equal>(
  first: Forest<Label>,
  second: Forest<Label>,
  at: Size,
  size: Size,
) -> Size {
  require at + size <= first.size() == second.size()

  for kept in reverse 0..first.size() - size {
    if not is_same_node(first, second, skipping(kept, at, size), kept + size) { return kept + 1 }
  }

  0
}

// Returns where a node of the rest was, before `size` nodes were taken out at `at`.
fn skipping(kept: Size, at: Size, size: Size) -> Int {
  if kept < at { kept } else { kept + size }
}

fn is_same_node<Label: Owned + Equal>(
  first: Forest<Label>,
  second: Forest<Label>,
  i: Int,
  j: Int,
) -> Bool {
  require 0 <= i < first.size(), 0 <= j < second.size()

  first.depths[i] == second.depths[j] and first.labels[i] == second.labels[j]
}

fn is_same_subtree<Label: Owned + Equal>(
  first: Forest<Label>,
  second: Forest<Label>,
  at: Size,
  to: Size,
  size: Size,
) -> Bool {
  require at + size <= first.size(), to + size <= second.size()

  for inner in 0..size {
    is_level =
      first.depths[at + inner] - first.depths[at] == second.depths[to + inner] - second.depths[to]
    if not is_level or first.labels[at + inner] != second.labels[to + inner] { return false }
  }

  true
}
