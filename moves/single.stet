// Finds one move that turns a forest into another, however their labels repeat.
part single_proofs

import ../trees/forest { Forest, Model }
import ../trees/outline
import ../trees/rearrangement { Move }

// Returns such a move if there is one. It takes at most the square of their size.
//
// A move from `at` to `to` does it if the subtrees there are equal, and so is the rest of each
// forest. The first's rest is then the second's first `to` nodes, followed by its last ones. So how
// far that rest matches the second from each end gives the range in which `to` has to be.
pub fn find<Label: Owned + Equal>(first: Forest<Label>, second: Forest<Label>) -> Move? {
  claim if result is some(move) { outline.can_move(first.depths, move.at, move.to, move.depth) }

  claim if result is some(move) { turns_into(first.model(), second.model(), move) }
  claim if result is none {
    every move: Move { not turns_into(first.model(), second.model(), move) }
  } by {
    only_lined_up_moves(first.model(), second.model())
  }

  if first.size() != second.size() { return none }

  // What the whole forests share at each end needn't be compared again for each subtree.
  shared_until = match_forward(first, second, 0, 0)
  shared_from = match_backward(first, second, first.size(), 0)
  second_ends = outline.subtree_ends(second.depths)
  for at, end in outline.subtree_ends(first.depths) {
    invariant none_line_up(first.model(), second.model(), at)

    size = end - at
    earliest = if end < shared_from {
      shared_from - size
    } else {
      match_backward(first, second, at, size)
    }

    latest = if at > shared_until { shared_until } else { match_forward(first, second, at, size) }

    // The rest of each forest is the same just where `to` is between those two.
    prove every to in 0..first.size() - size + 1 {
      starts_alike(first.model(), second.model(), at, size, to) == (to <= latest)
        and ends_alike(first.model(), second.model(), at, size, to) == (earliest <= to)
    }

    for to in earliest..latest + 1 {
      invariant every tried in earliest..to {
        not lines_up(first.model(), second.model(), at, tried)
      }

      // Subtrees of one size don't overlap, so this loop compares each node at most once.
      if second_ends[to] == to + size and is_same_subtree(first, second, at, to, size) {
        proof lined_up_move(first.model(), second.model(), Move {
          at,
          to,
          depth: second.depths[to],
        })

        return Move { at, to, depth: second.depths[to] }
      }
    }
  }

  none
}

// Returns where a run of the second forest's nodes ends, in which each is the same as the first's
// node `shift` places later.
fn match_forward<Label: Owned + Equal>(
  first: Forest<Label>,
  second: Forest<Label>,
  from: Size,
  shift: Size,
) -> Size {
  require from + shift <= first.size() == second.size()
  claim from <= result <= first.size() - shift
  claim every at in from..result { same_node(first.model(), second.model(), at + shift, at) }
  claim not same_node(first.model(), second.model(), result + shift, result)

  for at in from..first.size() - shift {
    if not is_same_node(first, second, at + shift, at) { return at }
  }

  first.size() - shift
}

// Returns where a run of the first forest's nodes starts, in which each is the same as the second's
// node `shift` places later.
fn match_backward<Label: Owned + Equal>(
  first: Forest<Label>,
  second: Forest<Label>,
  end: Size,
  shift: Size,
) -> Size {
  require end + shift <= first.size() == second.size()
  claim result <= end
  claim every at in result..end { same_node(first.model(), second.model(), at, at + shift) }
  claim not same_node(first.model(), second.model(), result - 1, result - 1 + shift)

  for at in reverse 0..end {
    if not is_same_node(first, second, at, at + shift) { return at + 1 }
  }

  0
}

fn is_same_node<Label: Owned + Equal>(
  first: Forest<Label>,
  second: Forest<Label>,
  i: Int,
  j: Int,
) -> Bool {
  require 0 <= i < first.size(), 0 <= j < second.size()

  first.depths[i] == second.depths[j] and first.labels[i] == second.labels[j]
}

fn is_same_subtree<Label: Owned + Equal>(
  first: Forest<Label>,
  second: Forest<Label>,
  at: Size,
  to: Size,
  size: Size,
) -> Bool {
  require at + size <= first.size(), to + size <= second.size()
  claim result == same_subtree(first.model(), second.model(), at, to, size)

  for inner in 0..size {
    is_level =
      first.depths[at + inner] - first.depths[at] == second.depths[to + inner] - second.depths[to]
    if not is_level or first.labels[at + inner] != second.labels[to + inner] { return false }
  }

  true
}
