// Follows each node of a forest through some moves. It works on the nodes' numbers, and only looks
// up their labels at the end, so its proofs don't depend on a user's labels.
import ./forest { Forest, Model, Step }
import ./outline { can_move }
import ./pairing { Pair }

// A move without its label.
pub data Move { at: Size, to: Size, depth: Size }

pub type Rearrangement {
  // The forest as it stands, with each node labelled by its number before any move.
  pub readonly numbered: Forest<Size>,
  pub readonly moves: List<Move>,
  // The number of the node that each of those took.
  pub readonly moved: List<Size>,
}

// Starts with no moves.
pub fn Rearrangement.of<Label: Owned>(first: Forest<Label>) -> Rearrangement {
  numbers = List.filled_by(first.size(), at => Size(at))
  Rearrangement { numbered: first.with_labels(numbers), moves: [], moved: [] }
}

pub fn Rearrangement.add(edit self, move: Move) {
  proved require can_move(@numbered.depths, move.at, move.to, move.depth)

  @moves.push(move)
  @moved.push(@numbered.labels[move.at])
  @numbered.move(move.at, move.to, move.depth)
}

// Returns what the moves make of the forest that they started from.
pub fn Rearrangement.applied_to<Label: Owned + Copy>(self, first: Forest<Label>) -> Forest<Label> {
  @numbered.with_labels(@numbered.labels.map(node => first.labels[node]))
}

pub fn Rearrangement.script<Label: Owned + Copy>(self, first: Forest<Label>) -> List<Step<Label>> {
  List.filled_by(@moves.size, step => {
    Move { at, to, depth } = @moves[step]
    Step<Label>.move(at, first.labels[@moved[step]], to, depth)
  })
}

// Takes pairs of the rearranged forest, and numbers and orders them by the original.
pub fn Rearrangement.original_pairs(self, pairs: [Pair]) -> List<Pair> {
  pairs
    .map(pair => Pair { ..pair, first: @numbered.labels[pair.first] })
    .sorted_by(pair => pair.first)
}
