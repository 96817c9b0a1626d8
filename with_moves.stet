// The comparison that may move subtrees.
part of tree_edit

pub data ComparisonWithMoves<Label: Owned> {
  total: Cost,
  // The nodes that are kept, by their positions in the forests as they were given, in the first's
  // preorder.
  pairs: List<Pair>,
  // Moves, and then the script that `compare` gives for the rearranged forest and the second.
  script: List<Step<Label>>,
  // For each move in turn, its node's position in the first forest as it was given.
  moved: List<Size>,
}

// Compares two forests as `compare` does, but first moves subtrees, at `move_price` each, if it
// finds moves that make the total cheaper. It may miss the cheapest script.
pub fn compare_with_moves<Label: Owned + Equal + Copy>(
  first: Forest<Label>,
  second: Forest<Label>,
  costs: Costs<Label>,
  move_price: Cost,
) -> ComparisonWithMoves<Label> fails CostOverflow | IncomparableLabel {
  plain = compare(first, second, costs)
  if move_price >= plain.distance { return without_moves(plain) }

  plan = proposed_moves(first, second)
  price = move_price.checked_mul(plan.moves.size) else return without_moves(plain)
  if plan.moves.is_empty() or price >= plain.distance { return without_moves(plain) }

  // The second forest's shape can take far longer against itself than it did against the first's.
  rearranged = plan.applied_to(first)
  rest = if rearranged == second { unchanged(second) } else { compare(rearranged, second, costs) }
  if rest.distance >= plain.distance - price { return without_moves(plain) }

  ComparisonWithMoves {
    total: price + rest.distance,
    pairs: plan.original_pairs(rest.pairs),
    script: plan.script(first) + as_steps(rest.script),
    moved: plan.moved,
  }
}

// If one move is enough, then no other script with moves is cheaper.
fn proposed_moves<Label: Owned + Equal>(
  first: Forest<Label>,
  second: Forest<Label>,
) -> Rearrangement {
  var plan = Rearrangement.of(first)
  match single.find(first, second) {
    some(move) => plan.add(move)
    none => arrange.add_moves(edit plan, second.depths, namesakes.find(first, second))
  }

  plan
}

// Returns what `compare` gives for a forest and itself.
fn unchanged<Label: Owned>(given: Forest<Label>) -> Comparison<Label> {
  pairs = List.filled_by(given.size(), at => Pair { first: at, second: at })
  Comparison { distance: 0, pairs, script: [] }
}

fn without_moves<Label: Owned>(take plain: Comparison<Label>) -> ComparisonWithMoves<Label> {
  Comparison { distance, pairs, script: edits } = take plain
  ComparisonWithMoves { total: distance, pairs, script: as_steps(edits), moved: [] }
}

fn as_steps<Label: Owned>(take edits: List<Edit<Label>>) -> List<Step<Label>> {
  var steps = List<Step<Label>>()
  for change in take edits { steps.push(:plain(change)) }
  steps
}
