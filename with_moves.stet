// The comparison that may move subtrees.
part of tree_edit

pub data ComparisonWithMoves<Label: Owned> {
  total: Cost,
  // The nodes that are kept, by their positions in the forests as they were given, in the first's
  // preorder.
  pairs: List<Pair>,
  // Moves, and then the script that `compare` gives for the rearranged forest and the second.
  script: List<Step<Label>>,
  // For each move in turn, its node's position in the first forest as it was given.
  moved: List<Size>,
}

// Compares two forests as `compare` does, but first moves subtrees, at `move_price` each, if it
// finds moves that make the total cheaper. It may miss the cheapest script.
pub fn compare_with_moves<Label: Owned + Equal + Copy>(
  first: Forest<Label>,
  second: Forest<Label>,
  costs: Costs<Label>,
  move_price: Cost,
) -> ComparisonWithMoves<Label> fails CostOverflow | IncomparableLabel {
  spec are_comparable = every label in first.labels + second.labels { equals_itself(label) }
  claim terminates
  claim (fails IncomparableLabel) == not are_comparable
  claim if are_comparable {
    fails == (costs.replacement_cost(first.labels, second.labels) > Int.max_value())
  }

  // The script gives the second forest, and its costs add up to the total.
  claim if succeeds {
    first.model().replayed_steps(result.script) == some(second.model())
  }

  claim if succeeds { costs.steps_cost(result.script, move_price) == result.total }

  // Moves are shown only if they make the total cheaper. Otherwise the answer is the plain one.
  claim if succeeds and compare(first, second, costs) returns usual {
    if result.moved.is_empty() {
      result.total == usual.distance
        and result.pairs == usual.pairs
        and result.script == plain_steps(usual.script)
    } else {
      result.total < usual.distance
    }
  }

  // If a single move turns the first forest into the second, the total is at most its price.
  claim if succeeds {
    every step: Step<Label> {
      if step is :move(_, _, _, _)
          and first.model().fits_step(step)
          and first.model().stepped(step) == second.model() {
        result.total <= move_price
      }
    }
  }

  // The moves come first, each names its node's label, and `moved` has no node twice.
  claim if succeeds {
    result.moved.size <= result.script.size and every t, step in result.script {
      match step {
        :move(_, label, _, _) =>
          t < result.moved.size and first.labels.get(result.moved[t]) == some(label)
        :plain(_) => t >= result.moved.size
      }
    }
  }

  claim if succeeds { result.moved.all_distinct(node => node) }
  claim if succeeds {
    pairing.is_one_to_one(result.pairs)
      and every pair in result.pairs { pair.first < first.size() and pair.second < second.size() }
  }

  claim if succeeds and first == second { result.total == 0 }
  claim if succeeds and first == second { result.script.is_empty() }

  plain = compare(first, second, costs)
  if move_price >= plain.distance { return without_moves(plain) }

  plan = proposed_moves(first, second)
  price = move_price.checked_mul(plan.moves.size) else return without_moves(plain)
  if plan.moves.is_empty() or price >= plain.distance { return without_moves(plain) }

  // If the moves give the second forest, no edits are left, so the second comparison is skipped. It
  // could take far longer than the first did, since the moves can make a slower shape.
  (rearranged, moves) = carry_out(plan, first)
  rest = if rearranged == second { with_itself(second) } else { compare(rearranged, second, costs) }
  if rest.distance >= plain.distance - price { return without_moves(plain) }

  pairs = plan.original_pairs(rest.pairs)
  proof then_edits(first.model(), moves, rearranged.model(), rest.script)
  proof costs_add_up(costs, move_price, moves, rest.script)
  ComparisonWithMoves {
    total: price + rest.distance,
    pairs,
    script: moves + as_steps(rest.script),
    moved: plan.moved,
  }
}

// Proposes one move that turns the first forest into the second, if there is one. Otherwise it
// proposes the fewest moves that arrange the namesakes as they are in the second.
fn proposed_moves<Label: Owned + Equal>(
  first: Forest<Label>,
  second: Forest<Label>,
) -> Rearrangement {
  claim result.start.depths == first.depths
  claim result.size == first.size()
  claim result.moved.all_distinct(node => node)
  claim every move: Move {
    if single.turns_into(first.model(), second.model(), move) {
      result.moves.size == 1 and single.turns_into(first.model(), second.model(), result.moves[0])
    }
  }

  // The plan always allows the move that's found. See WORKAROUNDS.md.
  var plan = Rearrangement.of(first)
  match single.find(first, second) {
    some(move) if plan.allows(move) => plan.add(move)
    else => arrange.add_moves(edit plan, second.depths, namesakes.find(first, second))
  }

  plan
}

// Returns what a plan makes of the forest that it started from, and its moves as a script. For
// `is_valid`, see WORKAROUNDS.md.
fn carry_out<Label: Owned + Equal + Copy>(
  plan: Rearrangement,
  first: Forest<Label>,
) -> (Forest<Label>, List<Step<Label>>) {
  spec is_valid = plan.start.depths == first.depths
  require first.size() == plan.size
  claim result.0.size() == plan.size
  claim rearrangement.are_steps_of(result.1, plan.moves, plan.moved, first.labels)
  claim if is_valid {
    first.model().replayed_steps(result.1) == some(result.0.model())
  }

  claim if is_valid { is_permutation(result.0.labels, first.labels) }
  claim if is_valid and plan.moves is [move] {
    result.0.model() == first.model().moved(move.at, move.to, move.depth)
  }

  rearranged = plan.applied_to(first)
  moves = plan.script(first)
  proof if is_valid {
    rearrangement.script_follows(plan.start, plan.moves, plan.moved, first.model(), moves)
  }

  (rearranged, moves)
}

// Returns what `compare` gives for a forest and itself, without searching.
fn with_itself<Label: Owned>(given: Forest<Label>) -> Comparison<Label> {
  claim result.distance == 0 and result.script.is_empty()
  claim result.pairs.all(pair => pair.first < given.size())
  claim result.pairs.size == given.size()
    and every at, pair in result.pairs { pair.first == at and pair.second == at }

  pairs = List.filled_by(given.size(), at => Pair { first: at, second: at })
  Comparison { distance: 0, pairs, script: [] }
}

fn without_moves<Label: Owned + Equal>(
  take plain: Comparison<Label>,
) -> ComparisonWithMoves<Label> {
  claim every start: Model<Label> {
    start.replayed_steps(result.script) == start.replayed((old plain).script)
  } by {
    then_edits(start, [], start, (old plain).script)
  }

  Comparison { distance, pairs, script: edits } = take plain
  ComparisonWithMoves { total: distance, pairs, script: as_steps(edits), moved: [] }
}

fn as_steps<Label: Owned>(take edits: List<Edit<Label>>) -> List<Step<Label>> {
  claim identical(result, plain_steps(old edits))

  var steps = List<Step<Label>>()
  for change in take edits { steps.push(:plain(change)) }
  steps
}

spec fn plain_steps<Label: Owned>(edits: [Edit<Label>]) -> [Step<Label>] {
  edits.map(change => Step<Label>.plain(change))
}
