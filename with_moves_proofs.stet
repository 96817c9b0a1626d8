// Why moves and then edits make one script. None of this runs.
part of tree_edit

// Edits do the same after moves as they do in a script of their own.
proof fn then_edits<Label: Owned + Equal>(
  first: Model<Label>,
  moves: [Step<Label>],
  rearranged: Model<Label>,
  edits: [Edit<Label>],
) {
  decreases edits.size
  claim if first.replayed_steps(moves) == some(rearranged) {
    first.replayed_steps(moves + plain_steps(edits)) == rearranged.replayed(edits)
  }

  if edits.size > 0 {
    earlier = edits[..edits.size - 1]
    then_edits(first, moves, rearranged, earlier)
  }
}

// A script costs what its moves and its edits do.
proof fn costs_add_up<Label: Owned + Equal>(
  costs: Costs<Label>,
  move_price: Cost,
  moves: [Step<Label>],
  edits: [Edit<Label>],
) {
  require every step in moves { step is :move(_, _, _, _) }
  claim costs.steps_cost(moves + plain_steps(edits), move_price)
    == move_price * moves.size + costs.script_cost(edits)

  prove costs.steps_cost(plain_steps(edits), move_price) == costs.script_cost(edits)

  // The sum splits in two, and every term of the first part is the price.
  sum_join(moves, plain_steps(edits), step => costs.step_cost(step, move_price))
  sum_bounds(moves, step => costs.step_cost(step, move_price), move_price, move_price)
}
