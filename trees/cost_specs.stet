// The costs as the claims see them, under names that end in `_cost`. None of this runs.
//
// A proof can't add up calls that may not return, so here one that doesn't costs 0. A comparison
// that makes such a call has no answer.
part of costs

// A claim can only ask whether a call returns if it names the function.
fn call_delete<Label: Owned>(costs: Costs<Label>, label: Label) -> Cost { costs.delete(label) }
fn call_insert<Label: Owned>(costs: Costs<Label>, label: Label) -> Cost { costs.insert(label) }

fn call_relabel<Label: Owned>(costs: Costs<Label>, from: Label, to: Label) -> Cost {
  costs.relabel(from, to)
}

pub spec fn Costs.delete_cost(self, label: Label) -> Int {
  claim result >= 0

  if call_delete(self, label) returns _ { @delete(label) } else { 0 }
}

pub spec fn Costs.insert_cost(self, label: Label) -> Int {
  claim result >= 0

  if call_insert(self, label) returns _ { @insert(label) } else { 0 }
}

pub spec fn Costs.change_cost<Label: Owned + Equal>(self, from: Label, to: Label) -> Int {
  claim result >= 0

  if from != to and call_relabel(self, from, to) returns _ { @relabel(from, to) } else { 0 }
}

pub spec fn Costs.edit_cost<Label: Owned + Equal>(self, change: Edit<Label>) -> Int {
  match change {
    :relabel(_, from, to) => @change_cost(from, to)
    :delete(_, label) => @delete_cost(label)
    :insert(_, label, _, _) => @insert_cost(label)
  }
}

pub spec fn Costs.step_cost<Label: Owned + Equal>(
  self,
  step: Step<Label>,
  move_price: Cost,
) -> Int {
  if step is :plain(change) { @edit_cost(change) } else { move_price }
}

// What all of a script's edits cost.
pub spec fn Costs.script_cost<Label: Owned + Equal>(self, script: [Edit<Label>]) -> Int {
  script.sum(change => @edit_cost(change))
}

pub spec fn Costs.steps_cost<Label: Owned + Equal>(
  self,
  script: [Step<Label>],
  move_price: Cost,
) -> Int {
  script.sum(step => @step_cost(step, move_price))
}

// What it costs to delete all of one forest and insert all of the other.
pub spec fn Costs.replacement_cost(self, first: [Label], second: [Label]) -> Int {
  first.sum(label => @delete_cost(label)) + second.sum(label => @insert_cost(label))
}

// How much less than that it costs to keep one pair.
pub spec fn Costs.saving<Label: Owned + Equal>(
  self,
  first: [Label],
  second: [Label],
  pair: Pair,
) -> Int {
  if pair.first >= first.size or pair.second >= second.size { return 0 }
  (from, to) = (first[pair.first], second[pair.second])
  @delete_cost(from) + @insert_cost(to) - @change_cost(from, to)
}

// What it costs to relabel the paired nodes, and to delete or insert the rest.
pub spec fn Costs.pairing_cost<Label: Owned + Equal>(
  self,
  first: [Label],
  second: [Label],
  pairs: [Pair],
) -> Int {
  @replacement_cost(first, second) - pairs.sum(pair => @saving(first, second, pair))
}
