// What edits cost.
import ./forest { Edit, Step }
import ./pairing { Pair }

pub type Cost = Int where it >= 0

// The cost of each kind of edit, as a function of its labels. `relabel` takes the old label and
// then the new one, and is only asked about labels that differ.
pub data Costs<Label: Owned> {
  insert: fn(Label) -> Cost,
  delete: fn(Label) -> Cost,
  relabel: fn(Label, Label) -> Cost,
}

// Costs under which the distance is the number of edits.
pub fn Costs.unit() -> Costs<Label> {
  Costs { insert: one<Label>, delete: one<Label>, relabel: one_for_two<Label> }
}

fn one<Label: Owned>(_label: Label) -> Cost { 1 }
fn one_for_two<Label: Owned>(_from: Label, _to: Label) -> Cost { 1 }

// Returns what it costs to turn one label into another, which is nothing if they're equal.
pub fn Costs.of_change<Label: Owned + Equal>(self, from: Label, to: Label) -> Cost {
  // The code and the claims about it both use this, so it needs its own.
  claim if from == to { result == 0 }
  claim if from != to { result == @relabel(from, to) }
  claim result == @change_price(from, to)

  if from == to { 0 } else { @relabel(from, to) }
}

// Returns what an edit costs.
pub fn Costs.of<Label: Owned + Equal>(self, change: Edit<Label>) -> Cost {
  claim if change is :relabel(_, from, to) and from != to { result == @relabel(from, to) }
  claim if change is :relabel(_, from, to) and from == to { result == 0 }
  claim if change is :delete(_, label) { result == @delete(label) }
  claim if change is :insert(_, label, _, _) { result == @insert(label) }
  claim result == @price(change)

  match change {
    :relabel(_, from, to) => @of_change(from, to)
    :delete(_, label) => @delete(label)
    :insert(_, label, _, _) => @insert(label)
  }
}

// Returns what a move or an edit costs. Every move has the same price, whatever its size.
pub fn Costs.of_step<Label: Owned + Equal>(self, step: Step<Label>, move_price: Cost) -> Cost {
  claim if step is :plain(change) { result == @of(change) } else { result == move_price }
  claim result == @step_price(step, move_price)

  match step {
    :move(_, _, _, _) => move_price
    :plain(change) => @of(change)
  }
}

// A claim can only ask whether a call returns if it names the function.
fn of_deleting<Label: Owned>(costs: Costs<Label>, label: Label) -> Cost { costs.delete(label) }
fn of_inserting<Label: Owned>(costs: Costs<Label>, label: Label) -> Cost { costs.insert(label) }

fn of_relabelling<Label: Owned>(costs: Costs<Label>, from: Label, to: Label) -> Cost {
  costs.relabel(from, to)
}

// These prices are the costs as the claims see them. A proof can't add up calls that may not
// return, so one that doesn't is priced at 0. A comparison that makes such a call has no answer.
pub spec fn Costs.delete_price(self, label: Label) -> Int {
  claim result >= 0

  if of_deleting(self, label) returns _ { @delete(label) } else { 0 }
}

pub spec fn Costs.insert_price(self, label: Label) -> Int {
  claim result >= 0

  if of_inserting(self, label) returns _ { @insert(label) } else { 0 }
}

pub spec fn Costs.change_price<Label: Owned + Equal>(self, from: Label, to: Label) -> Int {
  claim result >= 0

  if from != to and of_relabelling(self, from, to) returns _ { @relabel(from, to) } else { 0 }
}

pub spec fn Costs.price<Label: Owned + Equal>(self, change: Edit<Label>) -> Int {
  match change {
    :relabel(_, from, to) => @change_price(from, to)
    :delete(_, label) => @delete_price(label)
    :insert(_, label, _, _) => @insert_price(label)
  }
}

pub spec fn Costs.step_price<Label: Owned + Equal>(
  self,
  step: Step<Label>,
  move_price: Cost,
) -> Int {
  if step is :plain(change) { @price(change) } else { move_price }
}

// What all of a script's edits cost.
pub spec fn Costs.of_script<Label: Owned + Equal>(self, script: [Edit<Label>]) -> Int {
  script.sum(change => @price(change))
}

pub spec fn Costs.of_steps<Label: Owned + Equal>(
  self,
  script: [Step<Label>],
  move_price: Cost,
) -> Int {
  script.sum(step => @step_price(step, move_price))
}

// What it costs to delete all of one forest and insert all of the other.
pub spec fn Costs.of_replacing(self, first: [Label], second: [Label]) -> Int {
  first.sum(label => @delete_price(label)) + second.sum(label => @insert_price(label))
}

// How much less than that it costs to keep one pair.
pub spec fn Costs.saving<Label: Owned + Equal>(
  self,
  first: [Label],
  second: [Label],
  pair: Pair,
) -> Int {
  if pair.first >= first.size or pair.second >= second.size { return 0 }
  (from, to) = (first[pair.first], second[pair.second])
  @delete_price(from) + @insert_price(to) - @change_price(from, to)
}

// What it costs to relabel the paired nodes, and to delete or insert the rest.
pub spec fn Costs.of_pairing<Label: Owned + Equal>(
  self,
  first: [Label],
  second: [Label],
  pairs: [Pair],
) -> Int {
  @of_replacing(first, second) - pairs.sum(pair => @saving(first, second, pair))
}
