// What edits cost.
import ./forest { Edit }

pub type Cost = Int where it >= 0

// The cost of each kind of edit, as a function of its labels. `relabel` takes the old label and
// then the new one, and is only asked about labels that differ.
pub data Costs<Label: Owned> {
  insert: fn(Label) -> Cost,
  delete: fn(Label) -> Cost,
  relabel: fn(Label, Label) -> Cost,
}

// Costs under which the distance is the number of edits.
pub fn Costs.unit() -> Costs<Label> {
  Costs { insert: one<Label>, delete: one<Label>, relabel: one_for_two<Label> }
}

fn one<Label: Owned>(_label: Label) -> Cost { 1 }
fn one_for_two<Label: Owned>(_from: Label, _to: Label) -> Cost { 1 }

// Returns what it costs to turn one label into another, which is nothing if they're equal.
pub fn Costs.of_change<Label: Owned + Equal>(self, from: Label, to: Label) -> Cost {
  if from == to { 0 } else { @relabel(from, to) }
}

// Returns what an edit costs.
pub fn Costs.of<Label: Owned + Equal>(self, change: Edit<Label>) -> Cost {
  match change {
    :relabel(_, from, to) => @of_change(from, to)
    :delete(_, label) => @delete(label)
    :insert(_, label, _, _) => @insert(label)
  }
}
