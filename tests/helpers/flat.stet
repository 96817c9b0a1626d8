// Costs that are the same for every label. This isn't a .tests file, since the programs in test/
// use it too.
import tree_edit { Cost, Costs }

pub fn flat_costs<Label: Owned>(insert: Cost, delete: Cost, relabel: Cost) -> Costs<Label> {
  Costs {
    insert: flat<Label>(_, insert),
    delete: flat<Label>(_, delete),
    relabel: flat_change<Label>(_, _, relabel),
  }
}

fn flat<Label: Owned>(_label: Label, cost: Cost) -> Cost { cost }
fn flat_change<Label: Owned>(_from: Label, _to: Label, cost: Cost) -> Cost { cost }
