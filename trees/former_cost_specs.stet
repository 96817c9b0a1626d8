// The names that cost_specs.stet's functions used to have. Users' claims may still call them, but
// the package doesn't.
part of costs

pub spec fn Costs.delete_price(self, label: Label) -> Int { @delete_cost(label) }
pub spec fn Costs.insert_price(self, label: Label) -> Int { @insert_cost(label) }

pub spec fn Costs.change_price<Label: Owned + Equal>(self, from: Label, to: Label) -> Int {
  @change_cost(from, to)
}

pub spec fn Costs.price<Label: Owned + Equal>(self, change: Edit<Label>) -> Int {
  @edit_cost(change)
}

pub spec fn Costs.step_price<Label: Owned + Equal>(
  self,
  step: Step<Label>,
  move_price: Cost,
) -> Int {
  @step_cost(step, move_price)
}

pub spec fn Costs.of_script<Label: Owned + Equal>(self, script: [Edit<Label>]) -> Int {
  @script_cost(script)
}

pub spec fn Costs.of_steps<Label: Owned + Equal>(
  self,
  script: [Step<Label>],
  move_price: Cost,
) -> Int {
  @steps_cost(script, move_price)
}

pub spec fn Costs.of_replacing(self, first: [Label], second: [Label]) -> Int {
  @replacement_cost(first, second)
}

pub spec fn Costs.of_pairing<Label: Owned + Equal>(
  self,
  first: [Label],
  second: [Label],
  pairs: [Pair],
) -> Int {
  @pairing_cost(first, second, pairs)
}
