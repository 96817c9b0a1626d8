// Compares two ordered trees by the Zhang-Shasha algorithm, under the caller's costs.

pub module

import ./search/direction
import ./search/problem { cell }
import ./trees/costs as pricing
import ./trees/forest
import ./trees/pairing
import ./trees/script

pub type Forest<Label: Owned> = forest.Forest<Label>
pub type Orphan = forest.Orphan
pub type Edit<Label: Owned> = forest.Edit<Label>
pub type Misfit = forest.Misfit
pub type BadScript = forest.BadScript
pub type Cost = pricing.Cost
pub type Costs<Label: Owned> = pricing.Costs<Label>
pub type Pair = pairing.Pair

// A forest as the claims see it.
pub type Model<Label> = forest.Model<Label>

pub data Comparison<Label: Owned> {
  distance: Cost,
  // The nodes that are kept, in preorder. All the others are deleted or inserted.
  pairs: List<Pair>,
  // Relabellings, then deletions, then insertions. The `at` of a relabelling or a deletion is also
  // the node's position in the first forest, and that of an insertion is its position in the
  // second.
  script: List<Edit<Label>>,
}

// Deleting all of the first forest and inserting all of the second costs more than an Int holds.
pub data CostOverflow {}

CostOverflow is Shown {
  fn text(self) -> Text {
    "the costs of deleting and inserting every node add up to more than an Int holds"
  }
}

pub fn compare<Label: Owned + Equal + Copy>(
  first: Forest<Label>,
  second: Forest<Label>,
  costs: Costs<Label>,
) -> Comparison<Label> fails CostOverflow {
  claim if succeeds {
    pairing.is_pairing(first.depths, second.depths, result.pairs)
  }

  claim if succeeds {
    first.model().replayed(result.script) == some(second.model())
  }

  claim if succeeds { costs.of_script(result.script) == result.distance }
  claim fails == (costs.of_replacing(first.labels, second.labels) > Int.max_value())

  deletions = first.labels.map(label => costs.delete(label))
  insertions = second.labels.map(label => costs.insert(label))

  // No saving is more than this, so once it fits, all of the search's sums do.
  replacement = total(deletions).checked_add(total(insertions)) else fail CostOverflow {}

  savings = List.filled_by(first.size(), i => List.filled_by(second.size(), j => {
    deletions[i] + insertions[j] - costs.of_change(first.labels[i], second.labels[j])
  }))

  spec table = savings
  found = direction.best_pairing(first.depths, second.depths, savings)
  proof sum_same(
    found.pairs,
    pair => cell(table, pair.first, pair.second),
    pair => costs.saving(first.labels, second.labels, pair),
  )
  Comparison {
    distance: replacement - found.saving,
    pairs: found.pairs,
    script: script.for_pairing(first, second, found.pairs, costs),
  }
}

fn total(amounts: [Cost]) -> Int fails CostOverflow {
  claim if amounts.sum() > Int.max_value() { fails } else { succeeds and result == amounts.sum() }

  var sum = 0
  for amount in amounts { sum = sum.checked_add(amount) else fail CostOverflow {} }
  sum
}
