// Compares two ordered trees by the Zhang-Shasha algorithm, under the caller's costs.

pub module

must not panic

part with_moves, with_moves_proofs

import ./moves/arrange
import ./moves/namesakes
import ./moves/single
import ./search/cheapest
import ./trees/costs as pricing
import ./trees/forest
import ./trees/pairing
import ./trees/rearrangement { Move, Rearrangement }
import ./trees/rivals { edits_each_once, obeys_triangle }
import ./trees/script
import ./trees/script_rules { is_called_for, is_complete, is_in_order }

pub type Forest<Label: Owned> = forest.Forest<Label>
pub type Orphan = forest.Orphan
pub type Edit<Label: Owned> = forest.Edit<Label>
pub type Step<Label: Owned> = forest.Step<Label>
pub type Misfit = forest.Misfit
pub type BadScript = forest.BadScript
pub type Cost = pricing.Cost
pub type Costs<Label: Owned> = pricing.Costs<Label>
pub type Pair = pairing.Pair

// A forest as the claims see it.
pub type Model<Label> = forest.Model<Label>

pub data Comparison<Label: Owned> {
  distance: Cost,
  // The nodes that are kept, in preorder. All the others are deleted or inserted.
  pairs: List<Pair>,
  // Relabellings, then deletions, then insertions. The `at` of a relabelling or a deletion is also
  // the node's position in the first forest, and that of an insertion is its position in the
  // second.
  script: List<Edit<Label>>,
}

// Deleting all of the first forest and inserting all of the second costs more than an Int holds.
pub data CostOverflow {}

CostOverflow is Shown {
  fn text(self) -> Text {
    "the costs of deleting and inserting every node add up to more than an Int holds"
  }
}

// The label at this position of one of the forests doesn't equal itself, as when it holds a NaN. No
// edit could name that node, and no script could give a forest that equals the one it's in.
pub type IncomparableLabel = in_first(at: Size) | in_second(at: Size)

IncomparableLabel is Shown {
  fn text(self) -> Text {
    match self {
      :in_first(at) => "the label of node {at} in the first forest doesn't equal itself"
      :in_second(at) => "the label of node {at} in the second forest doesn't equal itself"
    }
  }
}

// Returns the distance between two forests, which of their nodes correspond, and a cheapest script
// that turns the first into the second. Of the cheapest answers, it's one that leaves the most
// nodes unchanged. It takes about 9 bytes for each pair of their nodes, or 13 if the costs are
// large.
pub fn compare<Label: Owned + Equal + Copy>(
  first: Forest<Label>,
  second: Forest<Label>,
  costs: Costs<Label>,
) -> Comparison<Label> fails CostOverflow | IncomparableLabel {
  spec are_comparable = every label in first.labels + second.labels { equals_itself(label) }
  claim terminates
  claim (fails IncomparableLabel) == not are_comparable
  claim if are_comparable {
    fails == (costs.replacement_cost(first.labels, second.labels) > Int.max_value())
  }

  // This follows from the claims below, but it's short enough to settle a caller's guards.
  claim if succeeds {
    result.pairs.all(pair => pair.first < first.size() and pair.second < second.size())
  }

  // The script gives the second forest, and its costs add up to the distance.
  claim if succeeds {
    first.model().replayed(result.script) == some(second.model())
  }

  claim if succeeds { costs.script_cost(result.script) == result.distance }

  // The pairing is one-to-one, preserves ancestry and order, and costs the distance too.
  claim if succeeds {
    pairing.is_pairing(first.depths, second.depths, result.pairs)
  }

  claim if succeeds {
    costs.pairing_cost(first.labels, second.labels, result.pairs) == result.distance
  }

  // No pairing that costs the distance leaves more nodes unchanged.
  claim if succeeds {
    every rival: List<Pair> {
      if pairing.is_pairing(first.depths, second.depths, rival)
          and costs.pairing_cost(first.labels, second.labels, rival) == result.distance {
        pairing.count_unchanged(first.labels, second.labels, rival)
          <= pairing.count_unchanged(first.labels, second.labels, result.pairs)
      }
    }
  }

  // Leaving a node unchanged never costs extra.
  claim if succeeds {
    rivals.no_pairing_is_cheaper(costs, first.model(), second.model(), result.distance)
  }

  // The script relabels just the pairs whose labels differ, and deletes and inserts just the
  // unpaired nodes, in the order and with the numbers that `Comparison` gives.
  claim if succeeds {
    every change in result.script {
      is_called_for(change, first.model(), second.model(), result.pairs)
    }
  }

  claim if succeeds {
    is_complete(result.script, first.model(), second.model(), result.pairs)
  }

  claim if succeeds { is_in_order(result.script) }

  // A node is never deleted and another inserted if they could be one more pair for the same cost.
  claim if succeeds {
    every i, from in first.labels {
      every j, to in second.labels {
        if pairing.can_add(first.depths, second.depths, result.pairs, i, j) {
          costs.of_change(from, to) > costs.delete(from) + costs.insert(to)
        }
      }
    }
  }

  // The same holds of the script's own edits, which are what a user is shown.
  claim if succeeds {
    every deletion in result.script {
      every insertion in result.script {
        if deletion is :delete(i, from)
            and insertion is :insert(j, to, _, _)
            and pairing.can_add(first.depths, second.depths, result.pairs, i, j) {
          costs.of_change(from, to) > costs.of(deletion) + costs.of(insertion)
        }
      }
    }
  }

  // Equal forests are at distance 0. They need no edits, even if edits are free.
  claim if succeeds and first == second { result.distance == 0 }
  claim if succeeds and first == second { result.script.is_empty() }

  // No script that edits each node at most once is cheaper, and under the triangle inequality none
  // is.
  claim if succeeds {
    every rival: List<Edit<Label>> {
      if first.model().replayed(rival) == some(second.model())
          and (edits_each_once(first.labels, rival) or obeys_triangle(costs)) {
        result.distance <= costs.script_cost(rival)
      }
    }
  } by {
    rivals.no_script_is_cheaper(costs, first.model(), second.model(), result.distance, rival)
  }

  if first.labels.find_where(label => not equals_itself(label)) is some(at) {
    fail IncomparableLabel.in_first(at)
  }

  if second.labels.find_where(label => not equals_itself(label)) is some(at) {
    fail IncomparableLabel.in_second(at)
  }

  (pairs, distance) = cheapest.find(first, second, costs) else fail CostOverflow {}
  edits = script.for_pairing(first, second, pairs, costs)
  Comparison { distance, pairs, script: edits }
}

fn equals_itself<Label: Owned + Equal>(label: Label) -> Bool { label == label }
