// Compares two ordered trees by the Zhang-Shasha algorithm, under the caller's costs.

pub module

must not panic

part with_moves

import ./moves/arrange
import ./moves/namesakes
import ./moves/single
import ./search/direction
import ./search/pairings { saved }
import ./search/problem { cell }
import ./search/ranking
import ./search/score { Score, values }
import ./search/tables { Found }
import ./search/twins { are_level }
import ./trees/costs as pricing
import ./trees/forest
import ./trees/pairing
import ./trees/rearrangement { Move, Rearrangement }
import ./trees/rivals { edits_each_once, obeys_triangle }
import ./trees/script
import ./trees/script_rules { is_called_for, is_complete, is_in_order }

pub type Forest<Label: Owned> = forest.Forest<Label>
pub type Orphan = forest.Orphan
pub type Edit<Label: Owned> = forest.Edit<Label>
pub type Step<Label: Owned> = forest.Step<Label>
pub type Misfit = forest.Misfit
pub type BadScript = forest.BadScript
pub type Cost = pricing.Cost
pub type Costs<Label: Owned> = pricing.Costs<Label>
pub type Pair = pairing.Pair

// A forest as the claims see it.
pub type Model<Label> = forest.Model<Label>

pub data Comparison<Label: Owned> {
  distance: Cost,
  // The nodes that are kept, in preorder. All the others are deleted or inserted.
  pairs: List<Pair>,
  // Relabellings, then deletions, then insertions. The `at` of a relabelling or a deletion is also
  // the node's position in the first forest, and that of an insertion is its position in the
  // second.
  script: List<Edit<Label>>,
}

// Deleting all of the first forest and inserting all of the second costs more than an Int holds.
pub data CostOverflow {}

CostOverflow is Shown {
  fn text(self) -> Text {
    "the costs of deleting and inserting every node add up to more than an Int holds"
  }
}

// The label at this position of one of the forests doesn't equal itself, as when it holds a NaN. No
// edit could name that node, and no script could give a forest that equals the one it's in.
pub type IncomparableLabel = in_first(at: Size) | in_second(at: Size)

IncomparableLabel is Shown {
  fn text(self) -> Text {
    match self {
      :in_first(at) => "the label of node {at} in the first forest doesn't equal itself"
      :in_second(at) => "the label of node {at} in the second forest doesn't equal itself"
    }
  }
}

// Returns the distance between two forests, which of their nodes correspond, and a cheapest script
// that turns the first into the second. Of the cheapest answers, it's one that leaves the most
// nodes unchanged. It takes about 9 bytes for each pair of their nodes, or 17 if the costs are
// huge.
pub fn compare<Label: Owned + Equal + Copy>(
  first: Forest<Label>,
  second: Forest<Label>,
  costs: Costs<Label>,
) -> Comparison<Label> fails CostOverflow | IncomparableLabel {
  spec are_comparable = every label in first.labels + second.labels { equals_itself(label) }
  claim terminates
  claim (fails IncomparableLabel) == not are_comparable
  claim if are_comparable {
    fails == (costs.of_replacing(first.labels, second.labels) > Int.max_value())
  }

  // The script gives the second forest, and its costs add up to the distance.
  claim if succeeds {
    first.model().replayed(result.script) == some(second.model())
  }

  claim if succeeds { costs.of_script(result.script) == result.distance }

  // The pairing is one-to-one, preserves ancestry and order, and costs the distance too.
  claim if succeeds {
    pairing.is_pairing(first.depths, second.depths, result.pairs)
  }

  claim if succeeds {
    costs.of_pairing(first.labels, second.labels, result.pairs) == result.distance
  }

  // No pairing that costs the distance leaves more nodes unchanged.
  claim if succeeds {
    every rival: List<Pair> {
      if pairing.is_pairing(first.depths, second.depths, rival)
          and costs.of_pairing(first.labels, second.labels, rival) == result.distance {
        pairing.count_unchanged(first.labels, second.labels, rival)
          <= pairing.count_unchanged(first.labels, second.labels, result.pairs)
      }
    }
  }

  // Leaving a node unchanged never costs extra.
  claim if succeeds {
    rivals.no_pairing_is_cheaper(costs, first.model(), second.model(), result.distance)
  }

  // The script relabels just the pairs whose labels differ, and deletes and inserts just the
  // unpaired nodes, in the order and with the numbers that `Comparison` gives.
  claim if succeeds {
    every change in result.script {
      is_called_for(change, first.model(), second.model(), result.pairs)
    }
  }

  claim if succeeds {
    is_complete(result.script, first.model(), second.model(), result.pairs)
  }

  claim if succeeds { is_in_order(result.script) }

  // A node is never deleted and another inserted if they could be one more pair for the same cost.
  claim if succeeds {
    every i, from in first.labels {
      every j, to in second.labels {
        if pairing.can_add(first.depths, second.depths, result.pairs, i, j) {
          costs.of_change(from, to) > costs.delete(from) + costs.insert(to)
        }
      }
    }
  }

  // The same holds of the script's own edits, which are what a user is shown.
  claim if succeeds {
    every deletion in result.script {
      every insertion in result.script {
        if deletion is :delete(i, from)
            and insertion is :insert(j, to, _, _)
            and pairing.can_add(first.depths, second.depths, result.pairs, i, j) {
          costs.of_change(from, to) > costs.of(deletion) + costs.of(insertion)
        }
      }
    }
  }

  // Equal forests need no edits, even if edits are free.
  claim if succeeds and first == second { result.script.is_empty() }

  // No script that edits each node at most once is cheaper, and under the triangle inequality none
  // is.
  claim if succeeds {
    every rival: List<Edit<Label>> {
      if first.model().replayed(rival) == some(second.model())
          and (edits_each_once(first.labels, rival) or obeys_triangle(costs)) {
        result.distance <= costs.of_script(rival)
      }
    }
  }

  if first.labels.find_where(label => not equals_itself(label)) is some(at) {
    fail IncomparableLabel.in_first(at)
  }

  if second.labels.find_where(label => not equals_itself(label)) is some(at) {
    fail IncomparableLabel.in_second(at)
  }

  (pairs, distance) = cheapest_pairing(first, second, costs)
  prove every rival: List<Edit<Label>> {
    if first.model().replayed(rival) == some(second.model())
        and (edits_each_once(first.labels, rival) or obeys_triangle(costs)) {
      distance <= costs.of_script(rival)
    }
  } by {
    rivals.no_script_is_cheaper(costs, first.model(), second.model(), distance, rival)
  }

  edits = script.for_pairing(first, second, pairs, costs)
  Comparison { distance, pairs, script: edits }
}

fn equals_itself<Label: Owned + Equal>(label: Label) -> Bool { label == label }

// Returns a cheapest pairing and its cost. No other that's as cheap leaves more nodes unchanged,
// and no pair can be added to it for nothing.
fn cheapest_pairing<Label: Owned + Equal>(
  first: Forest<Label>,
  second: Forest<Label>,
  costs: Costs<Label>,
) -> (List<Pair>, Cost) fails CostOverflow {
  claim fails == (costs.of_replacing(first.labels, second.labels) > Int.max_value())
  claim if succeeds {
    pairing.is_pairing(first.depths, second.depths, result.0)
      and costs.of_pairing(first.labels, second.labels, result.0) == result.1
      and rivals.no_pairing_is_cheaper(costs, first.model(), second.model(), result.1)
  }

  claim if succeeds {
    ranking.is_preferred(costs, first.model(), second.model(), result.0)
  }

  claim if succeeds and first == second { are_level(result.0) }

  deletions = first.labels.map(label => costs.delete(label))
  insertions = second.labels.map(label => costs.insert(label))
  replacement = total(deletions).checked_add(total(insertions)) else fail CostOverflow {}

  // No pairing scores more than this, so wherever it fits, all of the search's sums do.
  weight = first.size() + 1
  highest = i128(replacement) * weight + first.size()
  found = if highest <= Int.max_value() {
    best_ranked<Label, Int>(first, second, costs, deletions, insertions, weight)
  } else {
    best_ranked<Label, i128>(first, second, costs, deletions, insertions, weight)
  }

  proof ranking.highest_is_preferred(
    costs,
    first.model(),
    second.model(),
    found.pairs,
    found.saving,
  )
  (found.pairs, replacement - Int(found.saving / weight))
}

// Runs the search on the pairs' scores, in integers of type N.
fn best_ranked<Label: Owned + Equal, N: Score>(
  first: Forest<Label>,
  second: Forest<Label>,
  costs: Costs<Label>,
  deletions: [Cost],
  insertions: [Cost],
  weight: Int,
) -> Found {
  spec stakes = ranking.at_stake(deletions, insertions, weight)
  proved require deletions.size == first.depths.size, insertions.size == second.depths.size
  proved require deletions.sum() + insertions.sum() <= Int.largest
  proved require weight == deletions.size + 1,
    (deletions.sum() + insertions.sum()) * weight + deletions.size <= N.largest
  claim 0 <= result.saving <= (deletions.sum() + insertions.sum()) * weight + deletions.size

  // A user's `must not panic` needs this to hold whatever the costs do, to index by the pairs.
  claim pairing.is_pairing(first.depths, second.depths, result.pairs)

  // These have a condition in place of a `proved require`, which is false of a cost that can panic.
  spec are_priced = (every i, label in first.labels { deletions[i] == costs.delete(label) })
    and every j, label in second.labels { insertions[j] == costs.insert(label) }
  claim if are_priced {
    ranking.is_highest(costs, first.model(), second.model(), result.pairs, result.saving)
  }

  claim if are_priced {
    every i, from in first.labels {
      every j, to in second.labels {
        if pairing.can_add(first.depths, second.depths, result.pairs, i, j) {
          costs.of_change(from, to) > costs.delete(from) + costs.insert(to)
        }
      }
    }
  }

  claim if first == second { are_level(result.pairs) }

  proof ranking.total_at_stake(deletions, insertions, weight)
  proof ranking.pairs_fit(deletions, insertions, weight)
  scores = List.filled_by(first.size(), i => List.filled_by(second.size(), j => {
    (from, to) = (first.labels[i], second.labels[j])
    is_unchanged = from == to
    change = if is_unchanged { 0 } else { costs.relabel(from, to) }
    ranking.pair_score<N>(deletions[i] + insertions[j], change, is_unchanged, weight)
  }))

  spec table = values(scores)
  proof ranking.stakes_cover(table, deletions, insertions, weight)
  found = direction.best_pairing(first.depths, second.depths, scores, proof_only(stakes))

  // These have to come after the search. Users prove its `proved require`s for their own costs,
  // along with every step above it, and these are false of a cost that can panic.
  prove every i, from in first.labels {
    every j, to in second.labels {
      saving = deletions[i] + insertions[j] - costs.of_change(from, to)
      cell(table, i, j) == ranking.exact_score(saving, from == to, weight)
    }
  }

  proof ranking.keeping_scores_all(table, deletions, insertions, weight)
  prove every pairs: List<Pair> {
    if are_priced {
      saved(table, pairs) == ranking.of_pairing(costs, first.labels, second.labels, pairs)
    }
  } by {
    if are_priced {
      sum_same(
        pairs,
        pair => cell(table, pair.first, pair.second),
        pair => ranking.of_pair(costs, first.labels, second.labels, pair),
      )
    }
  }

  found
}

fn total(amounts: [Cost]) -> Int fails CostOverflow {
  claim if amounts.sum() > Int.max_value() { fails } else { succeeds and result == amounts.sum() }

  var sum = 0
  for amount in amounts { sum = sum.checked_add(amount) else fail CostOverflow {} }
  sum
}
