// Puts labels and costs into numbers for the search, and says what its answer means for them.
import ../trees/costs as pricing { Costs }
import ../trees/forest { Forest }
import ../trees/pairing { Pair, can_add, count_unchanged, is_pairing }
import ../trees/rivals { no_pairing_is_cheaper }
import ./changes as changing { Change }
import ./scoring { Scoring }
import ./twins { are_level }

// Returns a cheapest pairing and its cost, or none if the costs overflow. No other that's as cheap
// leaves more nodes unchanged, and no pair can be added to it for nothing.
pub fn find<Label: Owned + Equal>(
  first: Forest<Label>,
  second: Forest<Label>,
  costs: Costs<Label>,
) -> (List<Pair>, pricing.Cost)? {
  spec a = first.labels
  spec b = second.labels
  claim (result is none) == (costs.replacement_cost(a, b) > Int.max_value())
  claim if result is some((pairs, _)) {
    pairs.all(pair => pair.first < first.size() and pair.second < second.size())
  }

  claim if result is some((pairs, _)) { is_pairing(first.depths, second.depths, pairs) }
  claim if result is some((pairs, _)) and first == second { are_level(pairs) }
  claim if result is some((_, distance)) and first == second { distance == 0 }
  claim if result is some((pairs, distance)) { costs.pairing_cost(a, b, pairs) == distance }

  claim if result is some((_, distance)) {
    no_pairing_is_cheaper(costs, first.model(), second.model(), distance)
  }

  claim if result is some((pairs, distance)) {
    every rival: List<Pair> {
      if is_pairing(first.depths, second.depths, rival)
          and costs.pairing_cost(a, b, rival) == distance {
        count_unchanged(a, b, rival) <= count_unchanged(a, b, pairs)
      }
    }
  }

  claim if result is some((pairs, _)) {
    every i, from in a {
      every j, to in b {
        if can_add(first.depths, second.depths, pairs, i, j) {
          costs.of_change(from, to) > costs.delete(from) + costs.insert(to)
        }
      }
    }
  }

  deletions = first.labels.map(label => costs.delete(label))
  insertions = second.labels.map(label => costs.insert(label))
  var scoring = try Scoring.of(deletions, insertions)
  spec start = scoring.charges()
  for done, from in first.labels {
    spec so_far = scoring.charges()

    invariant so_far.deletions == start.deletions and so_far.insertions == start.insertions
    invariant so_far.changes.size == done
    invariant every i in 0..done {
      every j, to in b { so_far.is_unchanged(i, j) == (a[i] == to) }
    }

    invariant every i in 0..done {
      every j, to in b { (so_far.change(i, j) else 0) == costs.change_cost(a[i], to) }
    }

    changes = second.labels.map(to => {
      if from == to { Change.unchanged() } else { Change.relabelled(costs.relabel(from, to)) }
    })

    scoring.add_row(changes)
  }

  spec charges = scoring.charges()
  found = scoring.cheapest(first.depths, second.depths)
  prove every i, from in a {
    every j, to in b {
      charges.saving(i, j)
        == costs.delete_cost(from) + costs.insert_cost(to) - costs.change_cost(from, to)
    }
  }

  prove every pairs: List<Pair> {
    charges.replacement() - charges.saved_by(pairs) == costs.pairing_cost(a, b, pairs)
  } by {
    sum_same(
      pairs,
      pair => charges.saving(pair.first, pair.second),
      pair => costs.saving(a, b, pair),
    )
  }

  prove every pairs: List<Pair> {
    if is_pairing(first.depths, second.depths, pairs) {
      charges.count_unchanged(pairs) == count_unchanged(a, b, pairs)
    }
  }

  found
}
