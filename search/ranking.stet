// Ranks pairings by their cost, and then by how many nodes they leave unchanged, in one number.
//
// An unchanged node scores 1, and each unit of cost that's saved scores `weight`. That's more than
// there are nodes, so no number of unchanged ones makes up for any cost.
import ../trees/costs as pricing { Cost, Costs }
import ../trees/forest { Model }
import ../trees/pairing { Pair, count_unchanged, is_pairing }
import ./problem { cell }
import ./score { Score }
import ./stakes { Stakes }
import ./twins { keeping_is_free }

// Returns the score of a pair, given the costs of replacing its node and of changing its label. One
// that makes a loss is never in a cheapest pairing, so all losses can score alike. Then ruling a
// relabelling out doesn't call for an i128.
pub fn pair_score<N: Score>(replacement: Cost, change: Cost, is_unchanged: Bool, weight: Int) -> N {
  proved require weight > 0, exact_score(replacement, true, weight) <= N.largest
  claim result.value() == exact_score(replacement - change, is_unchanged, weight)
  claim result.value() <= exact_score(replacement, true, weight)

  N.narrowed(i128(max(replacement - change, -1)) * weight + Int(is_unchanged))
}

pub spec fn exact_score(saving: Int, is_unchanged: Bool, weight: Int) -> Int {
  opaque

  claim if saving >= 0 and weight > 0 { result >= 0 }

  max(saving, -1) * weight + Int(is_unchanged)
}

// The most that each node can add to a score.
pub spec fn at_stake(deletions: [Int], insertions: [Int], weight: Int) -> Stakes {
  Stakes {
    first: deletions.map(cost => cost * weight + 1),
    second: insertions.map(cost => cost * weight),
  }
}

pub proof fn total_at_stake(deletions: [Int], insertions: [Int], weight: Int) {
  decreases deletions.size + insertions.size
  claim at_stake(deletions, insertions, weight).total()
    == (deletions.sum() + insertions.sum()) * weight + deletions.size

  if deletions.size > 0 {
    total_at_stake(deletions[..deletions.size - 1], insertions, weight)
  } else if insertions.size > 0 {
    total_at_stake(deletions, insertions[..insertions.size - 1], weight)
  }
}

// No one pair saves or scores more than is at stake altogether.
pub proof fn pairs_fit(deletions: [Cost], insertions: [Cost], weight: Int) {
  spec all = deletions.sum() + insertions.sum()

  require weight > 0

  claim every a in deletions {
    every b in insertions {
      a + b <= all and exact_score(a + b, true, weight) <= all * weight + deletions.size
    }
  }
}

pub proof fn stakes_cover(
  scores: [List<i128>],
  deletions: [Cost],
  insertions: [Cost],
  weight: Int,
) {
  require weight > 0
  require every i, a in deletions {
    every j, b in insertions { cell(scores, i, j) <= exact_score(a + b, true, weight) }
  }

  claim at_stake(deletions, insertions, weight).cover(scores, deletions.size, insertions.size)
}

// A node that's unchanged scores all that's at stake for it.
pub proof fn keeping_scores_all(
  scores: [List<i128>],
  deletions: [Cost],
  insertions: [Cost],
  weight: Int,
) {
  spec are_kept = deletions.size == insertions.size and every at, cost in deletions {
    cell(scores, at, at) == exact_score(cost + insertions[at], true, weight)
  }

  claim if are_kept {
    keeping_is_free(scores, at_stake(deletions, insertions, weight))
  }
}

pub spec fn of_pair<Label: Owned + Equal>(
  costs: Costs<Label>,
  first: [Label],
  second: [Label],
  pair: Pair,
) -> Int {
  if pair.first >= first.size or pair.second >= second.size { return 0 }
  is_unchanged = pairing.is_unchanged(first, second, pair)
  exact_score(costs.saving(first, second, pair), is_unchanged, first.size + 1)
}

pub spec fn of_pairing<Label: Owned + Equal>(
  costs: Costs<Label>,
  first: [Label],
  second: [Label],
  pairs: [Pair],
) -> Int {
  pairs.sum(pair => of_pair(costs, first, second, pair))
}

// Whether this is a pairing, that's its score, and no other scores more.
pub spec fn is_highest<Label: Owned + Equal>(
  costs: Costs<Label>,
  first: Model<Label>,
  second: Model<Label>,
  pairs: [Pair],
  highest: i128,
) -> Bool {
  is_pairing(first.depths, second.depths, pairs)
    and of_pairing(costs, first.labels, second.labels, pairs) == highest
    and every rival: List<Pair> {
      if is_pairing(first.depths, second.depths, rival) {
        of_pairing(costs, first.labels, second.labels, rival) <= highest
      }
    }
}

// Whether every pairing costs more than this one, or costs the same and leaves no more nodes
// unchanged.
pub spec fn is_preferred<Label: Owned + Equal>(
  costs: Costs<Label>,
  first: Model<Label>,
  second: Model<Label>,
  pairs: [Pair],
) -> Bool {
  every rival: List<Pair> {
    if is_pairing(first.depths, second.depths, rival) {
      is_no_worse(costs, first.labels, second.labels, pairs, rival)
    }
  }
}

spec fn is_no_worse<Label: Owned + Equal>(
  costs: Costs<Label>,
  first: [Label],
  second: [Label],
  pairs: [Pair],
  rival: [Pair],
) -> Bool {
  extra = costs.of_pairing(first, second, rival) - costs.of_pairing(first, second, pairs)
  extra > 0
    or (extra == 0
      and count_unchanged(first, second, rival) <= count_unchanged(first, second, pairs))
}

pub proof fn highest_is_preferred<Label: Owned + Equal>(
  costs: Costs<Label>,
  first: Model<Label>,
  second: Model<Label>,
  pairs: [Pair],
  highest: i128,
) {
  spec a = first.labels
  spec b = second.labels

  require a.size == first.depths.size, is_highest(costs, first, second, pairs, highest)

  claim is_preferred(costs, first, second, pairs)
  claim costs.of_pairing(a, b, pairs) == costs.of_replacing(a, b) - highest / (a.size + 1)

  // Dropping a pair that made a loss would raise the score.
  prove every at, pair in pairs { costs.saving(a, b, pair) >= 0 } by {
    prove is_pairing(first.depths, second.depths, pairs.without(at))
  }

  in_two_parts(costs, a, b, pairs)
  pigeonhole_in_range(pairs, pair => pair.first, 0, a.size)
  prove every rival: List<Pair> {
    if is_pairing(first.depths, second.depths, rival) { is_no_worse(costs, a, b, pairs, rival) }
  } by {
    in_two_parts(costs, a, b, rival)
  }
}

// A score is the weighted saving plus the unchanged nodes, or more if a pair makes a loss.
proof fn in_two_parts<Label: Owned + Equal>(
  costs: Costs<Label>,
  first: [Label],
  second: [Label],
  pairs: [Pair],
) {
  spec saving = pairs.sum(pair => costs.saving(first, second, pair))
  spec parts = saving * (first.size + 1) + count_unchanged(first, second, pairs)

  decreases pairs.size

  claim of_pairing(costs, first, second, pairs) >= parts
  claim if every pair in pairs { costs.saving(first, second, pair) >= 0 } {
    of_pairing(costs, first, second, pairs) == parts
  }

  if pairs.size > 0 { in_two_parts(costs, first, second, pairs[..pairs.size - 1]) }
}
