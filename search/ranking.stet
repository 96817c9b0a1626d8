// Ranks pairings by their cost, and then by how many nodes they leave unchanged, in one number.
//
// Deleting one forest and inserting the other is always possible, and each pair of nodes that's
// kept costs less than that by its *saving*. The search only sees the pair's *score*, which is
// `weight` for each unit of saving, and 1 more if the node is unchanged. The weight is more than
// there are nodes, so no number of unchanged ones makes up for any cost.
import ../trees/costs { Cost }
import ../trees/pairing { Pair, can_add, is_pairing }
import ./changes { Change }
import ./pairings { score_of }
import ./problem { cell }
import ./stakes { Stakes }
import ./ties
import ./twins { keeping_is_free }

// All that the search knows of two forests' labels and costs.
pub spec data Charges { deletions: List<Int>, insertions: List<Int>, changes: List<List<Change>> }

pub spec fn Charges.replacement(self) -> Int { @deletions.sum() + @insertions.sum() }

pub spec fn Charges.with_row(self, row: [Change]) -> Charges {
  Charges { ..self, changes: @changes + [row] }
}

// What it costs to relabel node i as node j, or none if their labels are equal.
pub spec fn Charges.change(self, i: Int, j: Int) -> Int? {
  if 0 <= i < @changes.size and 0 <= j < @changes[i].size {
    @changes[i][j].unpacked()
  } else {
    some(0)
  }
}

pub spec fn Charges.is_unchanged(self, i: Int, j: Int) -> Bool { @change(i, j) is none }

// How much less it costs to pair nodes i and j than to delete the one and insert the other.
pub spec fn Charges.saving(self, i: Int, j: Int) -> Int {
  if not (0 <= i < @deletions.size and 0 <= j < @insertions.size) { return 0 }
  @deletions[i] + @insertions[j] - (@change(i, j) else 0)
}

pub spec fn Charges.saved_by(self, pairs: [Pair]) -> Int {
  pairs.sum(pair => @saving(pair.first, pair.second))
}

pub spec fn Charges.count_unchanged(self, pairs: [Pair]) -> Int {
  pairs.count(pair => @is_unchanged(pair.first, pair.second))
}

// Whether a rival costs more, or costs the same and leaves no more nodes unchanged.
pub spec fn Charges.prefers(self, pairs: [Pair], rival: [Pair]) -> Bool {
  @saved_by(rival) < @saved_by(pairs)
    or (@saved_by(rival) == @saved_by(pairs) and @count_unchanged(rival) <= @count_unchanged(pairs))
}

// Whether this is a pairing, it's preferred to every other, and no pair can be added for nothing.
pub spec fn Charges.is_best(self, first: [Int], second: [Int], pairs: [Pair]) -> Bool {
  is_pairing(first, second, pairs)
    and (every rival: List<Pair> {
      if is_pairing(first, second, rival) { @prefers(pairs, rival) }
    })
    and every i in 0..first.size {
      every j in 0..second.size {
        if can_add(first, second, pairs, i, j) { @saving(i, j) < 0 }
      }
    }
}

pub spec fn exact_score(saving: Int, is_unchanged: Bool, weight: Int) -> Int {
  opaque

  claim if saving >= 0 and weight > 0 { result >= 0 }

  max(saving, -1) * weight + Int(is_unchanged)
}

// The most that each node can add to a score.
pub spec fn at_stake(deletions: [Int], insertions: [Int], weight: Int) -> Stakes {
  Stakes {
    first: deletions.map(cost => cost * weight + 1),
    second: insertions.map(cost => cost * weight),
  }
}

pub proof fn total_at_stake(deletions: [Int], insertions: [Int], weight: Int) {
  decreases deletions.size + insertions.size
  claim at_stake(deletions, insertions, weight).total()
    == (deletions.sum() + insertions.sum()) * weight + deletions.size

  if deletions.size > 0 {
    total_at_stake(deletions[..deletions.size - 1], insertions, weight)
  } else if insertions.size > 0 {
    total_at_stake(deletions, insertions[..insertions.size - 1], weight)
  }
}

// No one pair saves or scores more than is at stake altogether.
pub proof fn pairs_fit(deletions: [Cost], insertions: [Cost], weight: Int) {
  spec all = deletions.sum() + insertions.sum()

  require weight > 0

  claim every a in deletions {
    every b in insertions {
      a + b <= all and exact_score(a + b, true, weight) <= all * weight + deletions.size
    }
  }
}

// Whether this table has the score of each pair.
pub spec fn are_scores(scores: [List<i128>], charges: Charges, weight: Int) -> Bool {
  every i in 0..charges.changes.size {
    every j in 0..charges.insertions.size {
      cell(scores, i, j) == exact_score(charges.saving(i, j), charges.is_unchanged(i, j), weight)
    }
  }
}

pub proof fn stakes_cover(scores: [List<i128>], charges: Charges, weight: Int) {
  spec stakes = at_stake(charges.deletions, charges.insertions, weight)

  require weight > 0, charges.changes.size == charges.deletions.size
  require every cost in charges.deletions { cost >= 0 },
    every cost in charges.insertions { cost >= 0 }
  require are_scores(scores, charges, weight)

  claim stakes.cover(scores, charges.deletions.size, charges.insertions.size)

  // A node that's unchanged scores all that's at stake for it.
  claim if charges.are_twins() { keeping_is_free(scores, stakes) }

  prove every i, a in charges.deletions {
    every j, b in charges.insertions { cell(scores, i, j) <= a * weight + 1 + b * weight }
  }
}

// Whether each node's label equals that of the other forest's node with the same number.
pub spec fn Charges.are_twins(self) -> Bool {
  @deletions.size == @insertions.size and every at in 0..@deletions.size { @is_unchanged(at, at) }
}

// Pairing each of the first `size` nodes with its twin saves all that it costs to replace them.
pub proof fn twins_save_all(charges: Charges, size: Int) {
  require charges.are_twins(), 0 <= size <= charges.deletions.size <= 1 << 48
  decreases size
  claim charges.saved_by(level_pairs(size))
    == charges.deletions[..size].sum() + charges.insertions[..size].sum()

  if size > 0 { twins_save_all(charges, size - 1) }
}

pub spec fn level_pairs(size: Int) -> [Pair] {
  require 0 <= size <= 1 << 48
  claim result.size == size and every at, pair in result { pair.first == at and pair.second == at }

  if size == 0 {
    []
  } else {
    level_pairs(size - 1) + [Pair { first: size - 1, second: size - 1 }]
  }
}

// The pairing with the highest score is the best.
pub proof fn highest_is_best(
  scores: [List<i128>],
  charges: Charges,
  weight: Int,
  first: [Int],
  second: [Int],
  pairs: [Pair],
) {
  require charges.changes.size == first.size, charges.insertions.size == second.size
  require weight > first.size, are_scores(scores, charges, weight)
  require is_pairing(first, second, pairs), ties.is_full_in_depths(first, second, scores, pairs)
  require every rival: List<Pair> {
    if is_pairing(first, second, rival) { score_of(scores, rival) <= score_of(scores, pairs) }
  }

  require pairs.size <= 1 << 48
  claim charges.is_best(first, second, pairs)
  claim charges.saved_by(pairs) == score_of(scores, pairs) / weight

  // Dropping a pair that made a loss would raise the score.
  prove every at, pair in pairs { charges.saving(pair.first, pair.second) >= 0 } by {
    prove is_pairing(first, second, pairs.without(at))
  }

  in_two_parts(scores, charges, weight, pairs)
  pigeonhole_in_range(pairs, pair => pair.first, 0, first.size)
  prove every rival: List<Pair> {
    if is_pairing(first, second, rival) { charges.prefers(pairs, rival) }
  } by {
    in_two_parts(scores, charges, weight, rival)
  }
}

// A score is the weighted saving plus the unchanged nodes, or more if a pair makes a loss.
proof fn in_two_parts(scores: [List<i128>], charges: Charges, weight: Int, pairs: [Pair]) {
  spec parts = charges.saved_by(pairs) * weight + charges.count_unchanged(pairs)

  require weight > 0, are_scores(scores, charges, weight)
  require every pair in pairs {
    pair.first < charges.changes.size and pair.second < charges.insertions.size
  }

  decreases pairs.size

  claim score_of(scores, pairs) >= parts
  claim if every pair in pairs { charges.saving(pair.first, pair.second) >= 0 } {
    score_of(scores, pairs) == parts
  }

  if pairs.size > 0 {
    in_two_parts(scores, charges, weight, pairs[..pairs.size - 1])
  }
}
