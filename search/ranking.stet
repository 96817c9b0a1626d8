// Ranks pairings by their cost, and then by how many nodes they leave unchanged, in one number.
//
// An unchanged node scores 1, and each unit of cost that's saved scores `weight`. That's more than
// there are nodes, so no number of unchanged ones makes up for any cost.
import ./score { Score }
import ./stakes { Stakes }

// Returns the score of a pair that saves this much. One that makes a loss is never in a cheapest
// pairing, so all losses can score alike. Then ruling a relabelling out doesn't call for an i128.
pub fn pair_score<N: Score>(saving: Int, is_unchanged: Bool, weight: Int) -> N {
  proved require weight > 0, saving * weight < N.largest
  claim result.value() == max(saving, -1) * weight + Int(is_unchanged)

  N.narrowed(i128(max(saving, -1)) * weight + Int(is_unchanged))
}

// The most that each node can add to a score.
pub spec fn at_stake(deletions: [Int], insertions: [Int], weight: Int) -> Stakes {
  Stakes {
    first: deletions.map(cost => cost * weight + 1),
    second: insertions.map(cost => cost * weight),
  }
}
