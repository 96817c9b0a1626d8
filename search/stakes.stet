// Why none of the search's sums can overflow. None of this runs.
import ./problem { cell }

// The most that's lost by leaving out each node of the two forests.
pub spec data Stakes { first: List<Int>, second: List<Int> }

pub spec fn Stakes.total(self) -> Int { @first.sum() + @second.sum() }

// Whether no pair scores more than what's at stake for its nodes.
pub spec fn Stakes.cover(self, scores: [List<i128>], rows: Int, columns: Int) -> Bool {
  opaque

  @first.size == rows
    and @second.size == columns
    and (every stake in @first { stake >= 0 })
    and (every stake in @second { stake >= 0 })
    and every i, a in @first {
      every j, b in @second { cell(scores, i, j) <= a + b }
    }
}

pub spec fn picked(stakes: [Int], nodes: [Int]) -> [Int] { nodes.map(at => stakes.get(at) else 0) }

// Putting the nodes in another order doesn't raise the stakes.
pub proof fn picked_once(stakes: [Int], nodes: [Int]) {
  require nodes.all_distinct(at => at), every at in nodes { 0 <= at < stakes.size }
  require every stake in stakes { stake >= 0 }
  decreases nodes.size
  claim picked(stakes, nodes).sum() <= stakes.sum()

  if nodes.last() is some(last) {
    earlier = nodes[..nodes.size - 1]
    picked_once(stakes.with_item_at(last, 0), earlier)
  }
}
