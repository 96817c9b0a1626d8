// Which nodes of two forests correspond.
import ./outline { is_ancestor }

// A node of the first forest that becomes a node of the second, by their positions.
pub data Pair { first: Size, second: Size }

Pair is Shown {
  fn text(self) -> Text { "{@first}->{@second}" }
}

// Whether these pairs are one-to-one, and preserve ancestry and left-to-right order. They're listed
// in preorder, so a node that's earlier is either an ancestor or to the left.
pub spec fn is_pairing(first: [Int], second: [Int], pairs: [Pair]) -> Bool {
  (every pair in pairs { pair.first < first.size and pair.second < second.size })
    and every t in 0..pairs.size {
      every s in 0..t {
        (p, q) = (pairs[s], pairs[t])
        p.first < q.first
          and p.second < q.second
          and is_ancestor(first, p.first, q.first) == is_ancestor(second, p.second, q.second)
      }
    }
}

// Whether nodes i and j are both unpaired, and pairing them too would preserve ancestry and order.
pub spec fn can_add(first: [Int], second: [Int], pairs: [Pair], i: Int, j: Int) -> Bool {
  every pair in pairs {
    pair.first != i
      and pair.second != j
      and (pair.first < i) == (pair.second < j)
      and is_ancestor(first, pair.first, i) == is_ancestor(second, pair.second, j)
      and is_ancestor(first, i, pair.first) == is_ancestor(second, j, pair.second)
  }
}

// Whether no node is paired twice, and the pairs are in the first forest's preorder.
pub spec fn is_one_to_one(pairs: [Pair]) -> Bool {
  every t in 0..pairs.size {
    every s in 0..t {
      pairs[s].first < pairs[t].first and pairs[s].second != pairs[t].second
    }
  }
}

pub spec fn is_unchanged<Label: Owned + Equal>(
  first: [Label],
  second: [Label],
  pair: Pair,
) -> Bool {
  pair.first < first.size and pair.second < second.size and first[pair.first] == second[pair.second]
}

// How many nodes of the first forest are paired with a node whose label is equal.
pub spec fn count_unchanged<Label: Owned + Equal>(
  first: [Label],
  second: [Label],
  pairs: [Pair],
) -> Int {
  pairs.count(pair => is_unchanged(first, second, pair))
}
