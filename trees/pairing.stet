// Which nodes of two forests correspond.
import ./outline { is_ancestor }

// A node of the first forest that becomes a node of the second, by their positions.
pub data Pair { first: Size, second: Size }

Pair is Shown {
  fn text(self) -> Text { "{@first}->{@second}" }
}

// Whether these pairs are one-to-one, and preserve ancestry and left-to-right order. They're listed
// in preorder, so a node that's earlier is either an ancestor or to the left.
pub spec fn is_pairing(first: [Int], second: [Int], pairs: [Pair]) -> Bool {
  (every pair in pairs { pair.first < first.size and pair.second < second.size })
    and every t in 0..pairs.size {
      every s in 0..t {
        (p, q) = (pairs[s], pairs[t])
        p.first < q.first
          and p.second < q.second
          and is_ancestor(first, p.first, q.first) == is_ancestor(second, p.second, q.second)
      }
    }
}
