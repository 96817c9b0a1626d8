// A forest's shape in the form that the search needs.
import ../trees/outline

// Node `at` and its descendants are the nodes in `at..ends[at]`.
pub type Shape { pub readonly ends: List<Size> }

// The nodes in `from..end`, which are whole subtrees.
pub data Span { from: Size, end: Size }

pub fn Span.is_empty(self) -> Bool { @from >= @end }

pub fn Shape.of(depths: [Size]) -> Shape { Shape { ends: outline.subtree_ends(depths) } }

pub fn Shape.from_ends(take ends: List<Size>) -> Shape { Shape { ends } }

pub fn Shape.whole(self) -> Span { Span { from: 0, end: @ends.size } }

pub fn Shape.descendants(self, at: Size) -> Span { Span { from: at + 1, end: @ends[at] } }

// For each position, returns the descendants of the highest node whose subtree ends there, or an
// empty span if there's none. Those nodes are Zhang and Shasha's keyroots.
pub fn Shape.key_spans(self) -> List<Span> {
  var spans = List.filled_by(@ends.size + 1, end => Span { from: end, end })
  for at, end in reverse @ends { spans[end].from = at + 1 }
  spans
}
