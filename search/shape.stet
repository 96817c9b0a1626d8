// A forest's shape in the form that the search needs.
import ../trees/outline { is_subtree_end }

// Node `at` and its descendants are the nodes in `at..ends[at]`.
pub type Shape { pub readonly ends: List<Size> }
  claim is_nested(@ends)

// Whether each subtree has its root in it, and the whole subtree of every other node in it.
pub spec fn is_nested(ends: [Int]) -> Bool {
  (every at in 0..ends.size { at < ends[at] <= ends.size }) and every at in 0..ends.size {
    every inner in at..ends.size {
      if inner < ends[at] { ends[inner] <= ends[at] }
    }
  }
}

// The nodes in `from..end`.
pub data Span { from: Size, end: Size } where from <= end

pub fn Span.is_empty(self) -> Bool { @from >= @end }
pub spec fn Span.size(self) -> Int { @end - @from }

// Whether the nodes in `from..end` are whole subtrees.
pub spec fn Shape.is_closed(self, from: Int, end: Int) -> Bool {
  0 <= from <= end <= @ends.size and every at in from..end { @ends[at] <= end }
}

pub spec fn Shape.describes(self, depths: [Int]) -> Bool {
  @ends.size == depths.size and every at, end in @ends { is_subtree_end(depths, at, end) }
}

pub fn Shape.of(depths: [Size]) -> Shape {
  claim result.describes(depths)

  Shape { ends: outline.subtree_ends(depths) }
}

internal fn Shape.from_ends(take ends: List<Size>) -> Shape {
  proved require is_nested(ends)

  Shape { ends }
}

pub fn Shape.whole(self) -> Span { Span { from: 0, end: @ends.size } }

pub fn Shape.descendants(self, at: Size) -> Span {
  require at < @ends.size

  Span { from: at + 1, end: @ends[at] }
}

// For each position, returns the descendants of the highest node whose subtree ends there, or an
// empty span if there's none. Those nodes are Zhang and Shasha's keyroots.
pub fn Shape.key_spans(self) -> List<Span> {
  claim @are_key_spans(result, 0)

  var spans = List.filled_by(@ends.size + 1, end => Span { from: end, end })
  for at, end in reverse @ends { spans[end].from = at + 1 }

  spans
}

// Whether each span is whole subtrees, comes after a node unless it's empty, and has the
// descendants of every node from `from` on that ends with it.
pub spec fn Shape.are_key_spans(self, spans: [Span], from: Int) -> Bool {
  spans.size == @ends.size + 1
    and (every end, span in spans {
      span.end == end and @is_closed(span.from, end) and (span.from > 0 or end == 0)
    })
    and every at, end in @ends {
      if at >= from { spans[end].from <= at + 1 }
    }
}
