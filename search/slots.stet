// Where the search keeps the rows of its table, so that those it has finished with take no room.
//
// There's a row for each node and one for the end, and they're filled from last to first. A node's
// row is made from the next one and from the one that follows its subtree. So an outline needs
// about one slot for each of its levels, and no shape needs more than about one for every two
// nodes.
import ./shape { Shape }

// Whether the row that follows a subtree is kept until its root's row has been made.
pub spec fn are_slots(slots: [Int], shape: Shape) -> Bool {
  slots.size == shape.ends.size + 1 and every at, end in shape.ends {
    every inner in at + 1..end { slots[inner] > slots[end] }
  }
}

// Returns the slot for each row.
pub fn row_slots(shape: Shape) -> List<Size> {
  claim are_slots(result, shape)

  spans = shape.key_spans()
  var slots = List.filled(shape.ends.size + 1, Size(0))
  for at, end in reverse shape.ends {
    invariant every root, after in shape.ends {
      every inner in max(root + 1, at)..after { slots[inner] > slots[after] }
    }

    // A row takes the place of the one that follows its subtree, unless its parent needs that too.
    is_last_child = spans[end].from <= at
    slots[at] = slots[end] + Int(is_last_child)
  }

  slots
}
