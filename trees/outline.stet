// The shape of a forest, without its labels. An outline is the depth of each node, in preorder: a
// root has depth 0, its children have depth 1, and so on. A node is known by its position.

// Whether every node that isn't a root has a parent.
pub spec fn is_outline(depths: [Int]) -> Bool {
  every at in 0..depths.size { 0 <= depths[at] <= depth_limit(depths, at) }
}

// The greatest depth at which a node in this position would be a root or have a parent.
pub spec fn depth_limit(depths: [Int], at: Int) -> Int {
  if 0 < at <= depths.size { depths[at - 1] + 1 } else { 0 }
}

// Whether node `above` is an ancestor of node `below`.
pub spec fn is_ancestor(depths: [Int], above: Int, below: Int) -> Bool {
  0 <= above < below < depths.size
    and every at in above + 1..below + 1 { depths[at] > depths[above] }
}

pub spec fn is_parent(depths: [Int], above: Int, below: Int) -> Bool {
  is_ancestor(depths, above, below) and depths[below] == depths[above] + 1
}

// Whether a node's descendants are just the nodes between it and `end`.
pub spec fn is_subtree_end(depths: [Int], at: Int, end: Int) -> Bool {
  0 <= at < end <= depths.size
    and (every inner in at + 1..end { depths[inner] > depths[at] })
    and (end == depths.size or depths[end] <= depths[at])
}

// Whether a node of this depth would be a root or have a parent, if it came after `before`.
pub fn can_follow(before: [Size], depth: Size) -> Bool {
  depth <= if before.last() is some(last) { last + 1 } else { 0 }
}

// Returns the position just after a node's last descendant.
pub fn subtree_end(depths: [Size], at: Size) -> Size {
  require at < depths.size
  claim at < result <= depths.size
  claim is_subtree_end(depths, at, result)

  var end = at + 1
  while end < depths.size and depths[end] > depths[at] { end += 1 }
  end
}

// Returns the positions of a node's children, from left to right.
pub fn children(depths: [Size], at: Size) -> List<Size> {
  require at < depths.size
  claim result.all(child => child < depths.size)

  var found = List<Size>()
  for inner in at + 1..subtree_end(depths, at) {
    if depths[inner] == depths[at] + 1 { found.push(inner) }
  }

  found
}

// Returns every node's `subtree_end`, in time proportional to their number.
pub fn subtree_ends(depths: [Size]) -> List<Size> {
  claim result.size == depths.size
  claim every at in 0..depths.size { at < result[at] <= depths.size }
  claim every at in 0..depths.size { is_subtree_end(depths, at, result[at]) }

  var ends = List.filled(depths.size, Size(0))
  for at in reverse 0..depths.size {
    invariant every later in at..depths.size { is_subtree_end(depths, later, ends[later]) }

    // This follows, but `stet add` needs the short form to see that the inner loop ends.
    invariant every later in at..depths.size { later < ends[later] <= depths.size }

    var end = at + 1
    while end < depths.size and depths[end] > depths[at] {
      invariant at < end <= depths.size
        and every inner in at + 1..end { depths[inner] > depths[at] }
      decreases depths.size - end

      end = ends[end]
    }

    ends[at] = end
  }

  ends
}

// The position just after a node's last descendant.
pub spec fn end_of(depths: [Int], at: Int) -> Int {
  opaque

  require 0 <= at < depths.size
  claim is_subtree_end(depths, at, result)

  at + 1 + (depths[at + 1..].find_where(depth => depth <= depths[at]) else (depths.size - at - 1))
}

// The outline without a node. Its descendants move up a level, so its children take its place.
pub spec fn deleted(depths: [Int], at: Int) -> [Int] {
  require 0 <= at < depths.size

  end = end_of(depths, at)
  depths[..at] + depths[at + 1..end].map(depth => depth - 1) + depths[end..]
}

// The outline with a new node, below which the next `count` nodes have moved.
pub spec fn inserted(depths: [Int], at: Int, depth: Int, count: Int) -> [Int] {
  require 0 <= at <= at + count <= depths.size

  depths[..at] + [depth] + depths[at..at + count].map(inner => inner + 1) + depths[at + count..]
}

// Whether a new node would have a place, and would adopt just a run of neighbouring siblings.
pub spec fn can_insert(depths: [Int], at: Int, depth: Int, count: Int) -> Bool {
  0 <= at <= at + count <= depths.size
    and 0 <= depth <= depth_limit(depths, at)
    and (at == depths.size or depths[at] <= depth)
    and (every inner in at..at + count { depths[inner] >= depth })
    and (at + count == depths.size or depths[at + count] <= depth)
}

// Removes a node, and puts its children in its place.
pub fn delete(edit depths: List<Size>, at: Size) {
  require at < depths.size
  claim depths.size == old depths.size - 1
  claim depths == deleted(old depths, at)
  claim if is_outline(old depths) { is_outline(depths) }

  for edit depth in depths[at + 1..subtree_end(depths, at)] { depth -= 1 }
  depths.remove(at)
}

// Adds another outline's nodes at the end, each one level deeper.
internal fn append_below(edit depths: List<Size>, subtrees: [Size]) {
  proved require is_outline(subtrees)
  claim depths.size == old depths.size + subtrees.size
  claim depths == old depths + subtrees.map(depth => depth + 1)

  for depth in subtrees { depths.push(depth + 1) }
}

// Whether a new node can stand at this position and depth, without taking a node from its parent.
pub fn has_place(depths: [Size], at: Size, depth: Size) -> Bool {
  at <= depths.size
    and can_follow(depths[..at], depth)
    and (at == depths.size or depths[at] <= depth)
}

// Whether the `count` nodes from `at` on are whole subtrees, side by side at this depth.
pub fn is_run_of_siblings(depths: [Size], at: Size, depth: Size, count: Size) -> Bool {
  end = at + count
  end <= depths.size
    and depths[at..end].all(inner => inner >= depth)
    and (end == depths.size or depths[end] <= depth)
}

// Adds a node, and makes the next `descendants` nodes its descendants.
internal fn insert(edit depths: List<Size>, at: Size, depth: Size, descendants: Size) {
  require at + descendants <= depths.size
  proved require is_outline(depths)
  claim depths.size == old depths.size + 1
  claim depths == inserted(old depths, at, depth, descendants)
  claim if can_insert(old depths, at, depth, descendants) { is_outline(depths) }

  for edit inner in depths[at..at + descendants] { inner += 1 }
  depths.insert(at, depth)
}

// Whether a subtree would have a place in what remains without it, and would adopt nothing there.
pub spec fn can_move(depths: [Int], at: Int, to: Int, depth: Int) -> Bool {
  0 <= at < depths.size and can_insert(depths[..at] + depths[end_of(depths, at)..], to, depth, 0)
}

// The outline with a subtree taken out, and put back with its root at this position and depth.
pub spec fn moved(depths: [Int], at: Int, to: Int, depth: Int) -> [Int] {
  require can_move(depths, at, to, depth)

  end = end_of(depths, at)
  rest = depths[..at] + depths[end..]
  rest[..to] + depths[at..end].map(inner => inner - depths[at] + depth) + rest[to..]
}

// The items with those in `at..end` taken out, and put back so that they start at `to`.
pub spec fn relocated<T: Exact>(items: [T], at: Int, end: Int, to: Int) -> [T] {
  require 0 <= at <= end <= items.size, 0 <= to <= items.size - (end - at)

  rest = items[..at] + items[end..]
  rest[..to] + items[at..end] + rest[to..]
}

pub proof fn relocating_permutes<T: Exact>(items: [T], at: Int, end: Int, to: Int) {
  require 0 <= at <= end <= items.size, 0 <= to <= items.size - (end - at)
  claim is_permutation(relocated(items, at, end, to), items)
}

// Takes out a subtree, and puts it back with its root at this position and depth.
internal fn move(edit depths: List<Size>, at: Size, to: Size, depth: Size) {
  proved require is_outline(depths), can_move(depths, at, to, depth)
  claim depths.size == old depths.size
  claim depths == moved(old depths, at, to, depth) and is_outline(depths)

  (end, old_depth) = (subtree_end(depths, at), depths[at])
  for edit inner in depths[at..end] { inner = inner - old_depth + depth }
  relocate(edit depths, at, end, to)
}

// Takes out the items in `at..end`, and puts them back so that they start at `to`.
pub fn relocate<T: Owned>(edit items: List<T>, at: Size, end: Size, to: Size) {
  require at <= end <= items.size, to <= items.size - (end - at)
  claim items.size == old items.size
  claim identical(items, relocated(old items, at, end, to))

  later = items.split_off(end)
  taken = items.split_off(at)
  items.append(later)
  following = items.split_off(to)
  items.append(taken)
  items.append(following)
}

// Returns the items that aren't in `at..end`.
pub fn outside(items: [Size], at: Size, end: Size) -> List<Size> {
  require at <= end <= items.size
  claim result.size == items.size - (end - at)
  claim result == items[..at] + items[end..]

  var rest = copy items
  rest.remove_range(at, end)
  rest
}
