// Ordered trees, stored the way an outline is written. Nothing here recurses, so a tree can be of
// any depth.
part edits, steps

import ./outline { depth_limit, is_ancestor, is_outline }

// Any number of trees, side by side. A tree is a forest with one root, and deleting that root
// leaves a forest of its children. Nodes are numbered from 0 in preorder, and each has a label and
// a depth.
pub type Forest<Label: Owned> { pub readonly labels: List<Label>, pub readonly depths: List<Size> }
  where labels.size == depths.size
  claim is_outline(@depths)

Forest is Equal

// The node at this position is too deep to have a parent.
pub data Orphan { at: Size }

Orphan is Shown {
  fn text(self) -> Text { "node {@at} is too deep to have a parent" }
}

// Makes a forest from each node's depth and label, in preorder. A root has depth 0.
pub fn Forest.from_outline(take lines: List<(Size, Label)>) -> Forest<Label> fails Orphan {
  spec given = (old lines).map(line => line.0)
  claim succeeds == is_outline(given)
  claim if succeeds {
    result.depths == given and identical(result.labels, (old lines).map(line => line.1))
  }

  claim if fails Orphan(orphan) {
    orphan.at < given.size
      and is_outline(given[..orphan.at])
      and given[orphan.at] > depth_limit(given, orphan.at)
  }

  var labels = List<Label>(), depths = List<Size>()
  for at, (depth, label) in take lines {
    if not outline.can_follow(depths, depth) { fail Orphan { at } }
    labels.push(label)
    depths.push(depth)
  }

  Forest { labels, depths }
}

// Makes a tree of one node.
pub fn Forest.leaf(take label: Label) -> Forest<Label> {
  claim identical(result.labels, [old label]) and result.depths == [0]

  Forest { labels: [label], depths: [0] }
}

// Makes a tree from its root's label and its subtrees. It moves all of their nodes, so use
// `from_outline` to build a tree that's thousands of levels deep.
pub fn Forest.tree(take label: Label, take children: List<Forest<Label>>) -> Forest<Label> {
  claim identical(result.labels, [old label] + (old children).flat_map(child => child.labels))
  claim result.depths
    == [0] + (old children).flat_map(child => child.depths.map(depth => depth + 1))

  var labels: List<Label> = [label], depths: List<Size> = [0]
  for done, child in take children {
    invariant identical(labels, [old label] + (old children)[..done].flat_map(each => each.labels))

    outline.append_below(edit depths, child.depths)
    labels.append(take child.labels)
  }

  Forest { labels, depths }
}

// Returns a forest of the same shape with other labels.
internal fn Forest.with_labels<Label: Owned, Other: Owned>(
  self,
  take labels: List<Other>,
) -> Forest<Other> {
  require labels.size == @depths.size

  Forest { labels, depths: @depths }
}

// Returns the number of nodes.
pub fn Forest.size(self) -> Size { @depths.size }

// Returns the position just after a node's last descendant.
pub fn Forest.subtree_end(self, at: Size) -> Size {
  require at < @depths.size
  claim at < result <= @depths.size
  claim every node in 0..@depths.size { is_ancestor(@depths, at, node) == (at < node < result) }

  outline.subtree_end(@depths, at)
}

// Returns the position of a node's parent, or none for a root.
pub fn Forest.parent(self, at: Size) -> Int? {
  require at < @depths.size
  claim (result is none) == (@depths[at] == 0)
  claim if result is some(parent) { outline.is_parent(@depths, parent, at) }

  @depths[..at].find_last_where(depth => depth < @depths[at])
}

// Returns the positions of a node's children, from left to right.
pub fn Forest.children(self, at: Size) -> List<Size> {
  require at < @depths.size
  claim result.all(child => child < @depths.size)
  claim every child in result { outline.is_parent(@depths, at, child) }
  claim every node in 0..@depths.size {
    if outline.is_parent(@depths, at, node) { result.has(node) }
  }

  claim every i in 1..result.size { result[i - 1] < result[i] }

  outline.children(@depths, at)
}

// Shows a forest as in "a(b c(d)) e".
Forest<Label: Owned + Shown> is Shown {
  fn text(self) -> Text {
    var out = "", previous = 0
    for at, depth in @depths {
      if depth > previous {
        out.add("(")
      } else if at > 0 {
        out.add(")".repeat(previous - depth) + " ")
      }

      out.add("{@labels[at]}")
      previous = depth
    }

    out + ")".repeat(previous)
  }
}
