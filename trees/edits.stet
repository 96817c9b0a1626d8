// The three ways to change a forest.
part of forest

// One change. `at` is a position in the forest as it stands when the edit is made.
// - `relabel` changes a node's label.
// - `delete` removes a node, and puts its children in its place.
// - `insert` adds a node at a position and a depth, and makes the next `descendants` nodes its
//   descendants. They have to be the whole subtrees of neighbouring siblings at that depth.
pub type Edit<Label: Owned> =
  | relabel(at: Size, from: Label, to: Label)
  | delete(at: Size, label: Label)
  | insert(at: Size, label: Label, depth: Size, descendants: Size)

// Why an edit doesn't fit a forest.
pub type Misfit = no_such_node | wrong_label | no_such_place | not_siblings

Misfit is Shown {
  fn text(self) -> Text {
    match self {
      :no_such_node => "there's no node at that position"
      :wrong_label => "the node has another label"
      :no_such_place => "a node can't go at that position and depth"
      :not_siblings => "the nodes to adopt aren't the whole subtrees of neighbouring siblings"
    }
  }
}

// The first edit of a script that doesn't fit, counting from 0.
pub data BadScript { step: Size, reason: Misfit }

BadScript is Shown {
  fn text(self) -> Text { "edit {@step} doesn't fit: {@reason}" }
}

// Makes one edit. If it doesn't fit, the forest is left as it was.
pub fn Forest.apply<Label: Owned + Equal + Copy>(edit self, change: Edit<Label>) fails Misfit {
  match change {
    :relabel(at, from, to) => {
      @check_label(at, from)
      @labels[at] = to
    }
    :delete(at, label) => {
      @check_label(at, label)
      outline.delete(edit @depths, at)
      @labels.remove(at)
    }
    :insert(at, label, depth, descendants) => {
      if not outline.has_place(@depths, at, depth) { fail :no_such_place }
      if not outline.is_run_of_siblings(@depths, at, depth, descendants) { fail :not_siblings }
      outline.insert(edit @depths, at, depth, descendants)
      @labels.insert(at, label)
    }
  }
}

fn Forest.check_label<Label: Owned + Equal>(self, at: Size, label: Label) fails Misfit {
  if at >= @labels.size { fail :no_such_node }
  if @labels[at] != label { fail :wrong_label }
}

// Returns the forest that a script's edits make of this one, in order.
pub fn Forest.after<Label: Owned + Equal + Copy>(self, script: [Edit<Label>]) -> Forest<Label>
    fails BadScript {
  var forest = copy self
  for step, change in script {
    forest.apply(change) catch reason { fail BadScript { step, reason } }
  }

  forest
}
