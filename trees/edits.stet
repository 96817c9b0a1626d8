// The three ways to change one node of a forest.
part of forest

// One change. `at` is a position in the forest as it stands when the edit is made.
// - `relabel` changes a node's label.
// - `delete` removes a node, and puts its children in its place.
// - `insert` adds a node at a position and a depth, and makes the next `descendants` nodes its
//   descendants. They have to be the whole subtrees of neighbouring siblings at that depth.
pub type Edit<Label: Owned> =
  | relabel(at: Size, from: Label, to: Label)
  | delete(at: Size, label: Label)
  | insert(at: Size, label: Label, depth: Size, descendants: Size)

Edit<Label: Owned + Shown> is Shown {
  fn text(self) -> Text {
    match self {
      :relabel(at, from, to) => "relabel {from} at {at} to {to}"
      :delete(at, label) => "delete {label} at {at}"
      :insert(at, label, depth, descendants) =>
        "insert {label} at {at}, depth {depth}, above {descendants.with_noun("node", "nodes")}"
    }
  }
}

// Why an edit doesn't fit a forest.
pub type Misfit = no_such_node | wrong_label | no_such_place | not_siblings

Misfit is Shown {
  fn text(self) -> Text {
    match self {
      :no_such_node => "there's no node at that position"
      :wrong_label => "the node has another label"
      :no_such_place => "a node can't go at that position and depth"
      :not_siblings => "the nodes to adopt aren't the whole subtrees of neighbouring siblings"
    }
  }
}

// The first edit of a script that doesn't fit, counting from 0.
pub data BadScript { step: Size, reason: Misfit }

BadScript is Shown {
  fn text(self) -> Text { "edit {@step} doesn't fit: {@reason}" }
}

// Makes one edit. If it doesn't fit, the forest is left as it was.
pub fn Forest.apply<Label: Owned + Equal + Copy>(edit self, change: Edit<Label>) fails Misfit {
  claim succeeds == (old self).model().fits(change)
  claim if succeeds {
    @model() == (old self).model().edited(change)
  } else {
    identical(self, old self)
  }

  claim if fails Misfit(reason) { (old self).model().is_reason(reason, change) }

  match change {
    :relabel(at, from, to) => {
      @check_label(at, from)
      @labels[at] = to
    }
    :delete(at, label) => {
      @check_label(at, label)
      outline.delete(edit @depths, at)
      @labels.remove(at)
    }
    :insert(at, label, depth, descendants) => {
      if not outline.has_place(@depths, at, depth) { fail :no_such_place }
      if not outline.is_run_of_siblings(@depths, at, depth, descendants) { fail :not_siblings }
      outline.insert(edit @depths, at, depth, descendants)
      @labels.insert(at, label)
    }
  }
}

fn Forest.check_label<Label: Owned + Equal>(self, at: Size, label: Label) fails Misfit {
  if at >= @labels.size { fail :no_such_node }
  if @labels[at] != label { fail :wrong_label }
}

// Returns the forest that a script's edits make of this one, in order.
pub fn Forest.after<Label: Owned + Equal + Copy>(self, script: [Edit<Label>]) -> Forest<Label>
    fails BadScript {
  claim succeeds == (@model().replayed(script) is not none)
  claim if succeeds { @model().replayed(script) == some(result.model()) }

  // The edit that's blamed is the first that doesn't fit.
  claim if fails BadScript(bad) {
    bad.step < script.size
      and @model().replayed(script[..bad.step]) is some(before)
      and not before.fits(script[bad.step])
      and before.is_reason(bad.reason, script[bad.step])
  }

  var forest = copy self
  for step, change in script {
    invariant @model().replayed(script[..step]) == some(forest.model())

    forest.apply(change) catch reason { fail BadScript { step, reason } }
  }

  forest
}

// A forest as the claims see it, with no limit on its size.
pub spec data Model<Label: Owned> { labels: List<Label>, depths: List<Int> }

pub spec fn Forest.model(self) -> Model<Label> { Model { labels: @labels, depths: @depths } }

pub spec fn Model.is_forest(self) -> Bool { @labels.size == @depths.size and is_outline(@depths) }

pub spec fn Model.fits<Label: Owned + Equal>(self, change: Edit<Label>) -> Bool {
  @labels.size == @depths.size and match change {
    :relabel(at, label, _) | :delete(at, label) => at < @labels.size and @labels[at] == label
    :insert(at, _, depth, descendants) => outline.can_insert(@depths, at, depth, descendants)
  }
}

// Whether this is what's wrong with an edit that doesn't fit. An insertion has a place if it would
// fit without adopting any nodes.
pub spec fn Model.is_reason(self, reason: Misfit, change: Edit<Label>) -> Bool {
  match change {
    :relabel(at, _, _) | :delete(at, _) => if at < @labels.size {
      reason is :wrong_label
    } else {
      reason is :no_such_node
    }
    :insert(at, _, depth, _) => if outline.can_insert(@depths, at, depth, 0) {
      reason is :not_siblings
    } else {
      reason is :no_such_place
    }
  }
}

pub spec fn Model.without(self, at: Int) -> Model<Label> {
  if not (0 <= at < @depths.size == @labels.size) { return self }
  Model { labels: @labels.without(at), depths: outline.deleted(@depths, at) }
}

pub spec fn Model.edited<Label: Owned + Equal>(self, change: Edit<Label>) -> Model<Label> {
  require @fits(change)

  match change {
    :relabel(at, _, to) => Model { labels: @labels.with_item_at(at, to), depths: @depths }
    :delete(at, _) => @without(at)
    :insert(at, label, depth, descendants) => Model {
      labels: @labels[..at] + [label] + @labels[at..],
      depths: outline.inserted(@depths, at, depth, descendants),
    }
  }
}

// What a script makes of a forest, or none if one of its edits doesn't fit.
pub spec fn Model.replayed<Label: Owned + Equal>(self, script: [Edit<Label>]) -> Model<Label>? {
  last = script.last() else return some(self)
  before = @replayed(script[..script.size - 1]) else return none
  if before.fits(last) { some(before.edited(last)) } else { none }
}
