// Moves, and scripts that mix them with the other edits.
part of forest

// One change in a script that may have moves. A move isn't a case of `Edit`, since that would break
// every user's `match` on one.
// - `move` takes out the node at `at` with all its descendants, and puts them in what remains. `to`
//   and `depth` are the node's position and depth afterwards. It adopts nothing.
// - `plain` is a relabelling, a deletion or an insertion.
pub type Step<Label: Owned> =
  | move(at: Size, label: Label, to: Size, depth: Size)
  | plain(Edit<Label>)

Step<Label: Owned + Shown> is Shown {
  fn text(self) -> Text {
    match self {
      :move(at, label, to, depth) => "move {label} at {at} to {to}, depth {depth}"
      :plain(change) => "{change}"
    }
  }
}

// Makes one move or edit. If it doesn't fit, the forest is left as it was.
pub fn Forest.apply_step<Label: Owned + Equal + Copy>(edit self, step: Step<Label>) fails Misfit {
  claim succeeds == (old self).model().fits_step(step)
  claim if succeeds {
    @model() == (old self).model().stepped(step)
  } else {
    identical(self, old self)
  }

  claim if fails Misfit(reason) { (old self).model().is_step_reason(reason, step) }

  // A move never loses, copies or changes a node, and keeps the shape of the subtree and the rest.
  claim if succeeds and step is :move(at, _, to, depth) {
    @depths.get(to) == some(depth)
      and identical(@model().subtree(to), (old self).model().subtree(at))
      and identical(@model().without_subtree(to), (old self).model().without_subtree(at))
  }

  match step {
    :move(at, label, to, depth) => {
      @check_label(at, label)
      end = @subtree_end(at)
      rest = outline.outside(@depths, at, end)
      if not outline.has_place(rest, to, depth) { fail :no_such_place }
      @move(at, end, to, depth)
    }
    :plain(change) => @apply(change)
  }
}

// `end` is where the subtree at `at` ends.
internal fn Forest.move(edit self, at: Size, end: Size, to: Size, depth: Size) {
  require at <= end <= @depths.size, to <= @depths.size - (end - at)
  proved require outline.can_move(@depths, at, to, depth), end == outline.end_of(@depths, at)
  claim identical(@model(), (old self).model().moved(at, to, depth))

  outline.relocate(edit @labels, at, end, to)
  outline.move(edit @depths, at, to, depth)
}

// Returns the forest that a script's moves and edits make of this one, in order.
pub fn Forest.after_steps<Label: Owned + Equal + Copy>(self, script: [Step<Label>]) -> Forest<Label>
    fails BadScript {
  claim succeeds == (@model().replayed_steps(script) is not none)
  claim if succeeds { @model().replayed_steps(script) == some(result.model()) }

  // The step that's blamed is the first that doesn't fit.
  claim if fails BadScript(bad) {
    bad.step < script.size
      and @model().replayed_steps(script[..bad.step]) is some(before)
      and not before.fits_step(script[bad.step])
      and before.is_step_reason(bad.reason, script[bad.step])
  }

  var forest = copy self
  for step, change in script {
    invariant @model().replayed_steps(script[..step]) == some(forest.model())

    forest.apply_step(change) catch reason { fail BadScript { step, reason } }
  }

  forest
}

// A node and its descendants, as a tree of their own.
pub spec fn Model.subtree(self, at: Int) -> Model<Label> {
  require 0 <= at < @depths.size == @labels.size

  end = outline.end_of(@depths, at)
  Model { labels: @labels[at..end], depths: @depths[at..end].map(depth => depth - @depths[at]) }
}

pub spec fn Model.without_subtree(self, at: Int) -> Model<Label> {
  require 0 <= at < @depths.size == @labels.size

  end = outline.end_of(@depths, at)
  Model { labels: @labels[..at] + @labels[end..], depths: @depths[..at] + @depths[end..] }
}

pub spec fn Model.fits_step<Label: Owned + Equal>(self, step: Step<Label>) -> Bool {
  match step {
    :move(at, label, to, depth) => @labels.size == @depths.size
      and outline.can_move(@depths, at, to, depth)
      and @labels[at] == label
    :plain(change) => @fits(change)
  }
}

// Whether this is what's wrong with a step that doesn't fit.
pub spec fn Model.is_step_reason<Label: Owned + Equal>(
  self,
  reason: Misfit,
  step: Step<Label>,
) -> Bool {
  match step {
    :move(at, _, _, _) if at >= @labels.size => reason is :no_such_node
    :move(at, label, _, _) if @labels[at] != label => reason is :wrong_label
    :move(_, _, _, _) => reason is :no_such_place
    :plain(change) => @is_reason(reason, change)
  }
}

pub spec fn Model.moved(self, at: Int, to: Int, depth: Int) -> Model<Label> {
  require @labels.size == @depths.size, outline.can_move(@depths, at, to, depth)

  Model {
    labels: outline.relocated(@labels, at, outline.end_of(@depths, at), to),
    depths: outline.moved(@depths, at, to, depth),
  }
}

pub spec fn Model.stepped<Label: Owned + Equal>(self, step: Step<Label>) -> Model<Label> {
  require @fits_step(step)

  match step {
    :move(at, _, to, depth) => @moved(at, to, depth)
    :plain(change) => @edited(change)
  }
}

// What a script makes of a forest, or none if one of its steps doesn't fit.
pub spec fn Model.replayed_steps<Label: Owned + Equal>(
  self,
  script: [Step<Label>],
) -> Model<Label>? {
  last = script.last() else return some(self)
  before = @replayed_steps(script[..script.size - 1]) else return none
  if before.fits_step(last) { some(before.stepped(last)) } else { none }
}
