import sim
import tasks
import ../tests/helpers/samples { Color, Sketch, drawn, parse }

test "a tree is built from its subtrees" {
  tree = Forest.tree("a", [Forest.tree("b", [Forest.leaf("c")]), Forest.leaf("d")])
  expect tree.labels == ["a", "b", "c", "d"] and tree.depths == [0, 1, 2, 1]
  expect Forest.tree("a", []) == Forest.leaf("a")
}

test "a child that's a forest gives each of its roots" {
  expect Forest.tree("a", [parse("b c(d)"), parse(""), parse("e")]) == parse("a(b c(d) e)")
}

test "a tree has its subtrees' labels in order" (a: Sketch, b: Sketch, c: Sketch, root: Color) {
  tree = Forest.tree(root, [drawn(a), drawn(b), drawn(c)])
  expect tree.labels == [root].list() + drawn(a).labels + drawn(b).labels + drawn(c).labels
}

fn with_depths(depths: [Size]) -> Forest<Text> {
  Forest.from_outline(depths.map(depth => (depth, "x")))
}

test "an outline can't skip a level on the way down" {
  expect with_depths([1]) fails Orphan { at: 0 }
  expect with_depths([0, 1, 3]) fails Orphan { at: 2 }
  expect with_depths([0, 1, 2, 0]) == parse("x(x(x)) x")
  expect "{Orphan { at: 2 }}" == "node 2 is too deep to have a parent"
}

test "a node's relatives are found" {
  forest = parse("a(b(c d) e) f")
  all: List<Size> = [0, 1, 2, 3, 4, 5]
  expect all.map(at => forest.parent(at)) == [none, 0, 1, 1, 0, none]
  expect all.map(at => forest.subtree_end(at)) == [5, 4, 3, 4, 5, 6]
  expect all.map(at => forest.children(at)) == [[1, 4], [2, 3], [], [], [], []]
}

test "asking for the relatives of a node that doesn't exist is a panic" {
  forest = parse("a(b)")
  missing = forest.size()
  sim.allow_panics(3)
  expect tasks.isolated(() => forest.parent(missing)) fails tasks.StopReport { .. }
  expect tasks.isolated(() => forest.children(missing)) fails tasks.StopReport { .. }
  expect tasks.isolated(() => forest.subtree_end(missing)) fails tasks.StopReport { .. }
}

test "a forest that's shown reads back the same" (sketch: Sketch) {
  colored = drawn(sketch)
  lines =
    List.filled_by(colored.size(), at => { (colored.depths[at], Text(colored.labels[at].name)) })

  forest = Forest.from_outline(lines)
  text = "{forest}"
  expect parse(text) == forest
  expect text.count("(") == text.count(")")
}

test "a forest is shown with its children in brackets" {
  text = each("", "a", "a b", "a(b(c)) d", "a(b(c d) e(f))")
  expect "{parse(text)}" == text
}

fn edited(text: Str, change: Edit<Text>) -> Text {
  var forest = parse(text)
  forest.apply(change)
  "{forest}"
}

test edited {
  "a(b c)", :relabel(2, "c", "x")        => "a(b x)"
  "a(b c(d(e) f) g)", :delete(2, "c")    => "a(b d(e) f g)"
  "a(b c(d))", :delete(0, "a")           => "b c(d)"
  "a", :delete(0, "a")                   => ""
  "", :insert(0, "x", 0, 0)              => "x"
  "a b(c)", :insert(0, "x", 0, 3)        => "x(a b(c))"
  "a(b d(e) f g)", :insert(2, "x", 1, 3) => "a(b x(d(e) f) g)"
  "a(b c)", :insert(2, "x", 1, 0)        => "a(b x c)"
  "a(b c)", :insert(2, "x", 2, 0)        => "a(b(x) c)"
  "a(b c)", :insert(3, "x", 0, 0)        => "a(b c) x"
}

test "an edit that doesn't fit is refused, and changes nothing" {
  misfits: List<(Edit<Text>, Misfit)> = [
    (:relabel(5, "e", "x"), :no_such_node),
    (:relabel(1, "a", "x"), :wrong_label),
    (:delete(5, "e"), :no_such_node),
    (:delete(1, "a"), :wrong_label),
    (:insert(6, "x", 0, 0), :no_such_place),
    (:insert(1, "x", 2, 0), :no_such_place),  // It would have no parent.
    (:insert(2, "x", 1, 0), :no_such_place),  // It would come between b and its child.
    (:insert(1, "x", 1, 1), :not_siblings),   // It would take b without its child.
    (:insert(3, "x", 1, 2), :not_siblings),   // It would take d and a root.
    (:insert(4, "x", 0, 2), :not_siblings),
    (:insert(4, "x", 0, 1 << 56), :not_siblings),
  ]

  for (change, expected) in misfits {
    var forest = parse("a(b(c) d) e")
    forest.apply(change) catch reason {
      expect reason == expected and forest == parse("a(b(c) d) e")
      continue
    }

    panic("an edit was accepted")
  }
}

test "a script's edits are made in order" {
  expect parse("a(b c)").after([:delete(0, "a"), :insert(1, "x", 0, 1)]) == parse("b x(c)")
  expect parse("a(b c)").after([:delete(0, "a"), :delete(0, "a")]) fails BadScript {
    step: 1,
    reason: :wrong_label,
  }

  expect "{BadScript { step: 1, reason: :wrong_label }}"
    == "edit 1 doesn't fit: the node has another label"
}

fn refusal(change: Edit<Text>) -> Text {
  _ = parse("a(b)").after([change]) catch bad { return "{bad}" }
  "accepted"
}

test "a refused script says why its edit doesn't fit" {
  expect refusal(:delete(2, "c")) == "edit 0 doesn't fit: there's no node at that position"
  expect refusal(:insert(1, "x", 2, 0))
    == "edit 0 doesn't fit: a node can't go at that position and depth"
  expect refusal(:insert(0, "x", 0, 1))
    == "edit 0 doesn't fit: the nodes to adopt aren't the whole subtrees of neighbouring siblings"
}

fn shown(change: Edit<Text>) -> Text { "{change}" }

test shown {
  :relabel(2, "c", "x") => "relabel c at 2 to x"
  :delete(0, "a")       => "delete a at 0"
  :insert(2, "x", 1, 3) => "insert x at 2, depth 1, above 3 nodes"
}
