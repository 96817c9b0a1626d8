import ./samples { parse }

test "a tree is built from its subtrees" {
  tree = Forest.tree('a', [Forest.tree('b', [Forest.leaf('c')]), Forest.leaf('d')])
  expect tree.labels == ['a', 'b', 'c', 'd'] and tree.depths == [0, 1, 2, 1]
  expect Forest.tree('a', []) == Forest.leaf('a')
}

test "a child that's a forest gives each of its roots" {
  expect Forest.tree('a', [parse("b c(d)"), parse(""), parse("e")]) == parse("a(b c(d) e)")
}

fn with_depths(depths: [Size]) -> Forest<Char> {
  Forest.from_outline(depths.map(depth => (depth, 'x')))
}

test "an outline can't skip a level on the way down" {
  expect with_depths([1]) fails Orphan { at: 0 }
  expect with_depths([0, 1, 3]) fails Orphan { at: 2 }
  expect with_depths([0, 1, 2, 0]) == parse("x(x(x)) x")
  expect "{Orphan { at: 2 }}" == "node 2 is too deep to have a parent"
}

test "a node's relatives are found" {
  forest = parse("a(b(c d) e) f")
  all: List<Size> = [0, 1, 2, 3, 4, 5]
  expect all.map(at => forest.parent(at)) == [none, 0, 1, 1, 0, none]
  expect all.map(at => forest.subtree_end(at)) == [5, 4, 3, 4, 5, 6]
  expect all.map(at => forest.children(at)) == [[1, 4], [2, 3], [], [], [], []]
}

test "a forest is shown with its children in brackets" {
  text = each("", "a", "a b", "a(b(c)) d", "a(b(c d) e(f))")
  expect "{parse(text)}" == text
}
