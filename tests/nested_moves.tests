// Moves on nested trees, written from their description. It shares no code with the package.
import tree_edit { Forest }

pub data Tree { label: Int, children: List<Tree> }

pub fn nested(forest: Forest<Int>) -> List<Tree> {
  var at = 0
  read_trees(forest, edit at, 0)
}

fn read_trees(forest: Forest<Int>, edit at: Int, depth: Int) -> List<Tree> {
  var trees = List<Tree>()
  while at < forest.size() and forest.depths[at] == depth {
    label = forest.labels[at]
    at += 1
    trees.push(Tree { label, children: read_trees(forest, edit at, depth + 1) })
  }

  trees
}

fn lines(trees: [Tree], depth: Size) -> List<(Size, Int)> {
  trees.flat_map(tree => [(depth, tree.label)].list() + lines(tree.children, depth + 1))
}

pub fn forest_of(trees: [Tree]) -> Forest<Int> {
  Forest.from_outline(lines(trees, 0)) catch _ { panic("not a forest") }
}

// A forest of this shape, in which each node is labelled by a function of its position.
pub fn labelled(depths: [Size], label: fn(Int) -> Int) -> Forest<Int> {
  outline = List.filled_by(depths.size, at => (depths[at], label(at)))
  Forest.from_outline(outline) catch _ { panic("not a forest") }
}

fn with_children(trees: [Tree], at: Int, children: List<Tree>) -> List<Tree> {
  var changed = copy trees
  changed[at].children = children
  changed
}

// Every subtree, with what remains without it.
fn cuts(trees: [Tree]) -> List<(Tree, List<Tree>)> {
  var found = List<(Tree, List<Tree>)>()
  for at, tree in trees {
    var others = copy trees
    others.remove(at)
    found.push((tree, others))
    for (inner, rest) in cuts(tree.children) { found.push((inner, with_children(trees, at, rest))) }
  }

  found
}

// Every way to put a subtree among these trees, or among the children of any of their nodes.
fn grafts(trees: [Tree], subtree: Tree) -> List<List<Tree>> {
  var found = List<List<Tree>>()
  for at in 0..=trees.size {
    var wider = copy trees
    wider.insert(at, subtree)
    found.push(wider)
  }

  for at, tree in trees {
    for children in grafts(tree.children, subtree) {
      found.push(with_children(trees, at, children))
    }
  }

  found
}

// What each move makes of these trees, including the moves that put a subtree back.
pub fn one_move_away(trees: [Tree]) -> List<List<Tree>> {
  cuts(trees).flat_map(((subtree, rest)) => grafts(rest, subtree))
}
