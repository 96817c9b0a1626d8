// Moves on nested trees, written from their description. It shares no code with the package.
import ../helpers/nesting

type Tree = nesting.Tree<Int>

fn with_children(trees: [Tree], at: Int, children: List<Tree>) -> List<Tree> {
  var changed = copy trees
  changed[at].children = children
  changed
}

// Every subtree, with what remains without it.
fn cuts(trees: [Tree]) -> List<(Tree, List<Tree>)> {
  var found = List<(Tree, List<Tree>)>()
  for at, tree in trees {
    var others = copy trees
    others.remove(at)
    found.push((tree, others))
    for (inner, rest) in cuts(tree.children) { found.push((inner, with_children(trees, at, rest))) }
  }

  found
}

// Every way to put a subtree among these trees, or among the children of any of their nodes.
fn grafts(trees: [Tree], subtree: Tree) -> List<List<Tree>> {
  var found = List<List<Tree>>()
  for at in 0..=trees.size {
    var wider = copy trees
    wider.insert(at, subtree)
    found.push(wider)
  }

  for at, tree in trees {
    for children in grafts(tree.children, subtree) {
      found.push(with_children(trees, at, children))
    }
  }

  found
}

// What each move makes of these trees, including the moves that put a subtree back.
pub fn one_move_away(trees: [Tree]) -> List<List<Tree>> {
  cuts(trees).flat_map(((subtree, rest)) => grafts(rest, subtree))
}
