// Trees that hold their children, which is how the slow models see a forest.
import tree_edit { Forest }

pub data Tree<Label: Owned> { label: Label, children: List<Tree<Label>> }

pub fn nested<Label: Owned + Copy>(forest: Forest<Label>) -> List<Tree<Label>> {
  var at = 0
  read_trees(forest, edit at, 0)
}

fn read_trees<Label: Owned + Copy>(
  forest: Forest<Label>,
  edit at: Int,
  depth: Int,
) -> List<Tree<Label>> {
  var trees = List<Tree<Label>>()
  while at < forest.size() and forest.depths[at] == depth {
    label = forest.labels[at]
    at += 1
    trees.push(Tree { label, children: read_trees(forest, edit at, depth + 1) })
  }

  trees
}

// Returns each node's depth and label, in preorder.
pub fn lines<Label: Owned + Copy>(trees: [Tree<Label>], depth: Size = 0) -> List<(Size, Label)> {
  trees.flat_map(tree => [(depth, tree.label)].list() + lines(tree.children, depth + 1))
}

pub fn forest_of<Label: Owned + Copy>(trees: [Tree<Label>]) -> Forest<Label> {
  Forest.from_outline(lines(trees)) catch _ { panic("not a forest") }
}
