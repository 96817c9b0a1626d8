// Namesakes, by the words of their definition.
import tree_edit { Forest, Pair }

fn are_namesakes(first: Forest<Int>, i: Size, second: Forest<Int>, j: Size) -> Bool {
  label = first.labels[i]
  if second.labels[j] != label { return false }
  if occurs_once(first, label) and occurs_once(second, label) { return true }
  if has_twin(first, i) or has_twin(second, j) { return false }
  match (first.parent(i), second.parent(j)) {
    (none, none) => true
    (some(p), some(q)) => are_namesakes(first, p, second, q)
    else => false
  }
}

fn occurs_once(forest: Forest<Int>, label: Int) -> Bool {
  forest.labels.count(other => other == label) == 1
}

// Whether a node has a sibling with its label.
fn has_twin(forest: Forest<Int>, node: Size) -> Bool {
  for other, label in forest.labels {
    is_sibling = other != node and forest.parent(other) == forest.parent(node)
    if is_sibling and label == forest.labels[node] { return true }
  }

  false
}

pub fn by_definition(first: Forest<Int>, second: Forest<Int>) -> List<Pair> {
  var pairs = List<Pair>()
  for i in 0..first.size() {
    for j in 0..second.size() {
      if are_namesakes(first, i, second, j) { pairs.push(Pair { first: i, second: j }) }
    }
  }

  pairs
}
