// The distance by its textbook recurrence, on nested trees. It shares no code with the package.
import tree_edit { Forest }
import ../helpers/nesting { nested }
import ../helpers/prices as pricing { Prices }
import ../helpers/samples { Color }

type Tree = nesting.Tree<Color>

// The least cost, and the most nodes that can be left unchanged for it.
pub data Best { cost: Int, unchanged: Int }

type Known = Map<(List<Tree>, List<Tree>), Best>

pub fn distance(first: Forest<Color>, second: Forest<Color>, prices: Prices) -> Int {
  best(first, second, prices).cost
}

pub fn best(first: Forest<Color>, second: Forest<Color>, prices: Prices) -> Best {
  var known = Known()
  between(nested(first), nested(second), prices, edit known)
}

// The last root of the first forest is deleted, or that of the second is inserted, or one becomes
// the other.
fn between(first: List<Tree>, second: List<Tree>, prices: Prices, edit known: Known) -> Best {
  if known.get((first, second)) is some(found) { return found }

  var options = List<Best>()
  if first.last() is some(a) {
    rest = between(others(first) + a.children, second, prices, edit known)
    options.push(Best { ..rest, cost: prices.delete[Int(a.label)] + rest.cost })
  }

  if second.last() is some(b) {
    rest = between(first, others(second) + b.children, prices, edit known)
    options.push(Best { ..rest, cost: prices.insert[Int(b.label)] + rest.cost })
  }

  if first.last() is some(a) and second.last() is some(b) {
    change = if a.label == b.label { 0 } else { prices.relabel[Int(a.label)][Int(b.label)] }
    below = between(a.children, b.children, prices, edit known)
    beside = between(others(first), others(second), prices, edit known)
    options.push(Best {
      cost: change + below.cost + beside.cost,
      unchanged: Int(a.label == b.label) + below.unchanged + beside.unchanged,
    })
  }

  found = options.min_by(option => (option.cost, -option.unchanged))
    else Best { cost: 0, unchanged: 0 }
  known[(first, second)] = found
  found
}

fn others(trees: [Tree]) -> List<Tree> { copy trees[..trees.size - 1] }
