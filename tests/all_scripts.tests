// Tries every script on small forests, with edits that are written from SPEC.md's words on nested
// trees. It knows nothing of pairings, and shares no code with the package.
import random
import tree_edit { Edit, Forest, compare }
import ./helpers/nesting { lines }
import ./helpers/prices as pricing { Price, Prices }
import ./helpers/samples { Color }

data Node { color: Color, is_edited: Bool = false }
type Tree = nesting.Tree<Node>

// A forest, and what it cost to get there.
data Reached { trees: List<Tree>, cost: Int }

// `once` is whether a node that has been inserted or relabelled has to be left alone.
data Rules { prices: Prices, once: Bool }

fn one_edit_away(trees: [Tree], rules: Rules, may_insert: Bool) -> List<Reached> {
  var found = List<Reached>()
  for at, tree in trees {
    if not tree.label.is_edited {
      cost = rules.prices.delete[Int(tree.label.color)]
      found.push(Reached { trees: spliced(trees, at, at + 1, tree.children), cost })
      for color in Color.all {
        if color == tree.label.color { continue }
        changed = Tree { ..tree, label: Node { color, is_edited: rules.once } }
        price = rules.prices.relabel[Int(tree.label.color)][Int(color)]
        found.push(Reached { trees: spliced(trees, at, at + 1, [changed]), cost: price })
      }
    }

    for inner in one_edit_away(tree.children, rules, may_insert) {
      changed = Tree { ..tree, children: inner.trees }
      found.push(Reached { trees: spliced(trees, at, at + 1, [changed]), cost: inner.cost })
    }
  }

  if may_insert { found.append(insertions(trees, rules)) }
  found
}

// A new node may adopt any run of these siblings, even an empty one.
fn insertions(trees: [Tree], rules: Rules) -> List<Reached> {
  var found = List<Reached>()
  for from in 0..=trees.size {
    for to in from..=trees.size {
      for color in Color.all {
        added = Tree {
          label: Node { color, is_edited: rules.once },
          children: copy trees[from..to],
        }

        found.push(Reached {
          trees: spliced(trees, from, to, [added]),
          cost: rules.prices.insert[Int(color)],
        })
      }
    }
  }

  found
}

fn spliced(trees: [Tree], from: Int, to: Int, middle: [Tree]) -> List<Tree> {
  var result = copy trees[..from]
  result.extend(middle)
  result.extend(trees[to..])
  result
}

fn colored_lines(trees: [Tree]) -> List<(Size, Color)> {
  lines(trees).map(((depth, node)) => (depth, node.color))
}

fn colored(trees: [Tree]) -> Forest<Color> { Forest.from_outline(colored_lines(trees)) }

const most_nodes = 4

// Dijkstra's algorithm, over all forests of up to `most_nodes` nodes.
fn cheapest_scripts(start: List<Tree>, rules: Rules) -> Map<List<(Size, Color)>, Int> {
  var cheapest = Map<List<(Size, Color)>, Int>()
  var best = Map<List<Tree>, Int>()
  var queue = Heap<Reached>()
  queue.push(Reached { trees: start, cost: 0 }, is_cheaper)
  best[start] = 0
  while queue.pop(is_cheaper) is some(state) {
    if best.get(state.trees) != state.cost { continue }
    outline = colored_lines(state.trees)
    _ = cheapest.get_or_insert(outline, state.cost)
    for next in one_edit_away(state.trees, rules, outline.size < most_nodes) {
      cost = state.cost + next.cost
      if best.get(next.trees) is some(known) and known <= cost { continue }
      best[next.trees] = cost
      queue.push(Reached { trees: next.trees, cost }, is_cheaper)
    }
  }

  cheapest
}

fn is_cheaper(a: Reached, b: Reached) -> Bool { a.cost < b.cost }

fn random_prices(edit rng: random.Rng) -> Prices {
  var prices = Prices { insert: [0; 3], delete: [0; 3], relabel: [[0; 3]; 3] }
  for a in 0..3 {
    prices.insert[a] = Price(rng.below(10))
    prices.delete[a] = Price(rng.below(10))
    for b in 0..3 { prices.relabel[a][b] = Price(rng.below(10)) }
  }

  prices
}

// Lowers each price that can be undercut by going through a third label.
fn with_triangle_inequality(take given: Prices) -> Prices {
  var prices = given
  for via in 0..3 {
    for a in 0..3 {
      prices.insert[a] = min(prices.insert[a], prices.insert[via] + prices.relabel[via][a])
      prices.delete[a] = min(prices.delete[a], prices.relabel[a][via] + prices.delete[via])
      for b in 0..3 {
        prices.relabel[a][b] =
          min(prices.relabel[a][b], prices.relabel[a][via] + prices.relabel[via][b])
      }
    }
  }

  prices
}

fn random_trees(edit rng: random.Rng, nodes: Int) -> List<Tree> {
  if nodes == 0 { return [] }
  inside = rng.below(nodes)
  tree = Tree {
    label: Node { color: Color.all[rng.below(3)] },
    children: random_trees(edit rng, inside),
  }

  [tree].list() + random_trees(edit rng, nodes - 1 - inside)
}

fn check_every_target(start: List<Tree>, rules: Rules) {
  cheapest = cheapest_scripts(start, rules)
  expect cheapest.size == 1 + 3 + 2 * 9 + 5 * 27 + 14 * 81  // That's every forest.
  for outline, cost in cheapest {
    target = Forest.from_outline(outline) catch _ { panic("not a forest") }
    found = compare(colored(start), target, rules.prices.costs()) catch _ { panic("overflow") }
    expect found.distance == cost
  }
}

test "no script that edits each node at most once is cheaper" {
  set_time_limit(120s)
  var rng = random.new(u64(each(0..8)))
  prices = random_prices(edit rng)
  check_every_target(random_trees(edit rng, most_nodes), Rules { prices, once: true })
}

test "under the triangle inequality, no script at all is cheaper" {
  set_time_limit(120s)
  var rng = random.new(u64(each(100..108)))
  prices = with_triangle_inequality(random_prices(edit rng))
  check_every_target(random_trees(edit rng, most_nodes), Rules { prices, once: false })
}

test "without it, editing a node twice can be cheaper" {
  prices = Prices { insert: [9; 3], delete: [9; 3], relabel: [[0, 1, 7], [9, 0, 1], [9, 9, 0]] }
  start: List<Tree> = [Tree { label: Node { color: :red }, children: [] }]
  expect cheapest_scripts(start, Rules { prices, once: false }).get([(0, :blue)]) == 2
  expect compare(colored(start), Forest.leaf(Color.blue), prices.costs()).distance == 7
}

// Every edit whose numbers are within one of being in range.
fn candidate_edits(size: Size) -> List<Edit<Color>> {
  var edits = List<Edit<Color>>()
  for at in 0..=size + 1 {
    for color in Color.all {
      edits.push(:delete(at, color))
      for other in Color.all {
        if other != color { edits.push(:relabel(at, color, other)) }
      }

      for depth in 0..=size + 1 {
        for descendants in 0..=size + 1 { edits.push(:insert(at, color, depth, descendants)) }
      }
    }
  }

  edits
}

test "the edits that a forest accepts are exactly the spec's" {
  var rng = random.new(u64(each(0..40)))
  rules = Rules { prices: random_prices(edit rng), once: false }
  trees = random_trees(edit rng, rng.below(8))
  forest = colored(trees)
  var accepted = List<(Text, Int)>()
  for change in candidate_edits(forest.size()) {
    changed = forest.after([change]) catch _ { continue }
    accepted.push(("{changed}", rules.prices.costs().of(change)))
  }

  expected = one_edit_away(trees, rules, true).map(next => ("{colored(next.trees)}", next.cost))
  expect accepted.sorted() == expected.sorted()
}
