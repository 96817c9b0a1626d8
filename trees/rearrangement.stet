// Follows each node of a forest through some moves. It works on the nodes' numbers, and only looks
// up their labels at the end, so its proofs don't depend on a user's labels.
import ./forest { Forest, Model, Step }
import ./outline { can_move }
import ./pairing { Pair, is_one_to_one }

// A move without its label.
pub data Move { at: Size, to: Size, depth: Size }

pub type Rearrangement {
  // The forest as it stands, with each node labelled by its number before any move.
  pub readonly numbered: Forest<Size>,
  pub readonly start: ProofOnly<Model<Size>>,
  pub readonly moves: List<Move>,
  // The number of the node that each of those took.
  pub readonly moved: List<Size>,
  // The number of nodes. See WORKAROUNDS.md.
  pub readonly size: Size,
}
  where numbered.labels.size == size,
    numbered.labels.all(node => node < size),
    moved.size == moves.size,
    moved.all(node => node < size)
  claim @start.labels == range_list(0, @size)
  claim is_shuffle(@numbered.labels)
  claim followed(@start, @moves, @moved) == some(@numbered.model())

// Whether these are the numbers from 0 up, in any order.
spec fn is_shuffle(nodes: [Int]) -> Bool {
  (every node in nodes { 0 <= node < nodes.size })
    and nodes.all_distinct(node => node)
    and is_permutation(nodes, range_list(0, nodes.size))
}

// What moves make of a numbered forest, or none unless each fits and takes the node in `moved`.
spec fn followed(start: Model<Size>, moves: [Move], moved: [Int]) -> Model<Size>? {
  if moves.size != moved.size { return none }
  last = moves.last() else return some(start)
  before = followed(start, moves[..moves.size - 1], moved[..moves.size - 1]) else return none
  if before.labels.size == before.depths.size
      and can_move(before.depths, last.at, last.to, last.depth)
      and before.labels[last.at] == moved[moves.size - 1] {
    some(before.moved(last.at, last.to, last.depth))
  } else {
    none
  }
}

// Starts with no moves.
pub fn Rearrangement.of<Label: Owned>(first: Forest<Label>) -> Rearrangement {
  claim result.start.depths == first.depths and result.numbered.depths == first.depths
  claim result.moved.is_empty()
  claim result.size == first.size()

  numbered = first.with_labels(List.filled_by(first.size(), at => Size(at)))
  Rearrangement {
    start: proof_only(numbered.model()),
    numbered,
    moves: [],
    moved: [],
    size: first.size(),
  }
}

// Returns whether a move fits the forest as it stands.
pub fn Rearrangement.allows(self, move: Move) -> Bool {
  claim result == can_move(@numbered.depths, move.at, move.to, move.depth)

  if move.at >= @size { return false }
  rest = outline.outside(@numbered.depths, move.at, @numbered.subtree_end(move.at))
  outline.has_place(rest, move.to, move.depth)
}

// allow(slow-guard): it goes through the nodes anyway
pub fn Rearrangement.add(edit self, move: Move) {
  require @allows(move)
  claim @start == old @start
  claim @numbered.model() == (old @numbered).model().moved(move.at, move.to, move.depth)
  claim @moves == old @moves + [move] and @moved == old @moved + [old @numbered.labels[move.at]]

  (node, end) = (@numbered.labels[move.at], @numbered.subtree_end(move.at))

  // Users whose claims rest on the package's prove this again, and with no steps they can fail to.
  proof follows_one_more(@start, @moves, @moved, @numbered.model(), move)

  // A move only reorders the nodes.
  proof outline.relocating_permutes(@numbered.labels, move.at, end, move.to)
  proof still_a_shuffle(
    @numbered.labels,
    outline.relocated(@numbered.labels, move.at, end, move.to),
  )
  @moves.push(move)
  @moved.push(node)
  @numbered.move(move.at, end, move.to, move.depth)
}

proof fn follows_one_more(
  start: Model<Size>,
  moves: [Move],
  moved: [Int],
  now: Model<Size>,
  move: Move,
) {
  require followed(start, moves, moved) == some(now), now.labels.size == now.depths.size
  require can_move(now.depths, move.at, move.to, move.depth)
  claim followed(start, moves + [move], moved + [now.labels[move.at]])
    == some(now.moved(move.at, move.to, move.depth))
}

proof fn still_a_shuffle(before: [Int], after: [Int]) {
  require is_shuffle(before), is_permutation(after, before)
  claim is_shuffle(after)
}

// Returns where a node is now.
pub fn Rearrangement.position_of(self, node: Size) -> Size {
  require node < @size
  claim @numbered.labels.get(result) == some(node)

  prove range_list(0, @size)[node] == node
  proof permutation_has_same_items(@numbered.labels, range_list(0, @size))
  prove @numbered.labels.has(node)
  @numbered.labels.find(node) else never
}

// Returns what the moves make of the forest that they started from.
pub fn Rearrangement.applied_to<Label: Owned + Copy>(self, first: Forest<Label>) -> Forest<Label> {
  require first.size() == @size
  claim result.size() == @size
  claim identical(result.model(), named(@numbered.model(), first.labels))

  @numbered.with_labels(@numbered.labels.map(node => first.labels[node]))
}

pub fn Rearrangement.script<Label: Owned + Copy>(self, first: Forest<Label>) -> List<Step<Label>> {
  require first.size() == @size
  claim are_steps_of(result, @moves, @moved, first.labels)

  List.filled_by(@moves.size, step => {
    Move { at, to, depth } = @moves[step]
    Step<Label>.move(at, first.labels[@moved[step]], to, depth)
  })
}

// Takes pairs of the rearranged forest, and numbers and orders them by the original.
// allow(slow-guard): it goes through the pairs anyway
pub fn Rearrangement.original_pairs(self, pairs: [Pair]) -> List<Pair> {
  require pairs.all(pair => pair.first < @size)
  claim every pair in result {
    pair.first < @size and any given in pairs { given.second == pair.second }
  }

  claim if is_one_to_one(pairs) { is_one_to_one(result) }

  pairs
    .map(pair => Pair { ..pair, first: @numbered.labels[pair.first] })
    .sorted_by(pair => pair.first)
}

// A numbered forest, with each node's label in place of its number.
spec fn named<Label: Owned>(numbered: Model<Size>, labels: [Label]) -> Model<Label> {
  require every node in numbered.labels { node < labels.size }

  Model { labels: numbered.labels.map(node => labels[node]), depths: numbered.depths }
}

pub spec fn are_steps_of<Label: Owned>(
  script: [Step<Label>],
  moves: [Move],
  moved: [Int],
  labels: [Label],
) -> Bool {
  script.size == moves.size == moved.size and every t, step in script {
    step is :move(at, label, to, depth)
      and moves[t] == Move { at, to, depth }
      and 0 <= moved[t] < labels.size
      and identical(label, labels[moved[t]])
  }
}

// The moves do to the labels what they do to the numbers.
pub proof fn script_follows<Label: Owned + Equal>(
  start: Model<Size>,
  moves: [Move],
  moved: [Int],
  first: Model<Label>,
  script: [Step<Label>],
) {
  require start.labels == range_list(0, first.labels.size), start.depths == first.depths
  require are_steps_of(script, moves, moved, first.labels)
  decreases moves.size
  claim if followed(start, moves, moved) is some(now) {
    (every node in now.labels { node < first.labels.size })
      and first.replayed_steps(script) == some(named(now, first.labels))
      and is_permutation(named(now, first.labels).labels, first.labels)
  }

  if moves.size > 0 {
    earlier = moves.size - 1
    script_follows(start, moves[..earlier], moved[..earlier], first, script[..earlier])
    last = moves[earlier]
    if followed(start, moves[..earlier], moved[..earlier]) is some(before)
        and before.labels.size == before.depths.size
        and can_move(before.depths, last.at, last.to, last.depth) {
      move_follows(before, first.labels, last)
    }
  }
}

proof fn move_follows<Label: Owned + Equal>(numbered: Model<Size>, labels: [Label], move: Move) {
  require numbered.labels.size == numbered.depths.size,
    can_move(numbered.depths, move.at, move.to, move.depth)
  require every node in numbered.labels { node < labels.size }

  spec after = numbered.moved(move.at, move.to, move.depth)
  claim every node in after.labels { node < labels.size }
  claim identical(named(numbered, labels).moved(move.at, move.to, move.depth), named(after, labels))
  claim is_permutation(named(after, labels).labels, named(numbered, labels).labels)

  end = outline.end_of(numbered.depths, move.at)
  outline.relocating_permutes(named(numbered, labels).labels, move.at, end, move.to)
}
