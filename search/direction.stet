// Runs the search on the forests as they are or on their mirror images, whichever is less work.
//
// The search is quickest when each node's largest child is its last. A tree that leans the other
// way, as the parse of a long sum does, would take the fourth power of its size, and its mirror
// image only takes the square.
import ../trees/outline { is_outline }
import ../trees/pairing { Pair, is_pairing }
import ./mirror { Mirror }
import ./pairings { is_valid, score_of }
import ./problem { Problem, cell }
import ./rows { Count, Row, can_store, is_grid_of, values }
import ./shape { Shape }
import ./stakes { Stakes, picked, picked_once }
import ./tracing { Found }
import ./ties { fits }
import ./twins { are_level, are_twins, keeping_is_free }

// Returns a pairing of two outlines that scores the most, if pairing nodes i and j scores
// `scores[i][j]`. No pair can be added to it for nothing. The pairs are in preorder.
internal fn best_pairing<C: Count>(
  first: [Size],
  second: [Size],
  take scores: List<Row<C>>,
  stakes: ProofOnly<Stakes>,
) -> Found {
  proved require is_outline(first), is_outline(second), is_grid_of(scores, first.size, second.size)
  proved require stakes.cover(values(scores), first.size, second.size),
    can_store<C>(values(scores), stakes)
  claim 0 <= result.score <= stakes.total()
  claim is_pairing(first, second, result.pairs)
    and score_of(values(old scores), result.pairs) == result.score
  claim every rival: List<Pair> {
    if is_pairing(first, second, rival) { score_of(values(old scores), rival) <= result.score }
  }

  claim ties.is_full_in_depths(first, second, values(old scores), result.pairs)
  claim if first == second and keeping_is_free(values(old scores), stakes) {
    are_level(result.pairs)
  }

  problem = Problem(Shape.of(first), Shape.of(second), proof_only(values(scores)), stakes)
  (first_mirror, second_mirror) =
    (Mirror.of(first, problem.first), Mirror.of(second, problem.second))
  prove if first == second {
    problem.first == problem.second and first_mirror == second_mirror
  }

  found = if work(problem.first, problem.second) <= work(first_mirror.shape, second_mirror.shape) {
    _ = take first_mirror  // It isn't needed, so it's freed before the search.
    tracing.best_pairing(problem, scores)
  } else {
    best_in_mirror(problem, first_mirror, second_mirror, scores)
  }

  pairs = in_preorder(found.pairs, problem)
  proof pairings.same_in_depths(problem, first, second, pairs)
  proof ties.full_in_depths(problem, first, second, pairs)

  Found { pairs, score: found.score }
}

fn in_preorder(pairs: [Pair], _problem: Problem) -> List<Pair> {
  proved require is_valid(_problem, pairs)
  claim pairings.is_ordered(_problem, result)
    and score_of(_problem.scores, result) == score_of(_problem.scores, pairs)
  claim every pair in pairs { result.has(pair) }
  claim if are_level(pairs) { are_level(result) }

  pairs.sorted_by(pair => pair.first)
}

// The number of cells that the search fills. That can be the fourth power of a size, which no
// integer is sure to hold, and a float is exact for any search that could finish.
fn work(first: Shape, second: Shape) -> F64 { nodes_to_fill(first) * nodes_to_fill(second) }

// Counts each node once for every key span that it's in.
fn nodes_to_fill(shape: Shape) -> F64 { shape.key_spans().sum(span => F64(span.end - span.from)) }

fn best_in_mirror<C: Count>(
  _problem: Problem,
  first: Mirror,
  second: Mirror,
  take scores: List<Row<C>>,
) -> Found {
  proved require values(scores) == _problem.scores,
    can_store<C>(_problem.scores, _problem.stakes),
    is_grid_of(scores, _problem.first.ends.size, _problem.second.ends.size)
  proved require first.reflects(_problem.first), second.reflects(_problem.second)
  claim result.is_best(_problem)
  claim if are_twins(_problem) and first == second { are_level(result.pairs) }

  table = mirrored(scores, first, second)
  spec stakes = Stakes {
    first: picked(_problem.stakes.first, first.originals),
    second: picked(_problem.stakes.second, second.originals),
  }

  proof picked_once(_problem.stakes.first, first.originals)
  proof picked_once(_problem.stakes.second, second.originals)
  image = Problem(first.shape, second.shape, proof_only(values(table)), proof_only(stakes))
  found = tracing.best_pairing(image, table)
  pairs = found.pairs.map(pair => Pair {
    first: first.originals[pair.first],
    second: second.originals[pair.second],
  })

  proof carries_over(image, _problem, first.originals, second.originals, found.pairs, pairs)
  prove every rival: List<Pair> {
    if is_valid(_problem, rival) { score_of(_problem.scores, rival) <= found.score }
  } by {
    seen = rival.map(pair => Pair {
      first: first.images[pair.first],
      second: second.images[pair.second],
    })

    carries_over(_problem, image, first.images, second.images, rival, seen)
  }

  prove every extra: Pair {
    if fits(_problem, pairs, extra) { cell(_problem.scores, extra.first, extra.second) < 0 }
  } by {
    seen = Pair { first: first.images[extra.first], second: second.images[extra.second] }
    prove fits(image, found.pairs, seen)
  }

  Found { pairs, score: found.score }
}

// This takes the table and frees each row as it goes, so that there are never two whole tables.
fn mirrored<C: Count>(take scores: List<Row<C>>, first: Mirror, second: Mirror) -> List<Row<C>> {
  proved require is_grid_of(scores, first.originals.size, second.originals.size)
  proved require every i in first.originals { i < first.originals.size }
  proved require first.originals.all_distinct(i => i)
  proved require every j in second.originals { j < second.originals.size }
  claim is_grid_of(result, first.originals.size, second.originals.size)
  claim every i, a in first.originals {
    every j, b in second.originals { result[i].value(j) == cell(values(old scores), a, b) }
  }

  var table = List<Row<C>>()
  table.reserve(scores.size)
  for done, i in first.originals {
    invariant every k, a in first.originals {
      if k < done {
        every j, b in second.originals { table[k].value(j) == (old scores)[a].value(b) }
      } else {
        identical(scores[a], (old scores)[a])
      }
    }

    table.push(reordered(replace(edit scores[i], Row<C>.blank(0)), second.originals))
  }

  table
}

fn reordered<C: Count>(row: Row<C>, order: [Size]) -> Row<C> {
  proved require every j in order { j < row.size() }
  claim result.size() == order.size and every at, j in order { result.value(at) == row.value(j) }

  var scores = Row<C>.blank(order.size)
  for at, j in order { scores.set(at, row.high(j), row.low(j)) }
  scores
}

// The mirror image of a pairing is a pairing, and scores the same.
proof fn carries_over(
  from: Problem,
  to: Problem,
  first: [Int],
  second: [Int],
  pairs: [Pair],
  images: [Pair],
) {
  require mirror.is_reflection(from.first.ends, to.first.ends, first),
    mirror.is_reflection(from.second.ends, to.second.ends, second)
  require every i, a in first {
    every j, b in second { cell(from.scores, i, j) == cell(to.scores, a, b) }
  }

  require is_valid(from, pairs), images.size == pairs.size
  require every at, pair in pairs {
    images[at].first == first[pair.first] and images[at].second == second[pair.second]
  }

  claim is_valid(to, images) and score_of(to.scores, images) == score_of(from.scores, pairs)
}
