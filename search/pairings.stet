// What the search's proofs say about pairings. None of this runs.
import ../trees/pairing { Pair, is_pairing }
import ./problem { Problem, Window, cell, three_choices }

// Whether p comes before q in both forests, and is q's ancestor in both or in neither.
pub spec fn precedes(problem: Problem, p: Pair, q: Pair) -> Bool {
  p.first < q.first < problem.first.ends.size
    and p.second < q.second < problem.second.ends.size
    and (q.first < problem.first.ends[p.first]) == (q.second < problem.second.ends[p.second])
}

// Whether these are the pairs of a pairing, in any order.
pub spec fn is_valid(problem: Problem, pairs: [Pair]) -> Bool {
  (every pair in pairs {
    pair.first < problem.first.ends.size and pair.second < problem.second.ends.size
  })
    and every s, p in pairs {
      every t, q in pairs { s == t or precedes(problem, p, q) or precedes(problem, q, p) }
    }
}

// Whether these are the pairs of a pairing, in preorder.
pub spec fn is_ordered(problem: Problem, pairs: [Pair]) -> Bool {
  (every pair in pairs {
    pair.first < problem.first.ends.size and pair.second < problem.second.ends.size
  })
    and every t in 0..pairs.size {
      every s in 0..t { precedes(problem, pairs[s], pairs[t]) }
    }
}

// A pairing is the same thing whether ancestry is told by subtrees' ends or by depths.
pub proof fn same_in_depths(problem: Problem, first: [Int], second: [Int], pairs: [Pair]) {
  require problem.first.describes(first), problem.second.describes(second)
  claim is_ordered(problem, pairs) == is_pairing(first, second, pairs)
}

pub spec fn score_of(scores: [List<i128>], pairs: [Pair]) -> Int {
  pairs.sum(pair => cell(scores, pair.first, pair.second))
}

// Whether no pairing scores more than this.
pub spec fn is_unbeaten(problem: Problem, score: Int) -> Bool {
  every rival: List<Pair> {
    if is_valid(problem, rival) { score_of(problem.scores, rival) <= score }
  }
}

pub proof fn most_is_unbeaten(problem: Problem) {
  spec n = problem.first.ends.size
  spec m = problem.second.ends.size
  claim is_unbeaten(problem, problem.most(0, n, 0, m))

  prove every rival: List<Pair> {
    if is_valid(problem, rival) { score_of(problem.scores, rival) <= problem.most(0, n, 0, m) }
  } by {
    none_scores_more(problem, rival, 0, n, 0, m)
  }
}

pub spec fn is_within(pair: Pair, i: Int, i_end: Int, j: Int, j_end: Int) -> Bool {
  i <= pair.first < i_end and j <= pair.second < j_end
}

// What a pair scores, if it's within these spans.
pub spec fn share(problem: Problem, pair: Pair, i: Int, i_end: Int, j: Int, j_end: Int) -> Int {
  if is_within(pair, i, i_end, j, j_end) {
    cell(problem.scores, pair.first, pair.second)
  } else {
    0
  }
}

// Any pairing makes one of the recurrence's three choices: if it uses both node i and node j, it
// can only keep their order by pairing them with each other.
pub proof fn none_scores_more(
  problem: Problem,
  pairs: [Pair],
  i: Int,
  i_end: Int,
  j: Int,
  j_end: Int,
) {
  require is_valid(problem, pairs),
    problem.first.is_closed(i, i_end),
    problem.second.is_closed(j, j_end)
  decreases i_end - i + j_end - j
  claim pairs.sum(pair => share(problem, pair, i, i_end, j, j_end))
    <= problem.most(i, i_end, j, j_end)

  if i == i_end or j == j_end { return }

  three_choices(problem, i, i_end, j, j_end)
  if pairs.find_where(pair => pair.first == i and pair.second == j) is some(at) {
    (after_i, after_j) = (problem.first.ends[i], problem.second.ends[j])
    none_scores_more(problem, pairs, i + 1, after_i, j + 1, after_j)
    none_scores_more(problem, pairs, after_i, i_end, after_j, j_end)
    sum_differs_at(
      pairs,
      at,
      pair => share(problem, pair, i, i_end, j, j_end),
      pair => share(problem, pair, i + 1, after_i, j + 1, after_j)
        + share(problem, pair, after_i, i_end, after_j, j_end),
    )
  } else {
    if pairs.any(pair => pair.first == i and is_within(pair, i, i_end, j, j_end)) {
      none_scores_more(problem, pairs, i, i_end, j + 1, j_end)
    } else {
      none_scores_more(problem, pairs, i + 1, i_end, j, j_end)
    }
  }
}

// Whether a pair is to the left of a window in both forests, or to its right, or above it. Then it
// can be in a pairing with any pair in the window.
pub spec fn is_clear_of(problem: Problem, pair: Pair, window: Window) -> Bool {
  if pair.first >= problem.first.ends.size or pair.second >= problem.second.ends.size {
    return false
  }

  (first, second) = (window.first, window.second)
  (first_end, second_end) = (problem.first.ends[pair.first], problem.second.ends[pair.second])
  (first_end <= first.from and second_end <= second.from)
    or (first.end <= pair.first and second.end <= pair.second)
    or (pair.first < first.from
      and first.end <= first_end
      and pair.second < second.from
      and second.end <= second_end)
}

pub spec fn are_apart(a: Window, b: Window) -> Bool {
  (a.first.end <= b.first.from and a.second.end <= b.second.from)
    or (b.first.end <= a.first.from and b.second.end <= a.second.from)
}

// Whether `pairs` is a pairing, and will still be one however each pending window is paired.
pub spec fn is_partial(problem: Problem, pairs: [Pair], pending: [Window]) -> Bool {
  is_valid(problem, pairs)
    and (every window in pending {
      problem.is_closed(window) and every pair in pairs { is_clear_of(problem, pair, window) }
    })
    and every s, a in pending {
      every t, b in pending { s == t or are_apart(a, b) }
    }
}

// Whether a window could be added to `pending`.
pub spec fn is_free(problem: Problem, pairs: [Pair], pending: [Window], window: Window) -> Bool {
  problem.is_closed(window)
    and (every pair in pairs { is_clear_of(problem, pair, window) })
    and every other in pending { are_apart(other, window) }
}

// What will have been scored once each pending window is paired at its best.
pub spec fn promised(problem: Problem, pairs: [Pair], pending: [Window]) -> Int {
  score_of(problem.scores, pairs) + pending.sum(window => problem.most_in(window))
}
