// Why no pair can be added for nothing to the pairing that the search returns. None of this runs.
//
// If one could, that would be another best pairing, with all of the search's pairs and one more.
// But as the search traces its pairs, any best pairing that has them all has its others in the
// windows that are still to be traced. At the end there are no such windows.
import ../trees/pairing { Pair, can_add }
import ./pairings { is_valid, is_within, none_scores_more, precedes, score_of, share }
import ./problem { Problem, Window, cell }

// Whether this pair could be added to a pairing.
pub spec fn fits(problem: Problem, pairs: [Pair], extra: Pair) -> Bool {
  extra.first < problem.first.ends.size
    and extra.second < problem.second.ends.size
    and every pair in pairs {
      precedes(problem, pair, extra) or precedes(problem, extra, pair)
    }
}

// Whether every pair that could be added would make the pairing score less.
pub spec fn is_full(problem: Problem, pairs: [Pair]) -> Bool {
  every extra: Pair {
    if fits(problem, pairs, extra) { cell(problem.scores, extra.first, extra.second) < 0 }
  }
}

// The same, where ancestry is told by depths.
pub spec fn is_full_in_depths(
  first: [Int],
  second: [Int],
  scores: [List<i128>],
  pairs: [Pair],
) -> Bool {
  every i in 0..first.size {
    every j in 0..second.size {
      if can_add(first, second, pairs, i, j) { cell(scores, i, j) < 0 }
    }
  }
}

pub proof fn full_in_depths(problem: Problem, first: [Int], second: [Int], pairs: [Pair]) {
  require problem.first.describes(first), problem.second.describes(second)
  require is_valid(problem, pairs), is_full(problem, pairs)
  claim is_full_in_depths(first, second, problem.scores, pairs)
}

// Unlike a list in code, this can always have one more pair.
spec data Rival { pairs: List<Pair> }

// Whether the rival is a best pairing that has all of these pairs.
spec fn is_best_with(problem: Problem, rival: [Pair], pairs: [Pair]) -> Bool {
  is_valid(problem, rival)
    and score_of(problem.scores, rival)
      >= problem.most(0, problem.first.ends.size, 0, problem.second.ends.size)
    and every pair in pairs { rival.has(pair) }
}

spec fn is_in(pair: Pair, window: Window) -> Bool {
  is_within(pair, window.first.from, window.first.end, window.second.from, window.second.end)
}

spec fn score_in(problem: Problem, rival: [Pair], i: Int, i_end: Int, j: Int, j_end: Int) -> Int {
  rival.sum(pair => share(problem, pair, i, i_end, j, j_end))
}

spec fn is_best_in(problem: Problem, rival: [Pair], window: Window) -> Bool {
  (first, second) = (window.first, window.second)
  score_in(problem, rival, first.from, first.end, second.from, second.end)
    == problem.most_in(window)
}

// Whether the rival's other pairs are all in these windows, and score the most in each.
spec fn is_confined(problem: Problem, rival: [Pair], pairs: [Pair], windows: [Window]) -> Bool {
  (every window in windows { is_best_in(problem, rival, window) }) and every pair in rival {
    pairs.has(pair) or any window in windows { is_in(pair, window) }
  }
}

// Whether every best pairing that has these pairs is confined to these windows.
pub spec fn misses_none(problem: Problem, pairs: [Pair], windows: [Window]) -> Bool {
  opaque

  every rival: Rival {
    if is_best_with(problem, rival.pairs, pairs) {
      is_confined(problem, rival.pairs, pairs, windows)
    }
  }
}

pub proof fn none_missed_at_first(problem: Problem, whole: Window) {
  require whole.first.from == 0, whole.first.end == problem.first.ends.size
  require whole.second.from == 0, whole.second.end == problem.second.ends.size
  claim misses_none(problem, [], [whole])

  prove every rival: Rival {
    if is_best_with(problem, rival.pairs, []) { is_confined(problem, rival.pairs, [], [whole]) }
  } by {
    none_scores_more(problem, rival.pairs, 0, whole.first.end, 0, whole.second.end)
  }
}

pub proof fn full_at_last(problem: Problem, pairs: [Pair]) {
  require is_best_with(problem, pairs, []), misses_none(problem, pairs, [])
  claim is_full(problem, pairs)

  prove every extra: Pair {
    if fits(problem, pairs, extra) { cell(problem.scores, extra.first, extra.second) < 0 }
  } by {
    rival = Rival { pairs: pairs + [extra] }
    prove is_valid(problem, rival.pairs)
    prove not pairs.has(extra) and rival.pairs[pairs.size] == extra
    prove not is_confined(problem, rival.pairs, pairs, [])
    prove not is_best_with(problem, rival.pairs, pairs)
  }
}

// Empty windows can be dropped.
pub proof fn none_missed_in_empty(problem: Problem, pairs: [Pair], all: [Window], kept: [Window]) {
  require misses_none(problem, pairs, all), every window in kept { all.has(window) }
  require every window in all { window.is_empty() or kept.has(window) }
  claim misses_none(problem, pairs, kept)
}

// A rival that pairs a window's first node has its other pairs there below that pair or after it.
proof fn splits_at(problem: Problem, rival: [Pair], window: Window, at: Int) {
  require is_valid(problem, rival), problem.is_closed(window), 0 <= at < rival.size
  require rival[at].first == window.first.from, is_in(rival[at], window)

  spec i = rival[at].first
  spec j = rival[at].second
  spec after_i = problem.first.ends[i]
  spec after_j = problem.second.ends[j]
  spec below = score_in(problem, rival, i + 1, after_i, j + 1, after_j)
  spec after = score_in(problem, rival, after_i, window.first.end, after_j, window.second.end)
  claim score_in(problem, rival, i, window.first.end, window.second.from, window.second.end)
    == cell(problem.scores, i, j) + below + after
  claim below <= problem.most_below(i, j)
    and after <= problem.most(after_i, window.first.end, after_j, window.second.end)

  none_scores_more(problem, rival, i + 1, after_i, j + 1, after_j)
  none_scores_more(problem, rival, after_i, window.first.end, after_j, window.second.end)
  sum_differs_at(
    rival,
    at,
    pair => share(problem, pair, i, window.first.end, window.second.from, window.second.end),
    pair => share(problem, pair, i + 1, after_i, j + 1, after_j)
      + share(problem, pair, after_i, window.first.end, after_j, window.second.end),
  )
}

pub proof fn none_missed_by_pairing(
  problem: Problem,
  pairs: [Pair],
  pending: [Window],
  window: Window,
  pair: Pair,
  inside: Window,
  after: Window,
) {
  require problem.is_closed(window), pair.first == window.first.from, is_in(pair, window)
  require problem.most_with(window, pair.second) == problem.most_in(window)
  require inside.first.from == pair.first + 1, inside.second.from == pair.second + 1
  require inside.first.end == problem.first.ends[pair.first],
    inside.second.end == problem.second.ends[pair.second]
  require after.first.from == inside.first.end, after.second.from == inside.second.end
  require after.first.end == window.first.end, after.second.end == window.second.end
  require misses_none(problem, pairs, pending + [window])
  claim misses_none(problem, pairs + [pair], pending + [inside, after])

  prove every rival: Rival {
    if is_best_with(problem, rival.pairs, pairs + [pair]) {
      is_confined(problem, rival.pairs, pairs + [pair], pending + [inside, after])
    }
  } by {
    prove rival.pairs.has(pair)
    if rival.pairs.find(pair) is some(at) { splits_at(problem, rival.pairs, window, at) }
    prove every other in rival.pairs {
      if is_in(other, window) { other == pair or is_in(other, inside) or is_in(other, after) }
    }
  }
}

// Whether no way to pair a window's first node scores the most.
pub spec fn has_no_partner(problem: Problem, window: Window) -> Bool {
  every j in window.second.from..window.second.end {
    problem.most_with(window, j) != problem.most_in(window)
  }
}

pub proof fn none_missed_by_skipping(
  problem: Problem,
  pairs: [Pair],
  pending: [Window],
  window: Window,
  rest: Window,
) {
  require problem.is_closed(window), not window.is_empty(), has_no_partner(problem, window)
  require rest.first.from == window.first.from + 1,
    rest.first.end == window.first.end,
    rest.second == window.second
  require misses_none(problem, pairs, pending + [window])
  claim problem.most_in(rest) == problem.most_in(window)
  claim misses_none(problem, pairs, pending + [rest])

  row_is_at_most(problem, window, window.second.from)
  prove every rival: Rival {
    if is_best_with(problem, rival.pairs, pairs) {
      is_confined(problem, rival.pairs, pairs, pending + [rest])
    }
  } by {
    prove every at, pair in rival.pairs {
      if is_in(pair, window) { is_in(pair, rest) }
    } by {
      if pair.first == window.first.from { splits_at(problem, rival.pairs, window, at) }
    }

    sum_same(
      rival.pairs,
      pair => share(
        problem, pair, window.first.from, window.first.end, window.second.from, window.second.end,
      ),
      pair => share(
        problem, pair, rest.first.from, rest.first.end, rest.second.from, rest.second.end,
      ),
    )
  }
}

// From column j on, the most comes from leaving the first node out or from one of its pairs.
pub proof fn row_is_at_most(problem: Problem, window: Window, j: Int) {
  require problem.is_closed(window),
    not window.is_empty(),
    window.second.from <= j <= window.second.end

  spec i = window.first.from
  spec most = problem.most(i, window.first.end, j, window.second.end)

  decreases window.second.end - j

  claim every k in j..window.second.end { problem.most_with(window, k) <= most }
  claim most == problem.most(i + 1, window.first.end, j, window.second.end)
    or any k in j..window.second.end { problem.most_with(window, k) == most }

  if j == window.second.end { return }

  row_is_at_most(problem, window, j + 1)
}
