// Why the search pairs each node of a forest with itself, when it's given that forest twice. None
// of this runs.
//
// Other pairings can tie with that one, as when edits are free. But the search takes a node's
// earliest partner, and in a window whose two spans are the same, that's the node itself.
import ../trees/pairing { Pair }
import ./problem { Problem, Window, cell, most_is_at_stake }
import ./stakes { Stakes }

// Whether pairing any node with itself scores all that's at stake for it.
pub spec fn keeping_is_free(scores: [List<i128>], stakes: Stakes) -> Bool {
  stakes.first.size == stakes.second.size
    and every at, stake in stakes.first { cell(scores, at, at) == stake + stakes.second[at] }
}

pub spec fn are_twins(problem: Problem) -> Bool {
  problem.first.ends == problem.second.ends and keeping_is_free(problem.scores, problem.stakes)
}

pub spec fn are_level(pairs: [Pair]) -> Bool {
  every pair in pairs { pair.first == pair.second }
}

// Whether twins have so far been paired node for node, and have the same nodes left.
pub spec fn stays_level(problem: Problem, pairs: [Pair], windows: [Window]) -> Bool {
  if are_twins(problem) {
    are_level(pairs) and every window in windows { window.first == window.second }
  } else {
    true
  }
}

pub proof fn own_partner(problem: Problem, window: Window) {
  require problem.is_closed(window), not window.is_empty()
  claim if are_twins(problem) and window.first == window.second {
    problem.most_with(window, window.second.from) == problem.most_in(window)
  }

  if are_twins(problem) and window.first == window.second {
    (at, end) = (window.first.from, window.first.end)
    all_is_scored(problem, at + 1, problem.first.ends[at])
    all_is_scored(problem, problem.first.ends[at], end)
  }
}

proof fn all_is_scored(problem: Problem, from: Int, end: Int) {
  require are_twins(problem), problem.first.is_closed(from, end)
  decreases end - from
  claim problem.most(from, end, from, end)
    == problem.stakes.first[from..end].sum() + problem.stakes.second[from..end].sum()

  most_is_at_stake(problem, from, end, from, end)
  if from == end { return }

  all_is_scored(problem, from + 1, problem.first.ends[from])
  all_is_scored(problem, problem.first.ends[from], end)
}
