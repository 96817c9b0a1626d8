// Reads a best pairing out of the tables, by following the choices that gave the highest score.
import ../trees/pairing { Pair }
import ./pairings { is_free, is_partial, promised }
import ./problem { Problem, Window, most_fits, three_choices }
import ./rows { Count, Row, can_store, is_grid_of, values }
import ./shape { Span }
import ./tables as filling { Choice, has_choices_from }
import ./ties { misses_none }
import ./twins { stays_level }

// The pairs are in no particular order.
pub data Found { pairs: List<Pair>, score: i128 }

// Whether this is a pairing, that's what it scores, no other scores more, and no pair can be added
// for nothing.
pub spec fn Found.is_best(self, problem: Problem) -> Bool {
  pairings.is_valid(problem, @pairs)
    and pairings.score_of(problem.scores, @pairs) == @score
    and 0 <= @score <= problem.stakes.total()
    and pairings.is_unbeaten(problem, @score)
    and ties.is_full(problem, @pairs)
}

// Returns a pairing that scores the most. `scores` is the problem's table.
internal fn best_pairing<C: Count>(problem: Problem, take scores: List<Row<C>>) -> Found {
  proved require values(scores) == problem.scores,
    can_store<C>(problem.scores, problem.stakes),
    is_grid_of(scores, problem.first.ends.size, problem.second.ends.size)
  claim result.is_best(problem)
  claim if twins.are_twins(problem) { twins.are_level(result.pairs) }

  whole = Window { first: problem.first.whole(), second: problem.second.whole() }
  var (tables, score) = filling.solved(problem, scores, whole)
  proof pairings.most_is_unbeaten(problem)
  proof most_fits(problem, 0, whole.first.end, 0, whole.second.end)

  // Keeping every window's `choices` would take too much memory, so each is worked out again if the
  // pairing leads into it.
  var pairs = List<Pair>(), pending = List<Window>()
  proof ties.none_missed_at_first(problem, whole)
  trace_window(tables.choices, problem, whole, edit pairs, edit pending)

  // Each window is below its own node of the first forest, so this many passes are enough.
  for done in 0..whole.first.end {
    invariant tables.can_fill(problem)
    invariant is_partial(problem, pairs, pending) and promised(problem, pairs, pending) == score
    invariant misses_none(problem, pairs, pending) and stays_level(problem, pairs, pending)
    invariant backlog(pending) <= whole.first.end - done

    window = pending.pop() else break
    tables.fill(problem, window)
    trace_window(tables.choices, problem, window, edit pairs, edit pending)
  }

  prove pending.is_empty()
  proof ties.full_at_last(problem, pairs)
  Found { pairs, score }
}

// Follows the choices that gave a window its `best`, and adds their pairs to `pairs`. A pair's
// descendants are added to `pending` if they need a window of their own.
//
// A node of the first forest is only left out if no best pairing could add it to the pairs so far.
// So no pair can be added afterwards for nothing.
fn trace_window(
  choices: [List<Choice>],
  problem: Problem,
  window: Window,
  edit pairs: List<Pair>,
  edit pending: List<Window>,
) {
  spec goal = promised(problem, old pairs, old pending) + problem.most_in(window)
  proved require has_choices_from(choices, problem, window, window.first.from)
  proved require is_partial(problem, pairs, pending), is_free(problem, pairs, pending, window)
  proved require misses_none(problem, pairs, pending + [window])
  proved require stays_level(problem, pairs, pending + [window])
  claim is_partial(problem, pairs, pending) and promised(problem, pairs, pending) == goal
  claim misses_none(problem, pairs, pending) and stays_level(problem, pairs, pending)
  claim backlog(pending) <= backlog(old pending) + window.first.size()

  var rest = copy window
  while not rest.is_empty() {
    // The pairs so far can still be completed to a best pairing.
    invariant is_partial(problem, pairs, pending) and is_free(problem, pairs, pending, rest)
    invariant promised(problem, pairs, pending) + problem.most_in(rest) == goal

    // No best pairing that has them uses a node that was passed over.
    invariant misses_none(problem, pairs, pending + [rest])

    invariant stays_level(problem, pairs, pending + [rest])

    // Each window that's added is paid for by nodes that `rest` has lost.
    invariant backlog(pending) + rest.first.size() <= backlog(old pending) + window.first.size()
    decreases rest.first.end - rest.first.from

    proof twins.own_partner(problem, rest)
    if partner(choices, problem, rest) is some(j) {
      rest = pair_first_node(problem, rest, j, edit pairs, edit pending)
    } else {
      spec before = rest
      rest.first.from += 1
      proof ties.none_missed_by_skipping(problem, pairs, pending, before, rest)
    }
  }
}

// A window's first node is its first in the first forest. Returns the earliest node that any best
// pairing of the window pairs it with, or none if they all leave it out.
fn partner(choices: [List<Choice>], _problem: Problem, window: Window) -> Size? {
  proved require has_choices_from(choices, _problem, window, window.first.from)
  proved require _problem.is_closed(window), window.has_pairs()
  claim if result is some(j) {
    window.second.from <= j < window.second.end
      and _problem.most_with(window, j) == _problem.most_in(window)
  } else {
    ties.has_no_partner(_problem, window)
  }

  claim if _problem.most_with(window, window.second.from) == _problem.most_in(window) {
    result == window.second.from
  }

  i = window.first.from
  for j in window.second.from..window.second.end {
    invariant _problem.most(i, window.first.end, j, window.second.end) == _problem.most_in(window)
    invariant every k in window.second.from..j {
      _problem.most_with(window, k) != _problem.most_in(window)
    }

    proof ties.row_is_at_most(_problem, window, j + 1)

    // Each choice stands for one of the three ways to score the most.
    proof three_choices(_problem, i, window.first.end, j, window.second.end)
    match choices[i][j] {
      :pair => return j
      :skip_second => {}
      :skip_first => return none
    }
  }

  none
}

// Pairs a window's first node with node j, and returns what's left of the window.
fn pair_first_node(
  problem: Problem,
  window: Window,
  j: Size,
  edit pairs: List<Pair>,
  edit pending: List<Window>,
) -> Window {
  proved require window.has_pairs(),
    window.second.from <= j < window.second.end,
    problem.most_with(window, j) == problem.most_in(window)
  proved require is_partial(problem, pairs, pending), is_free(problem, pairs, pending, window)
  proved require misses_none(problem, pairs, pending + [window])
  claim result.first.end == window.first.end and result.second.end == window.second.end
  claim result.first.from > window.first.from and result.second.from > j
  claim is_partial(problem, pairs, pending) and is_free(problem, pairs, pending, result)
  claim promised(problem, pairs, pending) + problem.most_in(result)
    == promised(problem, old pairs, old pending) + problem.most_in(window)
  claim misses_none(problem, pairs, pending + [result])
  claim if j == window.first.from and stays_level(problem, old pairs, old pending + [window]) {
    stays_level(problem, pairs, pending + [result])
  }

  claim backlog(pending) + result.first.size() <= backlog(old pending) + window.first.size()

  pair = Pair { first: window.first.from, second: j }
  inside = Window {
    first: problem.first.descendants(pair.first),
    second: problem.second.descendants(j),
  }

  after = Window {
    first: Span { from: inside.first.end, end: window.first.end },
    second: Span { from: inside.second.end, end: window.second.end },
  }

  proof ties.none_missed_by_pairing(problem, pairs, pending, window, pair, inside, after)
  spec both = pending + [inside, after]
  pairs.push(pair)

  // If the descendants end where this window does, its `choices` are theirs too. Filling it again
  // would take cubic time on two chains.
  if inside.first.end == window.first.end and inside.second.end == window.second.end {
    return inside
  }

  if not inside.is_empty() { pending.push(inside) }
  proof ties.none_missed_in_empty(problem, pairs, both, pending + [after])
  after
}

// The pending windows, and their nodes in the first forest. Tracing a window makes this smaller,
// since each window that it adds is paid for by the node that was paired above it.
spec fn backlog(pending: [Window]) -> Int { pending.sum(window => 1 + window.first.size()) }
