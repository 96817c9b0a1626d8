// Fills the Zhang-Shasha algorithm's tables, from shapes and numbers alone.
//
// It looks for the highest score, and not for the least cost (see ranking.stet). It's the same
// search, but all of its edge cases are 0. Nodes are in preorder, where the paper has postorder, so
// the tables are filled from right to left.
part table_invariants

import ./problem { Problem, Window, cell, is_grid, most_fits, subtrees_fit, three_choices }
import ./rows { Count, Row, can_store, is_grid_of, larger, never_carries, values }
import ./shape { Shape, Span }
import ./slots { are_slots, row_slots }

// How far ahead `paired` is fetched, and how many of its scores come in each cache line.
const rows_ahead = 4
const columns_ahead = 32
const columns_per_line = 8

internal type Tables<C: Count> {
  // What's scored by pairing nodes i and j, along with the best pairing of their descendants once
  // that's known.
  paired: List<Row<C>>,
  // The most that can be scored in the current window, from nodes i and j to its ends. Row i is at
  // `slots[i]`, for as long as it's needed.
  best: List<Row<C>>,
  slots: List<Size>,
  // The row of `best` that's being made.
  row: Row<C>,
  // How the most is scored from nodes i and j on, if the window is being traced.
  pub readonly choices: List<List<Choice>>,
}

// Nodes i and j are paired, or node j is left out, or node i is. A tie goes to the earliest of
// these.
internal type Choice = pair | skip_second | skip_first

// Returns tables whose `choices` are for the window of the whole forests, and the most that can be
// scored in it. `scores` is the problem's table.
internal fn solved<C: Count>(
  problem: Problem,
  take scores: List<Row<C>>,
  whole: Window,
) -> (Tables<C>, i128) {
  proved require values(scores) == problem.scores,
    can_store<C>(problem.scores, problem.stakes),
    is_grid_of(scores, problem.first.ends.size, problem.second.ends.size)
  proved require whole.first.from == 0, whole.first.end == problem.first.ends.size
  proved require whole.second.from == 0, whole.second.end == problem.second.ends.size
  claim result.0.can_fill(problem) and has_choices_from(result.0.choices, problem, whole, 0)
  claim result.1 == problem.most_in(whole)

  var tables = Tables<C>.nearly_solved(problem, scores)
  tables.solve(problem, whole, is_traced: true)
  top = tables.best[tables.slots[0]]
  score = i128(top.high(0)) * C.base + top.low(0)
  (tables, score)
}

// Makes tables in which `paired` is complete, but for the subtrees that end with both forests.
// Those are left for the window of the whole forests, which has to be filled anyway to be traced.
fn Tables.nearly_solved(problem: Problem, take scores: List<Row<C>>) -> Tables<C> {
  spec n = problem.first.ends.size
  spec m = problem.second.ends.size
  proved require values(scores) == problem.scores,
    can_store<C>(problem.scores, problem.stakes),
    is_grid_of(scores, problem.first.ends.size, problem.second.ends.size)
  claim result.has_room(problem) and is_solved_before(result.paired, problem, n, m, n)

  slots = row_slots(problem.first)
  row = Row<C>.blank(problem.second.ends.size + 1)
  best = List.filled((slots.max() else 0) + 1, row)
  choices =
    List.filled_by(problem.first.ends.size, _ => List.filled(problem.second.ends.size, Choice.pair))
  var tables = Tables { paired: scores, best, slots, row, choices }

  // A window needs the pairs of the subtrees inside it, which end no later than it does.
  first_spans = problem.first.key_spans()
  second_spans = problem.second.key_spans()
  for i_end, first in first_spans {
    // Every pair whose first subtree ends before this span is complete, and no other is touched.
    invariant is_solved_before(tables.paired, problem, i_end, 0, i_end)

    if first.is_empty() { continue }
    for j_end, second in second_spans {
      invariant tables.has_room(problem)
        and is_solved_before(tables.paired, problem, i_end, j_end, i_end)

      if second.is_empty() { continue }
      if i_end == problem.first.ends.size and j_end == problem.second.ends.size { return tables }
      tables.solve(problem, Window { first, second }, is_traced: false)
    }
  }

  tables
}

// Completes `paired` for all the pairs of nodes whose subtrees end where the window does.
inline fn Tables.solve(edit self, problem: Problem, window: Window, is_traced: Bool) {
  spec i_end = window.first.end
  spec j_end = window.second.end
  proved require @has_room(problem), problem.is_closed(window)
  proved require every i, end in problem.first.ends {
    if end == i_end { window.first.from <= i + 1 }
  }

  proved require every j, end in problem.second.ends {
    if end == j_end { window.second.from <= j + 1 }
  }

  proved require is_solved_before(@paired, problem, i_end, j_end, i_end)
  claim @has_room(problem) and is_solved_before(@paired, problem, i_end, j_end + 1, i_end)
  claim @has_row(problem, window, window.first.from)
  claim if is_traced {
    has_choices_from(@choices, problem, window, window.first.from)
  }

  @clear_last_row(problem, window)
  for i in reverse window.first.from..window.first.end {
    invariant is_solved_before(@paired, problem, i_end, j_end, i - 1)

    // No row that an earlier node needs has lost its slot.
    invariant @has_room(problem) and @has_rows_from(problem, window, i)

    @fill_row(problem, window, i, is_traced)
    if i > 0 and problem.first.ends[i - 1] == window.first.end {
      proof subtrees_fit(problem)
      proof rows.subtrees_never_carry<C>(problem)
      add_descendants(edit @paired[i - 1], @best[@slots[i]], problem.second, window.second)
    }
  }
}

// Completes a node's row of `paired` where the other node ends with `columns`. `inside` is the row
// of `best` for its first child.
fn add_descendants<C: Count>(edit paired: Row<C>, inside: Row<C>, second: Shape, columns: Span) {
  proved require paired.size() == second.ends.size,
    inside.size() == paired.size() + 1,
    columns.end <= paired.size()
  proved require every j in max(columns.from, 1)..columns.end {
    if second.ends[j - 1] == columns.end {
      inside.value(j) >= 0
        and paired.value(j - 1) + inside.value(j) <= C.largest
        and paired.value(j - 1).floor_mod(C.base) + inside.value(j).floor_mod(C.base) < C.base
    }
  }

  claim every j, end in second.ends {
    paired.value(j)
      == (old paired).value(j)
        + if end == columns.end and columns.from <= j + 1 < end { inside.value(j + 1) } else { 0 }
  }

  for j in max(columns.from, 1)..columns.end {
    if second.ends[j - 1] == columns.end {
      paired.set(j - 1, paired.high(j - 1) + inside.high(j), paired.low(j - 1) + inside.low(j))
    }
  }
}

// Works out `best` and `choices` for a window.
internal fn Tables.fill(edit self, problem: Problem, window: Window) {
  proved require @can_fill(problem), problem.is_closed(window)
  claim @can_fill(problem)
    and @paired == old @paired
    and @has_rows_from(problem, window, window.first.from)
    and has_choices_from(@choices, problem, window, window.first.from)

  @clear_last_row(problem, window)
  for i in reverse window.first.from..window.first.end {
    @fill_row(problem, window, i, is_traced: true)
  }
}

// Works out row i of `choices` from that row of `best`, and the one that follows node i's subtree.
fn choose<C: Count>(
  edit choices: [Choice],
  row: Row<C>,
  after_subtree: Row<C>,
  paired: Row<C>,
  problem: Problem,
  window: Window,
  _i: Size,
) {
  proved require problem.is_closed(window), window.first.from <= _i < window.first.end
  proved require choices.size == problem.second.ends.size, is_row(row, problem, window, _i)
  proved require can_store<C>(problem.scores, problem.stakes)
  proved require is_row(after_subtree, problem, window, problem.first.ends[_i])
  proved require every j in window.second.from..window.second.end {
    is_solved(paired, problem, _i, j)
  }

  claim are_choices(choices, problem, window, _i)

  ends = problem.second.ends[..]
  for j in window.second.from..window.second.end {
    skip: Choice = if row.high(j + 1) == row.high(j) and row.low(j + 1) == row.low(j) {
      :skip_second
    } else {
      :skip_first
    }

    proof never_carries<C>(problem, _i, window.first.end, j, window.second.end)
    (high, low) = sum(paired, j, after_subtree, ends[j])
    choices[j] = if high == row.high(j) and low == row.low(j) { :pair } else { skip }
  }
}

fn Tables.clear_last_row(edit self, _problem: Problem, window: Window) {
  proved require @has_room(_problem), _problem.is_closed(window)
  claim @has_room(_problem)
    and @paired == old @paired
    and @has_rows_from(_problem, window, window.first.end)

  edit row = @best[@slots[window.first.end]]
  for j in window.second.from..window.second.end + 1 { row.set(j, 0, 0) }
}

// Works out row i of `best`, and of `choices` too if the window will be traced.
inline fn Tables.fill_row(edit self, problem: Problem, window: Window, i: Size, is_traced: Bool) {
  proved require @has_room(problem),
    problem.is_closed(window),
    window.first.from <= i < window.first.end
  proved require @has_rows_from(problem, window, i + 1)
  proved require every j in window.second.from..window.second.end {
    is_solved(@paired[i], problem, i, j)
  }

  proved require if is_traced { has_choices_from(@choices, problem, window, i + 1) }
  claim @has_room(problem) and @paired == old @paired and @has_rows_from(problem, window, i)
  claim if is_traced { has_choices_from(@choices, problem, window, i) }

  // A narrow window reads only a little of each row, so the processor can't guess what comes next.
  if i >= rows_ahead {
    @paired[i - rows_ahead].prefetch(window.second.end - 1)
    if window.second.end - window.second.from > columns_per_line {
      for back in columns_per_line..columns_ahead by columns_per_line {
        @paired[i - rows_ahead].prefetch(max(window.second.end - 1 - back, window.second.from))
      }
    }
  }

  next = @best[@slots[i + 1]]
  after_subtree = @best[@slots[problem.first.ends[i]]]
  fill_cells(edit @row, next, after_subtree, @paired[i], problem, window, i)
  if is_traced {
    choose(edit @choices[i], @row, after_subtree, @paired[i], problem, window, i)
  }

  swap(edit @row, edit @best[@slots[i]])
}

// The hot loop. `next` and `after_subtree` are the rows of `best` that follow node i and its
// subtree.
inline fn fill_cells<C: Count>(
  edit row: Row<C>,
  next: Row<C>,
  after_subtree: Row<C>,
  paired: Row<C>,
  problem: Problem,
  window: Window,
  i: Size,
) {
  proved require problem.is_closed(window), window.first.from <= i < window.first.end
  proved require row.size() == problem.second.ends.size + 1
  proved require is_row(next, problem, window, i + 1)
  proved require can_store<C>(problem.scores, problem.stakes)
  proved require is_row(after_subtree, problem, window, problem.first.ends[i])
  proved require every j in window.second.from..window.second.end {
    is_solved(paired, problem, i, j)
  }

  claim is_row(row, problem, window, i)

  ends = problem.second.ends[..]
  var best_high = 0, best_low = 0
  row.set(window.second.end, 0, 0)
  for j in reverse window.second.from..window.second.end {
    invariant 0 <= best_low < C.base
    invariant best_high * C.base + best_low
      == problem.most(i, window.first.end, j, window.second.end)
    invariant every k in j..window.second.end + 1 {
      row.value(k) == problem.most(i, window.first.end, k, window.second.end)
    }

    // Leave out node j, or leave out node i, or pair the two.
    proof three_choices(problem, i, window.first.end, j, window.second.end)
    proof most_fits(problem, i, window.first.end, j, window.second.end)
    proof never_carries<C>(problem, i, window.first.end, j, window.second.end)
    (high, low) = sum(paired, j, after_subtree, ends[j])
    (most_high, most_low) = larger<C>(next.high(j), next.low(j), high, low)
    (best_high, best_low) = larger<C>(best_high, best_low, most_high, most_low)
    row.set(j, best_high, best_low)
  }
}

// Returns the digits of the sum of two scores, which mustn't carry. See WORKAROUNDS.md.
inline fn sum<C: Count>(a: Row<C>, i: Int, b: Row<C>, j: Int) -> (Int, Int) {
  (a.high(i) + b.high(j), a.low(i) + b.low(j))
}
