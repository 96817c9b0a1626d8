// What the tables hold as the search goes on. None of this runs.
part of tables

spec fn Tables.has_room(self, problem: Problem) -> Bool {
  is_grid_of(@paired, problem.first.ends.size, problem.second.ends.size)
    and is_grid_of(@best, @best.size, problem.second.ends.size + 1)
    and can_store<C>(problem.scores, problem.stakes)
    and are_slots(@slots, problem.first)
    and (every slot in @slots { slot < @best.size })
    and @row.size() == problem.second.ends.size + 1
    and is_grid(@choices, problem.first.ends.size, problem.second.ends.size)
}

// Whether `paired` is complete, so that any window can be filled.
internal spec fn Tables.can_fill(self, problem: Problem) -> Bool {
  @has_room(problem) and is_complete(@paired, problem)
}

// Whether this is row i of `best` for the window.
spec fn is_row<C: Count>(row: Row<C>, problem: Problem, window: Window, i: Int) -> Bool {
  window.second.end < row.size() and every j in window.second.from..window.second.end + 1 {
    row.value(j) == problem.most(i, window.first.end, j, window.second.end)
  }
}

spec fn Tables.has_row(self, problem: Problem, window: Window, i: Int) -> Bool {
  0 <= i < @slots.size and @slots[i] < @best.size and is_row(@best[@slots[i]], problem, window, i)
}

// Whether `best` has row `from`, and each later one that the window's earlier nodes will need.
spec fn Tables.has_rows_from(self, problem: Problem, window: Window, from: Int) -> Bool {
  @has_row(problem, window, from) and every i, end in problem.first.ends {
    if window.first.from <= i < from <= end { @has_row(problem, window, end) }
  }
}

spec fn choice_at(problem: Problem, window: Window, i: Int, j: Int) -> Choice {
  if not (0 <= i < problem.first.ends.size and 0 <= j < problem.second.ends.size) {
    return :skip_first
  }

  (i_end, j_end) = (window.first.end, window.second.end)
  most = problem.most(i, i_end, j, j_end)
  after = problem.most(problem.first.ends[i], i_end, problem.second.ends[j], j_end)
  if cell(problem.scores, i, j) + problem.most_below(i, j) + after == most { return :pair }
  if problem.most(i, i_end, j + 1, j_end) == most { :skip_second } else { :skip_first }
}

// Whether this is row i of `choices` for the window.
spec fn are_choices(row: [Choice], problem: Problem, window: Window, i: Int) -> Bool {
  window.second.end <= row.size and every j in window.second.from..window.second.end {
    row[j] == choice_at(problem, window, i, j)
  }
}

internal spec fn has_choices_from(
  choices: [List<Choice>],
  problem: Problem,
  window: Window,
  from: Int,
) -> Bool {
  0 <= from
    and window.first.end <= choices.size
    and every i in from..window.first.end { are_choices(choices[i], problem, window, i) }
}

// Whether row i of `paired` includes the descendants in column j.
spec fn is_solved<C: Count>(row: Row<C>, problem: Problem, i: Int, j: Int) -> Bool {
  0 <= i < problem.first.ends.size
    and 0 <= j < problem.second.ends.size
    and j < row.size()
    and row.value(j) == cell(problem.scores, i, j) + problem.most_below(i, j)
}

spec fn is_complete<C: Count>(paired: [Row<C>], problem: Problem) -> Bool {
  every i, row in paired {
    every j in 0..row.size() { is_solved(row, problem, i, j) }
  }
}

// Whether `paired` is solved for the pairs whose subtrees' ends come before `(i_end, j_end)`, and
// from row `from` on for those that have just those ends. The rest are as they were given.
spec fn is_solved_before<C: Count>(
  paired: [Row<C>],
  problem: Problem,
  i_end: Int,
  j_end: Int,
  from: Int,
) -> Bool {
  is_grid_of(paired, problem.first.ends.size, problem.second.ends.size)
    and every i, a in problem.first.ends {
      every j, b in problem.second.ends {
        is_done = a < i_end or (a == i_end and (b < j_end or (b == j_end and i >= from)))
        paired[i].value(j)
          == cell(problem.scores, i, j) + if is_done { problem.most_below(i, j) } else { 0 }
      }
    }
}
