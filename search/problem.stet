// What the search is asked, and the recurrence that it works out.
import ./shape { Shape, Span }
import ./stakes { Stakes }

// Pairing node i of the first shape with node j of the second scores `scores[i][j]`. The search
// overwrites the real table, so this one is only for proofs.
pub type Problem {
  pub readonly first: Shape,
  pub readonly second: Shape,
  pub readonly scores: ProofOnly<List<List<i128>>>,
  pub readonly stakes: ProofOnly<Stakes>,
}
  claim @stakes.cover(@scores, @first.ends.size, @second.ends.size)

internal fn Problem.new(
  take first: Shape,
  take second: Shape,
  scores: ProofOnly<List<List<i128>>>,
  stakes: ProofOnly<Stakes>,
) -> Problem {
  proved require stakes.cover(scores, first.ends.size, second.ends.size)

  Problem { first, second, scores, stakes }
}

// A span of each forest.
pub data Window { first: Span, second: Span }

pub fn Window.is_empty(self) -> Bool { @first.is_empty() or @second.is_empty() }

// The opposite, for a `proved require` to call. See WORKAROUNDS.md.
pub spec fn Window.has_pairs(self) -> Bool { @first.size() > 0 and @second.size() > 0 }

pub spec fn is_grid<T: Exact>(table: [List<T>], rows: Int, columns: Int) -> Bool {
  table.size == rows and every row in table { row.size == columns }
}

pub spec fn cell(table: [List<i128>], i: Int, j: Int) -> Int {
  if 0 <= i < table.size and 0 <= j < table[i].size { table[i][j] } else { 0 }
}

pub spec fn Problem.is_closed(self, window: Window) -> Bool {
  @first.is_closed(window.first.from, window.first.end)
    and @second.is_closed(window.second.from, window.second.end)
}

// The most that can be scored between the nodes in `i..i_end` and those in `j..j_end`. Either node
// i is left out, or node j is, or they're paired.
pub spec fn Problem.most(self, i: Int, i_end: Int, j: Int, j_end: Int) -> Int {
  opaque

  decreases max(i_end - i, 0) + max(j_end - j, 0)
  claim result >= 0

  if not (0 <= i < i_end <= @first.ends.size and 0 <= j < j_end <= @second.ends.size) { return 0 }
  (after_i, after_j) = (@first.ends[i], @second.ends[j])
  if after_i > i_end or after_j > j_end { return 0 }
  paired = cell(@scores, i, j)
    + @most(i + 1, after_i, j + 1, after_j)
    + @most(after_i, i_end, after_j, j_end)
  max(paired, max(@most(i + 1, i_end, j, j_end), @most(i, i_end, j + 1, j_end)))
}

pub spec fn Problem.most_in(self, window: Window) -> Int {
  @most(window.first.from, window.first.end, window.second.from, window.second.end)
}

// The most that can be scored between the descendants of nodes i and j.
pub spec fn Problem.most_below(self, i: Int, j: Int) -> Int {
  require 0 <= i < @first.ends.size, 0 <= j < @second.ends.size

  @most(i + 1, @first.ends[i], j + 1, @second.ends[j])
}

// The most that can be scored in a window by pairing the first node of its first span with node j.
pub spec fn Problem.most_with(self, window: Window, j: Int) -> Int {
  i = window.first.from
  if not (i < @first.ends.size and 0 <= j < @second.ends.size) { return 0 }
  cell(@scores, i, j)
    + @most_below(i, j)
    + @most(@first.ends[i], window.first.end, @second.ends[j], window.second.end)
}

pub proof fn nothing_in_empty(problem: Problem, i: Int, i_end: Int, j: Int, j_end: Int) {
  about problem.most(i, i_end, j, j_end)
  claim if i >= i_end or j >= j_end { problem.most(i, i_end, j, j_end) == 0 }
}

pub proof fn three_choices(problem: Problem, i: Int, i_end: Int, j: Int, j_end: Int) {
  require i < i_end,
    j < j_end,
    problem.first.is_closed(i, i_end),
    problem.second.is_closed(j, j_end)
  claim problem.most(i, i_end, j, j_end) == max(
    cell(problem.scores, i, j)
      + problem.most_below(i, j)
      + problem.most(problem.first.ends[i], i_end, problem.second.ends[j], j_end),
    max(problem.most(i + 1, i_end, j, j_end), problem.most(i, i_end, j + 1, j_end)),
  )
}

// No more can be scored between two spans than is at stake in them.
pub proof fn most_is_at_stake(problem: Problem, i: Int, i_end: Int, j: Int, j_end: Int) {
  require problem.first.is_closed(i, i_end), problem.second.is_closed(j, j_end)
  decreases i_end - i + j_end - j
  claim problem.most(i, i_end, j, j_end)
    <= problem.stakes.first[i..i_end].sum() + problem.stakes.second[j..j_end].sum()

  if i == i_end or j == j_end { return }

  (after_i, after_j) = (problem.first.ends[i], problem.second.ends[j])
  most_is_at_stake(problem, i + 1, i_end, j, j_end)
  most_is_at_stake(problem, i, i_end, j + 1, j_end)
  most_is_at_stake(problem, i + 1, after_i, j + 1, after_j)
  most_is_at_stake(problem, after_i, i_end, after_j, j_end)
}

pub proof fn most_fits(problem: Problem, i: Int, i_end: Int, j: Int, j_end: Int) {
  require problem.first.is_closed(i, i_end), problem.second.is_closed(j, j_end)
  claim problem.most(i, i_end, j, j_end) <= problem.stakes.total()

  most_is_at_stake(problem, i, i_end, j, j_end)
}

// What a pair scores along with its descendants is within the stakes too.
pub proof fn subtrees_fit(problem: Problem) {
  claim every i in 0..problem.first.ends.size {
    every j in 0..problem.second.ends.size {
      cell(problem.scores, i, j) + problem.most_below(i, j) <= problem.stakes.total()
    }
  } by {
    most_fits(problem, i, problem.first.ends[i], j, problem.second.ends[j])
  }
}
