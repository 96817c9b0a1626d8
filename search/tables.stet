// The Zhang-Shasha algorithm, on shapes and numbers alone.
//
// Deleting one forest and inserting the other is always possible, and each pair of nodes that's
// kept saves something on that. So this looks for the greatest saving, and not for the least cost.
// It's the same search, but all of its edge cases are 0. Nodes are in preorder, where the paper has
// postorder, so the tables are filled from right to left.
import ./shape { Shape, Span }

// A span of each forest.
data Window { first: Span, second: Span }

fn Window.is_empty(self) -> Bool { @first.is_empty() or @second.is_empty() }

type Tables {
  // What's saved by pairing nodes i and j, along with the best pairing of their descendants once
  // that's known.
  paired: List<List<Int>>,
  // The most that can be saved in the current window, from nodes i and j to its ends.
  best: List<List<Int>>,
}

// Returns the most that a pairing can save, if pairing nodes i and j saves `savings[i][j]`.
pub fn best_saving(first: Shape, second: Shape, take savings: List<List<Int>>) -> Int {
  var tables = Tables.solved(first, second, savings)
  tables.fill(first, second, Window { first: first.whole(), second: second.whole() })
  tables.best[0][0]
}

// Makes tables in which `paired` is complete.
fn Tables.solved(first: Shape, second: Shape, take savings: List<List<Int>>) -> Tables {
  best = List.filled_by(first.ends.size + 1, _ => List.filled(second.ends.size + 1, 0))
  var tables = Tables { paired: savings, best }

  // A window needs the pairs of the subtrees inside it, which end no later than it does.
  second_spans = second.key_spans()
  for first_span in first.key_spans() {
    if first_span.is_empty() { continue }
    for second_span in second_spans {
      if second_span.is_empty() { continue }
      tables.solve(first, second, Window { first: first_span, second: second_span })
    }
  }

  tables
}

// Completes `paired` for all the pairs of nodes whose subtrees end where the window does.
fn Tables.solve(edit self, first: Shape, second: Shape, window: Window) {
  columns = window.second
  @clear_last_row(window)
  for i in reverse window.first.from..window.first.end {
    @fill_row(first, second, i, columns)
    if first.ends[i - 1] == window.first.end {
      add_descendants(edit @paired[i - 1], @best[i], second, columns)
    }
  }
}

// Completes a node's row of `paired` where the other node ends with `columns`. `inside` is the row
// of `best` for its first child.
fn add_descendants(edit paired: [Int], inside: [Int], second: Shape, columns: Span) {
  for j in columns.from..columns.end {
    if second.ends[j - 1] == columns.end { paired[j - 1] += inside[j] }
  }
}

// Works out `best` for a window whose part of `paired` is complete.
fn Tables.fill(edit self, first: Shape, second: Shape, window: Window) {
  @clear_last_row(window)
  for i in reverse window.first.from..window.first.end {
    @fill_row(first, second, i, window.second)
  }
}

fn Tables.clear_last_row(edit self, window: Window) {
  @best[window.first.end][window.second.from..window.second.end + 1].fill(0)
}

inline fn Tables.fill_row(edit self, first: Shape, second: Shape, i: Size, columns: Span) {
  fill_cells(edit @best[i], @best[i + 1..], first.ends[i] - i - 1, @paired[i], second, columns)
}

// The hot loop. `later` is the rows below this one, of which the first `descendants` are for the
// descendants of this row's node.
inline fn fill_cells(
  edit row: [Int],
  later: [List<Int>],
  descendants: Size,
  paired: [Int],
  second: Shape,
  columns: Span,
) {
  next = later[0][..]
  after_subtree = later[descendants][..]
  var best = 0
  row[columns.end] = 0
  for j in reverse columns.from..columns.end {
    // Leave out node j, or leave out this row's node, or pair the two.
    best = max(best, max(next[j], paired[j] + after_subtree[second.ends[j]]))
    row[j] = best
  }
}
