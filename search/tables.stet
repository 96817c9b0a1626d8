// The Zhang-Shasha algorithm, on shapes and numbers alone.
//
// Deleting one forest and inserting the other is always possible, and each pair of nodes that's
// kept saves something on that. So this looks for the greatest saving, and not for the least cost.
// It's the same search, but all of its edge cases are 0. Nodes are in preorder, where the paper has
// postorder, so the tables are filled from right to left.
import ../trees/pairing { Pair }
import ./shape { Shape, Span }

// A span of each forest.
data Window { first: Span, second: Span }

fn Window.is_empty(self) -> Bool { @first.is_empty() or @second.is_empty() }

type Tables {
  // What's saved by pairing nodes i and j, along with the best pairing of their descendants once
  // that's known.
  paired: List<List<Int>>,
  // The most that can be saved in the current window, from nodes i and j to its ends.
  best: List<List<Int>>,
}

// The pairs are in no particular order.
pub data Found { pairs: List<Pair>, saving: Int }

// Returns a pairing that saves the most, if pairing nodes i and j saves `savings[i][j]`.
pub fn best_pairing(first: Shape, second: Shape, take savings: List<List<Int>>) -> Found {
  var tables = Tables.solved(first, second, savings)
  whole = Window { first: first.whole(), second: second.whole() }
  tables.fill(first, second, whole)
  saving = tables.best[0][0]

  // Keeping every window's `best` would take too much memory, so each is worked out again if the
  // pairing leads into it.
  var pairs = List<Pair>(), pending = List<Window>()
  tables.trace(first, second, whole, edit pairs, edit pending)
  while pending.pop() is some(window) {
    tables.fill(first, second, window)
    tables.trace(first, second, window, edit pairs, edit pending)
  }

  Found { pairs, saving }
}

// Follows the choices that gave a window its `best`, and adds their pairs to `pairs`. A pair's
// descendants are added to `pending` if they need a window of their own.
fn Tables.trace(
  self,
  first: Shape,
  second: Shape,
  window: Window,
  edit pairs: List<Pair>,
  edit pending: List<Window>,
) {
  var i = window.first.from, j = window.second.from
  while i < window.first.end and j < window.second.end {
    inside = Window { first: first.descendants(i), second: second.descendants(j) }
    if @best[i][j] == @paired[i][j] + @best[inside.first.end][inside.second.end] {
      pairs.push(Pair { first: i, second: j })
      if inside.first.end == window.first.end and inside.second.end == window.second.end {
        (i, j) = (i + 1, j + 1)
      } else {
        if not inside.is_empty() { pending.push(inside) }
        (i, j) = (inside.first.end, inside.second.end)
      }
    } else if @best[i][j] == @best[i + 1][j] {
      i += 1
    } else {
      j += 1
    }
  }
}

// Makes tables in which `paired` is complete.
fn Tables.solved(first: Shape, second: Shape, take savings: List<List<Int>>) -> Tables {
  best = List.filled_by(first.ends.size + 1, _ => List.filled(second.ends.size + 1, 0))
  var tables = Tables { paired: savings, best }

  // A window needs the pairs of the subtrees inside it, which end no later than it does.
  second_spans = second.key_spans()
  for first_span in first.key_spans() {
    if first_span.is_empty() { continue }
    for second_span in second_spans {
      if second_span.is_empty() { continue }
      tables.solve(first, second, Window { first: first_span, second: second_span })
    }
  }

  tables
}

// Completes `paired` for all the pairs of nodes whose subtrees end where the window does.
fn Tables.solve(edit self, first: Shape, second: Shape, window: Window) {
  columns = window.second
  @clear_last_row(window)
  for i in reverse window.first.from..window.first.end {
    @fill_row(first, second, i, columns)
    if first.ends[i - 1] == window.first.end {
      add_descendants(edit @paired[i - 1], @best[i], second, columns)
    }
  }
}

// Completes a node's row of `paired` where the other node ends with `columns`. `inside` is the row
// of `best` for its first child.
fn add_descendants(edit paired: [Int], inside: [Int], second: Shape, columns: Span) {
  for j in columns.from..columns.end {
    if second.ends[j - 1] == columns.end { paired[j - 1] += inside[j] }
  }
}

// Works out `best` for a window whose part of `paired` is complete.
fn Tables.fill(edit self, first: Shape, second: Shape, window: Window) {
  @clear_last_row(window)
  for i in reverse window.first.from..window.first.end {
    @fill_row(first, second, i, window.second)
  }
}

fn Tables.clear_last_row(edit self, window: Window) {
  @best[window.first.end][window.second.from..window.second.end + 1].fill(0)
}

inline fn Tables.fill_row(edit self, first: Shape, second: Shape, i: Size, columns: Span) {
  fill_cells(edit @best[i], @best[i + 1..], first.ends[i] - i - 1, @paired[i], second, columns)
}

// The hot loop. `later` is the rows below this one, of which the first `descendants` are for the
// descendants of this row's node.
inline fn fill_cells(
  edit row: [Int],
  later: [List<Int>],
  descendants: Size,
  paired: [Int],
  second: Shape,
  columns: Span,
) {
  next = later[0][..]
  after_subtree = later[descendants][..]
  var best = 0
  row[columns.end] = 0
  for j in reverse columns.from..columns.end {
    // Leave out node j, or leave out this row's node, or pair the two.
    best = max(best, max(next[j], paired[j] + after_subtree[second.ends[j]]))
    row[j] = best
  }
}
