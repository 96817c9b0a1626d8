// How a row of scores is stored, and why they can be added up a digit at a time.
//
// JavaScript is only quick with integers of up to 53 bits. It allocates each wider one, and each
// record. So a score is `high * base + low`, and those two digits are stored and passed around
// apart. In a narrow row, the high digit is the whole score, and the low one is always 0. In a wide
// row, the high digit is the saving, and the low one counts the unchanged nodes. The search is the
// same for both, and only this file tells them apart.
import ./problem { Problem, cell }
import ./stakes { Stakes }

// The type of a row's low digits.
internal trait Count: Plain {
  const is_wide: Bool
  const base: Int

  // The largest score that should be stored with such a digit.
  const largest: i128
  spec value(self) -> Int
  widened(self) -> Int
  last_digit(number: Int) -> Self
}

// For a narrow row.
internal data NoCount {}

pub NoCount is Count {
  is_wide = false
  base = 1
  largest = (1 << 53) - 1
  spec fn value(self) -> Int { 0 }
  fn widened(self) -> Int { 0 }
  fn last_digit(_number: Int) -> NoCount { NoCount {} }
}

pub u32 is Count {
  is_wide = true
  base = 1 << 32
  largest = (1 << (63 + 32)) - 1
  spec fn value(self) -> Int { self }
  inline fn widened(self) -> Int { self }
  inline fn last_digit(number: Int) -> u32 { u32.wrap(number) }
}

// For a forest with more nodes than a u32 can count. It's slower, and takes more memory.
internal data LongCount { count: Int } where 0 <= count < 1 << 49

pub LongCount is Count {
  is_wide = true
  base = 1 << 49
  largest = (1 << (63 + 49)) - 1
  spec fn value(self) -> Int { @count }
  fn widened(self) -> Int { @count }
  fn last_digit(number: Int) -> LongCount { LongCount { count: number.floor_mod(1 << 49) } }
}

// Narrow and wide rows aren't two types with a trait, since a member can't both be inlined and have
// its indexes proved.
internal type Row<C: Count> { highs: List<Int>, lows: List<C> }
  where lows.size == if C.is_wide { highs.size } else { 0 }

internal spec fn Row.size(self) -> Int { @highs.size }

// The score in column j.
internal spec fn Row.value(self, j: Int) -> Int {
  if not (0 <= j < @highs.size) { return 0 }
  if C.is_wide { @highs[j] * C.base + @lows[j].value() } else { @highs[j] }
}

// Returns a row whose scores have yet to be set.
internal fn Row.blank(size: Size) -> Row<C> {
  claim result.size() == size

  if not C.is_wide { return Row { highs: List.filled(size, 0), lows: [] } }

  // JavaScript stores a list in another way once it holds a number of over 32 bits, and a loop is
  // slower if it meets both kinds.
  Row { highs: List.filled(size, 1 << 32), lows: List.filled(size, C.last_digit(0)) }
}

internal inline fn Row.high(self, j: Int) -> Int {
  proved require 0 <= j < @size()

  @highs[j]
}

internal inline fn Row.low(self, j: Int) -> Int {
  proved require 0 <= j < @size()

  if C.is_wide { @lows[j].widened() } else { 0 }
}

internal inline fn Row.set(edit self, j: Int, high: Int, low: Int) {
  proved require 0 <= j < @size(), 0 <= low < C.base

  @highs[j] = high
  if C.is_wide { @lows[j] = C.last_digit(low) }
}

// Whether `set_score` can use this weight.
internal spec fn allows_weight<C: Count>(weight: Int) -> Bool { not C.is_wide or weight == C.base }

// Sets a score to `saving * weight + count`.
internal inline fn Row.set_score(edit self, j: Int, saving: Int, count: Int, weight: Size) {
  proved require allows_weight<C>(weight), weight > 0, 0 <= count <= 1
  proved require -weight <= saving * weight <= C.largest

  if C.is_wide { @set(j, saving, count) } else { @set(j, saving * weight + count, 0) }
}

internal inline fn Row.prefetch(self, j: Int) {
  @highs.prefetch(j)
  if C.is_wide { @lows.prefetch(j) }
}

// Returns the digits of the larger of two scores.
internal inline fn larger<C: Count>(
  high: Int,
  low: Int,
  other_high: Int,
  other_low: Int,
) -> (Int, Int) {
  if not C.is_wide { return (max(high, other_high), 0) }
  is_other = other_high > high or (other_high == high and other_low > low)
  (max(high, other_high), if is_other { other_low } else { low })
}

internal spec fn is_grid_of<C: Count>(table: [Row<C>], rows: Int, columns: Int) -> Bool {
  table.size == rows and every row in table { row.size() == columns }
}

// A table as the proofs see it.
internal spec fn values<C: Count>(table: [Row<C>]) -> List<List<i128>> {
  table.map(row => range_list(0, row.size()).map(j => i128(row.value(j))))
}

// Whether no pairing could score more than these rows hold, or carry from one digit to the other.
internal spec fn can_store<C: Count>(scores: [List<i128>], stakes: Stakes) -> Bool {
  stakes.total() <= C.largest
    and (not C.is_wide or stakes.first.size < C.base)
    and every i in 0..stakes.first.size {
      every j in 0..stakes.second.size { cell(scores, i, j).floor_mod(C.base) <= 1 }
    }
}

// Each node of the first forest adds at most 1 to the low digit.
internal proof fn low_digit_counts<C: Count>(
  problem: Problem,
  i: Int,
  i_end: Int,
  j: Int,
  j_end: Int,
) {
  require can_store<C>(problem.scores, problem.stakes)
  require problem.first.is_closed(i, i_end), problem.second.is_closed(j, j_end)
  decreases i_end - i + j_end - j
  claim problem.most(i, i_end, j, j_end).floor_mod(C.base) <= i_end - i

  if i == i_end or j == j_end { return }

  (after_i, after_j) = (problem.first.ends[i], problem.second.ends[j])
  low_digit_counts<C>(problem, i + 1, i_end, j, j_end)
  low_digit_counts<C>(problem, i, i_end, j + 1, j_end)
  low_digit_counts<C>(problem, i + 1, after_i, j + 1, after_j)
  low_digit_counts<C>(problem, after_i, i_end, after_j, j_end)
}

// So what a pair scores can be added up a digit at a time.
internal proof fn never_carries<C: Count>(
  problem: Problem,
  i: Int,
  i_end: Int,
  j: Int,
  j_end: Int,
) {
  spec own = cell(problem.scores, i, j)
  spec below = problem.most_below(i, j)
  spec after = problem.most(problem.first.ends[i], i_end, problem.second.ends[j], j_end)

  require can_store<C>(problem.scores, problem.stakes), i < i_end, j < j_end
  require problem.first.is_closed(i, i_end), problem.second.is_closed(j, j_end)

  claim own.floor_mod(C.base) + below.floor_mod(C.base) < C.base
  claim (own + below).floor_mod(C.base) + after.floor_mod(C.base) < C.base

  (after_i, after_j) = (problem.first.ends[i], problem.second.ends[j])
  low_digit_counts<C>(problem, i + 1, after_i, j + 1, after_j)
  low_digit_counts<C>(problem, after_i, i_end, after_j, j_end)
}

internal proof fn subtrees_never_carry<C: Count>(problem: Problem) {
  require can_store<C>(problem.scores, problem.stakes)
  claim every i in 0..problem.first.ends.size {
    every j in 0..problem.second.ends.size {
      cell(problem.scores, i, j).floor_mod(C.base) + problem.most_below(i, j).floor_mod(C.base)
        < C.base
    }
  } by {
    never_carries<C>(problem, i, problem.first.ends[i], j, problem.second.ends[j])
  }
}
