// The integers that the search can work in. An Int is quicker, and an i128 holds any costs.
internal trait Score: Number {
  const largest: i128
  spec value(self) -> i128
  widened(self) -> i128
  narrowed(value: i128) -> Self
    proved require -Self.largest <= value <= Self.largest
}

// A `proved require` names `largest` and doesn't call `max_value()`. A user's prover would have to
// assume that the call returns, and under a `must` line it then couldn't prove the search's guards.
pub Int is Score {
  largest = Int.max_value()
  spec fn value(self) -> i128 { self }
  fn widened(self) -> i128 { self }
  fn narrowed(value: i128) -> Int { Int(value) }
}

pub i128 is Score {
  largest = i128.max_value()
  spec fn value(self) -> i128 { self }
  fn widened(self) -> i128 { self }
  fn narrowed(value: i128) -> i128 { value }
}

// A table as the proofs see it.
internal spec fn values<N: Score>(table: [List<N>]) -> List<List<i128>> {
  table.map(row => row.map(score => score.value()))
}
