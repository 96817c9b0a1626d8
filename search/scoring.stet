// The way into the search. It's told what each edit costs, and never sees a label.
import ../trees/costs { Cost }
import ../trees/outline { is_outline }
import ../trees/pairing { Pair, is_pairing }
import ./changes as changing { Change }
import ./direction
import ./ranking { Charges, are_scores }
import ./rows as storage { Count, LongCount, NoCount, Row, allows_weight, is_grid_of, values }
import ./twins { are_level }

// For each `proved require` to name. See WORKAROUNDS.md.
const largest_cost = Int.max_value()

// What a unit of saving scores.
type Weight = Size where it > 0

// The score of pairing each node of the first forest with each node of the second. It's made a row
// at a time, so that there's never a whole table of costs beside it.
internal type Scoring {
  deletions: List<Cost>,
  insertions: List<Cost>,
  changes: ProofOnly<List<List<Change>>>,
  replacement: Cost,
  weight: Weight,
  rows: Rows,
}
  claim @replacement == @deletions.sum() + @insertions.sum()
  claim @changes.size <= @deletions.size
  claim @rows.hold(
    Charges { deletions: @deletions, insertions: @insertions, changes: @changes },
    @weight,
  )

// The search uses the first of these that holds every pairing's score.
type Rows = narrow(List<Row<NoCount>>) | wide(List<Row<u32>>) | widest(List<Row<LongCount>>)

spec fn Rows.hold(self, charges: Charges, weight: Int) -> Bool {
  match self {
    :narrow(rows) => holds(rows, charges, weight)
    :wide(rows) => holds(rows, charges, weight)
    :widest(rows) => holds(rows, charges, weight)
  }
}

internal spec fn Scoring.charges(self) -> Charges {
  Charges { deletions: @deletions, insertions: @insertions, changes: @changes }
}

// Whether these are the scores so far, and no pairing could score more than their type holds.
spec fn holds<C: Count>(rows: [Row<C>], charges: Charges, weight: Int) -> Bool {
  nodes = charges.deletions.size
  nodes <= 1 << 48
    and nodes < weight
    and allows_weight<C>(weight)
    and charges.replacement() * weight + nodes <= C.largest
    and is_grid_of(rows, charges.changes.size, charges.insertions.size)
    and are_scores(values(rows), charges, weight)
}

// Starts with no rows. Returns none if the costs add up to more than an Int holds.
internal fn Scoring.of(take deletions: List<Cost>, take insertions: List<Cost>) -> Scoring? {
  claim (result is none) == (deletions.sum() + insertions.sum() > Int.max_value())
  claim if result is some(scoring) {
    scoring.charges() == Charges { deletions, insertions, changes: [] }
  }

  replacement = try (try total(deletions)).checked_add(try total(insertions))

  // Any weight that's more than the number of nodes will do. A narrow row takes the least, so that
  // it holds the largest costs. A wide row takes its base, so that each digit is one part of a
  // score.
  nodes = deletions.size
  (rows, weight) = if i128(replacement) * (nodes + 1) + nodes <= NoCount.largest {
    (Rows.narrow([]), nodes + 1)
  } else if nodes <= u32.max_value() {
    (Rows.wide([]), 1 << 32)
  } else {
    (Rows.widest([]), LongCount.base)
  }

  Scoring { deletions, insertions, changes: proof_only([]), replacement, weight, rows }
}

fn total(amounts: [Cost]) -> Int? {
  claim if result is some(sum) { sum == amounts.sum() } else { amounts.sum() > Int.max_value() }

  var sum = 0
  for amount in amounts { sum = try sum.checked_add(amount) }
  sum
}

// Adds the scores of the first forest's next node, given what each of its relabellings costs.
internal fn Scoring.add_row(edit self, changes: [Change]) {
  proved require @charges().changes.size < @charges().deletions.size
  proved require changes.size == @charges().insertions.size
  claim @charges() == (old self).charges().with_row(changes)

  match edit @rows {
    :narrow(rows) => add_scores(edit rows, @deletions, @insertions, changes, @weight, @changes)
    :wide(rows) => add_scores(edit rows, @deletions, @insertions, changes, @weight, @changes)
    :widest(rows) => add_scores(edit rows, @deletions, @insertions, changes, @weight, @changes)
  }

  @changes = proof_only(@changes + [changes])
}

fn add_scores<C: Count>(
  edit rows: List<Row<C>>,
  deletions: [Cost],
  insertions: [Cost],
  changes: [Change],
  weight: Weight,
  _earlier: ProofOnly<List<List<Change>>>,
) {
  spec charges = Charges { deletions, insertions, changes: _earlier }
  proved require holds(rows, charges, weight), charges.replacement() <= largest_cost
  proved require rows.size < deletions.size, changes.size == insertions.size
  claim holds(rows, charges.with_row(changes), weight)

  deletion = deletions[rows.size]
  proof ranking.pairs_fit(deletions, insertions, weight)
  var row = Row<C>.blank(changes.size)
  for j, change in changes {
    invariant every k in 0..j {
      row.value(k) == ranking.exact_score(
        deletion + insertions[k] - (changes[k].unpacked() else 0),
        changes[k].unpacked() is none,
        weight,
      )
    }

    // A pair that makes a loss is never in a cheapest pairing, so all losses can score alike. Then
    // ruling a relabelling out doesn't call for wide rows.
    saving = max(deletion + insertions[j] - change.cost(), -1)
    row.set_score(j, saving, Int(change.is_unchanged()), weight)
  }

  rows.reserve(deletions.size - rows.size)
  rows.push(row)
}

// Returns the best pairing of two outlines and its cost, once every row has been added.
internal fn Scoring.cheapest(take self, first: [Size], second: [Size]) -> (List<Pair>, Cost) {
  spec charges = (old self).charges()
  proved require is_outline(first), is_outline(second)
  proved require @charges().changes.size == @charges().deletions.size == first.size,
    @charges().insertions.size == second.size
  claim result.0.all(pair => pair.first < first.size and pair.second < second.size)
  claim charges.is_best(first, second, result.0)
  claim result.1 == charges.replacement() - charges.saved_by(result.0)
  claim if first == second and charges.are_twins() { are_level(result.0) }
  claim if first == second and charges.are_twins() { result.1 == 0 } by {
    ranking.twins_save_all(charges, first.size)

    // So the best pairing saves at least as much as that one.
    prove is_pairing(first, second, ranking.level_pairs(first.size))
  }

  _ = take @deletions  // They aren't needed any more, so they're freed before the search.
  (pairs, saving) = match take @rows {
    :narrow(rows) => best_of(first, second, rows, @weight, proof_only(charges))
    :wide(rows) => best_of(first, second, rows, @weight, proof_only(charges))
    :widest(rows) => best_of(first, second, rows, @weight, proof_only(charges))
  }

  // This test never fails. See WORKAROUNDS.md.
  if not pairs.all(pair => pair.first < first.size and pair.second < second.size) { never }
  (pairs, @replacement - saving)
}

fn best_of<C: Count>(
  first: [Size],
  second: [Size],
  take rows: List<Row<C>>,
  weight: Weight,
  _charges: ProofOnly<Charges>,
) -> (List<Pair>, Int) {
  proved require is_outline(first), is_outline(second), holds(rows, _charges, weight)
  proved require _charges.changes.size == _charges.deletions.size == first.size,
    _charges.insertions.size == second.size
  proved require (every cost in _charges.deletions { cost >= 0 }),
    every cost in _charges.insertions { cost >= 0 }
  proved require _charges.replacement() <= largest_cost
  claim _charges.is_best(first, second, result.0)
  claim result.1 == _charges.saved_by(result.0) and 0 <= result.1 <= _charges.replacement()
  claim if first == second and _charges.are_twins() { are_level(result.0) }

  spec table = values(rows)
  spec stakes = ranking.at_stake(_charges.deletions, _charges.insertions, weight)
  proof ranking.total_at_stake(_charges.deletions, _charges.insertions, weight)
  proof ranking.stakes_cover(table, _charges, weight)
  found = direction.best_pairing(first, second, rows, proof_only(stakes))
  proof ranking.highest_is_best(table, _charges, weight, first, second, found.pairs)
  (found.pairs, Int(found.score / weight))
}
