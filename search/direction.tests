import ../tests/helpers/samples { Sketch, drawn, parse }
import ./rows { LongCount, NoCount }

fn mirror_of(depths: [Size]) -> Mirror { Mirror.of(depths, Shape.of(depths)) }

test "a mirror reverses the order of siblings" {
  mirror = mirror_of(parse("a(b(c d) e) f").depths)
  expect mirror.originals == [5, 0, 4, 1, 3, 2]
  expect mirror.shape.ends == Shape.of(parse("f a(e b(d c))").depths).ends
}

test "a tree that leans left is less work in the mirror" {
  depths = parse("a(b(c(d(e f) g) h) i)").depths
  expect nodes_to_fill(Shape.of(depths)) == 8 + 6 + 4 + 2
  expect nodes_to_fill(mirror_of(depths).shape) == 8
}

// Searches both ways, and returns the high and low digits of the highest score.
fn both_ways<C: Count>(a: [Size], b: [Size], seed: u8) -> (i128, i128) {
  scores = List.filled_by(a.size, i => {
    var row = Row<C>.blank(b.size)
    for j in 0..b.size {
      row.set(j, (i * 7 + j * j + seed) % 11 - 3, (i + j + seed) % min(C.base, 2))
    }

    row
  })

  problem = Problem(
    Shape.of(a),
    Shape.of(b),
    proof_only(values(scores)),
    proof_only(Stakes { first: a.map(_ => 8 * C.base), second: b.map(_ => 0) }),
  )
  direct = tracing.best_pairing(problem, scores)
  mirror = best_in_mirror(problem, mirror_of(a), mirror_of(b), scores)
  expect direct.score == mirror.score

  (high, low) = (mirror.score / C.base, mirror.score % C.base)
  expect mirror.pairs.sum(pair => scores[pair.first].high(pair.second)) == high
  expect mirror.pairs.sum(pair => scores[pair.first].low(pair.second)) == low
  (high, low)
}

test "both directions find the same score, in every kind of row" (
  first: Sketch,
  second: Sketch,
  seed: u8,
) {
  (a, b) = (drawn(first).depths, drawn(second).depths)
  wide = both_ways<u32>(a, b, seed)
  expect both_ways<LongCount>(a, b, seed) == wide
  expect both_ways<NoCount>(a, b, seed) == (wide.0, 0)
}
