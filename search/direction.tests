import ../trees/samples { Sketch, drawn, parse }

fn mirror_of(depths: [Size]) -> Mirror { Mirror.of(depths, Shape.of(depths)) }

test "a mirror reverses the order of siblings" {
  mirror = mirror_of(parse("a(b(c d) e) f").depths)
  expect mirror.originals == [5, 0, 4, 1, 3, 2]
  expect mirror.shape.ends == Shape.of(parse("f a(e b(d c))").depths).ends
}

test "a tree that leans left is less work in the mirror" {
  depths = parse("a(b(c(d(e f) g) h) i)").depths
  expect rows(Shape.of(depths)) == 8 + 6 + 4 + 2
  expect rows(mirror_of(depths).shape) == 8
}

test "both directions find the same saving" (first: Sketch, second: Sketch, seed: u8) {
  (a, b) = (drawn(first).depths, drawn(second).depths)
  savings =
    List.filled_by(a.size, i => List.filled_by(b.size, j => (i * 7 + j * j + seed) % 11 - 3))
  problem = Problem(
    Shape.of(a),
    Shape.of(b),
    proof_only(values(savings)),
    proof_only(Stakes { first: a.map(_ => 7), second: b.map(_ => 0) }),
  )
  direct = tables.best_pairing(problem, savings)
  mirror = best_in_mirror(problem, mirror_of(a), mirror_of(b), savings)
  expect direct.saving == mirror.saving
  expect mirror.pairs.sum(pair => savings[pair.first][pair.second]) == mirror.saving
}
