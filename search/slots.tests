import ../tests/helpers/samples { parse }

fn slots_of(forest: Str) -> List<Size> { row_slots(Shape.of(parse(forest).depths)) }

test slots_of {
  ""                 => [0]
  "a b c"            => [0, 0, 0, 0]
  "a(b c d)"         => [0, 1, 1, 1, 0]
  "a(b(c(d)))"       => [0, 1, 1, 1, 0]
  "a(b c(d e(f g)))" => [0, 1, 1, 1, 1, 1, 1, 0]
  "a(b(c(d e) f) g)" => [0, 1, 2, 3, 3, 2, 1, 0]
}
