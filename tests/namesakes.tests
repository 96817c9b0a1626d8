// Which nodes are namesakes, and so may be moved.
import sim
import ../moves/namesakes as finder
import ./helpers/samples { Sketch, drawn, labelled, parse }
import ./models/namesakes { by_definition }

fn namesakes_of(first: Str, second: Str) -> Text { "{finder.find(parse(first), parse(second))}" }

test namesakes_of {
  "a(b) c", "c(b(a))"                  => "[0->2, 1->1, 2->0]"
  "a(x(y)) b(x(y))", "b(x(y)) a(x(y))" => "[0->3, 1->4, 2->5, 3->0, 4->1, 5->2]"
  "a(a(a))", "a(a a)"                  => "[0->0]"
  "a a(b)", "a(b)"                     => "[2->1]"
  "a(x) b(x)", "c(x) b"                => "[2->2]"
  "", "a"                              => "[]"
}

test "the namesakes are those of the definition" (a: Sketch, b: Sketch) {
  kinds = each(2, 4, 12)
  first = labelled(drawn(a).depths, _ => Sim.below(kinds))
  second = each(first, labelled(drawn(b).depths, _ => Sim.below(kinds)))
  expect finder.find(first, second) == by_definition(first, second)
}
