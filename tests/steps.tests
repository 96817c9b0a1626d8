// Moves that are made by hand.
import tree_edit { BadScript, Costs, Forest, Misfit, Step }
import ./helpers/nesting { forest_of, nested }
import ./helpers/samples { Sketch, drawn, labelled, parse }
import ./models/nested_moves { one_move_away }

fn stepped(text: Str, step: Step<Text>) -> Text {
  var forest = parse(text)
  forest.apply_step(step)
  "{forest}"
}

test stepped {
  "r(a(b) c(d))", :move(1, "a", 3, 2)     => "r(c(d a(b)))"
  "r(a(b) c(d))", :move(1, "a", 3, 0)     => "r(c(d)) a(b)"
  "r(a(b) c(d))", :move(1, "a", 1, 1)     => "r(a(b) c(d))"
  "r(a(b) c(d))", :move(3, "c", 0, 0)     => "c(d) r(a(b))"
  "r(a(b) c(d))", :move(3, "c", 3, 3)     => "r(a(b(c(d))))"
  "r(a(b) c(d))", :move(0, "r", 0, 0)     => "r(a(b) c(d))"
  "r(a(b) c(d))", :plain(:delete(1, "a")) => "r(b c(d))"
}

test "a move that doesn't fit is refused, and changes nothing" {
  misfits: List<(Step<Text>, Misfit)> = [
    (:move(1, "a", 2, 1), :no_such_place),  // It would adopt d.
    (:move(1, "a", 3, 4), :no_such_place),  // It would have no parent.
    (:move(1, "a", 4, 1), :no_such_place),  // It would be past the end.
    (:move(0, "r", 1, 1), :no_such_place),  // It would be inside itself.
    (:move(1, "a", 1 << 56, 1 << 56), :no_such_place),
    (:move(1, "c", 3, 2), :wrong_label),
    (:move(1, "c", 4, 1), :wrong_label),
    (:move(5, "a", 1, 1), :no_such_node),
    (:plain(:insert(1, "x", 1, 1)), :not_siblings),
  ]

  for (step, expected) in misfits {
    var forest = parse("r(a(b) c(d))")
    forest.apply_step(step) catch reason {
      expect reason == expected and forest == parse("r(a(b) c(d))")
      continue
    }

    panic("a step was accepted")
  }
}

test "the moves that a forest accepts are exactly those of nested trees" (sketch: Sketch) {
  forest = labelled(drawn(sketch).depths, at => at)
  var accepted = List<Text>()
  for at in 0..=forest.size() {
    for to in 0..=forest.size() {
      for depth in 0..=forest.size() {
        changed = forest.after_steps([:move(at, at, to, depth)]) catch _ { continue }
        expect changed.labels[to] == at and changed.depths[to] == depth
        accepted.push("{changed}")
      }
    }
  }

  expected = one_move_away(nested(forest)).map(trees => "{forest_of(trees)}")
  expect accepted.sorted() == expected.sorted()
}

test "a script can mix moves with other edits, and be priced and printed" {
  script: List<Step<Text>> = [
    :plain(:delete(0, "r")),
    :move(0, "a", 2, 1),
    :plain(:relabel(3, "b", "x")),
  ]

  expect parse("r(a(b) c(d))").after_steps(script) == parse("c(d a(x))")
  expect parse("r(a(b) c)").after_steps(script) fails BadScript { step: 1, reason: :no_such_place }
  expect script.map(step => Costs<Text>.unit().of_step(step, 7)) == [1, 7, 1]
  expect script.map(step => "{step}")
    == ["delete r at 0", "move a at 0 to 2, depth 1", "relabel b at 3 to x"]
}

test "a NaN can't be named by a move, but can be carried by one" {
  nan = 0.0 / 0.0
  var forest = Forest<F64>.from_outline([(0, 1.0), (1, nan), (0, 2.0)])
  expect forest.apply_step(:move(1, nan, 0, 0)) fails :wrong_label
  forest.apply_step(:move(0, 1.0, 1, 1))
  expect forest.depths == [0, 1, 2] and forest.labels[2].is_nan()
}

test "a moved node keeps its own label, and doesn't take the equal one that the move names" {
  moved = Forest<F64>.from_outline([(0, 0.0), (0, 1.0)]).after_steps([:move(0, -0.0, 1, 1)])
  expect moved.labels[1].bits() == 0
}
