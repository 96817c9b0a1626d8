// Checks that outlines of 5,000 headings, with twenty sections moved, take at most four times as
// long as their plain comparison.
import random
import tree_edit { Costs, Forest, compare, compare_with_moves }
import ./helpers/shapes { tree, with_moves }

const size = 5000
const moves = 20

fn outline(depths: [Size], heading: fn(Int) -> Text) -> Forest<Text> {
  Forest.from_outline(List.filled_by(depths.size, at => (depths[at], heading(at))))
}

fn check(name: Str, first: Forest<Text>, second: Forest<Text>, most: Int) {
  // The machine may get busier between the two timings, but hardly three times in a row.
  for _ in 0..3 {
    start = Clock.monotonic()
    plain = compare(first, second, Costs.unit())
    compared = Clock.monotonic()
    found = compare_with_moves(first, second, Costs.unit(), 1)
    (plain_time, time) = (compared - start, Clock.monotonic() - compared)
    Console.print("{name}: {plain.distance} in {plain_time}, with moves {found.total} in {time}")
    if first.after(plain.script) != second { panic("the plain script gives another tree") }
    if first.after_steps(found.script) != second { panic("the script gives another tree") }
    if found.total > most { panic("the total is more than the changes that were made") }
    if time <= plain_time * 4 { return }
  }

  panic("that's more time than README.md promises")
}

fn main() {
  var rng = random.new(1)
  for kind in [shapes.Kind.bushy, :star] {
    first = outline(tree(kind, size, edit rng).depths, at => "Heading {at}")
    var second = with_moves(first, moves, edit rng)
    second.apply(:relabel(0, second.labels[0], "Another title"))
    check("{kind}", first, second, moves + 2)
  }

  // These chapters all have the same headings.
  chapter = size / (moves + 1) + 1
  book = outline(List.filled_by(size, at => Size(min(at % chapter, 1))), at => {
    if at % chapter == 0 { "Chapter {at / chapter}" } else { "Part {at % chapter}" }
  })

  // A heading that changes chapters has no namesake, so it may be deleted and inserted.
  check("parts of chapters", book, with_moves(book, moves, edit rng), 2 * moves)

  var reversed = copy book
  for number in 1..=moves {
    at = number * chapter
    reversed.apply_step(:move(at, reversed.labels[at], 0, 0))
  }

  check("reversed chapters", book, reversed, moves)

  // Each chapter moves into the middle of the one before, which gives a much slower shape.
  var nested = copy book
  for number in reverse 1..=moves {
    at = number * chapter
    nested.apply_step(:move(at, nested.labels[at], at - chapter / 2, 1))
  }

  check("nested chapters", book, nested, moves)
}
