#!/bin/sh
# Proves and releases programs with no claims, whose costs can overflow, loop or call `compare`.
. test/helpers/new_program.sh

# A text with a number, priced by sums that could overflow.
ships 0 <<'END'
import me/tree_edit { Cost, Costs, Forest, compare }

fn one(_label: (Text, Int)) -> Cost { 1 }
fn change(a: (Text, Int), b: (Text, Int)) -> Cost { Int(a.0 != b.0) + (a.1 - b.1).abs() }

fn main() {
  tree = Forest<(Text, Int)>.leaf(("a", 1))
  costs = Costs { insert: one, delete: one, relabel: change }
  Console.print("{compare(tree, tree, costs).distance}")
}
END

# Squares, with and without moves.
ships '4 4' <<'END'
import me/tree_edit { Cost, Costs, Forest, compare, compare_with_moves }

fn square(x: Int) -> Cost { x * x }
fn squared_gap(a: Int, b: Int) -> Cost { (a - b) * (a - b) }

fn main() {
  (first, second) = (Forest<Int>.leaf(3), Forest<Int>.leaf(5))
  costs = Costs { insert: square, delete: square, relabel: squared_gap }
  plain = compare(first, second, costs)
  Console.print("{plain.distance} {compare_with_moves(first, second, costs, 1).total}")
}
END

# Attributes, priced by how many differ.
ships 1 <<'END'
import me/tree_edit { Cost, Costs, Forest, compare_with_moves }

type Attributes = Map<Text, Text>

fn weight(x: Attributes) -> Cost { x.size + 1 }
fn change(a: Attributes, b: Attributes) -> Cost {
  a.count((k, v) => b.get(k) != some(v)) + b.count((k, _) => not a.has(k))
}

fn main() {
  first = Forest<Attributes>.leaf(Map.of_pairs([("id", "x")]))
  second = Forest<Attributes>.leaf(Map.of_pairs([("id", "y")]))
  costs = Costs { insert: weight, delete: weight, relabel: change }
  Console.print("{compare_with_moves(first, second, costs, 1).total}")
}
END

# Texts, priced by comparing their words.
ships 1 <<'END'
import me/tree_edit { Cost, Costs, Forest, compare }

fn length(text: Text) -> Cost { text.size }
fn words(text: Text) -> Forest<Text> {
  Forest<Text>.tree("", text.words().map(word => Forest<Text>.leaf(word)))
}

fn reword(a: Text, b: Text) -> Cost {
  found = compare(words(a), words(b), Costs.unit()) catch _ { return Int.max_value() }
  found.distance
}

fn main() {
  (first, second) = (Forest<Text>.leaf("rye bread"), Forest<Text>.leaf("rye rolls"))
  costs = Costs { insert: length, delete: length, relabel: reword }
  Console.print("{compare(first, second, costs).distance}")
}
END

# Trees, priced by comparing them.
ships 0 <<'END'
import me/tree_edit { Cost, Costs, Forest, compare }

fn size_of(tree: Forest<Text>) -> Cost { tree.size() }
fn between(a: Forest<Text>, b: Forest<Text>) -> Cost {
  found = compare(a, b, Costs.unit()) catch _ { return Int.max_value() }
  found.distance
}

fn main() {
  book = Forest<Forest<Text>>.leaf(Forest.leaf("a"))
  costs = Costs { insert: size_of, delete: size_of, relabel: between }
  Console.print("{compare(book, book, costs).distance}")
}
END

# Floats, priced by the gap between them.
cat > floats.txt <<'END'
import me/tree_edit { Cost, Costs, Forest, compare }

fn ten(_x: F64) -> Cost { 10 }
fn gap(a: F64, b: F64) -> Cost { (a - b).abs().to_int_clamped(0, 1000) }

fn main() {
  tree = Forest<F64>.leaf(1.5)
  Console.print("{compare(tree, tree, Costs { insert: ten, delete: ten, relabel: gap }).distance}")
}
END
ships 0 < floats.txt
{ echo 'must not panic'; cat floats.txt; } | ships 0
