#!/bin/sh
# Proves and releases a program with no claims, whose labels hold floats or Maps, or are recursive.
. test/helpers/new_program.sh

expected='1 [0->0, 1->2] true
1 [] true
1 [0->0, 1->1] true
1 [] true
2 [0->0] true
2 [] true
3 [0->1] true
3 [] true
2 [0->1] true
1 [0] true'

ships "$expected" <<'END'
import me/tree_edit { Cost, Costs, Forest, compare, compare_with_moves }

data Element { width: F64, attributes: Map<Text, Text> }

fn element(width: F64, take attributes: List<(Text, Text)>) -> Element {
  Element { width, attributes: Map.of_pairs(attributes) }
}

fn weight(element: Element) -> Cost { 1 + element.attributes.size }
fn restyle(_from: Element, _to: Element) -> Cost { 1 }

// This label is recursive, and its costs recurse and can panic.
type Term = number(F64) | sum(List<Term>)

fn value(term: Term) -> Cost {
  match term {
    :number(x) => x.to_int() else panic("not a whole number")
    :sum(terms) => terms.sum(inner => value(inner))
  }
}

fn gap(from: Term, to: Term) -> Cost { (value(from) - value(to)).abs() }

// These costs panic on a label that isn't in their table.
fn listed(base: Char, table: Map<Char, Int>) -> Cost { table[base] }
fn dearer(from: Char, to: Char, table: Map<Char, Int>) -> Cost { max(table[from], table[to]) }

fn report<Label: Owned + Equal + Copy>(
  first: Forest<Label>,
  second: Forest<Label>,
  costs: Costs<Label>,
) {
  found = compare(first, second, costs)
  Console.print("{found.distance} {found.pairs} {first.after(found.script) == second}")
  moving = compare_with_moves(first, second, costs, 1)
  Console.print("{moving.total} {moving.moved} {first.after_steps(moving.script) == second}")
}

fn main() {
  report(
    Forest<F64>.from_outline([(0, 0.0), (1, 1.5)]),
    Forest<F64>.from_outline([(0, -0.0), (1, 2.5), (2, 1.5)]),
    Costs.unit(),
  )

  // The roots are equal, though their Maps are in different orders.
  report(
    Forest.tree(element(1.0, [("a", "1"), ("b", "2")]), [Forest.leaf(element(0.5, []))]),
    Forest.tree(element(1.0, [("b", "2"), ("a", "1")]), [Forest.leaf(element(0.25, []))]),
    Costs { insert: weight, delete: weight, relabel: restyle },
  )

  report(
    Forest<Term>.leaf(:number(5.0)),
    Forest<Term>.leaf(:sum([:number(3.0), :number(4.0)])),
    Costs { insert: value, delete: value, relabel: gap },
  )

  table = Map<Char, Int>.of_pairs([('a', 2), ('u', 3)])
  report(
    Forest<Char>.leaf('a'),
    Forest<Char>.from_outline([(0, 'u'), (1, 'a')]),
    Costs { insert: listed(_, table), delete: listed(_, table), relabel: dearer(_, _, table) },
  )

  report(
    Forest<F64>.from_outline([(0, 0.0), (0, 1.5)]),
    Forest<F64>.from_outline([(0, 1.5), (0, -0.0)]),
    Costs.unit(),
  )
}
END
