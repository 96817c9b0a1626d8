#!/bin/sh
# Proves and releases a program that claims many of the package's promises at once, for labels and
# costs of several kinds. It takes a few minutes.
. test/helpers/new_program.sh

cat > promises.txt <<'END'
import me/tree_edit { BadScript, Cost, Costs, Forest, compare, compare_with_moves }

fn costs() -> Costs<Label> { Costs { insert: weight, delete: weight, relabel: change } }

pub fn distance(first: Forest<Label>, second: Forest<Label>) -> Int {
  claim if succeeds and first == second { result == 0 }

  compare(first, second, costs()).distance
}

pub fn steps(first: Forest<Label>, second: Forest<Label>, price: Cost) -> Int {
  claim if succeeds and first == second { result == 0 }

  compare_with_moves(first, second, costs(), price).script.size
}

pub fn edited(first: Forest<Label>, second: Forest<Label>) -> Forest<Label> {
  claim never fails BadScript
  claim if succeeds { result == second }

  first.after(compare(first, second, costs()).script)
}

pub fn moved(first: Forest<Label>, second: Forest<Label>, price: Cost) -> Forest<Label> {
  claim never fails BadScript
  claim if succeeds { result == second }

  first.after_steps(compare_with_moves(first, second, costs(), price).script)
}

pub fn saving(first: Forest<Label>, second: Forest<Label>, price: Cost) -> Int {
  claim if succeeds { result >= 0 }

  compare(first, second, costs()).distance - compare_with_moves(first, second, costs(), price).total
}

pub fn partners(first: Forest<Label>, second: Forest<Label>) -> List<Int> {
  claim if succeeds { every at in 1..result.size { result[at - 1] < result[at] < second.size() } }

  compare(first, second, costs()).pairs.map(pair => Int(pair.second))
}

pub fn unexplained(first: Forest<Label>, second: Forest<Label>) -> Int {
  claim if succeeds { result == 0 }

  prices = costs()
  found = compare(first, second, prices)
  found.distance - found.script.sum(step => prices.of(step))
}

fn main() {
  (a, b) = (Forest<Label>.leaf(label(1)), Forest<Label>.leaf(label(2)))
  Console.print("{distance(a, b)} {steps(a, b, 1)} {edited(a, b) == b} {moved(a, b, 1) == b}")
  Console.print("{saving(a, b, 1)} {partners(a, b)} {unexplained(a, b)}")
}
END

keeps_promises() {
  cat promises.txt - | ships "1 1 true true
0 [0] 0"
}

keeps_promises <<'END'
pub type Label = Text
fn label(n: Int) -> Label { "{n}" }
fn weight(x: Label) -> Cost { x.size }
fn change(a: Label, b: Label) -> Cost { (a.size - b.size).abs() + 1 }
END

# These costs can overflow.
keeps_promises <<'END'
pub data Label { name: Text, count: Int }
fn label(count: Int) -> Label { Label { name: "a", count } }
fn weight(x: Label) -> Cost { x.count * x.count }
fn change(a: Label, b: Label) -> Cost { Int(a.name != b.name) + (a.count - b.count).abs() }
END

keeps_promises <<'END'
pub type Label = Forest<Int>
fn label(n: Int) -> Label { Forest.leaf(n) }
fn weight(x: Label) -> Cost { x.size() }
fn change(a: Label, b: Label) -> Cost {
  found = compare(a, b, Costs.unit()) catch _ { return Int.max_value() }
  found.distance
}
END
