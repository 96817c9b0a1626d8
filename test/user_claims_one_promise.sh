#!/bin/sh
# Proves and releases small programs, each with one claim of its own that rests on the package's.
. test/helpers/new_program.sh

# Equal trees are at distance 0.
ships 1 <<'END'
import me/tree_edit { Costs, Forest, compare }

pub fn distance(first: Forest<Text>, second: Forest<Text>) -> Int {
  claim if succeeds and first == second { result == 0 }

  compare(first, second, Costs.unit()).distance
}

fn main() { Console.print("{distance(Forest.leaf("a"), Forest.leaf("b"))}") }
END

# Equal trees give no edits.
ships 1 <<'END'
import me/tree_edit { Costs, Forest, compare }

pub fn edits(first: Forest<Int>, second: Forest<Int>) -> Int {
  claim if succeeds and first == second { result == 0 }

  compare(first, second, Costs.unit()).script.size
}

fn main() { Console.print("{edits(Forest.leaf(1), Forest.leaf(2))}") }
END

# The script with moves gives the second tree.
ships b <<'END'
import me/tree_edit { Costs, Forest, compare_with_moves }

pub fn rebuilt(first: Forest<Text>, second: Forest<Text>) -> Forest<Text> {
  claim if succeeds { result == second }

  first.after_steps(compare_with_moves(first, second, Costs.unit(), 1).script)
}

fn main() { Console.print("{rebuilt(Forest.leaf("a"), Forest.leaf("b"))}") }
END

# Equal trees are at distance 0 even where equal labels can be told apart, as 0.0 and -0.0 can.
ships 1 <<'END'
import me/tree_edit { Cost, Costs, Forest, compare }

fn ten(_x: F64) -> Cost { 10 }
fn gap(a: F64, b: F64) -> Cost { (a - b).abs().to_int_clamped(0, 1000) }

pub fn distance(first: Forest<F64>, second: Forest<F64>) -> Int {
  claim if succeeds and first == second { result == 0 }

  compare(first, second, Costs { insert: ten, delete: ten, relabel: gap }).distance
}

fn main() { Console.print("{distance(Forest.leaf(1.5), Forest.leaf(2.5))}") }
END
