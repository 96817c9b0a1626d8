#!/bin/sh
# Proves and releases a program that does as README.md advises for a claim about a script of floats.
. test/helpers/new_program.sh

ships 2.5 <<'END'
import me/tree_edit { Costs, Forest, compare }

pub fn rebuilt(first: Forest<F64>, second: Forest<F64>) -> Forest<F64> {
  tested claim if succeeds { result == second }

  first.after(compare(first, second, Costs.unit()).script)
}

fn main() { Console.print("{rebuilt(Forest.leaf(1.5), Forest.leaf(2.5))}") }
END
