#!/bin/sh
# Proves and releases a program whose claims call the costs by the names that they used to have.
. test/helpers/new_program.sh

ships '1 1' <<'END'
import me/tree_edit { Comparison, ComparisonWithMoves, Costs, Forest }

pub fn plain(first: Forest<Int>, second: Forest<Int>) -> Comparison<Int> {
  spec costs = Costs<Int>.unit()
  claim if succeeds { costs.of_script(result.script) == result.distance }
  claim if succeeds { result.script.sum(change => costs.price(change)) == result.distance }
  claim if succeeds { costs.of_pairing(first.labels, second.labels, result.pairs) == result.distance }
  claim fails == (costs.of_replacing(first.labels, second.labels) > Int.max_value())

  tree_edit.compare(first, second, Costs.unit())
}

pub fn moving(first: Forest<Int>, second: Forest<Int>) -> ComparisonWithMoves<Int> {
  spec costs = Costs<Int>.unit()
  claim if succeeds { costs.of_steps(result.script, 1) == result.total }
  claim if succeeds { result.script.sum(step => costs.step_price(step, 1)) == result.total }

  tree_edit.compare_with_moves(first, second, Costs.unit(), move_price: 1)
}

pub fn three_edits(from: Int, to: Int) -> Int {
  spec unit = Costs<Int>.unit()
  claim result == unit.delete_price(from) + unit.insert_price(to) + unit.change_price(from, to)

  costs = Costs<Int>.unit()
  costs.of(:delete(0, from)) + costs.of(:insert(0, to, 0, 0)) + costs.of_change(from, to)
}

fn main() {
  (first, second) = (Forest<Int>.leaf(1), Forest<Int>.leaf(three_edits(1, 2)))
  Console.print("{plain(first, second).distance} {moving(first, second).total}")
}
END
