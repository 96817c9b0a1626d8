// This file is only here for the proofs, and the package's users can't import it. A generic
// function is proved for the labels and cost functions that the package gives it, so this gives
// `compare` numbered labels and costs from any tables at all.
import ./tree_edit { BadScript, Cost, CostOverflow, Costs, Forest, IncomparableLabel }

pub data CostTables {
  insert: Map<Int, Cost>,
  delete: Map<Int, Cost>,
  relabel: Map<(Int, Int), Cost>,
  otherwise: Cost,
}

fn insert_cost(label: Int, tables: CostTables) -> Cost {
  tables.insert.get(label) else tables.otherwise
}

fn delete_cost(label: Int, tables: CostTables) -> Cost {
  tables.delete.get(label) else tables.otherwise
}

fn relabel_cost(from: Int, to: Int, tables: CostTables) -> Cost {
  tables.relabel.get((from, to)) else tables.otherwise
}

// Compares two forests, and applies the script to the first, as a user would.
pub fn compare_and_apply(first: Forest<Int>, second: Forest<Int>, tables: CostTables) -> Forest<Int>
    fails CostOverflow | IncomparableLabel | BadScript {
  claim never panics
  claim terminates
  claim never fails IncomparableLabel
  claim never fails BadScript
  claim if succeeds { result == second }

  // The cost of relabelling is never asked about equal labels.
  claim before relabel_cost(from, to, _) { from != to }

  costs = Costs<Int> {
    insert: insert_cost(_, tables),
    delete: delete_cost(_, tables),
    relabel: relabel_cost(_, _, tables),
  }

  first.after(tree_edit.compare(first, second, costs).script)
}

// Does the same with moves.
pub fn move_and_apply(
  first: Forest<Int>,
  second: Forest<Int>,
  tables: CostTables,
  price: Cost,
) -> Forest<Int> fails CostOverflow | IncomparableLabel | BadScript {
  claim never panics
  claim terminates
  claim never fails IncomparableLabel
  claim never fails BadScript
  claim if succeeds { result == second }
  claim before relabel_cost(from, to, _) { from != to }

  costs = Costs<Int> {
    insert: insert_cost(_, tables),
    delete: delete_cost(_, tables),
    relabel: relabel_cost(_, _, tables),
  }

  first.after_steps(tree_edit.compare_with_moves(first, second, costs, price).script)
}
