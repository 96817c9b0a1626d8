// This file is only here for the proofs, and the package's users can't import it. A generic
// function is proved for the labels and cost functions that the package gives it, so this gives
// `compare` numbered labels and costs from any tables at all.
import ./tree_edit { BadScript, Comparison, Cost, CostOverflow, Costs, Edit, Forest }

pub data CostTables {
  insert: Map<Int, Cost>,
  delete: Map<Int, Cost>,
  relabel: Map<(Int, Int), Cost>,
  otherwise: Cost,
}

fn insert_cost(label: Int, tables: CostTables) -> Cost {
  tables.insert.get(label) else tables.otherwise
}

fn delete_cost(label: Int, tables: CostTables) -> Cost {
  tables.delete.get(label) else tables.otherwise
}

fn relabel_cost(from: Int, to: Int, tables: CostTables) -> Cost {
  tables.relabel.get((from, to)) else tables.otherwise
}

pub fn compare_by_tables(
  first: Forest<Int>,
  second: Forest<Int>,
  tables: CostTables,
) -> Comparison<Int> fails CostOverflow {
  // The script that comes back is accepted, and gives the second forest.
  claim if succeeds { first.after(result.script) == second }

  costs = Costs<Int> {
    insert: insert_cost(_, tables),
    delete: delete_cost(_, tables),
    relabel: relabel_cost(_, _, tables),
  }

  tree_edit.compare(first, second, costs)
}

pub fn run_script(forest: Forest<Int>, script: [Edit<Int>]) -> Forest<Int> fails BadScript {
  forest.after(script)
}
