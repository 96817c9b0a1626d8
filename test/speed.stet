// Checks that chains, and combs that lean either way, are about as quick as stars. Their answers
// would still be right if the search took the slow direction, or filled each window of a chain
// again, but they'd take the third or fourth power of their size.
import random
import tasks
import tree_edit { Costs, compare, compare_with_moves }
import ./helpers/shapes { Kind, tree }

const size = 3000

fn compare_two(kind: Kind) {
  var rng = random.new(1)
  first = tree(kind, size, edit rng)
  second = tree(kind, size, edit rng)
  _ = first.after(compare(first, second, Costs.unit()).script)
  _ = first.after_steps(compare_with_moves(first, second, Costs.unit(), 1).script)
}

fn main() {
  // The limit comes from this machine's own speed, and a busy machine only raises it.
  start = Clock.monotonic()
  compare_two(:star)
  limit = (Clock.monotonic() - start) * 25
  for kind in [Kind.chain, :left_comb, :right_comb] {
    Console.print("{kind} has {limit}")
    tasks.isolated(limits: tasks.Limits { cpu: :total(limit) }, () => compare_two(kind))
  }
}
