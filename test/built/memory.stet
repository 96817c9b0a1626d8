// Checks the memory that README.md promises, on trees of every shape.
//
// The system only reports a process's peak so far, so the cases go from the smallest allowance to
// the largest.
import random
import tree_edit { Cost, Costs, compare, compare_with_moves }
import unix { Process }
import /tests/helpers/flat { flat_costs }
import ../helpers/shapes { Kind, shuffled, tree }

// A pair's score takes 8 bytes, or 12 under large costs, and its choice takes 1. The allocator
// rounds up their rows.
table Scale | bytes_per_pair: Int {
  unit      | 12
  large     | 16
}

const bytes_per_node = 400

// The system may hand out memory in pages of 2 MB.
const spare_bytes = 8 << 20

fn peak_memory() -> Int {
  :ok(_, _, peak) = Process.resource_usage() else panic("the memory in use isn't known")
  peak
}

// Costs whose total for this many nodes is nearly all that an Int holds.
fn largest_costs(nodes: Size) -> Costs<Int> {
  cost = Cost(Int.max_value() / nodes)
  flat_costs(cost, cost, cost)
}

fn check(kind: Kind, first_size: Size, second_size: Size, scale: Scale, at_start: Int) {
  var rng = random.new(1)
  first = tree(kind, first_size, edit rng)
  second = tree(kind, second_size, edit rng)
  costs = if scale is :large {
    largest_costs(first.size() + second.size())
  } else {
    Costs<Int>.unit()
  }

  _ = first.after(compare(first, second, costs).script)

  // These take a move for nearly every node, and then a second search.
  (from, to) = (shuffled(first, 0, edit rng), shuffled(second, 1, edit rng))
  _ = from.after_steps(compare_with_moves(from, to, costs, 0).script)
  used = peak_memory() - at_start
  allowed = scale.bytes_per_pair * first.size() * second.size()
    + bytes_per_node * (first.size() + second.size())
    + spare_bytes
  Console.print("{kind} {first.size()} x {second.size()}, {scale} costs: {used} bytes of {allowed}")
  if used > allowed { panic("that's more memory than README.md promises") }
}

fn main() {
  at_start = peak_memory()
  for (first_size, second_size) in [(400, 400), (10_000, 5), (5, 10_000)] {
    for scale in Scale.all { check(:zigzag, first_size, second_size, scale, at_start) }
  }

  for sizes in [[(100_000, 5), (5, 100_000)], [(3000, 3000)]] {
    for scale in Scale.all {
      for (first_size, second_size) in sizes {
        for kind in Kind.all {
          // Zigzags of these sizes would take too long.
          if kind is not :zigzag { check(kind, first_size, second_size, scale, at_start) }
        }
      }
    }
  }
}
