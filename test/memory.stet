// Checks the memory that README.md promises, on trees of every shape.
//
// The system only reports a process's peak so far, so the cases go from the smallest allowance to
// the largest.
import random
import tree_edit { Costs, compare, compare_with_moves }
import unix { Process }
import ./shapes { Kind, shuffled, tree }

// The two tables take 16 bytes for each pair, and the allocator rounds up their rows. A third table
// would make it 24.
const bytes_per_pair = 20
const bytes_per_node = 400

// The system may hand out memory in pages of 2 MB.
const spare_bytes = 8 << 20

fn peak_memory() -> Int {
  :ok(_, _, peak) = Process.resource_usage() else panic("the memory in use isn't known")
  peak
}

fn check(kind: Kind, first_size: Size, second_size: Size, at_start: Int) {
  var rng = random.new(1)
  first = tree(kind, first_size, edit rng)
  second = tree(kind, second_size, edit rng)
  _ = first.after(compare(first, second, Costs.unit()).script)

  // These take a move for nearly every node, and then a second search.
  (from, to) = (shuffled(first, 0, edit rng), shuffled(second, 1, edit rng))
  _ = from.after_steps(compare_with_moves(from, to, Costs.unit(), 0).script)
  used = peak_memory() - at_start
  allowed = bytes_per_pair * first.size() * second.size()
    + bytes_per_node * (first.size() + second.size())
    + spare_bytes
  Console.print("{kind} {first.size()} x {second.size()}: {used} bytes of {allowed}")
  if used > allowed { panic("that's more memory than README.md promises") }
}

fn main() {
  at_start = peak_memory()
  check(:zigzag, 400, 400, at_start)
  check(:zigzag, 10_000, 5, at_start)
  check(:zigzag, 5, 10_000, at_start)
  for (first_size, second_size) in [(100_000, 5), (5, 100_000), (3000, 3000)] {
    for kind in Kind.all {
      // Zigzags of these sizes would take too long.
      if kind is not :zigzag { check(kind, first_size, second_size, at_start) }
    }
  }
}
