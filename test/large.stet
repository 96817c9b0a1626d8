// Compares large trees of awkward shapes, checks each script, and prints how long each took.
import random
import tree_edit { Costs, compare, compare_with_moves }
import ./helpers/shapes { Kind, tree, with_moves }

fn check(kind: Kind, first_size: Size, second_size: Size) {
  var rng = random.new(1)
  first = tree(kind, first_size, edit rng)
  second = tree(kind, second_size, edit rng)
  start = Clock.monotonic()
  found = compare(first, second, Costs.unit())
  compared = Clock.monotonic()
  if first.after(found.script) != second { panic("the script gives another tree") }
  if found.script.size != found.distance { panic("the script doesn't cost the distance") }
  Console.print(
    "{kind} {first.size()} x {second.size()}: distance {found.distance} in {compared - start}, applied in {Clock.monotonic() - compared}"
  )
}

// These trees have only ten labels, so few of their nodes have namesakes.
fn check_one_move(kind: Kind, size: Size) {
  var rng = random.new(1)
  first = tree(kind, size, edit rng)
  second = with_moves(first, 1, edit rng)
  start = Clock.monotonic()
  found = compare_with_moves(first, second, Costs.unit(), 1)
  Console.print("{kind} {first.size()} with one move: {Clock.monotonic() - start}")
  if first.after_steps(found.script) != second { panic("the script gives another tree") }
  if found.total > 1 { panic("the move wasn't found") }
}

// Takes a factor to scale the sizes by.
fn main() {
  scale = match Env.args() {
    [factor] => Size(factor.to_int() else panic("the factor has to be a number"))
    else => 1
  }

  for kind in Kind.all {
    size = scale * if kind is :zigzag { 100 } else { 1000 }
    check(kind, size, size)
    check_one_move(kind, size)
    if kind is :zigzag { continue }
    check(kind, scale * 200_000, 5)
    check(kind, 5, scale * 200_000)
  }
}
