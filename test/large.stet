// Compares large trees of awkward shapes, checks each script, and prints how long each took.
import random
import tree_edit { Costs, Forest, compare }

type Kind = chain | star | bushy | left_comb | right_comb | zigzag

fn depths(kind: Kind, size: Size, edit rng: random.Rng) -> List<Int> {
  match kind {
    :chain => List.filled_by(size, at => Int(at))
    :star => List.filled_by(size, at => min(at, 1))
    :bushy => bushy(size, edit rng)
    :left_comb => comb(size / 2, _ => false)
    :right_comb => comb(size / 2, _ => true)
    :zigzag => comb(size / 2, depth => depth % 2 == 0)
  }
}

// A random tree of up to eight levels.
fn bushy(size: Size, edit rng: random.Rng) -> List<Int> {
  var depths: List<Int> = [0]
  for at in 1..size {
    var depth = min(depths[at - 1] + 1, 7)
    while depth > 1 and rng.below(2) == 0 { depth -= 1 }
    depths.push(depth)
  }

  depths
}

// A chain with one leaf beside each node but the root.
fn comb(levels: Size, is_leaf_first: fn(Int) -> Bool) -> List<Int> {
  var depths: List<Int> = [0]
  for depth in 1..=levels {
    if is_leaf_first(depth) { depths.push(depth) }
    depths.push(depth)
  }

  for depth in reverse 1..=levels {
    if not is_leaf_first(depth) { depths.push(depth) }
  }

  depths
}

fn tree(kind: Kind, size: Size, edit rng: random.Rng) -> Forest<Int> {
  Forest.from_outline(depths(kind, size, edit rng).map(depth => (Size(depth), rng.below(10))))
}

fn check(kind: Kind, first_size: Size, second_size: Size) {
  var rng = random.new(1)
  first = tree(kind, first_size, edit rng)
  second = tree(kind, second_size, edit rng)
  start = Clock.monotonic()
  found = compare(first, second, Costs.unit())
  compared = Clock.monotonic()
  if first.after(found.script) != second { panic("the script gives another tree") }
  if found.script.size != found.distance { panic("the script doesn't cost the distance") }
  Console.print(
    "{kind} {first.size()} x {second.size()}: distance {found.distance} in {compared - start}, applied in {Clock.monotonic() - compared}"
  )
}

// Takes a factor to scale the sizes by.
fn main() {
  scale = match Env.args() {
    [factor] => Size(factor.to_int() else panic("the factor has to be a number"))
    else => 1
  }

  for kind in Kind.all {
    size = scale * if kind is :zigzag { 100 } else { 1000 }
    check(kind, size, size)
    if kind is :zigzag { continue }
    check(kind, scale * 200_000, 5)
    check(kind, 5, scale * 200_000)
  }
}
