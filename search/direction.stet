// Runs the search on the forests as they are or on their mirror images, whichever is less work.
//
// The search is quickest when each node's largest child is its last. A tree that leans the other
// way, as the parse of a long sum does, would take the fourth power of its size, and its mirror
// image only takes the square.
import ../trees/pairing { Pair }
import ./shape { Shape }
import ./tables { Found }

// A forest with the order of all siblings reversed. Its node `at` is the forest's `originals[at]`.
type Mirror { shape: Shape, originals: List<Size> }

fn Mirror.of(depths: [Size], shape: Shape) -> Mirror {
  var ends = List.filled(depths.size, Size(0)), originals = List.filled(depths.size, Size(0))
  for at, end in shape.ends {
    // In the mirror, a node comes after its ancestors and the nodes that were to its right.
    image = depths[at] + (depths.size - end)
    ends[image] = image + (end - at)
    originals[image] = at
  }

  Mirror { shape: Shape.from_ends(ends), originals }
}

// Returns a pairing of two outlines that saves the most, if pairing nodes i and j saves
// `savings[i][j]`.
pub fn best_pairing(
  first_depths: [Size],
  second_depths: [Size],
  take savings: List<List<Int>>,
) -> Found {
  (first, second) = (Shape.of(first_depths), Shape.of(second_depths))
  (first_mirror, second_mirror) = (Mirror.of(first_depths, first), Mirror.of(second_depths, second))
  if work(first, second) <= work(first_mirror.shape, second_mirror.shape) {
    tables.best_pairing(first, second, savings)
  } else {
    best_in_mirror(first_mirror, second_mirror, savings)
  }
}

// The number of cells that the search fills.
fn work(first: Shape, second: Shape) -> i128 { i128(rows(first)) * i128(rows(second)) }

fn rows(shape: Shape) -> Int { shape.key_spans().sum(span => span.end - span.from) }

fn best_in_mirror(first: Mirror, second: Mirror, take savings: List<List<Int>>) -> Found {
  found = tables.best_pairing(first.shape, second.shape, mirrored(savings, first, second))
  pairs = found.pairs.map(pair => Pair {
    first: first.originals[pair.first],
    second: second.originals[pair.second],
  })

  Found { pairs, saving: found.saving }
}

// This takes the table so that it's freed before the search makes its second one.
fn mirrored(take savings: List<List<Int>>, first: Mirror, second: Mirror) -> List<List<Int>> {
  first.originals.map(i => second.originals.map(j => savings[i][j]))
}
