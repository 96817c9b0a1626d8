// Mirror images of shapes, in which the order of all siblings is reversed.
import ../trees/outline { is_outline }
import ./shape { Shape }

// The mirror's node `at` is the forest's `originals[at]`, and the forest's is the mirror's
// `images[at]`.
pub data Mirror { shape: Shape, originals: List<Size>, images: ProofOnly<List<Size>> }

// Whether moving each node `at` to `moved[at]` keeps its descendants and swaps left with right.
pub spec fn is_reflection(from: [Int], to: [Int], moved: [Int]) -> Bool {
  from.size == to.size
    and moved.size == to.size
    and (every image in moved { 0 <= image < to.size })
    and every a, x in moved {
      every b, y in moved {
        if a < b {
          if b < from[a] { x < y < to[x] } else { to[y] <= x }
        }
      }
    }
}

pub spec fn Mirror.reflects(self, shape: Shape) -> Bool {
  is_reflection(shape.ends, @shape.ends, @images)
    and is_reflection(@shape.ends, shape.ends, @originals)
    and every at, image in @images { @originals[image] == at }
}

internal fn Mirror.of(depths: [Size], shape: Shape) -> Mirror {
  proved require is_outline(depths), shape.describes(depths)
  claim result.reflects(shape)

  // In the mirror, a node comes after its ancestors and the nodes that were to its right.
  proof depth_grows_slowly(depths)
  images = List.filled_by(depths.size, at => Size(depths[at] + depths.size - shape.ends[at]))

  originals = inverse(images)
  ends = List.filled_by(
    depths.size,
    image => Size(image + shape.ends[originals[image]] - originals[image]),
  )
  Mirror { shape: Shape.from_ends(ends), originals, images: proof_only(images) }
}

fn inverse(permutation: [Size]) -> List<Size> {
  proved require permutation.all_distinct(at => at),
    every at in permutation { at < permutation.size }
  claim are_inverses(permutation, result)

  var sources = List.filled(permutation.size, Size(0))
  for source, target in permutation { sources[target] = source }

  proof pigeonhole_in_range(permutation, at => at, 0, permutation.size)
  sources
}

spec fn are_inverses(images: [Int], originals: [Int]) -> Bool {
  images.size == originals.size
    and (every at, image in images { 0 <= image < images.size and originals[image] == at })
    and every image, at in originals { 0 <= at < images.size and images[at] == image }
}

proof fn depth_grows_slowly(depths: [Int]) {
  require is_outline(depths)
  claim every a, x in depths {
    x <= a and every b, y in depths {
      if a <= b { y - x <= b - a }
    }
  }
}
