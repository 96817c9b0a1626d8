// Forests for the tests of every module.
import tree_edit { Forest }

// Reads a forest whose labels are words, such as "r(A(a1 a2) B) s".
pub fn parse(text: Str) -> Forest<Text> {
  var lines = List<(Size, Text)>(), depth = 0
  for word in text.replace("(", " ( ").replace(")", " ) ").words() {
    match word {
      "(" => depth += 1
      ")" => depth -= 1
      else => lines.push((depth, word))
    }
  }

  Forest.from_outline(lines) catch _ { panic("not a forest") }
}

// With only three labels, generated forests have many in common.
pub type Color = red | green | blue

// What a test generates for a forest: how far each node climbs from the deepest place that it could
// have, and its label.
pub type Climb = Int where 0 <= it <= 3
pub type Sketch = List<(Climb, Color)> where it.size <= 12

pub fn drawn(sketch: [(Climb, Color)]) -> Forest<Color> {
  var lines = List<(Size, Color)>(), deepest = 0
  for (climb, color) in sketch {
    depth = max(deepest - climb, 0)
    lines.push((depth, color))
    deepest = depth + 1
  }

  Forest.from_outline(lines) catch _ { panic("not a forest") }
}

// A forest of this shape, in which each node is labelled by a function of its position.
pub fn labelled(depths: [Size], label: fn(Int) -> Int) -> Forest<Int> {
  outline = List.filled_by(depths.size, at => (depths[at], label(at)))
  Forest.from_outline(outline) catch _ { panic("not a forest") }
}
