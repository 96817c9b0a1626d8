// Forests for the tests of every module.
import ../../trees/costs { Cost, Costs }
import ../../trees/forest { Forest }

// Reads a forest whose labels are words, such as "r(A(a1 a2) B) s".
pub fn parse(text: Str) -> Forest<Text> {
  var lines = List<(Size, Text)>(), depth = 0
  for word in text.replace("(", " ( ").replace(")", " ) ").words() {
    match word {
      "(" => depth += 1
      ")" => depth -= 1
      else => lines.push((depth, word))
    }
  }

  Forest.from_outline(lines) catch _ { panic("not a forest") }
}

// With only three labels, generated forests have many in common.
pub type Color = red | green | blue

// What a test generates for a forest: how far each node climbs from the deepest place that it could
// have, and its label.
pub type Climb = Int where 0 <= it <= 3
pub type Sketch = List<(Climb, Color)> where it.size <= 12

pub fn drawn(sketch: [(Climb, Color)]) -> Forest<Color> {
  var lines = List<(Size, Color)>(), deepest = 0
  for (climb, color) in sketch {
    depth = max(deepest - climb, 0)
    lines.push((depth, color))
    deepest = depth + 1
  }

  Forest.from_outline(lines) catch _ { panic("not a forest") }
}

// Any costs at all for three labels. They needn't be symmetric or obey the triangle inequality, and
// they're small so that there are many ties.
pub type Price = Int where 0 <= it <= 9
pub data Prices { insert: [Price; 3], delete: [Price; 3], relabel: [[Price; 3]; 3] }

pub fn Prices.costs(self) -> Costs<Color> {
  Costs {
    insert: price(_, @insert),
    delete: price(_, @delete),
    relabel: pair_price(_, _, @relabel),
  }
}

fn price(color: Color, prices: [Price; 3]) -> Cost { prices[Int(color)] }

fn pair_price(from: Color, to: Color, prices: [[Price; 3]; 3]) -> Cost {
  prices[Int(from)][Int(to)]
}
