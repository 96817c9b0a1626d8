// Forests for the tests of every module.
import ./forest { Forest }

// Reads a forest whose labels are single letters, such as "a(b c(d)) e".
pub fn parse(text: Str) -> Forest<Char> {
  var lines = List<(Size, Char)>(), depth = 0
  for c in text.chars {
    match c {
      '(' => depth += 1
      ')' => depth -= 1
      ' ' => {}
      else => lines.push((depth, c))
    }
  }

  Forest.from_outline(lines) catch _ { panic("not a forest") }
}
