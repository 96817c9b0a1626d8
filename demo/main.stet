// Shows what changed between two drafts of an outline, and how far apart two RNA folds are.
import tree_edit { Cost, Costs, Edit, Forest, compare, compare_with_moves }

// Reads headings that are indented by two spaces for each level, and puts them under a title.
fn read_outline(title: Str, text: Str) -> Forest<Text> {
  headings = Forest.from_outline(text.lines().map(line => {
    heading = line.trim_start()
    (Size((line.size - heading.size) / 2), Text(heading))
  }))

  Forest.tree(Text(title), [headings])
}

fn describe(change: Edit<Text>, second: Forest<Text>) -> Text {
  match change {
    :relabel(_, from, to) => "rename {from} to {to}"
    :delete(_, heading) => "remove {heading}"
    :insert(at, heading, _, _) => match second.parent(at) {
      some(parent) => "add {heading} under {second.labels[parent]}"
      none => "add {heading} at the top"
    }
  }
}

fn compare_outlines() {
  first = read_outline(
    "Bread",
    """
      Intro
      Flour
      Water
      Baking
        Ovens
        Timers
      """,
  )
  second = read_outline(
    "Bread",
    """
      Preface
      Ingredients
        Flour
        Water
      Baking
        Ovens
      """,
  )

  found = compare(first, second, Costs.unit())
  Console.print("The drafts are {found.distance} edits apart:")
  for change in found.script { Console.print("  {describe(change, second)}") }
  Console.print("Making them gives {first.after(found.script)}")
}

// A fold is a forest in which a pair of bases is the parent of all that it encloses.
type Base = paired | unpaired

// Reads dot-bracket notation.
fn read_fold(text: Str) -> Forest<Base> {
  var lines = List<(Size, Base)>(), depth = 0
  for c in text.chars {
    if c == ')' {
      depth -= 1
    } else if c == '(' {
      lines.push((depth, :paired))
      depth += 1
    } else {
      lines.push((depth, :unpaired))
    }
  }

  Forest.from_outline(lines)
}

fn base_count(base: Base) -> Cost {
  if base is :paired { 2 } else { 1 }
}

fn one_base(_from: Base, _to: Base) -> Cost { 1 }

fn compare_folds(first: Str, second: Str) {
  costs = Costs<Base> { insert: base_count, delete: base_count, relabel: one_base }
  found = compare(read_fold(first), read_fold(second), costs)
  Console.print(
    "{first} and {second} are {found.distance} apart, with {found.pairs.size} nodes kept"
  )
}

// A hairpin that has moved is one step, however many bases it has.
fn show_moves(from: Str, to: Str) {
  (first, second) = (read_fold(from), read_fold(to))
  found = compare_with_moves(first, second, Costs.unit(), 1)
  Console.print("With moves, {from} and {to} are {found.total} apart:")
  for step in found.script { Console.print("  {step}") }
  Console.print("The script gives the second fold: {first.after_steps(found.script) == second}")
}

fn main() {
  compare_outlines()
  compare_folds("((..((...))..))", "((.(((...)))))")
  show_moves("(((...)).(.(....).))", "(.(.(....)((...)).))")
}
