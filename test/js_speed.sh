#!/bin/sh
# Checks that in JavaScript, 5,000 headings under large costs take at most half as long again as they
# did before unchanged nodes were counted. Costs of a billion then took 1.2 times as long as costs of
# 1, and those of a trillion took 1.5 times as long.
command -v node || { echo 'node is missing' > "$SKIP_FILE"; exit 0; }
. test/helpers/new_program.sh

cat > src/main.stet <<'END'
import me/tree_edit { Cost, Costs, Forest, compare }

fn leave_out(heading: Text, price: Cost) -> Cost { price + heading.size }
fn rename(_from: Text, _to: Text, price: Cost) -> Cost { price }

fn outline(heading: fn(Int) -> Text) -> Forest<Text> {
  Forest.from_outline(List.filled_by(5000, at => (Size(min(at, 1)), heading(at))))
}

fn time(price: Cost) -> Duration {
  first = outline(at => "Heading {at}")
  second = outline(at => if at % 250 == 7 { "New {at}" } else { "Heading {at}" })
  costs =
    Costs { insert: leave_out(_, price), delete: leave_out(_, price), relabel: rename(_, _, price) }
  start = Clock.monotonic()
  if compare(first, second, costs).distance != 20 * price { panic("that's the wrong distance") }
  Clock.monotonic() - start
}

fn main() {
  [price] = Env.args() else panic("give one price")
  Console.print("{time(Cost(price.to_int() else panic("give a number"))).ms()}")
}
END

stet build --js js

# The machine may get busier between two timings, but hardly five times in a row.
takes_at_most() {
  for try in 1 2 3 4 5; do
    small=$(node js/main.js 1)
    large=$(node js/main.js "$2")
    echo "$small ms at 1, and $large ms at $2"
    if [ $((large * 100)) -le $((small * $1)) ]; then return 0; fi
  done

  return 1
}

takes_at_most 180 1000000000
takes_at_most 225 1000000000000
