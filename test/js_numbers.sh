#!/bin/sh
# Checks that in JavaScript, no costs whose total fits in a plain number make the search work in
# BigInts, which are many times slower. It counts them, so it doesn't depend on the machine's speed.
command -v node || { echo 'node is missing' > "$SKIP_FILE"; exit 0; }
. test/helpers/new_program.sh

cat > src/main.stet <<'END'
import me/tree_edit { Cost, Costs, Forest, compare, compare_with_moves }

const size = 256

fn leave_out(label: Int, price: Cost) -> Cost { price + label % 7 }
fn rename(from: Int, _to: Int, price: Cost) -> Cost { price + from % 3 }

fn check(depth: fn(Int) -> Int) {
  first = Forest.from_outline(List.filled_by(size, at => (Size(depth(at)), Int(at))))
  second = Forest.from_outline(List.filled_by(size, at => (Size(depth(at)), at + 1)))
  for bits in 0..=43 {
    price = Cost(1 << bits)
    costs = Costs {
      insert: leave_out(_, price),
      delete: leave_out(_, price),
      relabel: rename(_, _, price),
    }

    found = compare(first, second, costs)
    if found.script.sum(change => costs.of(change)) != found.distance { panic("wrong distance") }
    if first.after_steps(compare_with_moves(first, second, costs, price).script) != second {
      panic("wrong script")
    }
  }
}

fn main() {
  check(at => min(at, 1))
  check(at => at)
  check(at => min(at % 16, 2))
}
END

cat > count.cjs <<'END'
let made = 0;
BigInt = new Proxy(BigInt, { apply: (make, _, given) => (made++, make(...given)) });
process.on('exit', () => console.log(made));
END

stet build --js js
made=$(node --require ./count.cjs js/main.js)
echo "$made BigInts"

# All of those comparisons together make fewer than one of them has pairs of nodes.
[ "$made" -lt $((256 * 256)) ]
