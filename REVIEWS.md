# Reviews

## 2027-01-07, second review, at c5ff6e9

The code is the same as in the review below, whose bug is still open. For bugs 1 to 3, run
`stet new . tool empty`, `stet add` this package as me/tree_edit, and put the program in src/main.stet.
None has a float or a `must` line, each runs correctly, and each fails with `--fresh` too. "Before the
last ticket" means the package at 0f01b9a.

The right answer for all three is that `stet prove` and `stet release` pass. Rule 11 in NOTES.md says
that adding the package never stops me from proving my program, even if my labels hold Maps or my costs
can panic. The last ticket says that programs which use the package today need no change.

### Bug 1: a user's claim that relies on equal trees, or on the script with moves, can't be proved

```stet
import me/tree_edit { Costs, Forest, compare }

pub fn distance(first: Forest<Text>, second: Forest<Text>) -> Int {
  claim if succeeds and first == second { result == 0 }

  compare(first, second, Costs.unit()).distance
}

fn main() { Console.print("{distance(Forest.leaf("a"), Forest.leaf("b"))}") }
```

This was proved and released before the last ticket. Now `stet release` builds nothing, and `stet prove`
exits with 3, even with `--thorough`:

```text
prove: NOT READY: it compiles, but 3 claims aren't proved (deps/me.tree_edit/tree_edit.stet:261, deps/me.tree_edit/tree_edit.stet:265, deps/me.tree_edit/tree_edit.stet:275).
```

These claims were proved before too, and now fail in the same way:

- That equal trees give an empty script, with Text, Char or even Int labels, and with moves.
- That `first.after_steps(compare_with_moves(first, second, Costs.unit(), 1).script)` equals `second`.

The same round trip without moves is still proved, and so are `never panics`, `terminates`, and that each
pair's first node is in range.

### Bug 2: a program that `stet prove` passes can't be released

```stet
import me/tree_edit { Cost, Costs, Forest, compare }

fn one(_label: (Text, Int)) -> Cost { 1 }
fn change(a: (Text, Int), b: (Text, Int)) -> Cost { Int(a.0 != b.0) + (a.1 - b.1).abs() }

fn main() {
  tree = Forest<(Text, Int)>.leaf(("a", 1))
  Console.print("{compare(tree, tree, Costs { insert: one, delete: one, relabel: change }).distance}")
}
```

This was released before the last ticket. Now `stet prove --thorough` passes, but `stet release` exits
with 1 and builds nothing:

```text
deps/me.tree_edit/tree_edit.stet:283:27: error: unproved: This arithmetic may overflow, and `must not panic` covers it. This is in package `me/tree_edit`. Its author needs to fix it.
```

The same happens to a program that makes both comparisons on Int labels, where inserting or deleting
costs `x * x` and relabelling `(a - b) * (a - b)`. That was released before, too.

Two more programs are proved but not released, and weren't released before the last ticket either. Their
error is "This call may not satisfy a `require` clause".

- **At with_moves.stet:109.** `compare_with_moves` on `Map<Text, Text>` labels, such as an element's
  attributes. Inserting or deleting costs `x.size + 1`, and relabelling costs
  `a.count((k, v) => b.get(k) != some(v)) + b.count((k, _) => not a.has(k))`.
- **At tree_edit.stet:190.** `compare` on Text labels. Inserting or deleting costs `x.size`. Relabelling
  costs the distance under `Costs.unit()` between the labels' words, as two flat `Forest<Text>`s, or
  `Int.max_value()` if that comparison fails.

The project's scripts prove users' programs, but never release one.

### Bug 3: labels that hold trees, priced by comparing them, stop a user's proof

```stet
import me/tree_edit { Cost, Costs, Forest, compare }

fn size_of(tree: Forest<Text>) -> Cost { tree.size() }
fn between(a: Forest<Text>, b: Forest<Text>) -> Cost {
  found = compare(a, b, Costs.unit()) catch _ { return Int.max_value() }
  found.distance
}

fn main() {
  book = Forest<Forest<Text>>.leaf(Forest.leaf("a"))
  costs = Costs { insert: size_of, delete: size_of, relabel: between }
  Console.print("{compare(book, book, costs).distance}")
}
```

This has no claim, and was proved before the last ticket. Now `stet prove --thorough` exits with 3:

```text
prove: NOT READY: it compiles, but 5 claims aren't proved (deps/me.tree_edit/search/ranking.stet:202, deps/me.tree_edit/tree_edit.stet:249, deps/me.tree_edit/tree_edit.stet:261 and 2 more).
```

A label that's a record with a title and a tree fails in the same way, and isn't released. Before the last
ticket that one was proved, though its release failed as the last program of bug 2 does. Labels that are
trees pass under `Costs.unit()`.

### Bug 4: in JavaScript, large costs take two to four times as long as before the last ticket

Input: a root with 4,999 Text headings, against a copy with twenty renamed, built by `stet build --js` and
run in node. Every edit has the same cost, which is large if fractions were scaled up as README.md says.
The last ticket allows "about half as much time again, but no more". The answers are right.

| Each edit costs | Before the last ticket | Now |
|-|-|-|
| 1 | 1.4 s | 1.5 s |
| 1,000,000,000 | 1.7 s | 3.6 s |
| 1,000,000,000,000 | 2.0 s | 7.6 s |

A book of three levels went from 4.9 s to 8.5 s, and from 8.3 s to 25 s. Costs of up to 100 million are
fine. Native code and Wasm take at most about half as long again.

### For the owner to decide

- **A tree with one part that leans left and one that leans right takes the fourth power of its size.**
  Source code with a sum of 500 terms and a chain of 500 else-ifs has 2,001 nodes, and takes 82 s against
  itself. Either half alone takes 6 ms. SPEC.md allows that, but README.md gives the fourth power only
  for zigzags, and 9 s for combs of this size that lean opposite ways.
- **README.md warns only of float labels,** and says that Map labels and costs that can panic pass in a
  sample program. Until bugs 1 to 3 are fixed, that's too hopeful.

### What else was tried, with nothing found

- 25 other users' programs were proved and released. Their labels included Decimals, Durations, Sets,
  arrays, Frozen text and i128s, and their costs included a matrix, Levenshtein distance and float
  arithmetic.
- 20,000 forests of up to 120 nodes against edited and rearranged copies, before and after the last
  ticket, under uneven, huge and overflowing costs. The distances, totals, moves and failures were the same.
- 200,000 comparisons with moves on labels whose `equals` allows a tolerance, and so isn't transitive.
  None panicked, and every script gave the second forest.
- Native time and memory for 5,000 headings in seven shapes, and the peak after 41 ever larger comparisons
  in one process, which was just that of the largest.
- Four comparisons in tasks at once, and a slow one under a CPU limit, which stopped on time.

## 2027-01-07, at 38b543e

### Bug: a relabelling cost that's the gap between two floats stops a user's proof and release

Input: `stet new . tool empty`, `stet add` this package as me/tree_edit, and put this in src/main.stet.

```stet
import me/tree_edit { Cost, Costs, Forest, compare }

fn ten(_x: F64) -> Cost { 10 }
fn gap(a: F64, b: F64) -> Cost { (a - b).abs().to_int_clamped(0, 1000) }

fn main() {
  tree = Forest<F64>.leaf(1.5)
  Console.print("{compare(tree, tree, Costs { insert: ten, delete: ten, relabel: gap }).distance}")
}
```

The right answer is that `stet prove` and `stet release` pass. Rule 11 in NOTES.md says that adding the
package never stops me from proving my program, even if my labels hold floats. The last ticket says that
programs which use the package today need no change, and this one is proved and released with the package
as it was before that ticket (0f01b9a).

Now `stet run` prints 0, but `stet release` builds nothing, and `stet prove` exits with 3, even with
`--fresh --thorough`:

```text
prove: NOT READY: it compiles, but 2 claims aren't proved (deps/me.tree_edit/search/direction.stet:26, deps/me.tree_edit/tree_edit.stet:249).
```

It fails in the same way under each of the three `must` lines that README.md names, and with
`.to_int(0, 1000) else 1000` as the conversion. So does the gap between `F64?` labels, under
`must not panic`. Float labels pass under `Costs.unit()` and `if a < b { 1 } else { 2 }`, and so did a
record with a float field, whose gap was scaled by 100.

### For the owner to decide

None of these breaks a rule. Every edit costs 1, and so does a move unless a price is given.

- **Moves are taken all or none.** With moves at 3, `r(A(a1 a2 a3) B(b1 b2 b3 b4) C(c d e))` to
  `r(B(b1 b2 b3 b4) A(a1 a2 a3) C(e d c))` gets three moves, for 9. Moving A and relabelling two leaves
  costs 5. Under uneven costs, a script can even move a node and then delete it, as 72 of 3,874 random
  answers with moves did.
- **One other edit hides a move among repeated labels,** as in RNA folds.
  `r(p(p(p(u u u))) u p(u p(u u u u) u))` to `r(u p(u p(u u u u) u) p(p(p(u u u))) u)` is a move and an
  insertion, for 2, but gets 11 edits and no move.
- **One renamed heading can make moves ten times as slow.** Take 5,000 headings in twenty flat chapters,
  and put each chapter in the middle of the one before. That takes 0.9 s with or without moves, but 8.9 s
  with moves if a heading is renamed too. With fifty chapters, it's 42 s against 1.5 s.
- **Asking for every node's `parent` takes the square of a wide tree's size.** That's 18 s for a root
  with 200,000 children. README.md doesn't say so.

### What else was tried, with nothing found

- 40,000 pairs of forests of up to 25 nodes, and 3,000 more as JavaScript, against a separate model. They
  had many ties, free and ruled-out edits, and costs on each side of the huge and overflow limits. It
  checked distances, unchanged nodes, both scripts, the pairs, `moved` and all three bounds on the total.
- Time and memory for 5,000 headings in four shapes, before and after the last ticket. Ordinary costs are
  quicker and take 0.57 of the memory. Huge ones took at most 1.25 of the time and 1.07 of the memory.
- A million nodes against five and against none, a reversed list and chain of 5,000, and steps with huge
  positions.
- 19 other users' programs, which were all proved. Their labels were text, numbers, Bools, variants,
  lists, Maps or had their own `equals`, and some had costs that loop or panic. Most had a `must` line.
