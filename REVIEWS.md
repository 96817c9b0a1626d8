# Reviews

## 2027-01-07, at 38b543e

### Bug: a relabelling cost that's the gap between two floats stops a user's proof and release

Input: `stet new . tool empty`, `stet add` this package as me/tree_edit, and put this in src/main.stet.

```stet
import me/tree_edit { Cost, Costs, Forest, compare }

fn ten(_x: F64) -> Cost { 10 }
fn gap(a: F64, b: F64) -> Cost { (a - b).abs().to_int_clamped(0, 1000) }

fn main() {
  tree = Forest<F64>.leaf(1.5)
  Console.print("{compare(tree, tree, Costs { insert: ten, delete: ten, relabel: gap }).distance}")
}
```

The right answer is that `stet prove` and `stet release` pass. Rule 11 in NOTES.md says that adding the
package never stops me from proving my program, even if my labels hold floats. The last ticket says that
programs which use the package today need no change, and this one is proved and released with the package
as it was before that ticket (0f01b9a).

Now `stet run` prints 0, but `stet release` builds nothing, and `stet prove` exits with 3, even with
`--fresh --thorough`:

```text
prove: NOT READY: it compiles, but 2 claims aren't proved (deps/me.tree_edit/search/direction.stet:26, deps/me.tree_edit/tree_edit.stet:249).
```

It fails in the same way under each of the three `must` lines that README.md names, and with
`.to_int(0, 1000) else 1000` as the conversion. So does the gap between `F64?` labels, under
`must not panic`. Float labels pass under `Costs.unit()` and `if a < b { 1 } else { 2 }`, and so did a
record with a float field, whose gap was scaled by 100.

### For the owner to decide

None of these breaks a rule. Every edit costs 1, and so does a move unless a price is given.

- **Moves are taken all or none.** With moves at 3, `r(A(a1 a2 a3) B(b1 b2 b3 b4) C(c d e))` to
  `r(B(b1 b2 b3 b4) A(a1 a2 a3) C(e d c))` gets three moves, for 9. Moving A and relabelling two leaves
  costs 5. Under uneven costs, a script can even move a node and then delete it, as 72 of 3,874 random
  answers with moves did.
- **One other edit hides a move among repeated labels,** as in RNA folds.
  `r(p(p(p(u u u))) u p(u p(u u u u) u))` to `r(u p(u p(u u u u) u) p(p(p(u u u))) u)` is a move and an
  insertion, for 2, but gets 11 edits and no move.
- **One renamed heading can make moves ten times as slow.** Take 5,000 headings in twenty flat chapters,
  and put each chapter in the middle of the one before. That takes 0.9 s with or without moves, but 8.9 s
  with moves if a heading is renamed too. With fifty chapters, it's 42 s against 1.5 s.
- **Asking for every node's `parent` takes the square of a wide tree's size.** That's 18 s for a root
  with 200,000 children. README.md doesn't say so.

### What else was tried, with nothing found

- 40,000 pairs of forests of up to 25 nodes, and 3,000 more as JavaScript, against a separate model. They
  had many ties, free and ruled-out edits, and costs on each side of the huge and overflow limits. It
  checked distances, unchanged nodes, both scripts, the pairs, `moved` and all three bounds on the total.
- Time and memory for 5,000 headings in four shapes, before and after the last ticket. Ordinary costs are
  quicker and take 0.57 of the memory. Huge ones took at most 1.25 of the time and 1.07 of the memory.
- A million nodes against five and against none, a reversed list and chain of 5,000, and steps with huge
  positions.
- 19 other users' programs, which were all proved. Their labels were text, numbers, Bools, variants,
  lists, Maps or had their own `equals`, and some had costs that loop or panic. Most had a `must` line.
