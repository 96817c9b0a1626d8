# tree_edit

This Stet package finds what changed between two ordered trees, such as two drafts of an outline or two
folded RNA structures. You choose the labels, and what it costs to insert, delete or relabel a node. It
uses the Zhang-Shasha algorithm to return the trees' distance, which of their nodes correspond, and a
cheapest script of edits that turns the first into the second. A second comparison can show a moved
section as one move.

## Compare two trees

Make a program with `stet new . tool empty`, and add the package to it with
`stet add path/to/this/folder me/tree_edit`. Then put this in src/main.stet:

```stet
import me/tree_edit { Cost, Costs, Forest, compare, compare_with_moves }

// Adding or removing a heading costs its length, and renaming one costs 2.
fn length(heading: Text) -> Cost { heading.size }
fn rename(_from: Text, _to: Text) -> Cost { 2 }

fn main() {
  // Build a tree from its subtrees, or from each node's depth and label.
  first = Forest<Text>.tree("Bread", [Forest.leaf("Intro"), Forest.leaf("Flour")])
  second = Forest<Text>.from_outline([(0, "Bread"), (1, "Preface"), (1, "Dough"), (2, "Flour")])

  found = compare(first, second, Costs { insert: length, delete: length, relabel: rename })
  Console.print("distance {found.distance}, pairs {found.pairs}")
  for change in found.script { Console.print("{change}") }
  Console.print("{first} becomes {first.after(found.script)}")

  // Here any move costs 1.
  third = Forest<Text>.from_outline([(0, "Bread"), (1, "Dough"), (2, "Flour"), (1, "Preface")])
  moving = compare_with_moves(second, third, Costs.unit(), 1)
  for step in moving.script { Console.print("{step}") }
  Console.print("total {moving.total}, giving {second.after_steps(moving.script)}")
}
```

`stet run` prints:

```text
distance 7, pairs [0->0, 1->1, 2->3]
relabel Intro at 1 to Preface
insert Dough at 2, depth 1, above 1 node
Bread(Intro Flour) becomes Bread(Preface Dough(Flour))
move Preface at 1 to 3, depth 1
total 1, giving Bread(Dough(Flour) Preface)
```

The distance is 7 because renaming Intro costs 2 and inserting Dough costs 5. Nodes are numbered from 0
in the order of an outline, so the pair `2->3` says that Flour was node 2 and is now node 3.
demo/main.stet is a longer example, which compares two outlines and some RNA folds.

## Limits

- **Memory grows with the product of the trees' sizes.** Two trees of 5,000 nodes take about 225 MB, and
  about a second if they're ordinary outlines.
- **Some shapes take the fourth power of their size.** Trees that zigzag do, and so does a tree with one
  part that leans left and one that leans right. A sum of 500 terms beside a chain of 500 else-ifs takes
  over a minute against itself. The package sets no limit on size or depth, so if the trees come from
  strangers, limit each one's size and not just their product.
- **The proposed moves are taken all or none.** With moves at 3 and edits at 1,
  `r(A(a1 a2 a3) B(b1 b2 b3 b4) C(c d e))` becomes `r(B(b1 b2 b3 b4) A(a1 a2 a3) C(e d c))` by three
  moves, for 9. Moving A and relabelling two leaves would cost 5.
- **Among repeated labels, as in RNA folds, one other edit can hide a move.** With moves and edits at 1,
  `r(p(p(p(u u u))) u p(u p(u u u u) u))` becomes `r(u p(u p(u u u u) u) p(p(p(u u u))) u)` by 11 plain
  edits. A move and an insertion would cost 2.
- **Asking for every node's `parent` takes the square of a wide tree's size,** since each call searches
  back through the earlier nodes.
- **If your labels hold floats or Maps, your own claims about a script can't be proved.**
  "Proving your own program" says what to do.

## How far you can trust it

It's proved that a script turns the first tree into the second, and that its costs add up to the distance,
or with moves to the total. It's proved that no script without moves is cheaper than the distance, if it
edits each node at most once or your costs obey the triangle inequality. The proofs are for Int labels
under any costs. Labels that hold floats or Maps, time, memory, the printed text and some of the promises
about moves are only tested. "What's proved" and "What's only tested", at the end, have the full lists.

## Trees

A tree is a `Forest<Label>` with one root. Deleting a root leaves several, or none, and those can be
compared and edited too. Nodes are numbered from 0 in preorder. Read them with `size()`,
`labels[at]`, `depths[at]`, `parent(at)`, `children(at)` and `subtree_end(at)`.

A label can be of any type that can be copied and compared with `==`. `compare` fails with
`IncomparableLabel` if a label doesn't equal itself, as when it holds a NaN. For a number that may be
missing, use an `F64?`.

## Costs

`Costs` holds three named functions. To give one more data, write `relabel: lookup(_, _, matrix)`.
`Costs.unit()` charges 1 for every edit, and `costs.of(edit)` is what one edit costs. Give equal
labels the same costs, even if you can tell them apart, as you can 0.0 and -0.0.

A `Cost` is an Int that isn't negative, so scale fractions up. Keeping a label is always free. A
relabelling can cost as much as `Int.max_value()`, which rules it out. `compare` fails with
`CostOverflow` if deleting every node and inserting every node would cost more than an Int holds.

## Ties

A node is *unchanged* if it's paired with a node whose label is equal. Of all the pairings that cost
the distance, `compare` returns one with the most unchanged nodes. Each counts the same, whatever its
label or depth. So under unit costs, `r(b c)` becomes `r(c d)` by deleting b and inserting d, and not
by two relabellings. Cost comes first, so `r(a b c)` becomes `r(c d e)` by three relabellings, since
keeping c would cost 4.

A relabelling is preferred to a deletion and an insertion that cost the same, wherever the two nodes
could be added to the pairs. The same trees and costs always give the same answer.

## Edits

| Edit | What it does |
|-|-|
| `:relabel(at, from, to)` | Changes a node's label. |
| `:delete(at, label)` | Removes a node, and puts its children in its place. |
| `:insert(at, label, depth, descendants)` | Adds a node at that position and depth. It adopts a run of siblings, whose subtrees are the next `descendants` nodes. |

`at` is a position in the forest as it stands when the edit is made. `forest.apply(edit)` makes one
edit in place, and `forest.after(script)` returns a new forest. Both fail if an edit doesn't fit.

A script from `compare` relabels, then deletes from last to first, and then inserts from first to
last. So the `at` of a relabelling or a deletion is also that node's number in the first tree, and
the `at` of an insertion is its number in the second. An inserted node has its depth in the second
tree, and its `descendants` are the paired nodes below it there.

## Moves

A script that may have moves is a list of `Step`.

| Step | What it does |
|-|-|
| `:move(at, label, to, depth)` | Takes out a node with all its descendants, and puts them anywhere in what remains, even where they were. `to` and `depth` are the node's position and depth afterwards. It adopts nothing. |
| `:plain(edit)` | Makes one of the edits above. |

`forest.apply_step(step)`, `forest.after_steps(script)` and `costs.of_step(step, move_price)` are like
`apply`, `after` and `of`.

`compare_with_moves(first, second, costs, move_price)` charges one price for any move, whatever its
size, and `Int.max_value()` rules moves out. It fails just as `compare` does. It returns:

- `total`, which is what the script costs.
- `script`. Its moves come first, and the rest is what `compare` gives for the rearranged forest and
  the second. No node is moved twice, though an ancestor's move may carry it.
- `moved`, which has each moved node's number in the first forest, in the order of the moves.
- `pairs`. They're that comparison's, but numbered by the original forests and ordered by the first.
  They're one-to-one, and those that no move carried preserve ancestry and order.

**The cheapest script with moves may be missed,** since it's too hard to find. But the total is never
more than any of these:

1. The plain distance. Unless the total is strictly less, you get the plain answer, with no moves.
2. One move's price, if a single move turns the first forest into the second, however labels repeat.
3. The cost of deleting every node that has no namesake, making the fewest moves that arrange the rest
   as their namesakes are arranged among themselves, and inserting the second forest's other nodes.

Two nodes, one from each forest, are *namesakes* if their labels are equal and either that label occurs
just once in each forest, or neither has a sibling with that label and their parents are namesakes.
Roots count as siblings whose parents are namesakes. Unless a single move does it all, only namesakes
are moved. So a section whose own heading was also renamed isn't shown as one move.

## Time and memory

`compare` takes 9 bytes for each pair of nodes, which is 225 MB for two trees of 5,000, and a few
hundred bytes for each node. Deep trees that zigzag or lean opposite ways can take up to 13 for each
pair. The allocator's rounding can add a quarter.

Costs are *large* if deleting every node and inserting every node, times the first tree's size, is about
2^53 or more. For two trees of 5,000, that's from about 180 million for each edit. Those 9 and 13 bytes
are then 13 and 19. Outlines take up to twice as long as under small costs, and the slow shapes up to
two and a half times as long.

It works from the left or from the right, whichever is less work, so trees that both lean one way are
quick. Two trees that lean opposite ways take the third power of their size. Trees that zigzag, or that
each lean both ways, take the fourth. One zigzag takes the square of its size even against a tiny tree.

| Two trees | Nodes | Time on one core |
|-|-|-|
| Random, of up to 8 levels | 1,000 each | 0.04 s |
| | 5,000 each | 1.2 s |
| | 12,000 each | 7 s |
| | 1,000,000 and 5 | 0.3 s |
| Chains, stars, or combs that lean the same way | 5,000 each | 0.4 s |
| Combs that lean opposite ways | 2,000 each | 9 s |
| Zigzags | 500 each | 1.5 s |
| | 1,200 each | 72 s |
| A zigzag and a star | 160,000 and 5 | 44 s |

test/large.stet prints such times for trees of the same shape. It takes a factor to scale them by.

`compare_with_moves` takes the same memory. It runs `compare`, looks for moves in time that grows with
the product of the sizes, and runs `compare` again unless the moves gave the second forest. Outlines of
5,000 headings with twenty sections moved take at most about four times as long as `compare`.
But that second run is on the rearranged forest, and can take as long as comparing the second forest
with itself. So it's slower if there are other changes too, and the moves make a much slower shape, as
when twenty flat chapters each go into the middle of the one before.

## Proving your own program

If your program has no claims and no `must` line, no label or cost is known to stop its proof or its
release. Usually none of the package's proofs are repeated for it, though a first release may spend about
a minute on some of them.

Your own claims can rest on those under "What's proved", with no proof steps, and even if your costs can
panic:

```stet fragment
pub fn distance(first: Forest<Text>, second: Forest<Text>) -> Int {
  claim if succeeds and first == second { result == 0 }

  compare(first, second, Costs.unit()).distance
}
```

Stet then proves the package's claims again for your labels and costs, which takes a minute or two the
first time. It does that for a `must` line too.

**One kind of program is known not to be proved or released:** one whose labels hold floats or Maps, and
whose own claims are about a script, such as that it's empty, gives the second tree or costs the distance.
Equal labels can then differ, as 0.0 and -0.0 do, and the script's proofs don't allow for that. Expect the
same of Sets, and of a type with its own `equals`. Make such a claim a `tested claim`, and give it a test
that builds some forests, since Stet can't generate them. With floats and Maps you can still claim that
equal trees are at distance 0, and that the pairs are in range and in order.

## What's proved

`compare` always ends, and never panics: no index is out of range, and no sum overflows. It fails
exactly when a label doesn't equal itself or the costs overflow, as described above. Otherwise:

- Applying its script to the first tree succeeds, and gives the second.
- The script's costs add up to the distance.
- The pairing is one-to-one, and preserves ancestry and left-to-right order. Relabelling its pairs,
  and deleting or inserting the other nodes, costs the distance too.
- No pairing costs less than the distance, so leaving a node unchanged never costs extra.
- No pairing that costs the distance leaves more nodes unchanged.
- The script relabels just the pairs whose labels differ, and deletes and inserts just the unpaired
  nodes, once each. Its edits are in the order, and have the numbers, that Edits gives above.
- No pair can be added for the same cost. If a deleted node and an inserted one could be added to the
  pairing, keeping ancestry and order, then pairing them costs strictly more than those two edits.
- Equal trees are at distance 0. They give an empty script, even if edits are free.
- No script without moves that edits each node at most once is cheaper. Inserting a node counts as its
  one edit.
- No script without moves is cheaper, if the costs obey the triangle inequality. That is, going through
  another label never makes a relabelling, a deletion or an insertion cheaper.

`compare_with_moves` also always ends, never panics, and fails on the same inputs with the same type of
failure. Otherwise:

- Applying its script to the first tree gives the second, and its costs add up to the total.
- Either it has moves and its total is less than the plain distance, or it's the plain answer.
- If a single move turns the first tree into the second, the total is at most that move's price.
- The moves come first. `moved` has a node with the right label for each, and no node twice.
- The pairs are one-to-one, and ordered by the first tree.
- Equal trees have a total of 0. They give an empty script, even if moves are free.

Neither comparison asks `relabel` about equal labels. Of forests, it's proved that:

- Every node is a root or has a parent, whatever edits and moves are made. Each is refused exactly when
  it doesn't fit, and then it changes nothing. The reason that's given is the right one, and a refused
  script names its first step that doesn't fit.
- A move puts its subtree at the position and depth that it names. The subtree has the same labels and
  shape as before, and so does the rest of the forest.
- `from_outline`, `leaf` and `tree` give the labels and depths that you asked for. `from_outline`
  fails with `Orphan` exactly when a node has no parent, and names the first such node.
- `parent`, `children` and `subtree_end` return just those relatives.
- Nothing panics, unless you ask for the relatives of a node that doesn't exist. That's checked on
  every call.

### Where the proofs stop

- They cover all forests of Int labels, under any table of costs (proved.stet). Other labels run the
  same code, but floats, Maps and types with their own `equals` are only tested. So is refusing a label
  that doesn't equal itself, since every Int does.
- They don't cover your own code. If one of your costs panics or never returns, so does the comparison.
  If you give equal labels different costs, such as 0.0 and -0.0, there may be a cheaper script.
- They don't cover running out of memory, or out of stack while comparing a recursive label.
- They say that a comparison ends, and not how soon.

## What's only tested

- The total with moves is never more than the third amount under "Moves", that of the namesakes. On small
  forests it's compared with their definition and a search of every sequence of moves, and on larger
  ones with the number of moves that were made.
- After moves, `moved` names the nodes that were moved, and the pairs are just the nodes that the script
  keeps. The pairs that no move carried preserve ancestry and order.
- The edits after the moves are those of `compare`, and so leave the most nodes unchanged.
- Both comparisons name the same node when a label doesn't equal itself.
- Twenty moves in 5,000 headings take at most four times as long as the plain comparison, on five
  outlines (test/move_speed.stet). It isn't always so. Twenty chapters that are nested in each other,
  with one heading renamed, take about ten times as long.
- A comparison's peak memory is at most 12 bytes for each pair of nodes, or 16 under large costs, with
  400 for each node and 8 MB to spare. test/memory.sh tries both comparisons on two trees of each shape
  in the table above, with Int labels. Combs that lean opposite ways were measured by hand.
- Chains, and combs that lean the same way, stay about as quick as stars (test/speed.stet). The other
  times on this page were measured by hand.
- The edits and moves, which the proofs define on lists of depths, are just those that are described
  above. They're compared with edits and moves on nested trees.
- `Costs.unit()` charges 1, and forests, edits and failures print as they should.
- The example at the top prints what's shown there (test/readme_example.sh).
- Your own program can be proved and released, as "Proving your own program" says. The user_*.sh scripts
  in test/ and slow/ try three kinds of program:
  - Some have no claims. Their labels hold floats, Maps, trees or an `equals` that isn't transitive, and
    their costs can panic, loop or call `compare`.
  - Some claim the package's promises.
  - Some say `must not panic`, `must only panic explicitly` or `must terminate`.
- In JavaScript, large costs take 5,000 headings at most about twice as long as small ones
  (test/js_speed.sh), and don't make the search use BigInts (test/js_numbers.sh).

The distance and the number of unchanged nodes are also compared with the textbook recurrence, and the
distance with a search of every script on forests of up to four nodes.

## Changing the package

NOTES.md has the rules that must always hold, and AGENTS.md says which tests go where. WORKAROUNDS.md
explains the code that's only there for users' proofs.
