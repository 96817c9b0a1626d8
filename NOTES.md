# Notes

## Open questions
- Rule 17 isn't met for claims about a script if the labels hold floats or Maps. README.md tells users so.
  Is that enough, or should the script's proofs be redone for labels that are equal without being the same?
- Are costs of a billion "ordinary"? They're taken to be large. A build can't tell whether it's JavaScript,
  so native code uses wide scores from 2^53 too, and not from 2^63. In between, it takes 13 bytes for each
  pair of nodes and not 9, and outlines take up to about 1.7 times as long as they would in one Int.

## Rules that must always hold
1. Applying the script to my first tree gives my second tree, with or without moves.
2. The script's costs add up to the distance, or with moves to the total.
3. No node is paired twice, and the pairs that no move carried preserve ancestry and left-to-right
   order.
4. No script without moves that edits each node at most once is cheaper than the distance.
5. If my costs obey the triangle inequality, no script without moves is cheaper.
6. An edit or a move that doesn't fit my tree is refused, and never leaves me with a broken tree.
7. Memory grows only with the product of the trees' sizes, however deep or wide they are.
8. I'm never given a deletion and an insertion where I could have had one more pair for the same
   cost. If a deleted node and an inserted one could be added to the pairs, keeping ancestry and
   order, then pairing them costs strictly more than deleting the one and inserting the other. After
   moves, that's the ancestry and order of the rearranged tree.
9. Equal trees give an empty script, even if edits and moves are free.
10. A comparison always ends, and never panics unless my own costs do.
11. Adding the package never stops me from proving or releasing my own program, even if my labels hold
    floats, Maps or trees, or my costs can panic or call `compare`, or my program says `must not panic`.
12. Allowing moves never costs me more than the plain distance, than one move if one is enough, or than
    keeping just the namesakes and arranging them by the fewest moves. README.md defines namesakes.
13. I'm shown moves only when they make the total strictly cheaper. Otherwise I get the plain answer.
14. A move never loses, copies or changes a node, and keeps the shape of both the moved subtree and
    the rest.
15. No pairing that costs the distance leaves more of my nodes unchanged than the one that the plain
    comparison gives me. A node is unchanged if it's paired with a node whose label is equal.
16. Leaving a node unchanged never costs me extra.
17. What the package promises about its answers, I can use in my own claims.
18. In every kind of build, leaving the most nodes unchanged takes outlines of 5,000 headings at most about
    half as much time again as a comparison that didn't count them.

## Other rules
- The same trees and costs always give the same answer.
- Where several cheapest pairings keep rules 8 and 15, any of them may be returned, and it needn't be
  the one with the most pairs.
- With moves, unchanged nodes are counted between the rearranged forest and the second. The count has no
  say in which moves are made, or whether any are.
- `relabel` is never asked about equal labels.
- `IncomparableLabel` names the earliest such node, in the first tree if that has one. It's reported
  even if the costs would overflow too.
- A relabelling, a deletion or a move is refused if the node's label doesn't equal the one that it
  names. So a forest can hold a NaN, but that node can't be relabelled, deleted or moved, though an
  ancestor's move carries it.
- A move's node is checked before its destination. A destination that's past the end, has no parent or
  would adopt a node is refused as `no_such_place`, as an insertion's is.
- `Edit` and `Misfit` have no case for moves, and `Costs` has no field for them, since users' programs
  match and build those types in full.
- A child that's given to `Forest.tree` may be a forest, and then each of its roots is a child.
- `from_outline` fails with `Orphan` at the first node that's more than one level below the node
  before it, or if the first node isn't a root.
- Asking for the relatives of a node that doesn't exist is a panic.
