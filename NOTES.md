# Notes

## Open questions
- Should trees whose labels hold a NaN be comparable? `compare` refuses them, since `==` is all that it
  knows of a label. The alternative is for the caller to pass a function that says when two labels are
  the same, both to `compare` and to `apply`.
- May costs differ for labels that are equal, such as 0.0 and -0.0? README.md asks that they don't, and
  nothing checks it. An edit may name either label, so rules 4 and 5 would fail. The same function
  would let a caller keep such labels apart.

## Rules that must always hold
1. Applying the script to my first tree gives my second tree.
2. The script's costs add up to the distance.
3. No node is paired twice, and the pairing preserves ancestry and left-to-right order.
4. No script that edits each node at most once is cheaper than the distance.
5. If my costs obey the triangle inequality, no script at all is cheaper.
6. An edit that doesn't fit my tree is refused, and never leaves me with a broken tree.
7. Memory grows only with the product of the trees' sizes, however deep or wide they are.
8. I'm never given a deletion and an insertion where I could have had one more pair for the same
   cost. If a deleted node and an inserted one could be added to the pairs, keeping ancestry and
   order, then pairing them costs strictly more than deleting the one and inserting the other.
9. Equal trees give an empty script, even if edits are free.
10. A comparison always ends, and never panics unless my own costs do.
11. Adding the package never stops me from proving my own program, even if my labels hold floats or
    Maps, or my costs can panic, or my program says `must not panic`.

## Other rules
- The same trees and costs always give the same answer.
- Where several cheapest pairings keep rule 8, any of them may be returned, and it needn't be the one
  with the most pairs.
- `relabel` is never asked about equal labels.
- `IncomparableLabel` names the earliest such node, in the first tree if that has one. It's reported
  even if the costs would overflow too.
- A relabelling or a deletion is refused if the node's label doesn't equal the one that the edit names.
  So a forest can hold a NaN, but that node can't be relabelled or deleted.
- A child that's given to `Forest.tree` may be a forest, and then each of its roots is a child.
- `from_outline` fails with `Orphan` at the first node that's more than one level below the node
  before it, or if the first node isn't a root.
- Asking for the relatives of a node that doesn't exist is a panic.
