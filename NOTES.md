# Notes

## Rules that must always hold
1. Applying the script to my first tree gives my second tree, with or without moves.
2. The script's costs add up to the distance, or with moves to the total.
3. No node is paired twice, and the pairs that no move carried preserve ancestry and left-to-right
   order.
4. No script without moves that edits each node at most once is cheaper than the distance. If my costs
   obey the triangle inequality, no script without moves is cheaper at all.
5. Of the pairings that cost the distance, the plain comparison gives me one that leaves the most nodes
   unchanged, so leaving a node unchanged never costs me extra. A node is unchanged if it's paired with
   a node whose label is equal.
6. I'm never given a deletion and an insertion where I could have had one more pair for the same
   cost. If a deleted node and an inserted one could be added to the pairs, keeping ancestry and
   order, then pairing them costs strictly more than deleting the one and inserting the other. After
   moves, that's the ancestry and order of the rearranged tree.
7. Equal trees give an empty script, even if edits and moves are free.
8. I'm shown moves only when they make the total strictly cheaper than the plain distance. Otherwise I
   get the plain answer. Nor is the total ever more than the price of one move, if one is enough, or
   than the cost of keeping just the namesakes and arranging them by the fewest moves. README.md defines
   namesakes.
9. A move never loses, copies or changes a node, and keeps the shape of both the moved subtree and
   the rest.
10. An edit or a move that doesn't fit my tree is refused, and never leaves me with a broken tree.
11. A comparison always ends, and never panics unless my own costs do.
12. Memory grows only with the product of the trees' sizes, however deep or wide they are.
13. In every kind of build, leaving the most nodes unchanged takes outlines of 5,000 headings at most about
    half as much time again as a comparison that didn't count them. The exception is native code under
    large costs, such as a billion for each edit, which may take the time and memory that README.md gives.
14. Adding the package never stops me from proving or releasing my own program, even if my labels hold
    floats, Maps or trees, or my costs can panic or call `compare`, or my program says `must not panic`.
15. What the package promises about its answers, I can use in my own claims. The exception is a claim about
    a script whose labels hold floats or Maps, which has to be a `tested claim`, as README.md warns.

## Other rules
- Where several cheapest pairings keep rules 5 and 6, any of them may be returned, and it needn't be
  the one with the most pairs.
- The number of unchanged nodes has no say in which moves are made, or whether any are.
- `IncomparableLabel` names the earliest such node, in the first tree if that has one. It's reported
  even if the costs would overflow too.
- A relabelling, a deletion or a move is refused if the node's label doesn't equal the one that it
  names. So a forest can hold a NaN, but that node can't be relabelled, deleted or moved, though an
  ancestor's move carries it.
- A move's node is checked before its destination. A destination that's past the end, has no parent or
  would adopt a node is refused as `no_such_place`, as an insertion's is.
- A child that's given to `Forest.tree` may be a forest, and then each of its roots is a child.
