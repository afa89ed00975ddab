# Notes

## Open questions
There are none.

## Rules that must always hold
1. Each vertex's packed weights add up to exactly 255.
2. No bone that a vertex lost outweighs one that it kept, and every dropped bone counts as lost, whatever it was dropped for.
3. No vertex that's left out of the report of losses lost more than one that's in it. The same goes for the report of moves.
4. Every triangle is in exactly one batch, with the same corners in the same order.
5. A batch's table has every bone that its triangles use, is never larger than the caller allows, and differs from every other table of the split.
6. A vertex has the same bones and weights in every batch that it's copied to.
7. A mesh that has structure, as README.md defines it, gets the batches of the greedy rule, whatever its size or the order of its triangles. That includes any surface whose vertices have nearby bones, with or without some that are shared all over.
8. Weight only ever goes to its bone's heir, so no removed bone is in a vertex or a table.
9. No more bones stay than the budget, and they include every protected bone and every ancestor of one that stays.

## Other rules
These are the ones that neither SPEC.md nor README.md gives.

### Trimming
- Between equal weights, the bone with the lower number is the stronger. So two vertices on a seam get the same bytes, even if their lists are in different orders.
- The kept weights are scaled to 255 and rounded by largest remainder, and the stronger bone wins a tie. Remainders that are within a millionth of each other may count as a tie.
- A bone whose byte would be 0 is dropped, and takes no slot in a table. Other rounding isn't counted as a loss.
- A repeated bone's weights are added as F64s, and so are the bones' F32 weights that make a vertex's whole weight. That leaves two cases in which the order of a list can change its bytes:
  - A bone is listed three times or more, and one of its weights is under a 500-millionth of their sum.
  - A bone has under a 500-millionth of the whole weight, and another's part is within the last bits of that F64 of being rounded to under the least weight.
- A least weight is compared with parts of the same whole weight as a loss is, before any bone is dropped. A least weight of -0 counts as 0.
- A vertex's `moved` counts its removed bones whether or not their heirs are then kept.
- Each report leaves out vertices that lost or moved nothing, or too little for an F32 to hold, and puts the lower vertex first in a tie.
- With a reduction, a bone outside the skeleton is refused for that reason even if its weight is bad too. A bad weight is reported under the bone that the caller gave, which for weights that overflow on an heir is the one whose entry tipped the sum. If a vertex has several faulty entries, the first is named.

### Splitting
- In a batch, the triangles keep their order, and the vertices are in the order that they're first used.
- A vertex that no triangle uses is in no batch. It's still trimmed, so it can be in a report, and is refused if it has no weight.
- A triangle with repeated corners is kept, and a mesh with no triangles has no batches.
- A mesh with no structure has no time limit, but it mustn't pay for rule 7. It takes at most twice as long as it would if `split` never searched in full.

### Reducing a skeleton
- A skeleton may be empty. A refusal names the lowest bone whose parent doesn't exist or that's its own ancestor, and not one that only descends from such a bone.
- A bone's pull is the total of the weight bytes that it and all its descendants have, over every vertex of the meshes. That includes descendants that are listed for removal, and vertices that no triangle uses.
- While more bones remain than the budget allows, the one with the least pull goes, of those that may go and have no remaining child. In a tie, the higher number goes.
- A choice is refused for, in this order: a bone outside the skeleton in either list or in a mesh, a bone that's listed for removal but must stay, and a budget too small for the bones that must stay. It names the lowest such bone, or the smallest budget that would do. Repeats in a list are harmless.
- Choosing and trimming each take well under a second for a million vertices and 65,536 bones, even in a single chain.

### Everywhere
- The results don't depend on the processor or the number of cores.
