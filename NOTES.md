# Notes

## Open questions
- **Should a mesh that's only partly random follow the greedy rule?** It does, since it counts as having structure. That can halve its batches, but a large one can take minutes, over 50 times as long as with a limit on the search. It could instead be treated as having no structure, but then a surface that's part of it could get too many batches.

## Rules that must always hold
1. Each vertex's packed weights add up to exactly 255.
2. No bone that a vertex lost outweighs one that it kept.
3. Every triangle is in exactly one batch, with the same corners in the same order.
4. A batch's table has every bone that its triangles use, and is never larger than the caller allows.
5. A vertex has the same bones and weights in every batch that it's copied to.
6. No vertex that's left out of the report of losses lost more than one that's in it. The same goes for the report of moves.
7. Weight only ever goes to its bone's heir, so no removed bone is in a vertex or a table.
8. No more bones stay than the budget, and they include every protected bone and every ancestor of one that stays.
9. Without a reduction, every answer and the speed are as they were before there were reductions.
10. Whatever the least weight drops is counted as lost.
11. With no least weight, or one of 0, every answer and the speed are as they were before there was one.
12. No two batches of a split have the same table.
13. A surface whose vertices have nearby bones, with or without some that are shared all over, gets at most a tenth more batches than README.md's greedy rule gives, whatever its size or the order of its triangles.
14. A mesh whose batches followed that rule before large surfaces did, as ordinary characters' do, gets exactly the same batches, and as fast.

## Other rules
- A vertex with no weight is refused even if no triangle uses it.
- Between equal weights, the bone with the lower number is the stronger. So two vertices on a seam get the same bytes, even if their lists are in different orders.
- A bone that's listed more than once on a vertex pulls with the sum of its weights, added as F64s and then rounded to an F32. If that overflows, it's a bad weight. Their order can only matter if there are three or more, and one is under a 500-millionth of the sum.
- The kept weights are scaled to 255 and rounded by largest remainder. The stronger bone wins a tie, and never gets a smaller byte than a weaker one. Remainders that are within a millionth of each other may count as a tie.
- A bone whose byte would be 0 is dropped. It counts as lost, and takes no slot in a table. Other rounding isn't counted as a loss.
- Each report leaves out vertices that lost or moved nothing, or too little for an F32 to hold, and puts the lower vertex first in a tie.
- In a batch, the table is in ascending order, the triangles keep their order, and the vertices are in the order that they're first used.
- A vertex that no triangle uses is in no batch, but can be in the report. A triangle with repeated corners is kept.
- A mesh with no structure, as README.md defines it, has no time limit. But it mustn't take more than twice as long as it did before large surfaces followed the greedy rule.
- A mesh whose bones all fit in one table is one batch, and a mesh with no triangles has none.
- A failure names the first vertex or triangle that's at fault.
- The results don't depend on the processor or the number of cores.

### The least weight
- It's from 0 to 0.25, and -0 counts as 0. Any other value is refused before the lists or their counts are looked at.
- A bone's part is its weight divided by the vertex's whole weight, before any bone is dropped. Repeats, and weights that meet on an heir, are added up first. The whole weight is the one that a loss is a part of: the sum of the bones' F32 weights, added as F64s.
- A bone whose part, rounded to an F32, is under the least weight is dropped even if there's a place to spare, unless it's the vertex's strongest. One that's exactly on it isn't under it. The bones that are left are kept, scaled and rounded by the rules above.
- A vertex whose bones are all under it keeps its strongest alone, with 255, and the rest count as lost.
- If a bone has under a 500-millionth of the whole weight, the list's order can change the last bits of that F64. That only changes the bytes if another bone's part is within those bits of being rounded to under the least weight.
- It makes no difference to a vertex's `moved`.

### Reducing a skeleton
- A skeleton may have several roots, and a parent may have a higher number than its child. A refusal names the lowest bone whose parent doesn't exist or that's its own ancestor, and not one that only descends from such a bone.
- A skeleton may be empty. One with more than 65,536 bones is refused, since a `u16` can't number them.
- A bone's pull is the total of the weight bytes that it and all its descendants have, over every vertex of the meshes. That includes descendants that are listed for removal, and vertices that no triangle uses.
- Roots, protected bones and their ancestors must stay. A bone that's listed for removal goes with all its descendants, even if the budget has room.
- Then, while more bones remain than the budget allows, the one with the least pull goes, of those that may go and have no remaining child. In a tie, the higher number goes.
- A bone's heir is itself if it stays, and otherwise its nearest ancestor that stays. Bones keep their numbers.
- A choice is refused for, in this order: a bone outside the skeleton in either list or in a mesh, a bone that's listed for removal but must stay, and a budget too small for the bones that must stay. It names the lowest such bone, or the smallest budget that would do. Repeats in a list are harmless.
- With a reduction, a vertex's bones, bytes and loss are what they'd be if each entry in its list named its bone's heir.
- An entry for a bone outside the skeleton is refused unless its weight is zero, and for that reason even if its weight is bad too. A bad weight is reported under the bone that the caller gave. Weights that overflow when they meet on an heir are a bad weight, under the caller's bone whose entry tipped the sum. If a vertex has several faulty entries, the first is named.
- Moved weight isn't a loss in itself. A vertex's `moved` is the part of its original weight that belonged to removed bones, whether or not their heirs were then kept. Without a reduction it's 0.
- Choosing and trimming each take well under a second for a million vertices and 65,536 bones, even in a single chain.
