# Notes

## Open questions
- **May a vertex keep more than four bones?** SPEC.md only speaks of four. A caller may ask for one to four, and a packed vertex always has four slots.
- **What should a vertex with no weight become?** Its bytes can't add up to 255 without a guess at a bone, so it's refused, even if no triangle uses it.
- **What if one triangle needs more bones than the table holds?** That takes a table of fewer than 12. Dropping more bones would change the neighboring triangles too, so the mesh is refused.
- **How long may a mesh with no structure take?** SPEC.md sets no limit, so it's split however long that takes, which can be a minute for two million triangles. Smaller allowances (split/planner.stet) would be faster, but would change some meshes' batches.

## Rules that must always hold
1. Each vertex's packed weights add up to exactly 255.
2. No bone that a vertex lost outweighs one that it kept.
3. Every triangle is in exactly one batch, with the same corners in the same order.
4. A batch's table has every bone that its triangles use, and is never larger than the caller allows.
5. A vertex has the same bones and weights in every batch that it's copied to.
6. No vertex that's left out of the report of losses lost more than one that's in it.

## Other rules
- Between equal weights, the bone with the lower number is the stronger. So two vertices on a seam get the same bytes, even if their lists are in different orders.
- A bone that's listed more than once on a vertex pulls with the sum of its weights, added as F64s and then rounded to an F32. If that overflows, it's a bad weight. Their order can only matter if there are three or more, and one is under a 500-millionth of the sum.
- The kept weights are scaled to 255 and rounded by largest remainder. The stronger bone wins a tie, and never gets a smaller byte than a weaker one. Remainders that are within a millionth of each other may count as a tie.
- A bone whose byte would be 0 is dropped. It counts as lost, and takes no slot in a table. Other rounding isn't counted as a loss.
- The report leaves out vertices that lost nothing, or too little for an F32 to hold, and puts the lower vertex first in a tie.
- In a batch, the table is in ascending order, the triangles keep their order, and the vertices are in the order that they're first used.
- A vertex that no triangle uses is in no batch, but can be in the report. A triangle with repeated corners is kept.
- A mesh with no structure can get several batches that have the same table.
- A mesh whose bones all fit in one table is one batch, and a mesh with no triangles has none.
- A failure names the first vertex or triangle that's at fault.
- The results don't depend on the processor or the number of cores.
