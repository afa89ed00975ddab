# Reviews

## 2027-01-09, of 0660049
**No bug was found.**

### What was tried
All of it went through a built program that imports the package, and isn't committed.
- 19,000 random meshes (3 million vertices, 35,000 splits and 4,500 reductions) were checked against a model written from NOTES.md, with exact fractions. They had ties, repeats, subnormal and huge weights, bones near 65,535, lengths at the edges of strips and blocks, each `keep`, least weights with and without a reduction, and bad input of several kinds at once. Bytes, losses, moves, reports, heirs and refusals agreed, except where remainders were within the millionth that NOTES.md allows. Every batch kept the rules. Which triangles share a batch wasn't modeled.
- The same meshes gave identical answers without AVX-512, on 1, 3 or 7 cores.
- Every list of two or three whole percentages, written as fractions, whose weakest is exactly on a least weight from 0.01 to 0.25, kept that bone. So did lists of four, at each multiple of 0.05. The floats just outside 0 and 0.25 are refused.
- Meshes of about a million triangles, in order and shuffled: cloth, hair, rigid shards, a fan, bones that are on every vertex, and stray weights. None panicked, and the slowest split took 4 s.
- Chains and fans of 65,536 bones for a million vertices took under 0.1 s to reduce and trim. Also tried: a loop of 65,536 bones, an empty skeleton, vertices with 65,536 bones each, and a million tied losses.
- README.md's example prints what it says, and the demo runs.

### For the owner to decide
None of these breaks a rule, but each could hurt a user.
1. **A vertex whose bones are all under the least weight follows just one bone.** With 0.25, {0: 24, 1: 24, 2: 24, 3: 24, 4: 4} gets bone 0 with 255, and lost 0.76. With 0.05, so do 21 equal bones, which lose 0.95. Such a vertex could pull away from its neighbors, and only the report of losses tells of it. This is the open question in NOTES.md.
2. **With three bones on every vertex, the order of the triangles can triple the number of batches.** A cloth of 300 by 300 vertices is blended bilinearly over a grid of 100 by 100 bones, and three more bones each have 0.5 on every vertex. For 24 slots, it gets 1,301 batches in row order and 4,230 when shuffled. With one such bone it gets 1,480 and 1,515, and with three on a grid of 30 by 30 (and 250 by 250 vertices) it gets 86 and 105. The batches are right, and README.md only promises few.
3. **A mesh with no structure is slow to split,** as README.md says. Two million random triangles, on a million vertices with four of 32,000 bones each, took 40 s for 64 slots.

NOTES.md's other named gaps that were tried did as it says, and need weights that no artist would paint: a repeated bone whose sum depends on its list's order, and weights that overflow on an heir.
