# Reviews

## 2027-01-09, of 0660049
**No bug was found.**

### What was tried
All of it went through a built program that imports the package, and isn't committed.
- 19,000 random meshes (3 million vertices, 35,000 splits and 4,500 reductions) were checked against a model written from NOTES.md, with exact fractions. They had ties, repeats, subnormal and huge weights, bones near 65,535, lengths at the edges of strips and blocks, each `keep`, least weights with and without a reduction, and bad input of several kinds at once. Bytes, losses, moves, reports, heirs and refusals agreed, except where remainders were within the millionth that NOTES.md allows. Every batch kept the rules. Which triangles share a batch wasn't modeled.
- The same meshes gave identical answers without AVX-512, on 1, 3 or 7 cores.
- Every list of two or three whole percentages, written as fractions, whose weakest is exactly on a least weight from 0.01 to 0.25, kept that bone. So did lists of four, at each multiple of 0.05. The floats just outside 0 and 0.25 are refused.
- Meshes of about a million triangles, in order and shuffled: cloth, hair, rigid shards, a fan, bones that are on every vertex, and stray weights. None panicked, and the slowest split took 4 s.
- Chains and fans of 65,536 bones for a million vertices took under 0.1 s to reduce and trim. Also tried: a loop of 65,536 bones, an empty skeleton, vertices with 65,536 bones each, and a million tied losses.
- README.md's example prints what it says, and the demo runs.

### For the owner to decide
None of these breaks a rule, but each could hurt a user.
1. **A vertex whose bones are all under the least weight follows just one bone.** With 0.25, {0: 24, 1: 24, 2: 24, 3: 24, 4: 4} gets bone 0 with 255, and lost 0.76. With 0.05, so do 21 equal bones, which lose 0.95. Such a vertex could pull away from its neighbors, and only the report of losses tells of it. This is the open question in NOTES.md.
2. **With three bones on every vertex, the order of the triangles can triple the number of batches.** A cloth of 300 by 300 vertices is blended bilinearly over a grid of 100 by 100 bones, and three more bones each have 0.5 on every vertex. For 24 slots, it gets 1,301 batches in row order and 4,230 when shuffled. With one such bone it gets 1,480 and 1,515, and with three on a grid of 30 by 30 (and 250 by 250 vertices) it gets 86 and 105. The batches are right, and README.md only promises few.
3. **A mesh with no structure is slow to split,** as README.md says. Two million random triangles, on a million vertices with four of 32,000 bones each, took 40 s for 64 slots.

NOTES.md's other named gaps that were tried did as it says, and need weights that no artist would paint: a repeated bone whose sum depends on its list's order, and weights that overflow on an heir.

## 2027-01-09, of 85e5e80
**One bug was found: a large mesh with rough weights can get ten times too many batches.** It costs draw calls and memory. Every triangle and weight is still right.

### Bug: a mesh that has structure gets hundreds of batches with the same table
**Input.** A square of `n` by `n` vertices lies over a lattice of 8 by 8 bones.
- Vertex `y * n + x` is at (7x / n, 7y / n), and bone `b` is at (b % 8, b / 8).
- Each vertex lists, in ascending order, the bones whose distance `d` is under 2.5. Each has the weight `F32((1.0 - 0.3 * rng.float()) / (16.0 + d * d))`, from one `random.new(1)`. That's a wide falloff, with the jitter of bench/'s `painted` style.
- The triangles are in row order, as `cloth` in bench/meshes.stet makes them. It's trimmed with the defaults, and split.

| `n` | Slots | Batches that `split` made | Those that repeat another's table | Batches by README.md's rule |
|-:|-:|-:|-:|-:|
| 1,000 | 16 | 2,318 | 840 | 206 |
| 300 | 12 | 2,496 | 507 | 934 |
| 450 | 16 | 134 | 0 | 134 |

**The right answer** is few batches, with no two tables the same. README.md says that each batch takes the triangles that need the fewest new bones, so it can't end while one that needs none is waiting. NOTES.md only allows repeated tables for a mesh with no structure, and this one is in surface order, with only nearby bones on each vertex. The last column is from a separate program that follows README.md's rule, with the ties of tests/plain_split.tests. It repeated no table.

**What the program did** is in the first two rows, with no warning. In the first, one table is used by 25 batches, and there are 2.9 million copies of vertices where the rule gives 2.1 million. The third row is the same surface with fewer vertices, and is right.

**How far it reaches.** It needs a large mesh, a small table, and weights that are noisy and nearly equal. The first mesh repeats no table with 24 slots, or with a jitter of 0.1. Nor do bench/'s characters, up to a million vertices and down to 12 slots. With 32 slots, it took wholly random weights: for `n` = 1,000, a lattice of 12 by 12, `d` under 3 and a jitter of 1, there are 4,688 batches, and 1,274 repeat a table.

### What was tried
This looked where the review above didn't. The callers were Stet programs and a C++ host of a C library, and aren't committed.
- Which triangles share a batch was compared with that separate program on 25,000 surfaces, with each `keep`, scattered bone numbers, repeated and shuffled triangles, least weights and reductions. About 1% differed. None of 24,000 did in a scratch copy whose planner has no limit on its allowances.
- About 800 splits of trees, hair, cloth, faces and stray weights, of up to two million triangles and for 3 to 256 slots, kept every rule about a batch's contents. That includes its order, and having no spare bone. The slowest took 18 s, on random weights.
- 12 threads made 1,800 calls at once on shared input, good and bad, and got the same answers as one thread. They had 256 KB stacks, and some had set flush-to-zero or another rounding mode. The answers were also the same for 64 jobs inside a caller's own parallel loop. Valgrind found no bad access or leak in 12 calls.
- Rules 9 and 11: bench/cast.stet has the same checksum as before reductions (36d9d09) and before the least weight (4dfa3a7), and is no slower. Peak memory for a million vertices is within README.md's figures.
- A new project that adds the package, and trims, reduces, splits and reports, passes `stet release --fresh`. Its release and its development build print the same.
- Not tried: ARM, Windows and macOS, whose runtimes weren't installed, and JavaScript and Wasm.

### For the owner to decide
1. **The order of the triangles can matter more than the review above found,** and with smooth weights. Take 900 separate parts that each have eight bones of their own, and share eight more, with two of each kind on a vertex. For 16 slots, they get 900 batches in order, and 12,461 when their 720,000 triangles are shuffled. With 60 parts, both orders get 60. No table repeats, so this isn't counted as the bug, though its cure may mend this too.
