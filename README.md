# bonetrim
A Stet package that gets a skinned mesh ready for a game. It keeps each vertex's strongest bones, packs their weights into bytes, divides the triangles into batches that fit a limited bone table, and names the vertices that lost the most. For a distant character, it can also reduce the skeleton to a budget of bones.

## Using it
Add it to your project with `stet add PATH/TO/THIS/FOLDER art/bonetrim`.

```stet
import art/bonetrim { Influence, Skeleton }

fn main() {
  influences = [
    // Vertex 0
    Influence { bone: 7, weight: 1.0 },
    // Vertex 1
    Influence { bone: 7, weight: 0.4 },
    Influence { bone: 8, weight: 0.3 },
    Influence { bone: 9, weight: 0.15 },
    Influence { bone: 10, weight: 0.1 },
    Influence { bone: 11, weight: 0.05 },
    // Vertex 2
    Influence { bone: 300, weight: 1.0 },
  ]

  skin = bonetrim.trim(influences, counts: [1, 5, 1])
  for batch in skin.split([[0, 1, 2]], table_size: 64) {
    Console.print("{batch.bones}")  // [7, 8, 9, 10, 300]
    Console.print("{batch.vertex_bytes[8..16].map(b => Int(b))}")  // [0, 1, 2, 3, 107, 81, 40, 27]
  }

  for loss in skin.worst_losses(10) {
    Console.print("vertex {loss.vertex} lost {loss.lost}")  // vertex 1 lost 0.05
  }

  // Drop any bone that has under 12% of a vertex's weight, to spare its slot.
  lean = bonetrim.trim(influences, counts: [1, 5, 1], least_weight: 0.12)
  Console.print("{lean.split([[0, 1, 2]], table_size: 64)[0].bones}")  // [7, 8, 9, 300]
  Console.print("vertex 1 lost {lean.vertex(1).lost.to_fixed(2)}")  // vertex 1 lost 0.15

  // From far away, nine bones will do. This skeleton is one chain, whose root is bone 0.
  parents = List<u16?>.filled_by(301, bone => if bone == 0 { none } else { u16(bone - 1) })
  reduction = bonetrim.reduce(Skeleton.new(parents), [skin], budget: 9)
  Console.print("bone 300's heir is {reduction.heirs[300]}")  // bone 300's heir is 8

  distant = bonetrim.trim(influences, counts: [1, 5, 1], reduction: reduction)
  for move in distant.worst_moves(1) {
    Console.print("vertex {move.vertex} moved {move.moved}")  // vertex 2 moved 1
  }
}
```

| Call | What it does |
|-|-|
| `trim(influences, counts, keep = 4, reduction = none, least_weight = 0)` | Keeps each vertex's strongest one to four bones, and returns a `Skin`. `influences` has the vertices' lists one after another, and `counts` has their lengths. A list may be any length and in any order, and its weights needn't add up to 1. With a reduction, each entry counts for its bone's heir, before the strongest are picked. A bone that has less than `least_weight` of its vertex's whole weight is dropped and counts as lost, even if there's a place to spare. The strongest bone always stays, so if they're all under it, that one gets all 255. |
| `skin.vertex(i)`, `skin.vertex_count()` | Read the trimmed vertices: four bones, four weights, and the parts of the weight that were lost and that moved. |
| `skin.worst_losses(count)` | Lists the vertices that lost the most, worst first. A loss is the part of a vertex's weight that belonged to its dropped bones, from 0 to 1. |
| `skin.split(triangles, table_size)` | Returns batches that each use at most `table_size` bones, which can be from 1 to 256. |
| `Skeleton.new(parents)` | Makes a skeleton from each bone's parent, or `none` for a root. There may be several roots, and the bones may be in any order. |
| `reduce(skeleton, skins, budget, protect = [], remove = [])` | Chooses at most `budget` bones to stay, and returns a `Reduction` for any number of trims. Roots, protected bones and their ancestors stay, and those in `remove` go with their descendants. Then the leaves with the least weight in `skins`, counting their descendants', go until the rest fit. |
| `reduction.kept`, `reduction.heirs` | The bones that stay, in ascending order, and each bone's heir: itself if it stays, or else its nearest ancestor that does. Bones keep their numbers. |
| `skin.worst_moves(count)` | Lists the vertices whose weight moved most, worst first. A move is the part of a vertex's weight that belonged to removed bones, from 0 to 1. It isn't a loss in itself. |

| A batch's field | What it holds |
|-|-|
| `bones` | The table: the mesh's bone number for each slot, in ascending order. |
| `vertex_bytes` | Eight bytes for each vertex: four slots, and then their four weights, strongest first. A place that isn't needed has a weight of 0, and repeats the first slot. |
| `triangles` | Triangles of the batch's own vertices. |
| `source_vertices`, `source_triangles` | Their numbers in the mesh, by which to copy positions and other attributes. |

`trim` fails if the least weight isn't a number from 0 to 0.25, which it checks first. It also fails if a weight is negative or isn't finite, if a repeated bone's weights add up to more than an `F32` holds, if a vertex has no weight, or if the counts don't add up. `split` fails if a triangle names a vertex that doesn't exist, or needs more bones than the table holds, which can't happen with 12 slots or more. Bones are numbered by a `u16`, and vertices and triangles by a `u32`.

`Skeleton.new` fails if a parent doesn't exist, a bone is its own ancestor, or there are more than 65,536 bones. `reduce` fails if a list or a mesh has a bone outside the skeleton, if a bone that must stay is listed for removal, or if the budget is too small for those that must stay. With a reduction, `trim` also fails if a bone outside the skeleton has a weight other than zero, and weights that meet on an heir count as a repeated bone's.

demo/main.stet packs a small arm and reads the bytes back. Build it with `stet build demo/main.stet -o tmp/demo`, and run `tmp/demo`.

## Which triangles share a batch
Batches are made by a greedy rule, which gives few of them, but not always the fewest. No two have the same table.
- A batch starts from the first triangle that's waiting, and gets every waiting triangle whose bones are all in its table.
- Of the others that have a bone in its table and fit, it takes the one that needs the fewest new bones. A tie goes to the one with the table's newest bone, and then to the first. Of the bones that one triangle added, the highest is the newest.
- If there's none, it takes the first triangle that's waiting, or ends if that doesn't fit.

**Only a mesh with no structure can fall short of this rule.** Any other gets exactly the rule's batches, whatever its size or the order of its triangles. To tell which you have, use the trimmed vertices' bones. A triangle's *extra bones* are its number of different bones, less the average number on its three corners. Compare the mesh's triangles with made-up ones, whose three corners are each picked at random from all of the mesh's corners. It has no structure if both of these hold:
1. On average, its triangles have at least 98% as many extra bones as the made-up ones.
2. Less than half of the made-up ones' extra bones are rare, where a rare bone is on at most 12 of the mesh's corners.

That's so if its bones or its corners are random. It isn't so for a surface whose vertices have nearby bones, with or without some that are shared all over: even very rough weights on just 16 bones give about 92%. A mesh with no structure can get several times as many batches as the rule gives. A mesh that's only partly random has structure, so it follows the rule, however long that takes.

## How it works, and how fast
Eight vertices go through the sorting networks at once, one in each vector lane (trim/).

`split` gets its answer by the first of these ways that works for the mesh (split/ways.stet):
1. If the bone numbers all fit the table, there's one batch and nothing to plan (one_batch.stet).
2. Bitmaps of each bone's triangles follow the rule for 512 triangles at a time, while other cores build the batches (triangle_planner.stet). Most characters go this way.
3. If a bone is in dozens of a large mesh's tables, triangles with the same bones are grouped first (group_planner.stet). That's 10 or more times slower.
4. If those bitmaps would be too many or too slow, planner.stet takes one group at a time, with a limit on its search. Its plan is kept if it stayed within the limit, or if the mesh has no structure (structure.stet).
5. Otherwise the groups are sorted, and group_planner.stet runs again with no limit. A mesh that has structure comes straight here from 3 if a bone is in very many groups.

The planners in 2, 3 and 5 aren't proved. Their batches are checked, and dropped if they break a rule. That adds about 5% to the times for `split` below.

These times are from four x86-64 cores with AVX-512, on a shared machine whose speed varies by up to half. All of the meshes are made up.

bench/cast.stet packs 202 characters with 11.7 million vertices in all, one after another. Each is trimmed, asked for its 100 worst losses, and split for 32, 64 and 256 slots. That takes 0.47 s: 60 ms to trim, 5 ms for the losses and about 135 ms for each size of table. On one core it takes 0.9 s, and AVX2 is up to a third slower than AVX-512.

In bench/main.stet, each mesh has a million vertices and two million triangles, and the table has 64 slots.

| Mesh | Bones | `trim` | `split` | Batches |
|-|-:|-:|-:|-:|
| A limb | 200 | 2 ms | 5 ms | 4 |
| Cloth | 256 | 4 ms | 7 ms | 7 |
| The same, with its triangles shuffled | 256 | 4 ms | 26 ms | 9 |
| Cloth with a bone for every 15 vertices | 65,536 | 4 ms | 70 ms | 3,550 |
| Random bones and corners | 256 | 8 ms | 8 s | 195,577 |

With more bones, a mesh that has no structure is slower still: the last one takes a minute to split with 32,000.

Following the rule can take time in proportion to the batches times the triangles. fixtures/surfaces.stet's rough square of a million vertices takes under a second for 228 batches of 32 slots, but about 30 s for 427,246 batches of 12. A mesh that's only partly random counts as having structure, and is slower: half a million triangles of cloth with a million random ones take five to seven minutes.

A least weight above 0 adds 1 to 2 ms to a trim of a million vertices, and takes no memory.

bench/reduce.stet reduces 65,536 bones, as a chain, a fan or a tree, for a million vertices with about eight influences each. Choosing takes 6 to 17 ms, and trimming with the reduction 40 to 80 ms. With 32 influences each, that trim takes 0.3 s. It makes a copy of the influences that names the heirs, which takes 8 bytes for each until it returns, and its `Skin` has 4 more bytes for each vertex.

Otherwise a `Skin` takes 16 bytes for each vertex, and a character's batches about 45. Packing a character of a million vertices peaks at 55 to 85 MB above its input, or 75 to 115 MB if its triangles are shuffled.

## What's proved, and what's tested
The claims are on the public functions in bonetrim.stet, and on `Skeleton` and `Reduction` in reduce/.

**Proved,** for every call that returns or fails.

In these rules, a bone's weight on a vertex is the sum of its entries in that vertex's list, rounded to an F32. With a reduction, each entry counts for its bone's heir.

Trimming:
- Each vertex's bytes add up to exactly 255, and are in descending order. At most `keep` are above zero, and no two of those belong to the same bone.
- No bone that a vertex lost outweighs one that it kept, and each that it kept had some weight.
- The bytes are in proportion to the kept bones' weights, give or take 1.001 each.
- No kept bone is under the least weight, except perhaps the vertex's first. A bone is under it if its part of the vertex's whole weight, rounded to an F32, is less. The whole weight counts each bone once, added as F64s in some order.
- If a vertex keeps fewer than `keep` bones, each that it lost was under the least weight, or was worth less than 1.001 in the same proportion as the bytes.
- `trim` fails for the reasons under "Using it", and for no others. A bad least weight gives `bad_least_weight`, whatever else is wrong.

The reports, going by the `lost` and `moved` that `skin.vertex` gives:
- `worst_losses` is worst first, and has no vertex twice. A vertex that lost anything is only left out if the report is full, and every vertex in it lost at least as much.
- The same holds for `worst_moves`. Without a reduction, every `moved` is 0.

Splitting:
- Every triangle is in exactly one batch, with the same corners in the same order.
- No table is larger than `table_size`.
- No two batches have the same list of `bones`. That each list is in ascending order, so that the same bones make the same list, is only tested.
- Each copy of a vertex has that vertex's bytes, and its slots in the batch's table hold that vertex's bones. So a table has every bone that its triangles use, and `split` never panics over a missing one.
- With 12 slots or more, `split` accepts any triangles whose vertices exist.

Reducing:
- A skeleton that's accepted has the parents that it was given, none of which is missing, and has no loop.
- No more bones stay than the budget. They include every root, every protected bone and every ancestor of one that stays, and none that's listed for removal.
- If fewer bones stay than the budget allows, only listed bones and their descendants went.
- A bone's heir is itself if it stays, and otherwise its nearest ancestor that stays.
- A vertex that's trimmed with a reduction only has bones that stay. Each is the heir of a bone that had weight in the caller's list.

**Checked on every call.** The two fast planners, triangle_planner.stet and group_planner.stet, aren't proved. `split` checks their batches as it runs, with checks that are proved to pass nothing that breaks the rules above. If a check fails, it uses another way, and in the end planner.stet. That one is proved to keep the rules by itself, as is the way for one batch.

**Only tested:**
- Which bytes are rounded up and which down, and that the stronger of two nearly equal bones comes first. They're compared with a plain version, and for whole-number weights with exact arithmetic.
- That the order of a list makes no difference to the bytes. NOTES.md has the two exceptions.
- The values of `lost` and `moved`, and which vertex or bone wins a tie. So it's only tested that what the least weight drops counts as lost, and that it doesn't change `moved`.
- That a least weight of 0 gives exactly the answers from before there was one. They're compared with recorded checksums.
- The pulls, and that the leaf with the least goes first. `reduce` is compared with a plain version.
- That `Skeleton.new` and `reduce` accept good input, that `reduce` refuses a mesh with a bone outside the skeleton, and what their refusals name.
- That a table has no bone but those of its vertices, and so none that was removed or dropped from them all.
- That a failure of `trim` or `split` names the first fault and its kind, and that a table of fewer than 12 slots is accepted if every triangle fits it.
- That batches follow the greedy rule, which meshes have no structure, and the order of what's in a batch. The ways to split are compared with each other, and `split` with a plain version. test/greedy_rule.stet compares 120 large surfaces with planner.stet's answer when it has no limit, and test/batch_counts.stet has counts that were worked out elsewhere.
- That the fast planners' batches pass their checks. If they didn't, `split` would be slower, and might make more batches.
- That a call ends, and doesn't panic. Indexes and sums that aren't proved are checked as they run.

test/large.stet checks the weights, the report and the batches of meshes of up to a million vertices in a built program, with the real vector code and threads. It keeps one to four bones, gives bad input, and compares checksums with recorded ones. It compares trims that have a least weight with lists whose faint bones were taken out beforehand. It also reduces skeletons of up to 65,536 bones, and holds choosing and trimming to a second each. test/cores.sh runs it again on 1, 3 and 16 cores, without AVX-512. No other kind of processor has been tried.

The first release of a program that uses this package proves some of its claims again, which can take over a minute. `sh slow/release.sh` makes such a release of the example above, and the gate doesn't run it.
