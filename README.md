# bonetrim
bonetrim is a Stet package that gets a skinned mesh ready for a game. An artist may let many bones pull on each vertex, but a game often allows only four, and can only draw with a small table of bones at a time. So this package keeps each vertex's strongest bones, packs their weights into bytes, and divides the triangles into batches that each fit a table. It also tells you which vertices lost the most.

## A first example
This program trims three vertices, splits their one triangle, and prints the report of losses. Each comment at the end of a line shows what that line prints.

```stet
import art/bonetrim { Influence }

fn main() {
  influences = [
    // Vertex 0
    Influence { bone: 7, weight: 1.0 },
    // Vertex 1
    Influence { bone: 7, weight: 0.4 },
    Influence { bone: 8, weight: 0.3 },
    Influence { bone: 9, weight: 0.15 },
    Influence { bone: 10, weight: 0.1 },
    Influence { bone: 11, weight: 0.05 },
    // Vertex 2
    Influence { bone: 300, weight: 1.0 },
  ]

  skin = bonetrim.trim(influences, counts: [1, 5, 1])
  for batch in skin.split([[0, 1, 2]], table_size: 64) {
    Console.print("{batch.bones}")  // [7, 8, 9, 10, 300]
    Console.print("{batch.vertex_bytes[8..16].map(b => Int(b))}")  // [0, 1, 2, 3, 107, 81, 40, 27]
  }

  for loss in skin.worst_losses(10) {
    Console.print("vertex {loss.vertex} lost {loss.lost}")  // vertex 1 lost 0.05
  }
}
```

The first line that it prints is the batch's table. The second is vertex 1, which has four slots in that table and then their four weights. Its fifth bone was dropped, so it's in the report.

To run it, make a project and add this folder to it:

```sh
stet new game tool empty
cd game
stet add PATH/TO/THIS/FOLDER art/bonetrim
```

Then save the example as src/main.stet, and run `stet run src/main.stet`. For a longer example, demo/main.stet packs a small arm and reads the bytes back. You can run it from this folder with `stet run demo/main.stet`.

## Trimming
`trim(influences, counts, keep = 4, reduction = none, least_weight = 0)` keeps each vertex's `keep` strongest bones, which can be from one to four, and returns a `Skin`. `influences` has the vertices' lists one after another, and `counts` has their lengths. A list may be any length and in any order, and its weights needn't add up to 1. A bone that's listed more than once pulls with the sum of its weights. Bones are numbered by a `u16`, and vertices and triangles by a `u32`.

`skin.vertex(i)` returns a vertex's four `bones`, their four `weights`, and the parts of its weight that were `lost` and `moved`. `skin.vertex_count()` says how many vertices there are.

`skin.worst_losses(count)` lists the vertices that lost the most, worst first. A loss is the part of a vertex's weight that belonged to its dropped bones, from 0 to 1.

`trim` fails if a weight is negative or isn't finite, if a repeated bone's weights add up to more than an `F32` holds, if a vertex has no weight, or if the counts don't add up. A failure names the first vertex that's at fault.

## Splitting
`skin.split(triangles, table_size)` returns batches that each use at most `table_size` bones, which can be from 1 to 256. A vertex is copied to each batch that uses it.

| A batch's field | What it holds |
|-|-|
| `bones` | This is the table. It has the mesh's bone number for each slot, in ascending order. |
| `vertex_bytes` | Each vertex has eight bytes: four slots, and then their four weights, strongest first. A place that isn't needed has a weight of 0, and repeats the first slot. |
| `triangles` | These are the batch's triangles, whose corners are numbers of its own vertices. |
| `source_vertices`, `source_triangles` | These are their numbers in the mesh, by which you can copy positions and other attributes. |

`split` fails if a triangle names a vertex that doesn't exist, or needs more bones than the table holds, which can't happen with 12 slots or more. A failure names the first triangle that's at fault.

### Which triangles share a batch
Batches are made by a greedy rule, which gives few of them, but not always the fewest. No two have the same table, and a mesh whose bones all fit in one table is one batch.
- A batch starts from the first triangle that's waiting, and gets every waiting triangle whose bones are all in its table.
- Of the others that have a bone in its table and fit, it takes the one that needs the fewest new bones. A tie goes to the one with the table's newest bone, and then to the first. Of the bones that one triangle added, the one with the highest number is the newest.
- If there's none, it takes the first triangle that's waiting. If that doesn't fit, the batch ends, even if a later one would.

**Only a mesh with no structure can fall short of this rule,** and it can get several times as many batches. Any other mesh gets exactly the rule's batches, whatever its size or the order of its triangles. A mesh has no structure if its bones or its corners are random. A surface whose vertices have nearby bones has structure, with or without some bones that are shared all over. So does a mesh that's only partly random, which follows the rule however long that takes.

To tell for certain, use the trimmed vertices' bones. A triangle's *extra bones* are its number of different bones, less the average number on its three corners. Compare the mesh's triangles with made-up ones, whose three corners are each picked at random from all of the mesh's corners. It has no structure if both of these hold:
1. On average, its triangles have at least 98% as many extra bones as the made-up ones.
2. Less than half of the made-up ones' extra bones are rare, where a rare bone is on at most 12 of the mesh's corners.

In the first test, even a surface with very rough weights on just 16 bones only reaches about 92%.

## Dropping faint bones
A faint bone takes a slot in a table, but hardly moves its vertex. If you give `trim` a `least_weight`, a bone that has less than that part of its vertex's whole weight is dropped and counts as lost, even if there's a place to spare. The strongest bone always stays, so if they're all under the least weight, that one gets all 255.

```stet
import art/bonetrim { Influence }

fn main() {
  influences = [Influence { bone: 7, weight: 98.0 }, Influence { bone: 8, weight: 2.0 }]
  skin = bonetrim.trim(influences, counts: [2], least_weight: 0.05)
  Console.print("{skin.split([[0, 0, 0]], table_size: 64)[0].bones}")  // [7]
  Console.print("vertex 0 lost {skin.vertex(0).lost}")  // vertex 0 lost 0.02
}
```

`trim` fails if the least weight isn't a number from 0 to 0.25, and it checks that before anything else.

## Reducing a skeleton
A distant character can do with fewer bones. `reduce` chooses which bones stay, and each that goes passes its weight to its *heir*, which is its nearest ancestor that stays. A bone that stays is its own heir, and keeps its number.

```stet
import art/bonetrim { Influence, Skeleton }

fn main() {
  // This skeleton is a chain of three bones, whose root is bone 0.
  skeleton = Skeleton.new([none, 0, 1])
  influences = [Influence { bone: 0, weight: 3.0 }, Influence { bone: 2, weight: 1.0 }]
  near = bonetrim.trim(influences, counts: [2])

  reduction = bonetrim.reduce(skeleton, [near], budget: 2)
  Console.print("bone 2's heir is {reduction.heirs[2]}")  // bone 2's heir is 1

  distant = bonetrim.trim(influences, counts: [2], reduction: reduction)
  for move in distant.worst_moves(10) {
    Console.print("vertex {move.vertex} moved {move.moved}")  // vertex 0 moved 0.25
  }
}
```

`Skeleton.new(parents)` makes a skeleton from each bone's parent, or `none` for a root. There may be several roots, and the bones may be in any order. It fails if a parent doesn't exist, a bone is its own ancestor, or there are more than 65,536 bones.

`reduce(skeleton, skins, budget, protect = [], remove = [])` chooses at most `budget` bones to stay. Roots, protected bones and their ancestors must stay. Those in `remove` go with their descendants, even if the budget has room. Then the leaves with the least weight in `skins`, counting their descendants', go until the rest fit. It fails if a list or a mesh has a bone outside the skeleton, if a bone that must stay is listed for removal, or if the budget is too small for those that must stay.

It returns a `Reduction`, which you can use for any number of trims. `reduction.kept` has the bones that stay, in ascending order, and `reduction.heirs` has each bone's heir.

With a reduction, `trim` gives the bones, bytes and loss that it would if each entry named its bone's heir. So weights that meet on an heir count as a repeated bone's. It also fails if a bone outside the skeleton has a weight other than zero.

`skin.worst_moves(count)` lists the vertices whose weight moved most, worst first. A move is the part of a vertex's weight that belonged to removed bones, from 0 to 1. It isn't a loss in itself.

## Time and memory
An ordinary character of a million vertices takes about 20 ms to trim and split. **These meshes are slow to split:**
- A mesh with no structure takes 8 s for a million vertices and 256 bones, and a minute with 32,000 bones.
- A large surface with rough weights and a small table can take time in proportion to its batches times its triangles. A rough square of a million vertices takes under a second for 228 batches of 32 slots, but about 30 s for 427,246 batches of 12.
- A mesh that's only partly random is the slowest. Half a million triangles of cloth with a million random ones take five to seven minutes.

A large mesh can also take 10 or more times as long as usual if one bone is in dozens of its tables.

All of these times are from four x86-64 cores with AVX-512, on a shared machine whose speed varies by up to half. The meshes are made up.

bench/cast.stet packs 202 characters with 11.7 million vertices in all, one after another. Each is trimmed, asked for its 100 worst losses, and split for 32, 64 and 256 slots. That takes 0.47 s: 60 ms to trim, 5 ms for the losses and about 135 ms for each size of table. On one core it takes 0.9 s, and AVX2 is up to a third slower than AVX-512.

In bench/main.stet, each mesh has a million vertices and two million triangles, and the table has 64 slots.

| Mesh | Bones | `trim` | `split` | Batches |
|-|-:|-:|-:|-:|
| A limb | 200 | 2 ms | 5 ms | 4 |
| Cloth | 256 | 4 ms | 7 ms | 7 |
| The same, with its triangles shuffled | 256 | 4 ms | 26 ms | 9 |
| Cloth with a bone for every 15 vertices | 65,536 | 4 ms | 70 ms | 3,550 |
| Random bones and corners | 256 | 8 ms | 8 s | 195,577 |

A least weight above 0 adds 1 to 2 ms to a trim of a million vertices, and takes no memory.

bench/reduce.stet reduces 65,536 bones, as a chain, a fan or a tree, for a million vertices with about eight influences each. Choosing takes 6 to 17 ms, and trimming with the reduction 40 to 80 ms. With 32 influences each, that trim takes 0.3 s. It makes a copy of the influences that names the heirs, which takes 8 bytes for each until it returns, and its `Skin` has 4 more bytes for each vertex.

Otherwise a `Skin` takes 16 bytes for each vertex, and a character's batches about 45. Packing a character of a million vertices peaks at 55 to 85 MB above its input, or 75 to 115 MB if its triangles are shuffled.

## What's proved, and what's tested
The claims are on the public functions in bonetrim.stet, and on `Skeleton` and `Reduction` in reduce/.

### Proved
These rules are proved for every call that returns or fails. In them, a bone's weight on a vertex is the sum of its entries in that vertex's list, rounded to an F32. With a reduction, each entry counts for its bone's heir.

These hold for trimming:
- Each vertex's bytes add up to exactly 255, and are in descending order. At most `keep` are above zero, and no two of those belong to the same bone.
- No bone that a vertex lost outweighs one that it kept, and each that it kept had some weight.
- The bytes are in proportion to the kept bones' weights, give or take 1.001 each.
- No kept bone is under the least weight, except perhaps the vertex's first. A bone is under it if its part of the vertex's whole weight, rounded to an F32, is less. The whole weight counts each bone once, added as F64s in some order.
- If a vertex keeps fewer than `keep` bones, each that it lost was under the least weight, or was worth less than 1.001 in the same proportion as the bytes.
- `trim` fails for the reasons given above, and for no others. A bad least weight gives `bad_least_weight`, whatever else is wrong.

These hold for the reports, going by the `lost` and `moved` that `skin.vertex` gives:
- `worst_losses` is worst first, and has no vertex twice. A vertex that lost anything is only left out if the report is full, and every vertex in it lost at least as much.
- The same holds for `worst_moves`. Without a reduction, every `moved` is 0.

These hold for splitting:
- Every triangle is in exactly one batch, with the same corners in the same order.
- No table is larger than `table_size`.
- No two batches have the same list of `bones`. That each list is in ascending order, so that the same bones make the same list, is only tested.
- Each copy of a vertex has that vertex's bytes, and its slots in the batch's table hold that vertex's bones. So a table has every bone that its triangles use, and `split` never panics over a missing one.
- With 12 slots or more, `split` accepts any triangles whose vertices exist.

These hold for reducing:
- A skeleton that's accepted has the parents that it was given, none of which is missing, and has no loop.
- No more bones stay than the budget. They include every root, every protected bone and every ancestor of one that stays, and none that's listed for removal.
- If fewer bones stay than the budget allows, only listed bones and their descendants went.
- A bone's heir is itself if it stays, and otherwise its nearest ancestor that stays.
- A vertex that's trimmed with a reduction only has bones that stay. Each is the heir of a bone that had weight in the caller's list.

### Checked on every call
The fast code that chooses batches isn't proved. `split` checks its batches as it runs, with checks that are proved to pass nothing that breaks the rules above. If a check fails, it uses slower code, and in the end code that's proved to keep those rules by itself.

### Only tested
- It's only tested which bytes are rounded up and which down, and that the stronger of two nearly equal bones comes first. They're compared with a plain version, and for integer weights with exact arithmetic.
- It's only tested that the order of a list makes no difference to the bytes. NOTES.md has the two exceptions.
- The values of `lost` and `moved` are only tested, and so is which vertex or bone wins a tie. That includes that what the least weight drops counts as lost, and that it doesn't change `moved`.
- `reduce` is compared with a plain version, to test that it weighs the leaves rightly, and that the one with the least goes first.
- It's only tested that `Skeleton.new` and `reduce` accept good input, that `reduce` refuses a mesh with a bone outside the skeleton, and what their refusals name.
- It's only tested that a table has no bone but those of its vertices, and so none that was removed or dropped from them all.
- It's only tested that a failure of `trim` or `split` names the first fault and its kind, and that a table of fewer than 12 slots is accepted if every triangle fits it.
- The greedy rule is only tested, as are which meshes have no structure and the order of what's in a batch. `split` is compared with a plain version on small meshes, and with a slower search on 120 large surfaces.
- It's only tested that the fast code's batches pass their checks. If they didn't, `split` would be slower, and might make more batches.
- It's only tested that a call ends, and doesn't panic. Indexes and sums that aren't proved are checked as they run.

Meshes of up to a million vertices are also tested in a built program, and their answers are compared with recorded checksums. That's done again on 1, 3 and 16 cores, without AVX-512. No other kind of processor than x86-64 has been tried.

The first release of a program that uses this package proves some of its claims again, which can take over a minute.

## Working on the package
`stet prove --thorough` proves the claims, and `stet test --thorough --scripts` runs all of the tests. AGENTS.md says where everything is, and NOTES.md has the rules that this page leaves out.
