# bonetrim
A Stet package that gets a skinned mesh ready for a game. It keeps each vertex's strongest bones, packs their weights into bytes, divides the triangles into batches that fit a limited bone table, and names the vertices that lost the most.

## Using it
Add it to your project with `stet add PATH/TO/THIS/FOLDER art/bonetrim`.

```stet
import art/bonetrim { Influence }

fn main() {
  influences = [
    // Vertex 0
    Influence { bone: 7, weight: 1.0 },
    // Vertex 1
    Influence { bone: 7, weight: 0.4 },
    Influence { bone: 8, weight: 0.3 },
    Influence { bone: 9, weight: 0.15 },
    Influence { bone: 10, weight: 0.1 },
    Influence { bone: 11, weight: 0.05 },
    // Vertex 2
    Influence { bone: 300, weight: 1.0 },
  ]

  skin = bonetrim.trim(influences, counts: [1, 5, 1])
  for batch in skin.split([[0, 1, 2]], table_size: 64) {
    Console.print("{batch.bones}")  // [7, 8, 9, 10, 300]
    Console.print("{batch.vertex_bytes[8..16].map(b => Int(b))}")  // [0, 1, 2, 3, 107, 81, 40, 27]
  }

  for loss in skin.worst_losses(10) {
    Console.print("vertex {loss.vertex} lost {loss.lost}")  // vertex 1 lost 0.05
  }
}
```

| Call | What it does |
|-|-|
| `trim(influences, counts, keep = 4)` | Keeps each vertex's strongest one to four bones, and returns a `Skin`. `influences` has the vertices' lists one after another, and `counts` has their lengths. A list may be any length and in any order, and its weights needn't add up to 1. |
| `skin.vertex(i)`, `skin.vertex_count()` | Read the trimmed vertices: four bones, four weights, and the part of the weight that was lost. |
| `skin.worst_losses(count)` | Lists the vertices that lost the most, worst first. A loss is the part of a vertex's weight that belonged to its dropped bones, from 0 to 1. |
| `skin.split(triangles, table_size)` | Returns batches that each use at most `table_size` bones, which can be from 1 to 256. |

| A batch's field | What it holds |
|-|-|
| `bones` | The table: the mesh's bone number for each slot. |
| `vertex_bytes` | Eight bytes for each vertex: four slots, and then their four weights, strongest first. A place that isn't needed has a weight of 0, and repeats the first slot. |
| `triangles` | Triangles of the batch's own vertices. |
| `source_vertices`, `source_triangles` | Their numbers in the mesh, by which to copy positions and other attributes. |

`trim` fails if a weight is negative or isn't finite, if a vertex has no weight, or if the counts don't add up. `split` fails if a triangle names a vertex that doesn't exist, or needs more bones than the table holds, which can't happen with 12 slots or more. Bones are numbered by a `u16`, and vertices and triangles by a `u32`.

demo/main.stet packs a small arm and reads the bytes back. Build it with `stet build demo/main.stet -o tmp/demo`, and run `tmp/demo`.

## How it works, and how fast
Eight vertices go through the sorting networks at once, one in each vector lane (trim/). Each batch then greedily takes the triangles that need the fewest new bones (split/). That gives few batches, but not always the fewest.

split/planner.stet defines which triangles share a batch. `split` gets its answer by the first of these ways that works for the mesh:
1. If the bone numbers all fit the table, there's one batch and nothing to plan (whole.stet).
2. Bitmaps of each bone's triangles make the same choices for 512 triangles at a time, while other cores build the batches (bitmap_planner.stet). Most characters go this way.
3. If a bone is in dozens of a large mesh's tables, triangles with the same bones are grouped first (group_planner.stet). That's 10 or more times slower.
4. planner.stet itself takes a mesh with no structure.

These times are from four x86-64 cores with AVX-512, on a shared machine whose speed varies by up to half. All of the meshes are made up.

bench/cast.stet packs 202 characters with 11.7 million vertices in all, one after another. Each is trimmed, asked for its 100 worst losses, and split for 32, 64 and 256 slots. That takes 0.47 s: 60 ms to trim, 5 ms for the losses and about 135 ms for each size of table. On one core it takes 0.9 s, and AVX2 is up to a third slower than AVX-512.

In bench/main.stet, each mesh has a million vertices and two million triangles, and the table has 64 slots.

| Mesh | Bones | `trim` | `split` | Batches |
|-|-:|-:|-:|-:|
| A limb | 200 | 2 ms | 5 ms | 4 |
| Cloth | 256 | 4 ms | 7 ms | 7 |
| The same, with its triangles shuffled | 256 | 4 ms | 26 ms | 9 |
| Cloth with a bone for every 15 vertices | 65,536 | 4 ms | 70 ms | 3,550 |
| Random bones and corners | 256 | 8 ms | 8 s | 195,577 |

A `Skin` takes 16 bytes for each vertex, and a character's batches about 45. Packing a character of a million vertices peaks at 55 to 85 MB above its input, or 75 to 115 MB if its triangles are shuffled.

## What's proved, and what's tested
**Proved,** for one lane's steps:
- Given four keys in order and four more, the sorting network keeps the four largest in order, and doesn't lose or invent one. A key is a weight and its bone in one integer.
- Four fixed-point shares that are in order and total 255 round to bytes that add up to exactly 255. The bytes stay in order, and each is less than 1 from its share.

**Checked on every call:** each bone of a vertex that's written to a batch is in that batch's table.

**Only tested:** everything around those steps, and so each rule as a whole.
- That packed weights add up to 255 and that no dropped bone outweighs a kept one. This also rests on making keys and shares from floats, on noticing a bone that's listed twice, and on moving keys in and out of lanes. `trim` is compared with a plain version.
- That each triangle is in one batch, whose table has its bones and isn't too large, and that a copied vertex keeps its bones and weights. The tests read the batches back as a renderer would.
- That the four ways to split give the same batches. The faster planners are compared with planner.stet, and `split` with a plain version.
- That the report has the worst losses. It's compared with a full sort.

test/large.stet checks the weights and the batches of meshes of up to a million vertices in a built program, with the real vector code and threads. It also compares their checksums with those from before the package was tuned.
