# bonetrim
A Stet package that gets a skinned mesh ready for a game. It keeps each vertex's strongest bones, packs their weights into bytes, divides the triangles into batches that fit a limited bone table, and names the vertices that lost the most.

## Using it
Add it to your project with `stet add PATH/TO/THIS/FOLDER art/bonetrim`.

```stet
import art/bonetrim { Influence }

fn main() {
  influences = [
    // Vertex 0
    Influence { bone: 7, weight: 1.0 },
    // Vertex 1
    Influence { bone: 7, weight: 0.4 },
    Influence { bone: 8, weight: 0.3 },
    Influence { bone: 9, weight: 0.15 },
    Influence { bone: 10, weight: 0.1 },
    Influence { bone: 11, weight: 0.05 },
    // Vertex 2
    Influence { bone: 300, weight: 1.0 },
  ]

  skin = bonetrim.trim(influences, counts: [1, 5, 1])
  for batch in skin.split([[0, 1, 2]], table_size: 64) {
    Console.print("{batch.bones}")  // [7, 8, 9, 10, 300]
    Console.print("{batch.vertex_bytes[8..16].map(b => Int(b))}")  // [0, 1, 2, 3, 107, 81, 40, 27]
  }

  for loss in skin.worst_losses(10) {
    Console.print("vertex {loss.vertex} lost {loss.lost}")  // vertex 1 lost 0.05
  }
}
```

| Call | What it does |
|-|-|
| `trim(influences, counts, keep = 4)` | Keeps each vertex's strongest one to four bones, and returns a `Skin`. `influences` has the vertices' lists one after another, and `counts` has their lengths. A list may be any length and in any order, and its weights needn't add up to 1. |
| `skin.vertex(i)`, `skin.vertex_count()` | Read the trimmed vertices: four bones, four weights, and the part of the weight that was lost. |
| `skin.worst_losses(count)` | Lists the vertices that lost the most, worst first. A loss is the part of a vertex's weight that belonged to its dropped bones, from 0 to 1. |
| `skin.split(triangles, table_size)` | Returns batches that each use at most `table_size` bones, which can be from 1 to 256. |

| A batch's field | What it holds |
|-|-|
| `bones` | The table: the mesh's bone number for each slot. |
| `vertex_bytes` | Eight bytes for each vertex: four slots, and then their four weights, strongest first. A place that isn't needed has a weight of 0, and repeats the first slot. |
| `triangles` | Triangles of the batch's own vertices. |
| `source_vertices`, `source_triangles` | Their numbers in the mesh, by which to copy positions and other attributes. |

`trim` fails if a weight is negative or isn't finite, if a vertex has no weight, or if the counts don't add up. `split` fails if a triangle names a vertex that doesn't exist, or needs more bones than the table holds, which can't happen with 12 slots or more. Bones are numbered by a `u16`, and vertices and triangles by a `u32`.

demo/main.stet packs a small arm and reads the bytes back. Build it with `stet build demo/main.stet -o tmp/demo`, and run `tmp/demo`.

## How it works, and how fast
Eight vertices go through the sorting networks at once, one in each vector lane (trim/). Triangles with the same bones are then grouped, and each batch greedily takes the groups that need the fewest new bones (split/). That gives few batches, but not always the fewest.

These times are from bench/main.stet, on four x86-64 cores with AVX-512. Each mesh has a million vertices and two million triangles, and the table has 64 slots. `trim` uses all cores, and is about 3.5 times slower on one, where AVX2 is nearly as fast as AVX-512.

| Mesh | Bones | `trim` | `split` | Batches |
|-|-:|-:|-:|-:|
| A limb | 200 | 4 ms | 20 ms | 4 |
| Cloth | 256 | 5 ms | 20 ms | 7 |
| The same, with its triangles shuffled | 256 | 5 ms | 150 ms | 9 |
| Cloth with a bone for every 15 vertices | 65,536 | 5 ms | 350 ms | 3,550 |
| Random bones and corners | 256 | 8 ms | 8 s | 195,577 |

## What's proved, and what's tested
**Proved,** for one lane's steps:
- Given four keys in order and four more, the sorting network keeps the four largest in order, and doesn't lose or invent one. A key is a weight and its bone in one integer.
- Four fixed-point shares that are in order and total 255 round to bytes that add up to exactly 255. The bytes stay in order, and each is less than 1 from its share.

**Checked on every call:** each slot that's written to a batch holds that vertex's bone.

**Only tested:** everything around those steps, and so each rule as a whole.
- That packed weights add up to 255 and that no dropped bone outweighs a kept one. This also rests on making keys and shares from floats, and on moving them in and out of lanes. `trim` is compared with a plain version.
- That each triangle is in one batch, whose table has its bones and isn't too large, and that a copied vertex keeps its bones and weights. The tests read the batches back as a renderer would.
- That the report has the worst losses. It's compared with a full sort.

test/large.stet checks the weights and the batches of million-vertex meshes in a built program, with the real vector code and threads.
