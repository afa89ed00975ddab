import bonetrim { Batch, BonesPerVertex, Skin, TableSize, Triangle }
import random
import ../fixtures/unstructured { random_triangle }
import ./samples { Pulls, random_pulls, skin_of }

fn strip() -> Skin {
  skin_of([
    [(300, 1.0)],
    [(300, 2.0), (20, 1.0)],
    [(20, 1.0)],
    [(20, 1.0), (7, 4.0)],
    [(7, 1.0)],
    [(99, 1.0)],
  ])
}

test "a strip is cut in two, and the vertex at the cut is copied" {
  expect strip().split([[0, 1, 2], [4, 2, 3], [2, 1, 0]], 2) == [
    Batch {
      bones: [20, 300],
      vertex_bytes: [1, 1, 1, 1, 255, 0, 0, 0, 1, 0, 1, 1, 170, 85, 0, 0, 0, 0, 0, 0, 255, 0, 0, 0],
      triangles: [[0, 1, 2], [2, 1, 0]],
      source_vertices: [0, 1, 2],
      source_triangles: [0, 2],
    },
    Batch {
      bones: [7, 20],
      vertex_bytes: [0, 0, 0, 0, 255, 0, 0, 0, 1, 1, 1, 1, 255, 0, 0, 0, 0, 1, 0, 0, 204, 51, 0, 0],
      triangles: [[0, 1, 2]],
      source_vertices: [4, 2, 3],
      source_triangles: [1],
    },
  ]
}

expect strip().split([], 1).is_empty()
expect skin_of([]).split([], 1).is_empty()
expect skin_of([]).split([[0, 0, 0]], 1) fails :no_such_vertex(0, 0)
expect strip().split([[0, 1, 2], [0, 1, 6]], 12) fails :no_such_vertex(1, 6)
expect strip().split([[0, 1, 2], [1, 3, 5]], 3) fails :table_too_small(1, 4)

// Triangle i has vertex i at all three corners.
fn split_points(lists: [Pulls], table_size: TableSize) -> List<Batch> {
  skin_of(lists).split(List<Triangle>.filled_by(lists.size, i => [u32(i); 3]), table_size)
}

test "of a triangle's new bones, the highest is the newest, whichever is the stronger" {
  (stronger, weaker) = each((u16(1), u16(2)), (u16(2), u16(1)))
  batches =
    split_points([[(stronger, 3.0), (weaker, 1.0)], [(1, 1.0), (7, 1.0)], [(2, 1.0), (5, 1.0)]], 3)
  expect batches.map(batch => batch.bones) == [[1, 2, 5], [1, 7]]
  expect batches.map(batch => batch.source_triangles) == [[0, 2], [1]]
}

test "a batch ends when the first waiting triangle doesn't fit, though a later one would" {
  batches = split_points([[(1, 1.0), (2, 1.0)], [(3, 1.0), (4, 1.0)], [(5, 1.0)]], 3)
  expect batches.map(batch => batch.bones) == [[1, 2], [3, 4, 5]]
}

// Reads the batches as a renderer would, and expects to get the mesh back.
fn expect_same_mesh(skin: Skin, triangles: [Triangle], table_size: Int, batches: [Batch]) {
  expect batches.flat_map(batch => batch.source_triangles).sorted()
    == List.filled_by(triangles.size, i => u32(i))

  for batch in batches {
    expect 1 <= batch.bones.size <= table_size
    expect batch.bones.is_sorted() and batch.source_triangles.is_sorted()
    expect batch.triangles.map(corners => corners.map(i => batch.source_vertices[i]))
      == batch.source_triangles.map(triangle => triangles[triangle].list())

    // No vertex is in a batch twice, or without a triangle that uses it.
    used = Set.of(batch.source_triangles.flat_map(triangle => triangles[triangle].list()))
    expect batch.source_vertices == used.keys()

    expect batch.vertex_bytes.size == bonetrim.vertex_size * batch.source_vertices.size
    var weighted = Set<u16>()
    for index, source in batch.source_vertices {
      packed = batch.vertex_bytes.chunk(index, 8)
      expect packed[..4].map(slot => batch.bones[slot]) == skin.vertex(source).bones[..]
      expect packed[4..] == skin.vertex(source).weights[..]
      for place in 0..4 {
        if packed[4 + place] > 0 { weighted.add(batch.bones[packed[place]]) }
      }
    }

    // No slot is spent on a bone that moves nothing.
    expect weighted.size == batch.bones.size
  }
}

fn bones_needed(skin: Skin, corners: Triangle) -> Int {
  Set.of(corners.flat_map(corner => skin.vertex(corner).bones.list())).size
}

test "random meshes are split, unless a triangle can't fit" (seed: u64, keep: BonesPerVertex) {
  var rng = random.new(seed)
  skin = skin_of(List.filled_by(rng.between(1, 40), _ => random_pulls(edit rng)), keep)
  triangles = List.filled_by(rng.below(80), _ => random_triangle(edit rng, skin.vertex_count()))

  for table_size in [rng.between(1, 11), 12, rng.between(13, 40), 256] {
    if triangles.find_where(corners => bones_needed(skin, corners) > table_size) is some(first) {
      needed = bones_needed(skin, triangles[first])
      expect skin.split(triangles, table_size) fails :table_too_small(first, needed)
    } else {
      expect_same_mesh(skin, triangles, table_size, skin.split(triangles, table_size))
    }
  }
}

test "all 256 slots can be used" {
  bone_count = each(256, 257)
  skin = skin_of(List<Pulls>.filled_by(bone_count, i => [(u16(65_535 - i), 1.0)]))
  triangles = List<Triangle>.filled_by(bone_count - 2, i => [u32(i), u32(i + 1), u32(i + 2)])
  batches = skin.split(triangles, 256)
  expect batches.map(batch => batch.bones.size) == if bone_count == 256 { [256] } else { [256, 3] }
  expect_same_mesh(skin, triangles, 256, batches)
}

test "a mesh whose bone numbers fit the table is checked, and has only the bones that it uses" {
  skin = skin_of([[(0, 1.0)], [(4, 1.0), (2, 1.0)], [(5, 1.0)], [(1, 1.0)]])
  triangles: List<Triangle> = [[2, 1, 1], [1, 3, 2]]
  table_size = each(4..8)
  batches = skin.split(triangles, table_size)
  expect batches.map(batch => batch.bones) == [[1, 2, 4, 5]]
  expect_same_mesh(skin, triangles, table_size, batches)

  expect skin.split([], table_size).is_empty()
  bad: Triangle = each([4, 0, 0], [0, 4, 0], [0, 0, 4])
  expect skin.split(triangles + [bad], table_size) fails :no_such_vertex(2, 4)
}

test "one more bone than the table holds is noticed in any place, on any vertex" {
  var lists = List<Pulls>.filled_by(2100, i => [(u16(i % 5), 1.0)])
  odd = each(0, 2099)
  lists[odd] = [(0, 9.0), (1, 7.0), (2, 5.0), (5, each(F32(10), F32(8), F32(6), F32(4)))]
  triangles = List<Triangle>.filled_by(lists.size, i => [u32(i); 3])
  expect skin_of(lists).split(triangles, 5).size == 2
}
