import random
import ../fixtures/unstructured { random_triangle }
import ./samples { vertex_with }

fn samples() -> List<u64> {
  [vertex_with([9, 0, 5, 2]), vertex_with([2, 5, 9, 0]), vertex_with([65_535, 2, 3, 4])]
}

test "triangles with the same bones share a group, in whatever order they have them" {
  groups = find(samples(), [[0, 0, 0], [0, 1, 2], [1, 0, 1], [2, 2, 1]], 7)
  expect groups.of_triangle == [0, 1, 0, 1]
  expect groups.sets().map(set => set.bones().list()) == [[0, 2, 5, 9], [0, 2, 3, 4, 5, 9, 65_535]]
}

expect find(samples(), [[0, 1, 0], [0, 1, 2]], 6) fails :table_too_small(1, 7)
expect find(samples(), [[0, 1, 0], [0, 3, 2]], 12) fails :no_such_vertex(1, 3)

fn expect_exact_groups(vertices: [u64], triangles: [Triangle]) {
  groups = find(vertices, triangles, 12)
  sets = groups.sets()
  expect Set.of(sets).size == sets.size
  expect Set.of(groups.of_triangle).keys() == List.filled_by(sets.size, group => u32(group))
  expect groups.first_triangles.size == sets.size
  for triangle, corners in triangles {
    bones = Set.of(corners.flat_map(corner => unpack_bones(vertices[corner]).list()))
    expect sets[groups.of_triangle[triangle]].bones() == bones.keys().sorted()

    first = groups.first_triangles[groups.of_triangle[triangle]]
    expect first <= triangle and groups.of_triangle[first] == groups.of_triangle[triangle]
  }
}

test "each triangle's group has exactly its bones, and no two groups are the same" (seed: u64) {
  var rng = random.new(seed)
  bone_count = [1, 3, 14, 65_536][rng.below(4)]
  vertices = List.filled_by(rng.between(1, 20), _ => {
    vertex_with(List.filled_by(4, _ => u16(rng.below(bone_count))))
  })

  triangles = List.filled_by(rng.below(60), _ => random_triangle(edit rng, vertices.size))
  expect_exact_groups(vertices, triangles)
}

test "more triangles than are keyed at once, which differ in just one corner" {
  count = round_size + 1
  vertices = List.filled_by(count, i => vertex_with([u16(i); 4]))
  last = count - 1
  (a, b) = each((0, 1), (0, last), (last - 1, last))
  expect_exact_groups(vertices, List<Triangle>.filled_by(count, i => [u32(a), u32(b), u32(i)]))
}

test "the first fault is named, whichever core's share it's in" {
  var triangles = List<Triangle>.filled(3 * run_size, [0, 1, 0])
  triangles[run_size + 1] = [0, 1, 2]
  triangles[run_size + 2] = [0, 3, 0]
  triangles[2 * run_size] = [4, 0, 0]
  expect find(samples(), triangles, 6) fails :table_too_small(run_size + 1, 7)
  expect find(samples(), triangles, 12) fails :no_such_vertex(run_size + 2, 3)
}
