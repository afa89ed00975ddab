import random
import ../fixtures/unstructured { random_triangle }
import ../trim/vertices { unpack_bones }
import ./samples { vertex_with }

fn expect_exact_bitmaps(vertices: [u64], triangles: [Triangle]) {
  blocks = blocks_of(vertices, triangles, each(Order.all)) else panic("they're valid")
  expect blocks.is_sorted_by(block => block.first)

  var bones_by_triangle = List.filled(triangles.size, List<u16>())
  for block in blocks {
    expect block.triangle(0) == block.first and block.listed.is_sorted()
    for index, users in block.users {
      expect bits.has_any(users)
      bits.for_each(
        users,
        place => bones_by_triangle[block.triangle(place)].push(block.bones[index]),
      )
    }
  }

  for triangle, bones in bones_by_triangle {
    listed = triangles[triangle].flat_map(vertex => unpack_bones(vertices[vertex]).list())
    expect bones == Set.of(listed).keys().sorted()
  }
}

test "each triangle is in the bitmaps of exactly its bones" (seed: u64) {
  var rng = random.new(seed)
  bone_count = [1, 17, 400, 65_536][rng.below(4)]
  vertices = List.filled_by(rng.between(1, 6), _ => {
    vertex_with(List.filled_by(4, _ => u16(rng.below(bone_count))))
  })

  triangles = List.filled_by(rng.below(70), _ => random_triangle(edit rng, vertices.size))
  expect_exact_bitmaps(vertices, triangles)
}

test "the highest bones aren't mixed up with the lowest" {
  high = u16(each(65_519..65_536))
  expect_exact_bitmaps([vertex_with([0, 3, high, 65_535]), vertex_with([15; 4])], [[0, 1, 0]])
}

test "meshes that end on each side of a block, and of a core's share" {
  count = each(block_size - 1, block_size, block_size + 1, run_size(:scattered, 0) + 1)
  vertices = List.filled_by(count + 2, i => vertex_with([0, u16(i / 9), u16(i / 50), 900]))
  triangles = List<Triangle>.filled_by(count, i => [u32(i), u32(i + 2), u32(i + 1)])
  expect_exact_bitmaps(vertices, triangles)
}

test "a vertex that doesn't exist is declined" {
  expect blocks_of([0, 0], [[0, 1, 0], each([2, 0, 1], [1, 2, 0], [1, 0, 2])], each(Order.all))
    is none
}

test "a block with too many bones is declined" {
  count = each(most_block_bones, most_block_bones + 1)
  vertices = List.filled_by(count, i => vertex_with([u16(i); 4]))
  triangles = List<Triangle>.filled_by(block_size, i => [u32(i), u32(i), u32(count - 1)])
  expect (blocks_of(vertices, triangles, :surface) is none) == (count > most_block_bones)
}
