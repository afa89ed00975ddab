import random

fn batches_of(lists: [List<u32>]) -> List<Batch> {
  lists.map(source_triangles => {
    Batch { bones: [], vertex_bytes: [], triangles: [], source_vertices: [], source_triangles }
  })
}

expect check([], 0)
expect check(batches_of([[0, 2], [1, 3]]), 4)

// A triangle is missing, is there twice, takes another's place, or doesn't exist.
expect not check(batches_of([[0, 2], [3]]), 4)
expect not check(batches_of([[0, 1, 2], [1, 3]]), 4)
expect not check(batches_of([[0, 1], [1, 3]]), 4)
expect not check(batches_of([[0, 0], [2, 3]]), 4)
expect not check(batches_of([[0, 2], [1, 4]]), 4)

test "meshes that end on each side of a core's share" {
  count = each(run_size - 1, run_size, 2 * run_size + 1)
  chance_of_change = each(0.01, 0.5)
  var rng = random.new(1), lists = List.filled(3, List<u32>()), batch = 0
  for triangle in 0..count {
    if rng.chance(chance_of_change) { batch = rng.below(3) }
    lists[batch].push(u32(triangle))
  }

  expect check(batches_of(lists), count)

  // The last triangle gives its place to the first.
  _ = lists[batch].pop()
  expect not check(batches_of(lists + [[0]]), count)
}
