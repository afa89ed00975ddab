import random
import ../fixtures/unstructured { random_triangle }

fn expect_first_uses(
  edit numbering: Numbering,
  triangles: [Triangle],
  chosen: [u32],
  order: Order,
) {
  renumbered = numbering.renumber(triangles, chosen, order)
  corners = chosen.flat_map(triangle => triangles[triangle].list())
  expect numbering.sources() == Set.of(corners).keys()
  expect renumbered.flat_map(triangle => triangle.map(i => numbering.sources()[i])) == corners
}

test "one batch after another is numbered in order of first use" (seed: u64, order: Order) {
  var rng = random.new(seed)
  vertex_count = rng.between(1, 30)
  triangles = List.filled_by(50, _ => random_triangle(edit rng, vertex_count))

  var numbering = Numbering.new(vertex_count)
  for _ in 0..3 {
    start = rng.below(50)
    chance = [0.2, 0.9, 1.0][rng.below(3)]
    chosen = List.filled_by(50 - start, i => u32(start + i)).filter(_ => rng.chance(chance))
    expect_first_uses(edit numbering, triangles, chosen, order)
  }
}

test "a batch of several steps, with one gap" {
  vertex_count = each(100, 9 * step)
  triangles = List<Triangle>.filled_by(3 * step, i => {
    [u32(3 * i % vertex_count), u32((3 * i + 1) % vertex_count), u32((3 * i + 2) % vertex_count)]
  })

  gap = each(0, step - 1, step, step + 1)
  chosen = List.filled_by(triangles.size, i => u32(i)).filter(i => i != gap)
  var numbering = Numbering.new(vertex_count)
  expect_first_uses(edit numbering, triangles, chosen, each(Order.all))
}

test "triangles that only begin and end like a run aren't taken for one" {
  triangles: List<Triangle> = [[0, 1, 2], [3, 4, 5], [6, 7, 8], [8, 0, 4]]
  var numbering = Numbering.new(9)
  expect_first_uses(edit numbering, triangles, [0, each(0, 2), 1, 3], :surface)
}
