import random
import ../bench/meshes { random_triangle }

test "one batch after another is numbered in order of first use" (seed: u64, order: Order) {
  var rng = random.new(seed)
  vertex_count = rng.between(1, 30)
  triangles = List.filled_by(50, _ => random_triangle(edit rng, vertex_count))

  var numbering = Numbering.new(vertex_count)
  for _ in 0..3 {
    chosen = List.filled_by(rng.below(50), _ => u32(rng.below(50)))
    renumbered = numbering.renumber(triangles, chosen, order)

    corners = chosen.flat_map(triangle => triangles[triangle].list())
    expect numbering.sources() == Set.of(corners).keys()
    expect renumbered.flat_map(triangle => triangle.map(i => numbering.sources()[i])) == corners
  }
}
