import random

fn plain_worst(lost_by_vertex: [F32], count: Size) -> List<Loss> {
  List
    .filled_by(lost_by_vertex.size, vertex => Loss { vertex, lost: lost_by_vertex[vertex] })
    .filter(loss => loss.lost > 0.0)
    .sorted_by(loss => (-loss.lost, loss.vertex))
    .first_items(count)
}

test "long lists that are random, tied, rising, repeating or nearly all zeros" (seed: u64) {
  var rng = random.new(seed)
  style = rng.below(5)
  lost = List.filled_by(rng.below(500), vertex => match style {
    0 => F32(rng.float())
    1 => F32(rng.below(3)) / 4.0
    2 => F32(vertex) / 512.0
    3 => F32(vertex % lanes) / 32.0
    else => F32.from_bits(u32(rng.below(50) == 0))
  })

  count = [0, 1, 2, rng.below(40), rng.below(600), 1 << 56][rng.below(6)]
  expect worst(lost, count) == plain_worst(lost, count)
}
