import random

fn plain_worst(parts: [F32], count: Size) -> List<Entry> {
  List
    .filled_by(parts.size, vertex => Entry { vertex, part: parts[vertex] })
    .filter(entry => entry.part > 0.0)
    .sorted_by(entry => (-entry.part, entry.vertex))
    .first_items(count)
}

test "long lists that are random, tied, rising, repeating or nearly all zeros" (seed: u64) {
  var rng = random.new(seed)
  style = rng.below(5)
  parts = List.filled_by(rng.below(500), vertex => match style {
    0 => F32(rng.float())
    1 => F32(rng.below(3)) / 4.0
    2 => F32(vertex) / 512.0
    3 => F32(vertex % lanes) / 32.0
    else => F32.from_bits(u32(rng.below(50) == 0))
  })

  count = [0, 1, 2, rng.below(40), rng.below(600), 1 << 56][rng.below(6)]
  expect worst(parts, count) == plain_worst(parts, count)
}
