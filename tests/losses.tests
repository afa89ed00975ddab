import bonetrim { BonesPerVertex, Loss, Skeleton, Vertex }
import random
import ./samples { Pulls, random_pulls, skin_of }

test "the worst come first, and a vertex that lost nothing is left out" {
  quarter: Pulls = [(1, 3.0), (2, 1.0)]
  skin = skin_of([quarter, [(1, 1.0)], [(1, 1.0), (2, 1.0)], quarter], keep: 1)
  all = [
    Loss { vertex: 2, lost: 0.5 },
    Loss { vertex: 0, lost: 0.25 },
    Loss { vertex: 3, lost: 0.25 },
  ]
  count = each(0..6)
  expect skin.worst_losses(count) == all.first_items(count)
}

test "weights that only need rounding aren't a loss" {
  expect skin_of([[(1, 0.1), (2, 0.2), (3, 0.3), (4, 0.7), (5, 0.0)]]).worst_losses(1).is_empty()
}

test "a vertex that no triangle uses is in the report, though it's in no batch" {
  skin = skin_of([[(0, 1.0)], [(1, 3.0), (2, 1.0)]], keep: 1)
  [batch] = skin.split([[0, 0, 0]], 12) else panic("there's one batch")
  expect batch.bones == [0] and batch.source_vertices == [0]
  expect skin.worst_losses(10) == [Loss { vertex: 1, lost: 0.25 }]
}

test "a loss or a move that's too small for an F32 is in neither report" {
  pulls: Pulls = [(0, F32.max_value()), (1, F32.from_bits(1))]
  skin = skin_of([pulls])
  expect skin.vertex(0) == Vertex { bones: [0; 4], weights: [255, 0, 0, 0], lost: 0.0 }
  expect skin.worst_losses(10).is_empty()

  reduced = skin_of([pulls], reduction: bonetrim.reduce(Skeleton.new([none, 0]), [skin], budget: 1))
  expect reduced.vertex(0).moved == 0.0
  expect reduced.worst_moves(10).is_empty()
}

test "the report agrees with a sort of all the vertices" (
  seed: u64,
  keep: BonesPerVertex,
  count: Size,
) {
  var rng = random.new(seed)
  skin = skin_of(List.filled_by(rng.below(40), _ => random_pulls(edit rng)), keep)
  sorted = List
    .filled_by(skin.vertex_count(), vertex => Loss { vertex, lost: skin.vertex(vertex).lost })
    .filter(loss => loss.lost > 0.0)
    .sorted_by(loss => -loss.lost)

  expect skin.worst_losses(count) == sorted.first_items(count)
}
