import bonetrim { BonesPerVertex, Influence, Loss, Vertex, reduce }
import random
import ./samples { Pulls, random_least_weight, random_pulls, six_bones, skin_of }

fn trim_one(pulls: Pulls, least_weight: F32, keep: BonesPerVertex = 4) -> Vertex {
  skin_of([pulls], keep, least_weight: least_weight).vertex(0)
}

test "a bone that's under the least weight is lost, and one that's exactly on it stays" {
  pulls: Pulls = [(1, 60.0), (2, 28.0), (3, 10.0), (4, 2.0)]
  expect trim_one(pulls, each(F32(0), -F32(0)))
    == Vertex { bones: [1, 2, 3, 4], weights: [153, 71, 26, 5], lost: 0.0 }
  expect trim_one(pulls, each(F32(0.05), F32(0.1)))
    == Vertex { bones: [1, 2, 3, 1], weights: [156, 73, 26, 0], lost: 0.02 }
  expect trim_one(pulls, each(F32(0.11), F32.from_bits(F32(0.1).bits() + 1)))
    == Vertex { bones: [1, 2, 1, 1], weights: [174, 81, 0, 0], lost: 0.12 }
}

test "a part is of the whole weight, and not just that of the strongest" {
  pulls: Pulls = [(0, 40.0), (1, 20.0), (2, 16.0), (3, 9.0), (4, 8.0), (5, 7.0)]
  expect trim_one(pulls, 0.1)
    == Vertex { bones: [0, 1, 2, 0], weights: [134, 67, 54, 0], lost: 0.24 }
  expect trim_one(pulls, 0.1, keep: 2)
    == Vertex { bones: [0, 1, 0, 0], weights: [170, 85, 0, 0], lost: 0.4 }
}

test "a bone's repeats are added up first" {
  expect trim_one([(7, 3.0), (2, 90.0), (7, 3.0), (5, 4.0)], 0.05)
    == Vertex { bones: [2, 7, 2, 2], weights: [239, 16, 0, 0], lost: 0.04 }
}

test "so are weights that meet on an heir, which have moved even if it's dropped" {
  reduction = reduce(six_bones(), [], budget: 6, remove: [2])
  expect reduction.heirs == [0, 1, 1, 1, 1, 5]

  lists: List<Pulls> = [[(5, 90.0), (3, 3.0), (4, 3.0), (0, 4.0)], [(5, 96.0), (3, 2.0), (4, 2.0)]]
  skin = skin_of(lists, reduction: reduction, least_weight: 0.05)
  expect skin.vertex(0)
    == Vertex { bones: [5, 1, 5, 5], weights: [239, 16, 0, 0], lost: 0.04, moved: 0.06 }
  expect skin.vertex(1)
    == Vertex { bones: [5; 4], weights: [255, 0, 0, 0], lost: 0.04, moved: 0.04 }
  expect trim_one(lists[0], 0.05) == Vertex { bones: [5; 4], weights: [255, 0, 0, 0], lost: 0.1 }
}

test "a dropped bone is in the report of losses, and takes no slot" {
  lists: List<Pulls> = [[(0, 98.0), (9, 2.0)], [(0, 1.0), (1, 1.0)], [(1, 96.0), (8, 4.0)]]
  skin = skin_of(lists, least_weight: 0.05)
  expect skin.worst_losses(10) == [Loss { vertex: 2, lost: 0.04 }, Loss { vertex: 0, lost: 0.02 }]
  expect skin.split([[0, 1, 2]], table_size: 2).map(batch => batch.bones) == [[0, 1]]
  expect skin_of(lists).split([[0, 1, 2]], table_size: 2) fails :table_too_small(0, 4)
}

test "a reduced mesh fits a table that it would be too much for with its faint bones" {
  reduction = reduce(six_bones(), [], budget: 6, remove: [2])
  lists: List<Pulls> = [
    [(5, 90.0), (3, 3.0), (4, 3.0), (0, 4.0)],
    [(5, 96.0), (3, 2.0), (4, 2.0)],
    [(2, 1.0), (4, 1.0)],
  ]

  skin = skin_of(lists, reduction: reduction, least_weight: 0.05)
  [batch] = skin.split([[0, 1, 2]], table_size: 2) else panic("there's one batch")
  expect batch.bones == [1, 5]
  expect batch.vertex_bytes
    == [1, 0, 1, 1, 239, 16, 0, 0, 1, 1, 1, 1, 255, 0, 0, 0, 0, 0, 0, 0, 255, 0, 0, 0]

  plain = skin_of(lists, reduction: reduction)
  expect plain.split([[0, 1, 2]], table_size: 2) fails :table_too_small(0, 3)
}

test "a bone that isn't under it is still dropped if its byte would be 0" {
  expect trim_one([(0, 999.0), (1, 1.0)], 0.0005)
    == Vertex { bones: [0; 4], weights: [255, 0, 0, 0], lost: 0.001 }
}

test "four equal bones are on the highest least weight, at any scale" {
  weight = each(F32(1), F32.max_value(), F32.from_bits(1))
  expect trim_one(List.filled_by(4, bone => (u16(bone), weight)), 0.25)
    == Vertex { bones: [0, 1, 2, 3], weights: [64, 64, 64, 63], lost: 0.0 }
}

test "if every bone is under it, the strongest stays and the rest are lost" {
  keep = each(1, 2, 3, 4)
  expect trim_one([(5, 1.0), (4, 1.0), (3, 1.0), (2, 1.0), (1, 1.0)], 0.25, keep)
    == Vertex { bones: [1; 4], weights: [255, 0, 0, 0], lost: 0.8 }

  many = Pulls.filled_by(48, bone => (u16(bone), 1.0)) + [(700, 2.0)]
  expect trim_one(many, 0.05, keep)
    == Vertex { bones: [700; 4], weights: [255, 0, 0, 0], lost: 0.96 }

  expect trim_one([(0, 24.0), (1, 24.0), (2, 24.0), (3, 24.0), (4, 4.0)], 0.25, keep)
    == Vertex { bones: [0; 4], weights: [255, 0, 0, 0], lost: 0.76 }
}

test "a whole number of percent is exactly on that least weight, and under the next F32" {
  percent = F32(each(1..25))
  pulls: Pulls = [(0, 100.0 - percent), (1, percent)]
  least_weight = percent / 100.0
  expect trim_one(pulls, least_weight) == trim_one(pulls, 0.0)
  expect trim_one(pulls, F32.from_bits(least_weight.bits() + 1))
    == Vertex { bones: [0; 4], weights: [255, 0, 0, 0], lost: least_weight }
}

test "whatever isn't in a vertex is counted as lost" (seed: u64, keep: BonesPerVertex) {
  var rng = random.new(seed)
  pulls = random_pulls(edit rng)
  vertex = trim_one(pulls, random_least_weight(edit rng), keep)
  missing = pulls.filter(((bone, _)) => not vertex.bones.has(bone))
  part = missing.sum(((_, weight)) => F64(weight)) / pulls.sum(((_, weight)) => F64(weight))

  // A repeated bone's weight is rounded to an F32, and so is the loss, which may be too small for
  // one.
  expect (F64(vertex.lost) - part).abs() <= 2e-7 * part + 1e-45
}

test "a bad least weight is refused before the lists are looked at" {
  bad = each(
    F32(-0.01),
    F32(0.26),
    F32(5),
    F32.infinity(),
    F32.nan(),
    -F32.infinity(),
    -F32.from_bits(1),
    F32.from_bits(F32(0.25).bits() + 1),
  )

  expect skin_of([], least_weight: bad) fails :bad_least_weight
  expect trim_one([(0, 1.0)], bad) fails :bad_least_weight
  expect trim_one([(0, -1.0)], bad) fails :bad_least_weight
  expect bonetrim.trim(
    [Influence { bone: 0, weight: 1.0 }],
    [],
    least_weight: bad,
  ) fails :bad_least_weight

  reduction = reduce(six_bones(), [], budget: 1)
  expect skin_of([[(6, 1.0)]], 4, reduction, bad) fails :bad_least_weight
}

expect trim_one([(0, 100.0), (1, -1.0)], 0.05) fails :bad_weight(0, 1)
expect trim_one([(0, 0.0)], 0.05) fails :no_weight(0)
expect skin_of([], least_weight: 0.25).vertex_count() == 0
