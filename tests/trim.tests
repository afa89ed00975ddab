import bonetrim { BonesPerVertex, Influence, Vertex }
import random
import ./samples { Pulls, random_least_weight, random_pulls, skin_of }

fn trim_one(pulls: Pulls, keep: BonesPerVertex = 4) -> Vertex { skin_of([pulls], keep).vertex(0) }

test "the four strongest bones are kept, and share the weight of the others" {
  vertex = trim_one([(9, 0.5), (2, 8.0), (700, 1.0), (5, 2.0), (1, 0.5), (65_535, 4.0)])
  expect vertex == Vertex { bones: [2, 65_535, 5, 700], weights: [136, 68, 34, 17], lost: 0.0625 }
}

test "a caller may keep fewer" {
  pulls: Pulls = [(1, 1.0), (2, 1.0), (3, 2.0), (4, 4.0)]
  expect trim_one(pulls, 1) == Vertex { bones: [4; 4], weights: [255, 0, 0, 0], lost: 0.5 }
  expect trim_one(pulls, 2) == Vertex { bones: [4, 3, 4, 4], weights: [170, 85, 0, 0], lost: 0.25 }
}

test "the lower bone wins a tie" {
  vertex = trim_one([(5, 1.0), (4, 1.0), (3, 1.0), (2, 1.0), (1, 1.0)])
  expect vertex == Vertex { bones: [1, 2, 3, 4], weights: [64, 64, 64, 63], lost: 0.2 }
}

// These are 114.75, 63.75, 63.75 and 12.75 of 255, so only three can be rounded up.
test "the stronger bone wins a tie in rounding" {
  expect trim_one([(1, 45.0), (2, 25.0), (3, 25.0), (4, 5.0)]).weights == [115, 64, 64, 12]
}

test "a bone that's listed twice has both weights" {
  expect trim_one([(1, 2.0), (2, 3.0), (1, 2.0)], keep: 1).bones[0] == 1
}

test "two vertices on a seam keep the same bone, however a repeated one is listed" {
  left = trim_one([(1, 0.7), (2, 0.1), (2, 0.2), (2, 0.4)], keep: 1)
  right = trim_one([(1, 0.7), (2, 0.4), (2, 0.1), (2, 0.2)], keep: 1)
  expect left.bones == right.bones
}

test "a bone's small weights count, even after a large one" {
  pulls: Pulls = [(1, 1.00004), (2, 1.0)]
  expect trim_one(pulls + Pulls.filled(1000, (2, 5e-8)), keep: 1).bones[0] == 2
}

test "a bone whose byte would be 0 is dropped" {
  vertex = trim_one([(8, 1.0), (7, 1023.0), (0, 0.0), (0, -0.0)])
  expect vertex == Vertex { bones: [7; 4], weights: [255, 0, 0, 0], lost: 1.0 / 1024.0 }
}

test "the largest and the smallest weights work" {
  weight = each(F32.max_value(), F32.from_bits(1))
  vertex = trim_one(List.filled_by(8, bone => (u16(bone), weight)))
  expect vertex == Vertex { bones: [0, 1, 2, 3], weights: [64, 64, 64, 63], lost: 0.5 }
}

test "a bad weight is refused" {
  weight = each(F32(-1), -F32.from_bits(1), F32.nan(), F32.infinity(), -F32.infinity())
  good = each(0, 7, 8, 19)
  lists = List<Pulls>.filled(good, [(1, 1.0)]) + [[(1, 1.0), (6, weight)]]
  expect skin_of(lists) fails :bad_weight(good, 6)
}

expect trim_one([(3, F32.max_value()), (3, F32.max_value())]) fails :bad_weight(0, 3)
expect skin_of([[(1, 1.0)], []]) fails :no_weight(1)
expect skin_of([[]]) fails :no_weight(0)
expect trim_one([(1, 0.0), (2, -0.0)]) fails :no_weight(0)
expect bonetrim.trim([Influence { bone: 0, weight: 1.0 }], [1, 1]) fails :wrong_counts(2, 1)
expect bonetrim.trim([Influence { bone: 0, weight: 1.0 }], []) fails :wrong_counts(0, 1)
expect skin_of([]).vertex_count() == 0

fn expect_same_in_any_order(edit rng: random.Rng, lists: [Pulls], keep: BonesPerVertex) {
  least_weight = each(F32(0), random_least_weight(edit rng))
  skin = skin_of(lists, keep, least_weight: least_weight)
  for index, pulls in lists {
    var shuffled = copy pulls
    rng.shuffle(edit shuffled)
    (vertex, alone) =
      (skin.vertex(index), skin_of([shuffled], keep, least_weight: least_weight).vertex(0))
    expect (vertex.bones, vertex.weights) == (alone.bones, alone.weights)
  }
}

test "a vertex doesn't depend on its neighbors, or on the order of its list" (seed: u64) {
  var rng = random.new(seed)
  lists = List.filled_by(rng.below(20), _ => random_pulls(edit rng))
  expect_same_in_any_order(edit rng, lists, 4)
}

// Sums of tenths often tie, and then the least difference in rounding shows.
test "nor on the order of a repeated bone's weights" (seed: u64, keep: BonesPerVertex) {
  var rng = random.new(seed)
  lists = List.filled_by(20, _ => {
    Pulls.filled_by(rng.between(3, 40), _ => (u16(rng.below(5)), F32(rng.between(1, 4)) / 10.0))
  })

  expect_same_in_any_order(edit rng, lists, keep)
}

test "the first bad vertex of a large mesh is the one that's named" {
  var lists = List<Pulls>.filled(40_000, [(1, 1.0)])
  lists[20_001] = []
  lists[39_000] = [(1, -1.0)]
  expect skin_of(lists) fails :no_weight(20_001)
}

test "the first of two faults in one strip is the one that's named" {
  overflow: Pulls = [(3, F32.max_value()), (3, F32.max_value())]
  expect skin_of([[(1, 1.0)], [(1, 0.0)], overflow]) fails :no_weight(1)
  expect skin_of([[(1, 1.0)], [], [(1, -1.0)]]) fails :no_weight(1)
  expect skin_of([[(1, 1.0)], overflow, [(1, -1.0)], []]) fails :bad_weight(1, 3)
}
