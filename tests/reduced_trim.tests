import bonetrim { BonesPerVertex, Influence, Move, Reduction, Skeleton, Skin, Vertex, reduce }
import random
import ../fixtures/unstructured { random_triangle }
import ./samples {
  Pulls, four_vertices, random_least_weight, random_lists, random_parents, six_bones, skin_of,
}

// The heirs are 0, 1, 2, 2, 4 and 0.
fn four_bones() -> Reduction { reduce(six_bones(), [skin_of(four_vertices)], budget: 4) }

// The heirs are 0, 1, 1, 1, 1 and 5.
fn without_bone_two() -> Reduction { reduce(six_bones(), [], budget: 6, remove: [2]) }

fn reduced(lists: [Pulls], keep: BonesPerVertex = 4) -> Skin {
  skin_of(lists, keep, without_bone_two())
}

test "a removed bone's weight goes to its heir, and isn't lost" {
  skin = skin_of(four_vertices, reduction: four_bones())
  expect skin.vertex(0) == Vertex { bones: [0, 0, 0, 0], weights: [255, 0, 0, 0], lost: 0.0 }
  expect skin.vertex(1)
    == Vertex { bones: [1, 0, 1, 1], weights: [153, 102, 0, 0], lost: 0.0, moved: 0.4 }
  expect skin.vertex(2)
    == Vertex { bones: [2, 4, 2, 2], weights: [153, 102, 0, 0], lost: 0.0, moved: 0.4 }
  expect skin.vertex(3)
    == Vertex { bones: [4, 2, 4, 4], weights: [204, 51, 0, 0], lost: 0.0, moved: 0.2 }
  expect skin.worst_losses(10).is_empty()
  expect skin.split([[0, 1, 2], [1, 2, 3]], table_size: 4).map(batch => batch.bones)
    == [[0, 1, 2, 4]]
}

test "the report of moves is worst first, and leaves out a vertex that didn't move" {
  all = [
    Move { vertex: 1, moved: 0.4 },
    Move { vertex: 2, moved: 0.4 },
    Move { vertex: 3, moved: 0.2 },
  ]
  count = each(0..=10)
  expect skin_of(four_vertices, reduction: four_bones()).worst_moves(count)
    == all.first_items(count)
}

test "without a reduction, nothing moves" {
  skin = skin_of(four_vertices, keep: 1)
  expect skin.vertex(each(0..4)).moved == 0.0
  expect skin.worst_moves(10).is_empty()
}

test "the largest and the smallest weights move" {
  weight = each(F32.max_value(), F32.from_bits(1))
  expect reduced([[(0, weight), (3, weight), (5, weight), (5, 0.0), (2, -0.0)]]).vertex(0).moved
    == 1.0 / 3.0
}

test "weights that meet on one bone compete as one" {
  pulls: Pulls = [(5, 6.0), (0, 1.0), (2, 3.0), (3, 3.0), (4, 3.0)]
  expect reduced([pulls]).vertex(0)
    == Vertex { bones: [1, 5, 0, 1], weights: [143, 96, 16, 0], lost: 0.0, moved: 0.5625 }
  expect reduced([pulls], keep: 1).vertex(0)
    == Vertex { bones: [1; 4], weights: [255, 0, 0, 0], lost: 0.4375, moved: 0.5625 }
}

test "an heir can be dropped" {
  vertex = reduced([[(5, 6.0), (3, 1.0), (0, 1.0)]], keep: 1).vertex(0)
  expect vertex == Vertex { bones: [5; 4], weights: [255, 0, 0, 0], lost: 0.25, moved: 0.125 }
}

test "padding may name a bone outside the skeleton" {
  vertex = reduced([[(3, 1.0), (65_535, each(F32(0), -F32(0)))]]).vertex(0)
  expect vertex == Vertex { bones: [1; 4], weights: [255, 0, 0, 0], lost: 0.0, moved: 1.0 }
  expect reduced([[(65_535, 0.0)]]) fails :no_weight(0)
}

test "any other entry for such a bone is refused" {
  weight = each(F32(1), F32.from_bits(1), F32(-1), F32.nan(), F32.infinity())
  expect reduced([[(3, 1.0), (6, weight)]]) fails :outside_skeleton(0, 6)
}

test "a bad weight is reported under the bone that the caller gave" {
  weight = each(F32(-1), -F32.from_bits(1), F32.nan(), F32.infinity(), -F32.infinity())
  expect reduced([[(3, weight), (4, 2.0)]]) fails :bad_weight(0, 3)
  expect reduced([
    [(2, 1.0), (0, 1.0)],
    [(1, 2.0), (9, 0.0), (4, weight), (3, weight)],
  ]) fails :bad_weight(1, 4)
}

test "so is one that makes its heir's weight overflow" {
  most = F32.max_value()
  expect reduced([[(5, most), (3, most), (4, most), (2, 1.0)]]) fails :bad_weight(0, 4)
}

test "the first fault is named, whatever its kind" {
  gap = each(0, 200, 5000)
  good = List<Pulls>.filled(gap, [(3, 1.0)])
  expect reduced(good + [[(6, 1.0)]] + good + [[(3, -1.0)], []]) fails :outside_skeleton(gap, 6)
  expect reduced(good + [[(3, -1.0)]] + good + [[(6, 1.0)], []]) fails :bad_weight(gap, 3)
  expect reduced(good + [[]] + good + [[(6, 1.0)], [(3, -1.0)]]) fails :no_weight(gap)
}

expect reduced([[(7, 1.0), (6, 1.0), (3, -1.0)]]) fails :outside_skeleton(0, 7)
expect reduced([[(3, -1.0), (6, 1.0)]]) fails :bad_weight(0, 3)
expect reduced([]).vertex_count() == 0

test "wrong counts are refused before any entry is" {
  influences = [Influence { bone: 6, weight: 1.0 }]
  expect bonetrim.trim(influences, [1, 1], reduction: four_bones()) fails :wrong_counts(2, 1)
}

// A random mesh, with some padding, and a reduction that was made for it.
fn random_character(edit rng: random.Rng) -> (List<Pulls>, Reduction) {
  bone_count = rng.between(1, 40)
  parents = random_parents(edit rng, bone_count)
  vertex_count = rng.between(1, 30)
  var lists = random_lists(edit rng, vertex_count, bone_count)
  for edit pulls in lists { pulls.grow_by(rng.below(3), (65_535, 0.0)) }

  budget = rng.between(parents.count(parent => parent is none), bone_count)
  (lists, reduce(Skeleton.new(parents), [skin_of(lists)], budget))
}

test "the answers are those for lists that name the heirs" (seed: u64, keep: BonesPerVertex) {
  var rng = random.new(seed)
  (lists, reduction) = random_character(edit rng)
  renamed = lists.map(pulls => {
    pulls.map(((bone, weight)) => (reduction.heirs.get(bone) else bone, weight))
  })

  least_weight = each(F32(0), random_least_weight(edit rng))
  skin = skin_of(lists, keep, reduction, least_weight)
  plain = skin_of(renamed, keep, least_weight: least_weight)
  expect skin.vertex_count() == lists.size
  for index in 0..lists.size {
    expect Vertex { ..skin.vertex(index), moved: 0.0 } == plain.vertex(index)
  }
}

test "no removed bone is in a vertex or a table" (seed: u64) {
  var rng = random.new(seed)
  (lists, reduction) = random_character(edit rng)
  skin = skin_of(lists, 4, reduction)
  for index in 0..lists.size {
    expect skin.vertex(index).bones.all(bone => reduction.kept.has(bone))
  }

  triangles = List.filled_by(rng.below(40), _ => random_triangle(edit rng, lists.size))
  for batch in skin.split(triangles, table_size: [12, 16, 64][rng.below(3)]) {
    expect batch.bones.all(bone => reduction.kept.has(bone))
  }
}

test "what moved is the removed bones' part of the weight" (seed: u64, keep: BonesPerVertex) {
  var rng = random.new(seed)
  (lists, reduction) = random_character(edit rng)
  skin = skin_of(lists, keep, reduction, least_weight: each(F32(0), random_least_weight(edit rng)))
  for index, pulls in lists {
    removed = pulls.filter(((bone, _)) => not reduction.kept.has(bone))
    part = removed.sum(((_, weight)) => F64(weight)) / pulls.sum(((_, weight)) => F64(weight))
    expect skin.vertex(index).moved == F32(part) and 0.0 <= part <= 1.0
  }
}

test "the report of moves agrees with a sort of all the vertices" (seed: u64, count: Size) {
  var rng = random.new(seed)
  (lists, reduction) = random_character(edit rng)
  skin = skin_of(lists, 4, reduction)
  sorted = List
    .filled_by(skin.vertex_count(), vertex => Move { vertex, moved: skin.vertex(vertex).moved })
    .filter(move => move.moved > 0.0)
    .sorted_by(move => -move.moved)

  expect skin.worst_moves(count) == sorted.first_items(count)
}
