// Compares `trim` with a plain version, and checks its rules directly. Nothing here calls the
// package's own helpers.

import bonetrim { BonesPerVertex, Vertex }
import random
import ./samples { Pulls, random_least_weight, random_pulls, skin_of }

fn weights_by_bone(pulls: Pulls) -> Map<u16, F32> {
  var listed = Map<u16, List<F64>>()
  for (bone, weight) in pulls { listed.get_or_insert(bone, []).push(F64(weight)) }
  Map.of_pairs(listed.map((bone, weights) => (bone, F32(weights.sorted().sum()))))
}

// Shares out 255 by largest remainder, among shares with 22 bits after the point.
fn plain_bytes(weights: [F64]) -> List<Int> {
  unit = 1 << 22
  var shares = weights.map(weight => {
    (weight * F64(255 * unit) / weights.sum()).to_int() else panic("it's at most 2^30")
  })

  shares[0] = 255 * unit - shares[1..].sum()

  var bytes = shares.map(share => share / unit)
  by_remainder = shares.sorted_indexes((a, b) => a % unit > b % unit)
  spare = 255 - bytes.sum()
  for place in by_remainder[..spare] { bytes[place] += 1 }
  bytes
}

fn plain_vertex(pulls: Pulls, keep: Int, least_weight: F32 = 0.0) -> Vertex {
  ranked = weights_by_bone(pulls)
    .map((bone, weight) => (bone, F64(weight)))
    .sorted_by(((bone, weight)) => (-weight, bone))

  weights = ranked.map(((_, weight)) => weight)
  whole = weights.sum()
  not_under = weights.count(weight => F32(weight / whole) >= least_weight)
  bytes = plain_bytes(weights.first_items(not_under.clamp(1, keep))).filter(byte => byte > 0)
  lost = F32(weights[bytes.size..].sum() / whole)

  var vertex = Vertex { bones: [ranked[0].0; 4], weights: [0; 4], lost }
  for place, byte in bytes {
    (vertex.bones[place], vertex.weights[place]) = (ranked[place].0, u8(byte))
  }

  vertex
}

fn expect_rules(pulls: Pulls, keep: Int, vertex: Vertex) {
  expect vertex.weights.sum(byte => Int(byte)) == 255
  expect 0.0 <= vertex.lost <= 1.0

  kept = vertex.bones[..vertex.weights.count(byte => byte > 0)]
  expect Set.of(kept).size == kept.size <= keep

  weights = weights_by_bone(pulls)
  weakest = kept.map(bone => weights.get(bone) else panic("a bone was made up")).min()
  expect weakest is some(least) and weights.all((bone, weight) => kept.has(bone) or weight <= least)
}

fn expect_alike(vertex: Vertex, plain: Vertex) {
  expect (vertex.bones, vertex.weights) == (plain.bones, plain.weights)

  // The two add the dropped weights in different orders, so they may round to neighboring F32s.
  expect (Int(vertex.lost.bits()) - plain.lost.bits()).abs() <= 1
}

fn expect_plain_answers(lists: [Pulls], keep: BonesPerVertex, least_weight: F32 = 0.0) {
  skin = skin_of(lists, keep, least_weight: least_weight)
  expect skin.vertex_count() == lists.size
  for index, pulls in lists {
    vertex = skin.vertex(index)
    expect_rules(pulls, keep, vertex)
    expect_alike(vertex, plain_vertex(pulls, keep, least_weight))
  }
}

test "random vertices" (seed: u64, keep: BonesPerVertex) {
  var rng = random.new(seed)
  expect_plain_answers(List.filled_by(rng.below(30), _ => random_pulls(edit rng)), keep)
}

test "random vertices with a least weight" (seed: u64, keep: BonesPerVertex) {
  var rng = random.new(seed)
  lists = List.filled_by(rng.below(30), _ => random_pulls(edit rng))
  expect_plain_answers(lists, keep, random_least_weight(edit rng))
}

test "every list of six bones with weights of 0, 1 or 2" {
  lists = List.filled_by(3.pow(6), number => {
    List.filled_by(6, bone => (u16(bone), F32(number / 3.pow(bone) % 3)))
  })

  // The first is all zeros.
  expect_plain_answers(
    lists[1..],
    each(1, 2, 3, 4),
    least_weight: each(F32(0), F32(0.125), F32(0.2), F32(0.25)),
  )
}

// For whole numbers, the rule needs no floats. They're in descending order, and the sort is stable.
fn expect_exact_bytes(weights: [Int]) {
  total = weights.sum()
  var bytes = weights.map(weight => 255 * weight / total)
  by_remainder = weights.sorted_indexes((a, b) => 255 * a % total > 255 * b % total)
  spare = 255 - bytes.sum()
  for place in by_remainder[..spare] { bytes[place] += 1 }

  pulls = List.filled_by(4, place => (u16(place), F32(weights[place])))
  expect skin_of([pulls]).vertex(0).weights.map(byte => Int(byte)) == bytes
}

// Remainders often tie if the total is a few parts of any size.
test "whole numbers are rounded exactly by the rule" (seed: u64) {
  var rng = random.new(seed)
  for _ in 0..20 {
    parts = [6, 12, 20, 30, 60, 510, 765, 1020][rng.below(8)]
    part_size = rng.between(1, 1000)
    cuts = List.filled_by(3, _ => rng.between(0, parts)).sorted()
    counts = [cuts[0], cuts[1] - cuts[0], cuts[2] - cuts[1], parts - cuts[2]]
    expect_exact_bytes(counts.sorted().reversed().map(count => count * part_size))
  }
}

test "a list that has every bone, and some twice" {
  long = List.filled_by(70_000, i => (u16(i % 65_536), F32(i % 1000)))
  expect_plain_answers([[(1, 1.0)], long, [(2, 1.0), (1, 3.0)]], 4, each(F32(0), F32(0.25)))
}

// Each core takes 2,048 vertices at a time.
test "meshes that end on each side of a core's share" {
  var rng = random.new(1)
  few = List.filled_by(101, _ => random_pulls(edit rng))
  least_weight = each(F32(0), F32(0.1))
  expected = few.map(pulls => plain_vertex(pulls, 4, least_weight))

  size = each(16_383, 16_384, 32_769)
  skin = skin_of(List.filled_by(size, i => few[i % 101]), least_weight: least_weight)
  expect skin.vertex_count() == size
  for i in 0..size { expect_alike(skin.vertex(i), expected[i % 101]) }
}

// Vector code loads strips whose lists have at most 32 influences.
test "a bone that's twice in a list is noticed at any distance" {
  length = each(2, 12, 32, 33)
  lists = List.filled_by(length * length, i => {
    var pulls = List.filled_by(length, bone => (u16(bone), F32(bone % 5 + 1)))
    pulls[i / length].0 = u16(i % length)
    pulls
  })

  expect_plain_answers(lists, 4)
}

test "bones of different vertices that have the same hash are kept apart" {
  expect_plain_answers(List<Pulls>.filled_by(140, i => [(u16.wrap(-2048 * i), 2.0), (9, 1.0)]), 4)
}
