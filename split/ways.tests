// `split` drops a fast way's batches if they're wrong, so these call each way directly.

import random
import ../fixtures/unstructured { random_triangle }
import ./bits
import ./samples { sliding_vertices, strip, trimmed, vertex_with }
import ./triangle_planner { Limits }

fn split_by_triangles(
  bones: [u64],
  triangles: [Triangle],
  table_size: TableSize,
  order: Order,
) -> List<Batch>? {
  vertices = trimmed(bones)
  by_triangles.split(Mesh { vertices, triangles, order }, table_size)
}

// planner.stet with no limit stands for the rule. This returns its batches, and expects the same
// from both searches of the groups.
fn batches_by_groups(mesh: Mesh, table_size: TableSize) -> List<Batch> {
  found = groups.find(mesh.vertices.bones, mesh.triangles, table_size)
  sets = found.sets()
  plan = planner.plan(sets, table_size, planner.never_spent)
  expected = by_groups.split_by_proved_plan(mesh, found, proof_only(sets), plan)
  for order in Order.all {
    expect by_groups.split_quickly(Mesh { ..mesh, order }, found, table_size) == expected
  }

  expect by_groups.split_in_full(mesh, found, sets, table_size) == expected
  expected
}

fn expect_same_batches(bones: [u64], triangles: [Triangle], table_size: TableSize) {
  vertices = trimmed(bones)
  expected = batches_by_groups(Mesh { vertices, triangles, order: :surface }, table_size)
  for order in Order.all {
    expect split_by_triangles(bones, triangles, table_size, order) == expected
  }
}

test "the ways agree on random triangles" (seed: u64) {
  var rng = random.new(seed)
  vertices = sliding_vertices(edit rng, rng.between(1, 60), rng.below(100), rng.between(1, 50))
  triangles = List.filled_by(rng.below(100), _ => random_triangle(edit rng, vertices.size))
  expect_same_batches(vertices, triangles, rng.between(12, 50))
}

test "the ways agree on strips of several blocks" (seed: u64, is_shuffled: Bool) {
  var rng = random.new(seed)
  vertices = sliding_vertices(edit rng, rng.between(3, 1600), rng.below(200), rng.between(1, 12))
  var triangles = strip(vertices.size)
  if is_shuffled { rng.shuffle(edit triangles) }
  expect_same_batches(vertices, triangles, rng.between(12, 64))
}

test "the ways agree on a batch that has few of a mesh's triangles" {
  vertices = [vertex_with([1, 2, 3, 1]), vertex_with([40; 4]), vertex_with([20; 4])]
  var triangles = List<Triangle>.filled(3 * bits.places, [0, 0, 0])
  (triangles[5], triangles[900]) = ([1, 1, 1], [2, 1, 1])
  expect_same_batches(vertices, triangles, 3)
}

test "a mesh that has to be refused is left to the groups" {
  vertices = [vertex_with([1; 4]), vertex_with([1, 2, 3, 1])]
  expect split_by_triangles(vertices, [[0, 0, 0], [0, 1, 0]], 2, each(Order.all)) is none
  expect split_by_triangles(vertices, [[0, 0, 0], [0, 2, 0]], 12, each(Order.all)) is none
}

test "a root bone that's recounted too much is left to the groups" {
  links = List.filled_by(3000, i => vertex_with([0, u16(i / 3 + 1), u16(i / 3 + 2), 0]))
  expect split_by_triangles(links, strip(links.size), 4, each(Order.all)) is none
  expect_same_batches(links, strip(links.size), 12)
}

test "a mesh that would take too many steps is left to the groups" {
  var rng = random.new(1)
  vertices = sliding_vertices(edit rng, 4000, 0, 300)
  expect split_by_triangles(vertices, strip(vertices.size), 12, each(Order.all)) is none
}

test "the ways agree when bones may have few recounts" (seed: u64, is_shuffled: Bool) {
  var rng = random.new(seed)
  count = rng.between(3, [60, 900][rng.below(2)])
  var bones = sliding_vertices(edit rng, count, rng.below(100), rng.between(1, 16))
  if rng.chance(0.5) { bones = bones.map(four => four <<% 16) }  // All have bone 0.

  var triangles = strip(count)
  if is_shuffled { rng.shuffle(edit triangles) }
  limits = Limits { most_recounts: rng.between(1, 200), free_tables: rng.between(1, 3) }

  vertices = trimmed(bones)
  mesh = Mesh { vertices, triangles, order: Order.of(triangles) }
  table_size = rng.between(12, 24)

  expected = batches_by_groups(mesh, table_size)
  if by_triangles.split(mesh, table_size, limits) is some(batches) { expect batches == expected }
}

test "triangles are planned right up to the table where a bone has had too many recounts" {
  // Each table has the root and two links. All six triangles are counted for the first, so the root
  // has had 6 recounts by the time that it's wanted for the third, which is the last.
  vertices = trimmed(List.filled_by(6, link => vertex_with([0, u16(link + 1), 0, 0])))
  triangles = List<Triangle>.filled_by(6, link => [u32(link); 3])
  most_recounts = each(6, 7)
  mesh = Mesh { vertices, triangles, order: :surface }
  expect by_triangles.split(mesh, 3, Limits { free_tables: 1, most_recounts })
    == if most_recounts > 6 { batches_by_groups(mesh, 3) } else { none }
}
