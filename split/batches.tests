import random
import ../bench/meshes { random_triangle }
import ./bits

fn vertex_with(bones: [u16]) -> u64 { bones.flat_map(bone => bone.le_bytes().list()).load_le64(0) }

// Each vertex has a few bones from a window that slides along the mesh.
fn sliding_vertices(edit rng: random.Rng, count: Size, bone_count: Int, window: Int) -> List<u64> {
  List.filled_by(count, i => {
    bones = List.filled_by(rng.between(1, 4), _ => u16(i * bone_count / count + rng.below(window)))
    vertex_with(List.filled_by(4, place => bones.get(place) else bones[0]))
  })
}

fn strip(vertex_count: Size) -> List<Triangle> {
  List.filled_by(vertex_count - 2, i => [u32(i), u32(i + 1), u32(i + 2)])
}

fn trimmed(bones: [u64]) -> Trimmed {
  Trimmed { bones, weights: bones.map(four => u32.wrap(four)), lost: [], highest_bone: 65_535 }
}

fn by_bitmaps(
  bones: [u64],
  triangles: [Triangle],
  table_size: TableSize,
  order: Order,
) -> List<Batch>? {
  vertices = trimmed(bones)
  Mesh { vertices, triangles, order }.split_by_bitmaps(table_size)
}

// planner.stet with no limit is the plain version, which the other planners have to agree with.
fn expect_same_plans(mesh: Mesh, table_size: TableSize) {
  found = groups.find(mesh.vertices.bones, mesh.triangles, table_size)
  expected = planner.plan(found.sets(), table_size, planner.never_spent)
  for order in Order.all {
    expect Mesh { ..mesh, order }.plan_groups_by_bitmaps(found, table_size) == expected
  }

  expect mesh.plan_sorted_groups(found, found.sets(), table_size) == expected
}

fn expect_same_batches(bones: [u64], triangles: [Triangle], table_size: TableSize) {
  vertices = trimmed(bones)
  mesh = Mesh { vertices, triangles, order: :surface }
  expect_same_plans(mesh, table_size)
  expected = mesh.split_by_groups(table_size)
  for order in Order.all {
    expect by_bitmaps(bones, triangles, table_size, order) == expected
  }
}

test "both ways agree on random triangles" (seed: u64) {
  var rng = random.new(seed)
  vertices = sliding_vertices(edit rng, rng.between(1, 60), rng.below(100), rng.between(1, 50))
  triangles = List.filled_by(rng.below(100), _ => random_triangle(edit rng, vertices.size))
  expect_same_batches(vertices, triangles, rng.between(12, 50))
}

test "both ways agree on strips of several blocks" (seed: u64, is_shuffled: Bool) {
  var rng = random.new(seed)
  vertices = sliding_vertices(edit rng, rng.between(3, 1600), rng.below(200), rng.between(1, 12))
  var triangles = strip(vertices.size)
  if is_shuffled { rng.shuffle(edit triangles) }
  expect_same_batches(vertices, triangles, rng.between(12, 64))
}

test "both ways agree on a batch that has few of a mesh's triangles" {
  vertices = [vertex_with([1, 2, 3, 1]), vertex_with([40; 4]), vertex_with([20; 4])]
  var triangles = List<Triangle>.filled(3 * bits.places, [0, 0, 0])
  (triangles[5], triangles[900]) = ([1, 1, 1], [2, 1, 1])
  expect_same_batches(vertices, triangles, 3)
}

test "a mesh that has to be refused is left to the groups" {
  vertices = [vertex_with([1; 4]), vertex_with([1, 2, 3, 1])]
  expect by_bitmaps(vertices, [[0, 0, 0], [0, 1, 0]], 2, each(Order.all)) is none
  expect by_bitmaps(vertices, [[0, 0, 0], [0, 2, 0]], 12, each(Order.all)) is none
}

test "a root bone that may have spent its allowance is left to the groups" {
  links = List.filled_by(3000, i => vertex_with([0, u16(i / 3 + 1), u16(i / 3 + 2), 0]))
  expect by_bitmaps(links, strip(links.size), 4, each(Order.all)) is none
  expect_same_batches(links, strip(links.size), 12)
}

test "a mesh that would take too many steps is left to the groups" {
  var rng = random.new(1)
  vertices = sliding_vertices(edit rng, 4000, 0, 300)
  expect by_bitmaps(vertices, strip(vertices.size), 12, each(Order.all)) is none
}

test "the planners agree when bones have small allowances" (seed: u64, is_shuffled: Bool) {
  var rng = random.new(seed)
  count = rng.between(3, [60, 900][rng.below(2)])
  var bones = sliding_vertices(edit rng, count, rng.below(100), rng.between(1, 16))
  if rng.chance(0.5) { bones = bones.map(four => four <<% 16) }  // All have bone 0.

  var triangles = strip(count)
  if is_shuffled { rng.shuffle(edit triangles) }
  allowances = Allowances {
    base: rng.between(1, 200),
    per_user: rng.between(1, 3),
    short_look: rng.between(1, 20),
  }

  vertices = trimmed(bones)
  mesh = Mesh { vertices, triangles, order: Order.of(triangles), allowances }
  table_size = rng.between(12, 24)

  expect_same_plans(mesh, table_size)
  if mesh.split_by_bitmaps(table_size) is some(batches) {
    expect batches == mesh.split_by_groups(table_size)
  }
}

test "triangles are planned by bitmaps right up to the table where a look could be short" {
  // Each table has the root and two links, and each link is a group. So the root's second table
  // costs 5 of its allowance, which is thought to be 6, and its third is the last.
  vertices = trimmed(List.filled_by(6, link => vertex_with([0, u16(link + 1), 0, 0])))
  triangles = List<Triangle>.filled_by(6, link => [u32(link); 3])
  base = each(6, 7)
  mesh = Mesh { vertices, triangles, order: :surface, allowances: Allowances { base, per_user: 1 } }
  expect mesh.split_by_bitmaps(3) == if base > 6 { mesh.split_by_groups(3) } else { none }
}

test "groups that would take too many steps are left to the plain planner" {
  var rng = random.new(1)
  vertices = trimmed(sliding_vertices(edit rng, 20_000, 0, 300))
  triangles = strip(20_000)
  found = groups.find(vertices.bones, triangles, 12)
  expect Mesh { vertices, triangles, order: :surface }.plan_groups_by_bitmaps(found, 12) is none
}

test "groups are sorted and searched in full, however many bones a block has" {
  var rng = random.new(1)
  vertices = trimmed(sliding_vertices(edit rng, 1500, 60_000, 100))
  mesh = Mesh { vertices, triangles: strip(1500), order: :surface }
  found = groups.find(vertices.bones, mesh.triangles, 16)
  expect mesh.plan_groups_by_bitmaps(found, 16) is none
  expect mesh.plan_sorted_groups(found, found.sets(), 16) == planner.plan(found.sets(), 16)
}

test "a plan that repeats a table, or has one that's too large, isn't built" {
  vertices = trimmed([vertex_with([1; 4]), vertex_with([2; 4])])
  mesh = Mesh { vertices, triangles: [[0, 0, 0], [1, 1, 1]], order: :surface }
  found = groups.find(vertices.bones, mesh.triangles, 2)
  good = Plan { tables: [[1, 2], [2]], batch_of_group: [0, 1] }
  expect mesh.build_unproved(found, good, 2) is not none
  expect mesh.build_unproved(found, good, 1) is none
  expect mesh.build_unproved(found, Plan { ..good, tables: [[1, 2], [1, 2]] }, 2) is none
}

test "a plan that leaves a bone out of a table isn't built" {
  vertices = trimmed([vertex_with([1, 2, 3, 4]), vertex_with([7; 4])])
  mesh = Mesh { vertices, triangles: [[1, 1, 1], [0, 1, 0]], order: :surface }
  found = groups.find(vertices.bones, mesh.triangles, 5)
  var plan = Plan { tables: [[7], [1, 2, 3, 4, 7]], batch_of_group: [0, 1] }
  expect mesh.build_plan(found, plan) is not none

  plan.tables[1].remove(each(0..5))
  expect mesh.build_plan(found, plan) is none
}
