import random
import ./samples { sliding_vertices, strip, trimmed, vertex_with }

test "groups that would take too many steps are left to the plain planner" {
  var rng = random.new(1)
  vertices = trimmed(sliding_vertices(edit rng, 20_000, 0, 300))
  triangles = strip(20_000)
  found = groups.find(vertices.bones, triangles, 12)
  expect plan_quickly(Mesh { vertices, triangles, order: :surface }, found, 12) is none
}

test "groups are sorted and searched in full, however many bones a block has" {
  var rng = random.new(1)
  vertices = trimmed(sliding_vertices(edit rng, 1500, 60_000, 100))
  mesh = Mesh { vertices, triangles: strip(1500), order: :surface }
  found = groups.find(vertices.bones, mesh.triangles, 16)
  expect plan_quickly(mesh, found, 16) is none
  expect plan_in_full(mesh, found, found.sets(), 16) == planner.plan(found.sets(), 16)
}

test "a plan that repeats a table, or has one that's too large, isn't built" {
  vertices = trimmed([vertex_with([1; 4]), vertex_with([2; 4])])
  mesh = Mesh { vertices, triangles: [[0, 0, 0], [1, 1, 1]], order: :surface }
  found = groups.find(vertices.bones, mesh.triangles, 2)
  good = Plan { tables: [[1, 2], [2]], batch_of_group: [0, 1] }
  expect split_by_unproved_plan(mesh, found, good, 2) is not none
  expect split_by_unproved_plan(mesh, found, good, 1) is none
  expect split_by_unproved_plan(mesh, found, Plan { ..good, tables: [[1, 2], [1, 2]] }, 2) is none
}

test "a plan that leaves a bone out of a table isn't built" {
  vertices = trimmed([vertex_with([1, 2, 3, 4]), vertex_with([7; 4])])
  mesh = Mesh { vertices, triangles: [[1, 1, 1], [0, 1, 0]], order: :surface }
  found = groups.find(vertices.bones, mesh.triangles, 5)
  var plan = Plan { tables: [[7], [1, 2, 3, 4, 7]], batch_of_group: [0, 1] }
  expect batches_of_plan(mesh, found, plan) is not none

  plan.tables[1].remove(each(0..5))
  expect batches_of_plan(mesh, found, plan) is none
}
