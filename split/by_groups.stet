// Splits a mesh by a plan for its groups, which are the triangles that have the same bones.

import ./batches { Batch, Mesh, bone_was_left_out }
import ./bitmaps
import ./coverage
import ./group_planner
import ./groups { BoneSet, Groups, TableSize, Triangle }
import ./packing { has_bones_of }
import ./planner { Plan }
import ./tables { fit_and_differ }

// Returns none if a block has too many bones, if the search takes too many steps, or if its plan
// breaks a rule.
pub fn split_quickly(mesh: Mesh, found: Groups, table_size: TableSize) -> List<Batch>? {
  proved require found.of_triangle.size == mesh.triangles.size

  claim if result is some(batches) { mesh.is_split_into(batches, table_size) }

  split_by_unproved_plan(mesh, found, try plan_quickly(mesh, found, table_size), table_size)
}

fn plan_quickly(mesh: Mesh, found: Groups, table_size: TableSize) -> Plan? {
  blocks = try bitmaps.blocks_of(mesh.vertices.bones, first_of_each(mesh, found), mesh.order)
  group_planner.plan(blocks, found, table_size, may_give_up: true)
}

// Sorts the groups, and searches for as long as it takes. Returns none if its plan breaks a rule.
pub fn split_in_full(
  mesh: Mesh,
  found: Groups,
  sets: [BoneSet],
  table_size: TableSize,
) -> List<Batch>? {
  proved require found.of_triangle.size == mesh.triangles.size

  claim if result is some(batches) { mesh.is_split_into(batches, table_size) }

  split_by_unproved_plan(mesh, found, try plan_in_full(mesh, found, sets, table_size), table_size)
}

fn plan_in_full(mesh: Mesh, found: Groups, sets: [BoneSet], table_size: TableSize) -> Plan? {
  listed = group_planner.by_rarest_bone(sets)
  blocks = try bitmaps.blocks_as_listed(mesh.vertices.bones, first_of_each(mesh, found), listed)
  group_planner.plan(blocks, found, table_size, may_give_up: false)
}

fn first_of_each(mesh: Mesh, found: Groups) -> List<Triangle> {
  found.first_triangles.map(triangle => mesh.triangles[triangle])
}

// Returns none if the plan breaks a rule.
fn split_by_unproved_plan(
  mesh: Mesh,
  found: Groups,
  plan: Plan,
  table_size: TableSize,
) -> List<Batch>? {
  proved require found.of_triangle.size == mesh.triangles.size

  claim if result is some(batches) { mesh.is_split_into(batches, table_size) }

  if not fit_and_differ(plan.tables.map(table => table[..]), table_size) { return none }
  batches_of_plan(mesh, found, plan)
}

// This is for a plan of planner.stet's, which needs no check.
pub fn split_by_proved_plan(
  mesh: Mesh,
  found: Groups,
  sets: ProofOnly<List<BoneSet>>,
  plan: Plan,
) -> List<Batch> {
  proved require found.covers(mesh.vertices.bones, mesh.triangles) and found.are_in(sets)
  proved require plan.covers(sets)

  claim mesh.are_built(result, plan.tables) and coverage.is_complete(result, mesh.triangles.size)

  // A triangle's bones are in its group's set, and the plan puts each set in a table.
  proof groups.sets_have_the_bones(found, sets, mesh.vertices.bones, mesh.triangles)
  prove is_planned(mesh, found, plan)
  batches_of_plan(mesh, found, plan) else bone_was_left_out()
}

// Each triangle's batch has all of its bones.
spec fn is_planned(mesh: Mesh, found: Groups, plan: Plan) -> Bool {
  found.of_triangle.size == mesh.triangles.size and every triangle, group in found.of_triangle {
    group < plan.batch_of_group.size
      and plan.batch_of_group[group] < plan.tables.size
      and every vertex in mesh.triangles[triangle] {
        has_bones_of(plan.tables[plan.batch_of_group[group]], mesh.vertices.bones, vertex)
      }
  }
}

// Returns none if a bone is missing from a table.
fn batches_of_plan(mesh: Mesh, found: Groups, plan: Plan) -> List<Batch>? {
  proved require found.of_triangle.size == mesh.triangles.size

  claim if result is some(batches) {
    mesh.are_built(batches, plan.tables) and coverage.is_complete(batches, mesh.triangles.size)
  }

  claim if is_planned(mesh, found, plan) { result is not none }

  var lists = List.filled(plan.tables.size, List<u32>())
  for triangle, group in found.of_triangle {
    invariant lists.size == plan.tables.size and lists.sum(list => list.size) == triangle
    invariant every done in 0..triangle {
      any list in lists {
        any member in list { member == done }
      }
    }

    invariant if is_planned(mesh, found, plan) {
      every batch, list in lists { mesh.is_covered(list, plan.tables[batch]) }
    }

    batch = plan.batch_of_group[group]
    lists[batch].push(u32(triangle))
  }

  mesh.build_on_all_cores(lists, plan.tables)
}
