// Chooses how to split a mesh.

import ../trim/vertices { Trimmed }
import ./batches { Batch, Mesh, is_faithful }
import ./by_groups
import ./by_triangles
import ./coverage
import ./groups { TableSize, Triangle }
import ./one_batch
import ./order { Order }
import ./planner
import ./structure

// Tries five ways, fastest first. They all give the batches of README.md's greedy rule, except that
// a mesh with no structure may be left with a plan that strays from it.
//
// The planners of ways 2, 3 and 5 aren't proved. So each of those also gives way to the next if its
// batches fail their checks, which only a bug can cause.
pub fn split(vertices: Trimmed, triangles: [Triangle], table_size: TableSize) -> List<Batch> {
  proved require vertices.is_valid()

  claim if succeeds {
    coverage.is_complete(result, triangles.size) and every batch in result {
      is_faithful(batch, vertices, triangles) and batch.bones.size <= table_size
    }
  }

  claim if succeeds { result.all_distinct(batch => batch.bones) }
  claim if groups.surely_fit(triangles, vertices.bones.size, table_size) { succeeds }

  mesh = Mesh { vertices, triangles, order: Order.of(triangles) }

  // 1. If every bone number fits the table, there's nothing to plan.
  if one_batch.is_enough(vertices, triangles, table_size) { return [one_batch.of(mesh)] }

  // 2. Most characters are planned straight from their triangles. That gives way if a bone is in so
  // many tables that grouping would pay, or if its bitmaps would be too many or too slow. It also
  // leaves a bad mesh for `groups.find` to refuse.
  if by_triangles.split(mesh, table_size) is some(batches) { return batches }

  // 3. The other ways group the triangles that have the same bones, which is 10 or more times
  // slower. The quick search takes the groups as they come, and gives way if that makes its bitmaps
  // too many or too slow.
  found = groups.find(vertices.bones, triangles, table_size)
  if by_groups.split_quickly(mesh, found, table_size) is some(batches) { return batches }

  // 4. The proved planner takes any mesh, but limits its search. It gives way if the limit may have
  // made it stray from the rule, and isn't tried yet if that's likely.
  sets = found.sets()
  limited = if planner.is_likely_to_stray(sets) { none } else { planner.plan(sets, table_size) }
  may_stray = limited?.may_stray else true

  // 5. The full search has no limit, so it would take far too long on a mesh with no structure.
  if may_stray and structure.is_in(vertices.bones, triangles, found, sets) {
    if by_groups.split_in_full(mesh, found, sets, table_size) is some(batches) { return batches }
  }

  // Every other mesh gets the plan of way 4.
  plan = take limited else planner.plan(sets, table_size)
  by_groups.split_by_proved_plan(mesh, found, proof_only(sets), plan)
}
