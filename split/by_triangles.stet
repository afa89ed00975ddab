// Splits a mesh without grouping its triangles, and builds its batches while it plans.

import parallel
import ./batches { Batch, Mesh, most_jobs }
import ./bitmaps { Block }
import ./coverage
import ./groups { TableSize }
import ./members
import ./numbering { Numbering }
import ./tables { fit_and_differ }
import ./triangle_planner { Draft, Limits, Planner }

// Returns none if the planner gives up, or if its batches break a rule.
pub fn split(mesh: Mesh, table_size: TableSize, limits: Limits = Limits {}) -> List<Batch>? {
  claim if result is some(batches) { mesh.is_split_into(batches, table_size) }

  blocks = try bitmaps.blocks_of(mesh.vertices.bones, mesh.triangles, mesh.order)
  var planning = Planner.new(blocks, table_size, limits)
  batches = try remaining_batches(mesh, blocks, edit planning, left: mesh.triangles.size)

  if not fit_and_differ(batches.map(batch => batch.bones[..]), table_size) { return none }
  if coverage.check(batches, mesh.triangles.size) { batches } else { none }
}

// A job's batches have at least this many triangles, unless it's the last.
fn job_size(mesh: Mesh) -> Size { mesh.triangles.size / most_jobs + 1024 }

// Another core builds each job's batches while this one plans the rest.
// allow(deep-input): each call takes a job, and there are at most `most_jobs`.
fn remaining_batches(
  mesh: Mesh,
  blocks: [Block],
  edit planning: Planner,
  left: Size,
) -> List<Batch>? {
  decreases left
  claim if result is some(batches) { mesh.has_parts(batches) }

  drafts = try planning.plan_more(blocks, mesh.vertices.bones, mesh.triangles, job_size(mesh))
  planned = drafts.sum(draft => draft.size)
  if planned == 0 or planned >= left { return batches_of_drafts(mesh, blocks, drafts) }

  (later, first) = parallel.both_complete(
    () => remaining_batches(mesh, blocks, edit planning, left - planned),
    () => batches_of_drafts(mesh, blocks, drafts),
  )

  var batches = try first
  batches.append(try later)
  batches
}

fn batches_of_drafts(mesh: Mesh, blocks: [Block], drafts: [Draft]) -> List<Batch>? {
  claim if result is some(batches) { mesh.has_parts(batches) }

  var numbering = Numbering.new(mesh.vertices.bones.size), batches = List<Batch>()
  for draft in drafts {
    chosen = members.of(draft, blocks, mesh.order, mesh.triangles.size)
    batches.push(try mesh.build_batch(chosen, draft.table, edit numbering))
  }

  batches
}
