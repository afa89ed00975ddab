// Plans a mesh's batches, and builds each one's own vertices and triangles.

import parallel
import ../trim/vertices { Trimmed }
import ./bitmap_planner { Draft, Planner }
import ./bitmaps { Block }
import ./coverage
import ./group_planner
import ./groups { Groups, TableSize, Triangle }
import ./members
import ./numbering { Numbering }
import ./order { Order }
import ./packing
import ./planner { Allowances, Plan }
import ./whole

// A part of a mesh that can be drawn with one bone table.
pub data Batch {
  // The table: the mesh's number for the bone in each slot, in ascending order.
  bones: List<u16>,
  // Eight bytes for each vertex: four slots in the table, and then their four weights.
  vertex_bytes: List<u8>,
  // The corners are numbers of this batch's vertices.
  triangles: List<Triangle>,
  // The mesh's number for each vertex, by which to copy its position and its other attributes.
  source_vertices: List<u32>,
  // The mesh's number for each triangle, in ascending order.
  source_triangles: List<u32>,
}

// What's being split.
type Mesh {
  vertices: read Trimmed,
  triangles: [Triangle],
  order: Order,
  allowances: Allowances = Allowances {},
}

// There are three ways to the same answer, and this takes the fastest that works for the mesh.
pub fn split(vertices: Trimmed, triangles: [Triangle], table_size: TableSize) -> List<Batch> {
  mesh = Mesh { vertices, triangles, order: Order.of(triangles) }
  if whole.is_one_batch(vertices, triangles, table_size) { return [mesh.as_one_batch()] }
  if mesh.split_by_bitmaps(table_size) is some(batches) { return batches }
  mesh.split_by_groups(table_size)
}

fn Mesh.as_one_batch(self) -> Batch {
  var numbering = Numbering.new(@vertices.bones.size)
  var batch = @numbered(List.filled_by(@triangles.size, triangle => u32(triangle)), edit numbering)
  @pack(edit batch, table: whole.table_of(@vertices, batch.source_vertices))
  batch
}

// A core builds batches with at least this many triangles at a time, since it has to clear scratch
// space for all of the mesh's vertices.
fn Mesh.job_size(self) -> Size { @triangles.size / most_jobs + 1024 }

const most_jobs = 8

fn Mesh.split_by_bitmaps(self, table_size: TableSize) -> List<Batch>? {
  blocks = try bitmaps.blocks_of(@vertices.bones, @triangles, @order)
  var planning = Planner.new(blocks, table_size, @allowances)
  batches = try @plan_and_build(blocks, edit planning, left: @triangles.size)

  // The planner isn't proved, so what it made is only used if it keeps the rules.
  if batches.any(batch => batch.bones.size > table_size) { return none }
  if coverage.check(batches, @triangles.size) { batches } else { none }
}

// Another core builds each job's batches while this one plans the rest.
// allow(deep-input): each call takes a job, and there are at most `most_jobs`.
fn Mesh.plan_and_build(self, blocks: [Block], edit planning: Planner, left: Size) -> List<Batch>? {
  decreases left

  drafts = try planning.plan_more(blocks, @vertices.bones, @triangles, @job_size())
  planned = drafts.sum(draft => draft.size)
  if planned == 0 or planned >= left { return @build_drafts(blocks, drafts) }

  (later, first) = parallel.both_complete(
    () => @plan_and_build(blocks, edit planning, left - planned),
    () => @build_drafts(blocks, drafts),
  )

  var batches = first
  batches.append(try later)
  batches
}

fn Mesh.build_drafts(self, blocks: [Block], drafts: [Draft]) -> List<Batch> {
  var numbering = Numbering.new(@vertices.bones.size)
  drafts.map(draft => {
    var batch = @numbered(members.of(draft, blocks, @order, @triangles.size), edit numbering)
    @pack(edit batch, draft.table)
    batch
  })
}

// This works on any mesh, and says what's wrong with a bad one. It's slower, since it has to find
// the triangles that have the same bones.
fn Mesh.split_by_groups(self, table_size: TableSize) -> List<Batch> {
  found = groups.find(@vertices.bones, @triangles, table_size)
  plan = @plan_groups_by_bitmaps(found, table_size)
    else planner.plan(found.sets(), table_size, @allowances)

  var batches = List.filled(plan.tables.size, Batch {
    bones: [],
    vertex_bytes: [],
    triangles: [],
    source_vertices: [],
    source_triangles: [],
  })

  for triangle, group in found.of_triangle {
    batches[plan.batch_of_group[group]].source_triangles.push(u32(triangle))
  }

  job_size = batches.size / most_jobs + 1
  batches.parallel_chunks(job_size, (first, edit job) => {
    var numbering = Numbering.new(@vertices.bones.size)
    for index, edit batch in job {
      batch = @numbered(batch.source_triangles.take(), edit numbering)
      @pack(edit batch, plan.tables[first + index])
    }
  })

  batches
}

fn Mesh.plan_groups_by_bitmaps(self, found: Groups, table_size: TableSize) -> Plan? {
  firsts = found.first_triangles.map(triangle => @triangles[triangle])
  blocks = try bitmaps.blocks_of(@vertices.bones, firsts, @order)
  group_planner.plan(blocks, found, table_size, @allowances)
}

// Makes all of a batch but its table and its bytes.
fn Mesh.numbered(self, take source_triangles: List<u32>, edit numbering: Numbering) -> Batch {
  triangles = numbering.renumber(@triangles, source_triangles, @order)
  Batch {
    bones: [],
    vertex_bytes: [],
    triangles,
    source_vertices: numbering.sources(),
    source_triangles,
  }
}

fn Mesh.pack(self, edit batch: Batch, take table: List<u16>) {
  batch.vertex_bytes = packing.pack(@vertices, batch.source_vertices, table) catch _ {
    panic("a bone was left out of its batch's table")
  }

  batch.bones = table
}
