// Plans a mesh's batches, and builds each one's own vertices and triangles.

import parallel
import ../trim/vertices { Trimmed }
import ./bitmap_planner { Draft, Planner }
import ./bitmaps { Block }
import ./coverage
import ./group_planner
import ./groups { BoneSet, Groups, TableSize, Triangle }
import ./members
import ./numbering { Numbering, has_same_corners }
import ./order { Order }
import ./packing { NotInTable, has_bones_of }
import ./planner { Allowances, Plan }
import ./structure
import ./whole

// A part of a mesh that can be drawn with one bone table.
pub data Batch {
  // The table: the mesh's number for the bone in each slot, in ascending order.
  bones: List<u16>,
  // Eight bytes for each vertex: four slots in the table, and then their four weights.
  vertex_bytes: List<u8>,
  // The corners are numbers of this batch's vertices.
  triangles: List<Triangle>,
  // The mesh's number for each vertex, by which to copy its position and its other attributes.
  source_vertices: List<u32>,
  // The mesh's number for each triangle, in ascending order.
  source_triangles: List<u32>,
}

// Its triangles have the corners of the mesh's, and its vertices have their bones and weights.
pub spec fn is_faithful(batch: Batch, vertices: Trimmed, triangles: [Triangle]) -> Bool {
  opaque

  sources = batch.source_vertices[..]
  batch.triangles.size == batch.source_triangles.size
    and (every index, source in batch.source_triangles {
      source < triangles.size
        and has_same_corners(batch.triangles[index], triangles[source], sources, sources.size)
    })
    and packing.are_copies(batch.vertex_bytes, batch.bones, vertices, sources)
}

// What's being split. It's public so that test/large.stet can ask for one way or another.
pub data Mesh {
  vertices: read Trimmed,
  triangles: [Triangle],
  order: Order,
  allowances: Allowances = Allowances {},
}

spec fn Mesh.has_parts(self, batches: [Batch]) -> Bool {
  every batch in batches { is_faithful(batch, @vertices, @triangles) }
}

spec fn Mesh.is_split_into(self, batches: [Batch], table_size: Int) -> Bool {
  @has_parts(batches)
    and coverage.is_complete(batches, @triangles.size)
    and batches.all_distinct(batch => batch.bones)
    and every batch in batches { batch.bones.size <= table_size }
}

// The table has every bone of the chosen triangles.
spec fn Mesh.is_covered(self, chosen: [u32], table: [u16]) -> Bool {
  every triangle in chosen {
    triangle >= @triangles.size
      or every vertex in @triangles[triangle] { has_bones_of(table, @vertices.bones, vertex) }
  }
}

// Takes the fastest way that works for the mesh. They all give the same answer, except that a mesh
// with no structure may be left with a plan that strays from the rule.
pub fn split(vertices: Trimmed, triangles: [Triangle], table_size: TableSize) -> List<Batch> {
  proved require vertices.is_valid()

  claim if succeeds {
    coverage.is_complete(result, triangles.size) and every batch in result {
      is_faithful(batch, vertices, triangles) and batch.bones.size <= table_size
    }
  }

  claim if succeeds { result.all_distinct(batch => batch.bones) }
  claim if groups.surely_fit(triangles, vertices.bones.size, table_size) { succeeds }

  mesh = Mesh { vertices, triangles, order: Order.of(triangles) }
  if whole.is_one_batch(vertices, triangles, table_size) { return [mesh.as_one_batch()] }
  if mesh.split_by_bitmaps(table_size) is some(batches) { return batches }
  mesh.split_by_groups(table_size)
}

fn Mesh.as_one_batch(self) -> Batch {
  proved require @vertices.is_valid()

  claim @is_split_into([result], @vertices.highest_bone + 1)

  var numbering = Numbering.new(@vertices.bones.size)
  all = List.filled_by(@triangles.size, triangle => u32(triangle))
  triangles = numbering.renumber(@triangles, all, @order)
  table = whole.table_of(@vertices, numbering.sources())
  vertex_bytes = packing.pack(@vertices, numbering.sources(), table) catch _ { bone_was_left_out() }
  Batch {
    bones: table,
    vertex_bytes,
    triangles,
    source_vertices: numbering.sources(),
    source_triangles: all,
  }
}

// Each caller has to prove that it never gets here.
fn bone_was_left_out() -> never {
  proved require false

  panic("a bone was left out of its batch's table")
}

// A core builds batches with at least this many triangles at a time, since it has to clear scratch
// space for all of the mesh's vertices.
fn Mesh.job_size(self) -> Size { @triangles.size / most_jobs + 1024 }

const most_jobs = 8

pub fn Mesh.split_by_bitmaps(self, table_size: TableSize) -> List<Batch>? {
  claim if result is some(batches) { @is_split_into(batches, table_size) }

  blocks = try bitmaps.blocks_of(@vertices.bones, @triangles, @order)
  var planning = Planner.new(blocks, table_size, @allowances)
  batches = try @plan_and_build(blocks, edit planning, left: @triangles.size)

  // The planner isn't proved, so what it made is only used if it keeps the rules.
  if batches.any(batch => batch.bones.size > table_size) { return none }
  if Set.of(batches.map(batch => batch.bones[..])).size < batches.size { return none }
  if coverage.check(batches, @triangles.size) { batches } else { none }
}

// Another core builds each job's batches while this one plans the rest.
// allow(deep-input): each call takes a job, and there are at most `most_jobs`.
fn Mesh.plan_and_build(self, blocks: [Block], edit planning: Planner, left: Size) -> List<Batch>? {
  decreases left
  claim if result is some(batches) { @has_parts(batches) }

  drafts = try planning.plan_more(blocks, @vertices.bones, @triangles, @job_size())
  planned = drafts.sum(draft => draft.size)
  if planned == 0 or planned >= left { return @build_drafts(blocks, drafts) }

  (later, first) = parallel.both_complete(
    () => @plan_and_build(blocks, edit planning, left - planned),
    () => @build_drafts(blocks, drafts),
  )

  var batches = try first
  batches.append(try later)
  batches
}

fn Mesh.build_drafts(self, blocks: [Block], drafts: [Draft]) -> List<Batch>? {
  claim if result is some(batches) { @has_parts(batches) }

  var numbering = Numbering.new(@vertices.bones.size), batches = List<Batch>()
  for draft in drafts {
    chosen = members.of(draft, blocks, @order, @triangles.size)
    batches.push(try @build(chosen, draft.table, edit numbering))
  }

  batches
}

// This works on any mesh, and says what's wrong with a bad one. It's slower, since it has to find
// the triangles that have the same bones.
fn Mesh.split_by_groups(self, table_size: TableSize) -> List<Batch> {
  claim if succeeds { @is_split_into(result, table_size) }
  claim if groups.surely_fit(@triangles, @vertices.bones.size, table_size) { succeeds }

  found = groups.find(@vertices.bones, @triangles, table_size)
  if @split_groups_by_bitmaps(found, table_size) is some(batches) { return batches }

  sets = found.sets()
  if planner.is_likely_to_stray(sets)
      and @search_in_full(found, sets, table_size) is some(batches) {
    return batches
  }

  plan = planner.plan(sets, table_size, @allowances)
  if plan.may_stray and @search_in_full(found, sets, table_size) is some(batches) { return batches }

  proof groups.sets_have_the_bones(found, sets, @vertices.bones, @triangles)
  prove @is_planned(found, plan)
  @build_plan(found, plan) else bone_was_left_out()
}

// This gives up if a block has too many bones, or if it would take too many steps.
pub fn Mesh.split_groups_by_bitmaps(self, found: Groups, table_size: TableSize) -> List<Batch>? {
  proved require found.of_triangle.size == @triangles.size

  claim if result is some(batches) { @is_split_into(batches, table_size) }

  @build_unproved(found, try @plan_groups_by_bitmaps(found, table_size), table_size)
}

// This takes as long as it has to, so it returns none for a mesh with no structure.
fn Mesh.search_in_full(
  self,
  found: Groups,
  sets: [BoneSet],
  table_size: TableSize,
) -> List<Batch>? {
  proved require found.of_triangle.size == @triangles.size

  claim if result is some(batches) { @is_split_into(batches, table_size) }

  if not structure.is_in(@vertices.bones, @triangles, found, sets) { return none }
  @build_unproved(found, try @plan_sorted_groups(found, sets, table_size), table_size)
}

// group_planner.stet isn't proved either, so its plan is only used if it keeps the rules.
fn Mesh.build_unproved(self, found: Groups, plan: Plan, table_size: TableSize) -> List<Batch>? {
  proved require found.of_triangle.size == @triangles.size

  claim if result is some(batches) { @is_split_into(batches, table_size) }

  if plan.tables.any(table => table.size > table_size) { return none }
  if Set.of(plan.tables.map(table => table[..])).size < plan.tables.size { return none }
  @build_plan(found, plan)
}

// Each triangle's batch has all of its bones.
spec fn Mesh.is_planned(self, found: Groups, plan: Plan) -> Bool {
  found.of_triangle.size == @triangles.size and every triangle, group in found.of_triangle {
    group < plan.batch_of_group.size
      and plan.batch_of_group[group] < plan.tables.size
      and every vertex in @triangles[triangle] {
        has_bones_of(plan.tables[plan.batch_of_group[group]], @vertices.bones, vertex)
      }
  }
}

// Returns none if a bone is missing from a table.
fn Mesh.build_plan(self, found: Groups, plan: Plan) -> List<Batch>? {
  proved require found.of_triangle.size == @triangles.size

  claim if result is some(batches) {
    @are_built(batches, plan.tables) and coverage.is_complete(batches, @triangles.size)
  }

  claim if @is_planned(found, plan) { result is not none }

  var lists = List.filled(plan.tables.size, List<u32>())
  for triangle, group in found.of_triangle {
    invariant lists.size == plan.tables.size and lists.sum(list => list.size) == triangle
    invariant every done in 0..triangle {
      any list in lists {
        any member in list { member == done }
      }
    }

    invariant if @is_planned(found, plan) {
      every batch, list in lists { @is_covered(list, plan.tables[batch]) }
    }

    batch = plan.batch_of_group[group]
    lists[batch].push(u32(triangle))
  }

  @build_all(lists, plan.tables)
}

spec fn Mesh.are_built(self, batches: [Batch], tables: [List<u16>]) -> Bool {
  batches.size == tables.size
    and @has_parts(batches)
    and every number, batch in batches { batch.bones == tables[number] }
}

// Builds a batch for each list of triangles, on all cores.
fn Mesh.build_all(self, lists: [List<u32>], tables: [List<u16>]) -> List<Batch>? {
  require lists.size == tables.size

  claim if result is some(batches) {
    @are_built(batches, tables)
      and every number, batch in batches { batch.source_triangles == lists[number] }
  }

  claim if every number, list in lists { @is_covered(list, tables[number]) } { result is not none }

  jobs = parallel.filled_by(most_jobs, job => {
    (first, end) = (lists.size * job / most_jobs, lists.size * (job + 1) / most_jobs)
    @build_each(lists[first..end], tables[first..end])
  })

  var batches = List<Batch>()
  batches.reserve_exact(lists.size)
  for number, job in take jobs {
    invariant batches.size == lists.size * number / most_jobs
    invariant @are_built(batches, tables[..batches.size])
      and every done, batch in batches { batch.source_triangles == lists[done] }

    batches.append(try job)
  }

  batches
}

fn Mesh.build_each(self, lists: [List<u32>], tables: [List<u16>]) -> List<Batch>? {
  require lists.size == tables.size

  claim if result is some(batches) {
    @are_built(batches, tables)
      and every number, batch in batches { batch.source_triangles == lists[number] }
  }

  claim if every number, list in lists { @is_covered(list, tables[number]) } { result is not none }

  if lists.is_empty() { return [] }

  var numbering = Numbering.new(@vertices.bones.size), batches = List<Batch>()
  for number, list in lists {
    batches.push(try @build(list, tables[number], edit numbering))
  }

  batches
}

fn Mesh.plan_groups_by_bitmaps(self, found: Groups, table_size: TableSize) -> Plan? {
  blocks = try bitmaps.blocks_of(@vertices.bones, @first_of_each(found), @order)
  group_planner.plan(blocks, found, table_size, may_give_up: true)
}

fn Mesh.plan_sorted_groups(self, found: Groups, sets: [BoneSet], table_size: TableSize) -> Plan? {
  listed = group_planner.by_rarest_bone(sets)
  blocks = try bitmaps.blocks_as_listed(@vertices.bones, @first_of_each(found), listed)
  group_planner.plan(blocks, found, table_size, may_give_up: false)
}

fn Mesh.first_of_each(self, found: Groups) -> List<Triangle> {
  found.first_triangles.map(triangle => @triangles[triangle])
}

// Returns none if a bone is missing from the table.
fn Mesh.build(
  self,
  take source_triangles: List<u32>,
  take table: List<u16>,
  edit numbering: Numbering,
) -> Batch? {
  claim if result is some(batch) {
    is_faithful(batch, @vertices, @triangles)
      and batch.source_triangles == old source_triangles
      and batch.bones == old table
  }

  claim if @is_covered(old source_triangles, old table) { result is not none }

  triangles = numbering.renumber(@triangles, source_triangles, @order)
  vertex_bytes = packing.pack(@vertices, numbering.sources(), table) catch NotInTable {} {
    return none
  }

  Batch {
    bones: table,
    vertex_bytes,
    triangles,
    source_vertices: numbering.sources(),
    source_triangles,
  }
}
