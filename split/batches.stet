// Builds a batch's own vertices and triangles, once its table and its triangles have been chosen.

import parallel
import ../trim/vertices { Trimmed }
import ./coverage
import ./groups { Triangle }
import ./numbering { Numbering, has_same_corners }
import ./order { Order }
import ./packing { NotInTable, has_bones_of }

// A part of a mesh that can be drawn with one bone table.
pub data Batch {
  // The table: the mesh's number for the bone in each slot, in ascending order.
  bones: List<u16>,
  // Eight bytes for each vertex: four slots in the table, and then their four weights.
  vertex_bytes: List<u8>,
  // The corners are numbers of this batch's vertices.
  triangles: List<Triangle>,
  // The mesh's number for each vertex, by which to copy its position and its other attributes.
  source_vertices: List<u32>,
  // The mesh's number for each triangle, in ascending order.
  source_triangles: List<u32>,
}

// Its triangles have the corners of the mesh's, and its vertices have their bones and weights.
pub spec fn is_faithful(batch: Batch, vertices: Trimmed, triangles: [Triangle]) -> Bool {
  opaque

  sources = batch.source_vertices[..]
  batch.triangles.size == batch.source_triangles.size
    and (every index, source in batch.source_triangles {
      source < triangles.size
        and has_same_corners(batch.triangles[index], triangles[source], sources, sources.size)
    })
    and packing.are_copies(batch.vertex_bytes, batch.bones, vertices, sources)
}

// What's being split.
pub data Mesh { vertices: read Trimmed, triangles: [Triangle], order: Order }

pub spec fn Mesh.has_parts(self, batches: [Batch]) -> Bool {
  every batch in batches { is_faithful(batch, @vertices, @triangles) }
}

pub spec fn Mesh.is_split_into(self, batches: [Batch], table_size: Int) -> Bool {
  @has_parts(batches)
    and coverage.is_complete(batches, @triangles.size)
    and batches.all_distinct(batch => batch.bones)
    and every batch in batches { batch.bones.size <= table_size }
}

// The table has every bone of the chosen triangles.
pub spec fn Mesh.is_covered(self, chosen: [u32], table: [u16]) -> Bool {
  every triangle in chosen {
    triangle >= @triangles.size
      or every vertex in @triangles[triangle] { has_bones_of(table, @vertices.bones, vertex) }
  }
}

pub spec fn Mesh.are_built(self, batches: [Batch], tables: [List<u16>]) -> Bool {
  batches.size == tables.size
    and @has_parts(batches)
    and every number, batch in batches { batch.bones == tables[number] }
}

// Returns none if a bone is missing from the table.
pub fn Mesh.build_batch(
  self,
  take source_triangles: List<u32>,
  take table: List<u16>,
  edit numbering: Numbering,
) -> Batch? {
  claim if result is some(batch) {
    is_faithful(batch, @vertices, @triangles)
      and batch.source_triangles == old source_triangles
      and batch.bones == old table
  }

  claim if @is_covered(old source_triangles, old table) { result is not none }

  triangles = numbering.renumber(@triangles, source_triangles, @order)
  vertex_bytes = packing.pack(@vertices, numbering.sources(), table) catch NotInTable {} {
    return none
  }

  Batch {
    bones: table,
    vertex_bytes,
    triangles,
    source_vertices: numbering.sources(),
    source_triangles,
  }
}

// Each core that builds batches has to clear scratch space for all of the mesh's vertices, so a
// mesh is only divided into this many jobs.
pub const most_jobs = 8

// Builds a batch for each list of triangles, or returns none if a table is missing a bone.
pub fn Mesh.build_on_all_cores(self, lists: [List<u32>], tables: [List<u16>]) -> List<Batch>? {
  require lists.size == tables.size

  claim if result is some(batches) {
    @are_built(batches, tables)
      and every number, batch in batches { batch.source_triangles == lists[number] }
  }

  claim if every number, list in lists { @is_covered(list, tables[number]) } { result is not none }

  jobs = parallel.filled_by(most_jobs, job => {
    (first, end) = (lists.size * job / most_jobs, lists.size * (job + 1) / most_jobs)
    @build_on_one_core(lists[first..end], tables[first..end])
  })

  var batches = List<Batch>()
  batches.reserve_exact(lists.size)
  for number, job in take jobs {
    invariant batches.size == lists.size * number / most_jobs
    invariant @are_built(batches, tables[..batches.size])
      and every done, batch in batches { batch.source_triangles == lists[done] }

    batches.append(try job)
  }

  batches
}

fn Mesh.build_on_one_core(self, lists: [List<u32>], tables: [List<u16>]) -> List<Batch>? {
  require lists.size == tables.size

  claim if result is some(batches) {
    @are_built(batches, tables)
      and every number, batch in batches { batch.source_triangles == lists[number] }
  }

  claim if every number, list in lists { @is_covered(list, tables[number]) } { result is not none }

  if lists.is_empty() { return [] }

  var numbering = Numbering.new(@vertices.bones.size), batches = List<Batch>()
  for number, list in lists {
    batches.push(try @build_batch(list, tables[number], edit numbering))
  }

  batches
}

// Each caller has to prove that it never gets here.
pub fn bone_was_left_out() -> never {
  proved require false

  panic("a bone was left out of its batch's table")
}
