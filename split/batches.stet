// Builds each batch's own vertices and triangles.

import ../trim/vertices { Trimmed }
import ./groups { TableSize, Triangle }
import ./numbering { Numbering }
import ./order { Order }
import ./packing
import ./sharing { Share }
import ./whole

// A part of a mesh that can be drawn with one bone table.
pub data Batch {
  // The table: the mesh's number for the bone in each slot, in ascending order.
  bones: List<u16>,
  // Eight bytes for each vertex: four slots in the table, and then their four weights.
  vertex_bytes: List<u8>,
  // The corners are numbers of this batch's vertices.
  triangles: List<Triangle>,
  // The mesh's number for each vertex, by which to copy its position and its other attributes.
  source_vertices: List<u32>,
  // The mesh's number for each triangle, in ascending order.
  source_triangles: List<u32>,
}

pub fn split(vertices: Trimmed, triangles: [Triangle], table_size: TableSize) -> List<Batch> {
  order = Order.of(triangles)
  if whole.is_one_batch(vertices, triangles, table_size) {
    return [whole_batch(vertices, triangles, order)]
  }

  var crews = crews_for(sharing.share_out(vertices.bones, triangles, table_size, order))
  crews.parallel_each((_, edit crew) => {
    var numbering = Numbering.new(vertices.bones.size)

    // The largest goes last, since each of the others has to be cleared away.
    for edit job in reverse crew.jobs {
      edit batch = job.batch
      batch.triangles = numbering.renumber(triangles, batch.source_triangles, order)
      batch.source_vertices = numbering.sources()
      batch.vertex_bytes = pack(vertices, batch.source_vertices, batch.bones)
    }
  })

  var jobs = List<Job>()
  for crew in take crews { jobs.append(take crew.jobs) }
  jobs.sort_by(job => job.number)

  var batches = List<Batch>()
  for job in take jobs { batches.push(take job.batch) }
  batches
}

fn whole_batch(vertices: Trimmed, triangles: [Triangle], order: Order) -> Batch {
  var numbering = Numbering.new(vertices.bones.size)
  source_triangles = List.filled_by(triangles.size, triangle => u32(triangle))
  renumbered = numbering.renumber(triangles, source_triangles, order)
  bones = whole.table_of(vertices, numbering.sources())
  vertex_bytes = pack(vertices, numbering.sources(), bones)
  Batch {
    bones,
    vertex_bytes,
    triangles: renumbered,
    source_vertices: numbering.sources(),
    source_triangles,
  }
}

fn pack(vertices: Trimmed, chosen: [u32], table: [u16]) -> List<u8> {
  packing.pack(vertices, chosen, table) catch _ {
    panic("a bone was left out of its batch's table")
  }
}

type Job { number: Size, batch: Batch }

// The batches that one core builds, largest first.
type Crew { jobs: List<Job> = [], triangle_count: Int = 0 }

// Each crew needs four bytes for every vertex. More seldom help, since a character's largest batch
// has over a quarter of its triangles.
const most_crews = 4

fn crews_for(take shares: List<Share>) -> List<Crew> {
  var jobs = List<Job>()
  for number, share in take shares {
    batch = Batch {
      bones: take share.table,
      vertex_bytes: [],
      triangles: [],
      source_vertices: [],
      source_triangles: take share.triangles,
    }

    jobs.push(Job { number, batch })
  }

  jobs.sort_by(job => -job.batch.source_triangles.size)
  var crews = List.filled(min(jobs.size, most_crews), Crew {})
  for job in take jobs {
    edit crew = crews.min_by(crew => crew.triangle_count) else panic("each job has a crew")
    crew.triangle_count += job.batch.source_triangles.size
    crew.jobs.push(job)
  }

  crews
}
