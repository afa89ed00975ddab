// A mesh whose bone numbers are all below the table's size is one batch, and needs no plan.

import parallel
import ../trim/rules { bone_at }
import ../trim/vertices { Trimmed }
import ./batches { Batch, Mesh, bone_was_left_out }
import ./groups { TableSize, Triangle }
import ./numbering { Numbering }
import ./packing { has_bones_of }

// The number of triangles or vertices that a core takes at a time.
const run_size = 1 << 13

// This is also false for a mesh that has no batches, or has to be refused.
pub fn is_enough(vertices: Trimmed, triangles: [Triangle], table_size: TableSize) -> Bool {
  claim if result { vertices.highest_bone < table_size }

  if vertices.highest_bone >= table_size or triangles.is_empty() { return false }

  highest = parallel.map(triangles.chunks(run_size).list(), highest_vertex)
  highest.all(vertex => vertex < vertices.bones.size)
}

simd fn highest_vertex(triangles: [Triangle]) -> u32 {
  var highest = u32(0)
  for corners in triangles {
    highest = max(max(highest, corners[0]), max(corners[1], corners[2]))
  }

  highest
}

pub fn of(mesh: Mesh) -> Batch {
  proved require mesh.vertices.is_valid()

  claim mesh.is_split_into([result], mesh.vertices.highest_bone + 1)

  var numbering = Numbering.new(mesh.vertices.bones.size)
  all = List.filled_by(mesh.triangles.size, triangle => u32(triangle))
  triangles = numbering.renumber(mesh.triangles, all, mesh.order)
  table = table_of(mesh.vertices, numbering.sources())
  vertex_bytes = packing.pack(mesh.vertices, numbering.sources(), table) catch _ {
    bone_was_left_out()
  }

  Batch {
    bones: table,
    vertex_bytes,
    triangles,
    source_vertices: numbering.sources(),
    source_triangles: all,
  }
}

// The bones of the chosen vertices, in ascending order.
fn table_of(vertices: Trimmed, chosen: [u32]) -> List<u16> {
  require vertices.highest_bone <= u8.max_value()

  proved require vertices.is_valid()

  claim result.size <= vertices.highest_bone + 1
  claim every vertex in chosen { has_bones_of(result, vertices.bones, vertex) }

  found = parallel.filled_by(chosen.size.ceil_div(run_size), run => {
    bones_used(vertices.bones, chosen.chunk_up_to(run, run_size))
  })

  all = List.filled_by(Int(vertices.highest_bone) + 1, bone => u16(bone))
  table = all.filter(bone => found.any(is_used => is_used[bone]))
  prove every index, vertex in chosen {
    every place in 0..4 {
      vertex >= vertices.bones.size or table.has(bone_at(vertices.bones[vertex], place))
    }
  } by {
    if vertex < vertices.bones.size {
      bone = bone_at(vertices.bones[vertex], place)
      prove all[bone] == bone
      prove found[index / run_size][bone]
    }
  }

  table
}

inline fn bones_used(vertex_bones: [u64], chosen: [u32]) -> [Bool; 256] {
  claim every vertex in chosen {
    vertex < vertex_bones.size
      and every place in 0..4 { result[u8.wrap(bone_at(vertex_bones[vertex], place))] }
  }

  var is_used = [false; 256]
  for vertex in chosen {
    bones = vertex_bones[vertex]
    for place in 0..4 { is_used[u8.wrap(bones >> (16 * place))] = true }
  }

  is_used
}
