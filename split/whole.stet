// A mesh whose bone numbers are all below the table's size is one batch, and needs no plan.

import parallel
import ../trim/vertices { Trimmed }
import ./groups { TableSize, Triangle }

// The number of triangles or vertices that a core takes at a time.
const run_size = 1 << 13

// This is also false for a mesh that has no batches, or has to be refused.
pub fn is_one_batch(vertices: Trimmed, triangles: [Triangle], table_size: TableSize) -> Bool {
  if vertices.highest_bone >= table_size or triangles.is_empty() { return false }

  highest = parallel.map(triangles.chunks(run_size).list(), highest_vertex)
  highest.all(vertex => vertex < vertices.bones.size)
}

simd fn highest_vertex(triangles: [Triangle]) -> u32 {
  var highest = u32(0)
  for corners in triangles {
    highest = max(max(highest, corners[0]), max(corners[1], corners[2]))
  }

  highest
}

// The bones of the chosen vertices, in ascending order.
pub fn table_of(vertices: Trimmed, chosen: [u32]) -> List<u16> {
  require vertices.highest_bone <= u8.max_value()

  found = parallel.map(chosen.chunks(run_size).list(), run => {
    var is_used = [false; 256]
    for vertex in run {
      bones = vertices.bones[vertex]
      for place in 0..4 { is_used[u8.wrap(bones >> (16 * place))] = true }
    }

    is_used
  })

  List
    .filled_by(Int(vertices.highest_bone) + 1, bone => u16(bone))
    .filter(bone => found.any(is_used => is_used[bone]))
}
