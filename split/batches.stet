// Builds each batch's own vertices and triangles.

import ../trim/vertices { Trimmed, unpack_bones }
import ./groups { TableSize, Triangle }
import ./sharing

pub const vertex_size = 8

// A part of a mesh that can be drawn with one bone table.
pub data Batch {
  // The table: the mesh's number for the bone in each slot, in ascending order.
  bones: List<u16>,
  // Eight bytes for each vertex: four slots in the table, and then their four weights.
  vertex_bytes: List<u8>,
  // The corners are numbers of this batch's vertices.
  triangles: List<Triangle>,
  // The mesh's number for each vertex, by which to copy its position and its other attributes.
  source_vertices: List<u32>,
  // The mesh's number for each triangle, in ascending order.
  source_triangles: List<u32>,
}

pub fn split(vertices: Trimmed, triangles: [Triangle], table_size: TableSize) -> List<Batch> {
  shares = sharing.share_out(vertices.bones, triangles, table_size)
  var builder = Builder { copies: List.filled(vertices.bones.size, u32(0)) }
  var batches = List<Batch>()
  for share in take shares {
    batches.push(builder.build(vertices, triangles, take share.table, take share.triangles))
  }

  batches
}

// Scratch space that one batch after another uses.
type Builder {
  // For each of the mesh's vertices, one more than its number in this batch, or 0 if it has none.
  copies: List<u32>,
  // Each bone's slot in this batch's table. Those of other bones are left from earlier batches.
  slots: List<u8> = [],
}

fn Builder.build(
  edit self,
  vertices: Trimmed,
  triangles: [Triangle],
  take bones: List<u16>,
  take source_triangles: List<u32>,
) -> Batch {
  var source_vertices = List<u32>(), renumbered = List<Triangle>()
  for triangle in source_triangles {
    var corners = [u32(0); 3]
    for i, vertex in triangles[triangle] {
      if @copies[vertex] == 0 {
        source_vertices.push(vertex)
        @copies[vertex] = u32(source_vertices.size)
      }

      corners[i] = @copies[vertex] - 1
    }

    renumbered.push(corners)
  }

  for vertex in source_vertices { @copies[vertex] = 0 }
  vertex_bytes = @interleave(vertices, source_vertices, bones)
  Batch { bones, vertex_bytes, triangles: renumbered, source_vertices, source_triangles }
}

// Narrows the chosen vertices' bones to slots, and writes those beside their weights.
fn Builder.interleave(edit self, vertices: Trimmed, chosen: [u32], table: [u16]) -> List<u8> {
  for slot, bone in table {
    if bone >= @slots.size { @slots.grow_to(Int(bone) + 1, 0) }
    @slots[bone] = u8(slot)
  }

  var bytes = List.filled(chosen.size * vertex_size, u8(0))
  for index, source in chosen {
    edit packed = bytes.chunk(index, vertex_size)
    for place, bone in unpack_bones(vertices.bones[source]) {
      slot = @slots[bone]
      if table[slot] != bone { panic("the planner left a bone out of its batch's table") }
      packed[place] = slot
    }

    packed.store_le32(4, vertices.weights[source])
  }

  bytes
}
