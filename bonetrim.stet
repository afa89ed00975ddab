// Keeps each mesh vertex's strongest bone weights, packs them into bytes, and divides the mesh to
// fit a limited bone table.

pub module

import ./split/batches
import ./split/groups
import ./trim/losses
import ./trim/vertices

pub type Influence = vertices.Influence
pub type Vertex = vertices.Vertex
pub type BonesPerVertex = vertices.BonesPerVertex
pub type TrimError = vertices.TrimError
pub type Loss = losses.Loss
pub type Triangle = groups.Triangle
pub type TableSize = groups.TableSize
pub type SplitError = groups.SplitError
pub type Batch = batches.Batch

// The number of bytes that each vertex has in a batch's `vertex_bytes`.
pub const vertex_size = batches.vertex_size

// A mesh's trimmed vertices, in their original order.
pub type Skin { pub readonly vertices: List<Vertex> }

// Keeps each vertex's `keep` strongest bones, and packs their weights into bytes.
//
// `influences` has all of the vertices' lists, one after another, and `counts` has each list's
// length. A list may be in any order.
pub fn trim(influences: [Influence], counts: [u32], keep: BonesPerVertex = 4) -> Skin
    fails TrimError {
  Skin { vertices: vertices.trim(influences, counts, keep) }
}

// Returns the `count` vertices that lost the most influence, worst first, with the lower vertex
// first in a tie. It leaves out those that lost nothing.
pub fn Skin.worst_losses(self, count: Size) -> List<Loss> { losses.worst(@vertices, count) }

// Divides the triangles into batches that each use at most `table_size` bones. A vertex is copied
// to each batch that uses it. A triangle can have 12 bones, so a smaller table may be refused.
pub fn Skin.split(self, triangles: [Triangle], table_size: TableSize) -> List<Batch>
    fails SplitError {
  require triangles.size <= u32.max_value()

  batches.split(@vertices, triangles, table_size)
}
