// Keeps each mesh vertex's strongest bone weights, packs them into bytes, and divides the mesh to
// fit a limited bone table.

pub module

import ./trim/losses
import ./trim/vertices

pub type Influence = vertices.Influence
pub type Vertex = vertices.Vertex
pub type BonesPerVertex = vertices.BonesPerVertex
pub type TrimError = vertices.TrimError
pub type Loss = losses.Loss

// A mesh's trimmed vertices, in their original order.
pub type Skin { pub readonly vertices: List<Vertex> }

// Keeps each vertex's `keep` strongest bones, and packs their weights into bytes.
//
// `influences` has all of the vertices' lists, one after another, and `counts` has each list's
// length. A list may be in any order.
pub fn trim(influences: [Influence], counts: [u32], keep: BonesPerVertex = 4) -> Skin
    fails TrimError {
  Skin { vertices: vertices.trim(influences, counts, keep) }
}

// Returns the `count` vertices that lost the most influence, worst first, with the lower vertex
// first in a tie. It leaves out those that lost nothing.
pub fn Skin.worst_losses(self, count: Size) -> List<Loss> { losses.worst(@vertices, count) }
