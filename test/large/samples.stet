// The meshes that several of this folder's checks use.

import ../../fixtures/characters
import ../../fixtures/meshes { Mesh }
import ../../fixtures/surfaces

// A million vertices, which use every bone number.
pub fn crowd() -> Mesh { surfaces.cloth(1000, 256, 256) }

pub fn small_rig() -> Mesh { characters.character(1, 200_000, 60, :smooth) }

pub fn large_rig() -> Mesh { characters.character(2, 200_000, 400, :rough) }

// Its root is in every table, which is too many for the triangle planner.
pub fn rooted_rig() -> Mesh { meshes.with_shared_bones(large_rig(), [0], weight: 2.0) }

// Joins some neighbors' lists, so that they repeat bones, and some are too long for vector code.
pub fn with_joined_lists(mesh: Mesh) -> Mesh {
  lists = mesh.lists()
  var joined = Mesh { triangles: mesh.triangles }
  for vertex in 0..lists.size {
    neighbors = if vertex % 1009 == 0 { 9 } else if vertex % 7 == 0 { 2 } else { 1 }
    joined.add_vertex(lists[vertex..].first_items(neighbors).flat_map(list => list.list()))
  }

  joined
}
