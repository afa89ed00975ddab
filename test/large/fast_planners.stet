// Calls the fast planners directly. `split` drops their batches if they're wrong, so its answers
// alone wouldn't show that.

import bonetrim { TableSize }
import ../../fixtures/meshes { Mesh }
import ../../split/batches
import ../../split/by_groups
import ../../split/by_triangles
import ../../split/groups
import ../../split/order { Order }
import ../../trim/vertices
import ../checking { check }
import ./samples

pub fn check_all() {
  rig = samples.large_rig()
  for mesh in [rig, meshes.shuffled(rig)] { check_planners(mesh, 32, is_for_triangles: true) }

  rooted = samples.rooted_rig()
  for mesh in [rooted, meshes.shuffled(rooted)] {
    check_planners(mesh, 16, is_for_triangles: false)
  }
}

fn check_planners(mesh: Mesh, table_size: TableSize, is_for_triangles: Bool) {
  expected = bonetrim.trim(mesh.influences, mesh.counts).split(mesh.triangles, table_size)
  trimmed = vertices.trim(mesh.influences, mesh.counts, 4, least: 0.0)
  input = batches.Mesh {
    vertices: trimmed,
    triangles: mesh.triangles,
    order: Order.of(mesh.triangles),
  }

  if is_for_triangles {
    check(
      by_triangles.split(input, table_size) == expected,
      "the triangle planner's batches are used",
    )
  }

  found = groups.find(trimmed.bones, mesh.triangles, table_size)
  check(
    by_groups.split_quickly(input, found, table_size) == expected,
    "the group planner's batches are used",
  )
}
