// Checks the rules on each mesh, and holds its answers to recorded numbers.
//
// A checksum guards every vertex's bones, bytes and loss, the 100 worst losses, and everything in
// the batches. So it pins the ties and the orders that the rules here leave open, on any number of
// cores. The count of batches is there to say whether a change costs draw calls.
//
// The numbers didn't come from the fast planners that they check. They came from a build in which
// split/planner.stet planned every mesh, and which was given repeated bones already added up.

import bonetrim { BonesPerVertex, TableSize }
import ../../fixtures/checksums { Checksum }
import ../../fixtures/meshes { Mesh }
import ../../fixtures/surfaces
import ../../fixtures/unstructured
import ../checking { check }
import ./rules { check_batches, check_losses, check_vertices }
import ./samples { with_joined_lists }

pub fn check_all() {
  check_cloth()
  check_characters()
  check_fewer_bones()
  check_shared_bones()
  check_no_structure()
}

fn check_cloth() {
  check_mesh(surfaces.cloth(1000, 1, 200), 64, batch_count: 4, expected: 0x3015_d538_04ac_793b)
  check_mesh(samples.crowd(), 64, batch_count: 3550, expected: 0xf088_3ed2_03c0_f7f1)

  shuffled = meshes.shuffled(surfaces.cloth(1000, 16, 16))
  check_mesh(shuffled, 64, batch_count: 9, expected: 0x7fc6_4271_60ee_a71a)
}

fn check_characters() {
  check_mesh(samples.small_rig(), 64, batch_count: 1, expected: 0x3674_8b05_ac15_6983)

  rig = samples.large_rig()
  check_mesh(rig, 32, batch_count: 48, expected: 0xb09b_51bf_e12d_f343)
  check_mesh(meshes.shuffled(rig), 256, batch_count: 2, expected: 0xa851_f716_0831_fb8d)
}

fn check_fewer_bones() {
  rig = samples.large_rig()
  check_mesh(rig, 3, batch_count: 3399, expected: 0x6ce3_e083_04d7_34cd, keep: 1)
  check_mesh(meshes.shuffled(rig), 6, batch_count: 2269, expected: 0x4892_e0a4_71df_38cc, keep: 2)
  check_mesh(with_joined_lists(rig), 24, batch_count: 77, expected: 0xaa6a_6b2c_40cb_241b, keep: 3)
}

// These would make planner.stet stray from the greedy rule, so it had no limit on its search.
fn check_shared_bones() {
  rooted = samples.rooted_rig()
  check_mesh(rooted, 16, batch_count: 179, expected: 0x94ea_25e4_78ff_c12e)
  check_mesh(meshes.shuffled(rooted), 16, batch_count: 195, expected: 0x9163_613a_34c2_9785)

  // `split` takes the full search for this one.
  cloak = meshes.with_shared_bones(surfaces.bilinear(300, 100), [10_000, 10_001, 10_002])
  check_mesh(meshes.scattered(cloak), 24, batch_count: 1428, expected: 0x528a_b1e9_bf57_29a0)
}

// This guards the plan that planner.stet makes within its limit. The greedy rule would give 2,994.
fn check_no_structure() {
  noise = unstructured.noise(20_001, 256)
  check_mesh(noise, 64, batch_count: 3474, expected: 0xeb11_eb07_51ca_c425)
}

fn check_mesh(
  mesh: Mesh,
  table_size: TableSize,
  batch_count: Int,
  expected: u64,
  keep: BonesPerVertex = 4,
) {
  skin = bonetrim.trim(mesh.influences, mesh.counts, keep)
  check_vertices(mesh, skin, keep)
  check_losses(skin)

  batches = skin.split(mesh.triangles, table_size)
  check_batches(mesh, skin, batches, table_size)
  check(batches.size == batch_count, "it gets {batch_count} batches, but it got {batches.size}")

  var checksum = Checksum {}
  checksum.add_skin(skin)
  for batch in batches { checksum.add_batch(batch) }
  check(checksum.value == expected, "the answers have the checksum {expected.hex(16)}")
}
