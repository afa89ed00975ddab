// Counts the batches of large meshes whose bones are each in many tables, in a built program. A
// search that takes a shortcut can give these many times more batches than the greedy rule does.

import bonetrim { Batch, TableSize }
import ../fixtures/checksums { Checksum }
import ../fixtures/meshes { Mesh }
import ../fixtures/surfaces
import ../fixtures/unstructured
import ./checking { check }

fn checked_split(mesh: Mesh, table_size: TableSize) -> List<Batch> {
  skin = bonetrim.trim(mesh.influences, mesh.counts)
  start = Clock.monotonic()
  batches = skin.split(mesh.triangles, table_size)
  check(Clock.monotonic() - start < 10s, "it splits within ten seconds")

  repeats = batches.size - Set.of(batches.map(batch => batch.bones)).size
  check(repeats == 0, "no table is repeated, but {repeats} of {batches.size} are")
  batches
}

fn check_count(mesh: Mesh, table_size: TableSize, by_rule: Int) {
  count = checked_split(mesh, table_size).size
  check(count == by_rule, "it gets the rule's {by_rule} batches, but it got {count}")
}

fn check_batches(mesh: Mesh, table_size: TableSize, by_rule: Int, expected: u64) {
  batches = checked_split(mesh, table_size)
  check(batches.size == by_rule, "it gets the rule's {by_rule} batches, but it got {batches.size}")

  var checksum = Checksum {}
  for batch in batches { checksum.add_batch(batch) }
  check(checksum.value == expected, "its {by_rule} batches have the recorded checksum")
}

// A count guards against extra draw calls, and a checksum against any change in the batches. The
// counts are from the package's owner, and the checksums from `split` itself. Planning each mesh by
// split/planner.stet, with no limit on its search, gives the same numbers.
fn main() {
  // Rough weights.
  check_count(surfaces.rough(1000, 8, reach: 2.5, jitter: 0.3), 16, by_rule: 202)
  check_count(surfaces.rough(300, 8, reach: 2.5, jitter: 0.3), 12, by_rule: 931)
  check_count(surfaces.rough(1000, 12, reach: 3.0, jitter: 1.0), 32, by_rule: 228)
  check_batches(surfaces.rough(450, 8, reach: 2.5, jitter: 0.3), 16, 127, 0x4cfc_d8c3_7e03_62e2)
  check_batches(surfaces.rough(150, 8, reach: 2.5, jitter: 0.3), 12, 445, 0xb46c_833c_a400_1dce)

  // Bones that are shared all over, with the triangles in order and scattered.
  parts = surfaces.parts(900)
  check_batches(parts, 16, 900, 0xaa52_5d41_f62d_9e87)
  check_count(meshes.scattered(parts), 16, by_rule: 900)

  cloth = meshes.with_shared_bones(surfaces.bilinear(300, 100), [10_000, 10_001, 10_002])
  check_count(cloth, 24, by_rule: 1002)
  check_count(meshes.scattered(cloth), 24, by_rule: 1428)

  // A mesh that's only partly random follows the rule too.
  partly_random = meshes.joined(surfaces.parts(10), unstructured.random_mesh(20_000, 40_000, 20))
  check_count(partly_random, 12, by_rule: 5069)

  // One with no structure needn't, but it still mustn't repeat a table.
  _ = checked_split(unstructured.random_mesh(50_000, 100_000, 20), 12)
}
