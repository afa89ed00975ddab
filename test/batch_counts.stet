// Counts the batches of large meshes whose bones are each in many tables, in a built program.

import bonetrim { Batch, TableSize }
import ../bench/meshes { Mesh }
import ../bench/surfaces

fn check(holds: Bool, rule: Str) {
  if holds { return }
  Console.print("this doesn't hold: {rule}")
  panic("a check failed")
}

fn checked_split(mesh: Mesh, table_size: TableSize) -> List<Batch> {
  skin = bonetrim.trim(mesh.influences, mesh.counts)
  start = Clock.monotonic()
  batches = skin.split(mesh.triangles, table_size)
  check(Clock.monotonic() - start < 10s, "it splits within ten seconds")

  repeats = batches.size - Set.of(batches.map(batch => batch.bones)).size
  check(repeats == 0, "no table is repeated, but {repeats} of {batches.size} are")
  batches
}

fn main() {
  _ = checked_split(surfaces.rough(1000, 8, reach: 2.5, jitter: 0.3), 16)
  _ = checked_split(surfaces.rough(300, 8, reach: 2.5, jitter: 0.3), 12)
  _ = checked_split(surfaces.rough(1000, 12, reach: 3.0, jitter: 1.0), 32)
  _ = checked_split(surfaces.random_mesh(50_000, 100_000, 20), 12)
}
