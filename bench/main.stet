// Times the package on large meshes. Give it a word to run only the cases that have it in their
// name.

import bonetrim { TableSize }
import ../fixtures/meshes { Mesh }
import ../fixtures/surfaces
import ../fixtures/unstructured

fn best_time(work: fn() fails bonetrim.TrimError | bonetrim.SplitError) -> Duration {
  var times = List<Duration>()
  began = Clock.monotonic()
  while times.size < 10 and Clock.monotonic() - began < 2s {
    start = Clock.monotonic()
    work()
    times.push(Clock.monotonic() - start)
  }

  times.min() else panic("it ran at least once")
}

fn measure(name: Str, mesh: Mesh, table_size: TableSize) {
  var skin = bonetrim.trim([], []), batches = List<bonetrim.Batch>(), losses = List<bonetrim.Loss>()
  trim = best_time(() => { skin = bonetrim.trim(mesh.influences, mesh.counts) })
  with_least = best_time(() => {
    _ = bonetrim.trim(mesh.influences, mesh.counts, least_weight: 0.05)
  })

  report = best_time(() => { losses = skin.worst_losses(100) })
  split = best_time(() => { batches = skin.split(mesh.triangles, table_size) })

  copies = F64(batches.sum(batch => batch.source_vertices.size)) / F64(skin.vertex_count())
  Console.print(
    "{name}: {mesh.counts.size} vertices, {mesh.influences.size} influences, table of {table_size}"
  )
  Console.print("  trim {trim}, {losses.size} losses {report}, split {split}")
  Console.print("  trim with a least weight of 0.05 {with_least}")
  Console.print("  {batches.size} batches, {copies.to_fixed(3)} copies of each vertex")
}

fn main() {
  wanted = Env.args().first()?.text() else ""
  for name in ["limb", "cloth", "shuffled", "tight", "crowd", "noise"].filter(
    name => name.contains(wanted)
  ) {
    match name {
      "limb" => measure(name, surfaces.cloth(1000, 1, 200), 64)
      "cloth" => measure(name, surfaces.cloth(1000, 16, 16), 64)
      "shuffled" => measure(name, meshes.shuffled(surfaces.cloth(1000, 16, 16)), 64)
      "tight" => measure(name, surfaces.cloth(1000, 16, 16), 16)
      "crowd" => measure(name, surfaces.cloth(1000, 256, 256), 64)
      else => measure(name, unstructured.noise(1_000_000, 256), 64)
    }
  }
}
