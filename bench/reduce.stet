// Times reductions of 65,536 bones, and trims with them, for meshes of a million vertices.

import bonetrim
import ../fixtures/meshes { Mesh }
import ../fixtures/skeletons { Shape }
import ../fixtures/surfaces
import ../fixtures/unstructured

fn measure(mesh: Mesh, shape: Shape, budget: Size) {
  skins = [bonetrim.trim(mesh.influences, mesh.counts)]

  start = Clock.monotonic()
  reduction = bonetrim.reduce(skeletons.skeleton(shape, 65_536), skins, budget)
  chosen = Clock.monotonic()
  moves = bonetrim.trim(mesh.influences, mesh.counts, reduction: reduction).worst_moves(100)
  trimmed = Clock.monotonic()
  Console.print(
    "  {shape} to {budget}: choose {chosen - start}, trim and {moves.size} moves {trimmed - chosen}"
  )
}

fn main() {
  for name in ["cloth", "noise"] {
    mesh = if name == "cloth" {
      surfaces.cloth(1000, 256, 256)
    } else {
      unstructured.noise(1_000_000, 65_536)
    }

    Console.print("{name}: {mesh.counts.size} vertices, {mesh.influences.size} influences")
    for shape in Shape.all {
      for budget in [1, 64, 32_768] { measure(mesh, shape, budget) }
    }
  }
}
