// Draws large surfaces of many kinds, and checks that each gets exactly the batches of the greedy
// rule. planner.stet stands for the rule here, with allowances that never run out. The plain
// version in tests/ would take hours, and is compared with that planner on small meshes.

import bonetrim { BonesPerVertex, Influence, TableSize }
import parallel
import random
import ../fixtures/meshes { Mesh }
import ../fixtures/surfaces
import ../split/groups
import ../split/planner
import ../trim/vertices

fn follows_rule(mesh: Mesh, keep: BonesPerVertex, table_size: TableSize) -> Bool {
  trimmed = vertices.trim(mesh.influences, mesh.counts, keep, least: 0.0)
  found = groups.find(trimmed.bones, mesh.triangles, table_size)
  expected = planner.plan(found.sets(), table_size, planner.never_spent)

  batches = bonetrim.trim(mesh.influences, mesh.counts, keep).split(mesh.triangles, table_size)
  for number, batch in batches {
    groups_in_it = batch.source_triangles.map(triangle => found.of_triangle[triangle])
    if groups_in_it.any(group => expected.batch_of_group[group] != number) { return false }
  }

  batches.map(batch => batch.bones) == expected.tables
}

// There may be just a few bones, or one for each vertex.
fn random_square(edit rng: random.Rng) -> Mesh {
  side = rng.between(90, 160)
  bones_across = [rng.between(4, 12), rng.between(12, side), side][rng.below(3)]
  if rng.chance(0.3) { return surfaces.bilinear(side, bones_across) }
  surfaces.rough(side, bones_across, reach: 1.5 + 2.0 * rng.float(), jitter: rng.float().sqrt())
}

fn random_surface(edit rng: random.Rng) -> Mesh {
  var mesh = if rng.chance(0.15) {
    surfaces.parts(rng.between(200, 500))
  } else {
    random_square(edit rng)
  }

  if rng.chance(0.2) { mesh = with_rigid_part(mesh) }
  shared = List.filled_by(rng.below(4), i => u16(60_000 + i))
  mesh = meshes.with_shared_bones(mesh, shared)

  // Bones that are near each other needn't have numbers that are.
  if rng.chance(0.5) {
    for edit influence in mesh.influences { influence.bone *%= 40_503 }
  }

  if rng.chance(0.2) { mesh = unwelded(mesh) }
  if rng.chance(0.6) { rng.shuffle(edit mesh.triangles) }
  mesh
}

// Adds a million triangles that all have the same bone.
fn with_rigid_part(take mesh: Mesh) -> Mesh {
  mesh.triangles.grow_by(1_000_000, [u32(mesh.counts.size); 3])
  mesh.add_vertex([Influence { bone: 0, weight: 1.0 }])
  mesh
}

// Gives each triangle its own three vertices.
fn unwelded(mesh: Mesh) -> Mesh {
  lists = mesh.lists()
  var apart = Mesh {}
  for corners in mesh.triangles {
    first = u32(apart.counts.size)
    apart.triangles.push([first, first + 1, first + 2])
    for vertex in corners { apart.add_vertex(lists[vertex]) }
  }

  apart
}

fn main() -> u8 {
  are_right = parallel.filled_by(120, seed => {
    var rng = random.new(seed)
    keep = [4, 4, rng.between(1, 3)][rng.below(3)]
    table_size = [12, rng.between(13, 24), rng.between(25, 256)][rng.below(3)]
    follows_rule(random_surface(edit rng), keep, table_size)
  })

  wrong = List.filled_by(are_right.size, seed => seed).filter(seed => not are_right[seed])
  if wrong.is_empty() { return 0 }
  Console.print("{wrong.size} of {are_right.size} surfaces don't follow the rule: seeds {wrong}")
  1
}
