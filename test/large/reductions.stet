// Reduces skeletons of up to 65,536 bones, and checks the rules and the time that it takes.

import bonetrim { Influence, Move, Reduction, Skeleton, Vertex }
import ../../fixtures/meshes { Mesh }
import ../../fixtures/skeletons { Shape }
import ../checking { check }
import ./rules { check_batches }
import ./samples { with_joined_lists }

pub fn check_all() {
  crowd = samples.crowd()
  check_reduction(crowd, :chain, 65_536, budget: 64)
  check_reduction(crowd, :reversed_chain, 65_536, budget: 40_000)

  rig = samples.large_rig()
  check_reduction(with_joined_lists(rig), :tree, 400, budget: 64)
  check_reduction(meshes.shuffled(rig), :fan, 65_536, budget: 200)
}

fn check_reduced_mesh(mesh: Mesh, reduction: Reduction) {
  skin = bonetrim.trim(mesh.influences, mesh.counts, reduction: reduction)
  renamed = mesh.influences.map(each => Influence { ..each, bone: reduction.heirs[each.bone] })
  plain = bonetrim.trim(renamed, mesh.counts)
  stays = Set.of(reduction.kept)

  var moves = List<Move>()
  for index, list in mesh.lists() {
    removed = list.sum(each => if stays.has(each.bone) { 0.0 } else { F64(each.weight) })
    moved = F32(removed / list.sum(each => F64(each.weight)))
    check(skin.vertex(index) == Vertex { ..plain.vertex(index), moved }, "weight goes to the heirs")
    if moved > 0.0 { moves.push(Move { vertex: index, moved }) }
  }

  moves.sort_by(move => -move.moved)
  check(skin.worst_moves(100) == moves.first_items(100), "the worst moves are reported")

  batches = skin.split(mesh.triangles, 64)
  check_batches(mesh, skin, batches, 64)
  check(
    batches.all(batch => batch.bones.all(bone => stays.has(bone))),
    "no removed bone is in a table",
  )
  check(stays.size > 64 or batches.size == 1, "bones that fit one table take one batch")
}

fn check_reduction(mesh: Mesh, shape: Shape, bone_count: Size, budget: Size) {
  skeleton = skeletons.skeleton(shape, bone_count)
  skins = [bonetrim.trim(mesh.influences, mesh.counts)]
  reduction = bonetrim.reduce(skeleton, skins, budget)
  check(reduction.kept.size == budget, "the budget is spent")

  stays = Set.of(reduction.kept)
  for bone, heir in reduction.heirs {
    parent = skeleton.parents[bone] else u16(bone)
    check(stays.has(heir), "an heir stays")
    if stays.has(u16(bone)) {
      check(heir == bone and stays.has(parent), "a bone that stays keeps its weight and its parent")
    } else {
      check(heir == reduction.heirs[parent], "a removed bone has its parent's heir")
    }
  }

  check_reduced_mesh(mesh, reduction)

  check_is_quick(() => {
    _ = bonetrim.reduce(Skeleton.new(skeleton.parents), skins, budget)
  })

  check_is_quick(() => {
    _ = bonetrim.trim(mesh.influences, mesh.counts, reduction: reduction)
  })
}

// These calls take about a tenth of the limit, or less. They get three tries, in case the machine
// stalls.
fn check_is_quick<E>(work: fn() fails E) {
  for _ in 0..3 {
    start = Clock.monotonic()
    work()
    if Clock.monotonic() - start < 1s { return }
  }

  panic("it took a second or more")
}
