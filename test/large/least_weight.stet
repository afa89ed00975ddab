// A trim with a least weight is a plain trim of lists that had their faint bones taken out by hand,
// except that those count as lost.

import bonetrim { BonesPerVertex, Influence, Vertex }
import ../../fixtures/meshes { Mesh }
import ../checking { check }
import ./rules { check_losses, check_vertices, weight_on }
import ./samples { with_joined_lists }

pub fn check_all() {
  check_least_weight(samples.crowd(), 0.05)

  rig = samples.large_rig()
  check_least_weight(with_joined_lists(rig), 0.1, keep: 3)

  // Many of these vertices have no bone that reaches it.
  check_least_weight(rig, 0.25)
}

fn check_least_weight(mesh: Mesh, least_weight: F32, keep: BonesPerVertex = 4) {
  skin = bonetrim.trim(mesh.influences, mesh.counts, keep, least_weight: least_weight)
  check_vertices(mesh, skin, keep)
  check_losses(skin)

  by_hand = without_faint_bones(mesh, least_weight)
  plain = bonetrim.trim(by_hand.influences, by_hand.counts, keep)
  for index in 0..mesh.counts.size {
    check(
      Vertex { ..skin.vertex(index), lost: plain.vertex(index).lost } == plain.vertex(index),
      "just the faint bones are dropped",
    )
  }

  check(skin.split(mesh.triangles, 24) == plain.split(mesh.triangles, 24), "they take no slots")
}

fn without_faint_bones(mesh: Mesh, least_weight: F32) -> Mesh {
  var strong = Mesh {}
  for list in mesh.lists() {
    merged = Set.of(list.map(each => each.bone))
      .keys()
      .map(bone => Influence { bone, weight: weight_on(list, bone) })
      .sorted_by(each => (-each.weight, each.bone))

    whole = merged.sum(each => F64(each.weight))
    left = merged.filter(each => each == merged[0] or F32(F64(each.weight) / whole) >= least_weight)
    strong.add_vertex(left)
  }

  strong
}
