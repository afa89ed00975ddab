// Checks that the first fault of a large mesh is named, whichever core finds one first.

import bonetrim { Influence, Skin, TableSize }
import ../../fixtures/meshes { Mesh }
import ../checking { check }
import ./samples

pub fn check_all() {
  check_bad_vertices(samples.large_rig())
  check_bad_triangles(samples.small_rig())
  check_bad_triangles(meshes.shuffled(samples.large_rig()))
}

fn list_of(edit mesh: Mesh, vertex: Size) -> edit [Influence] {
  start = mesh.counts[..vertex].sum(count => Int(count))
  mesh.influences[start..start + mesh.counts[vertex]]
}

fn check_trim_refuses(mesh: Mesh, expected: bonetrim.TrimError) {
  _ = bonetrim.trim(mesh.influences, mesh.counts) catch e {
    check(e == expected, "the first bad vertex is named")
    return
  }

  panic("a bad vertex was accepted")
}

// Each fault is before the last one, so a core may well find the wrong one first.
fn check_bad_vertices(take mesh: Mesh) {
  last = mesh.counts.size - 1
  bad_weights = [F32.nan(), F32.infinity(), -F32.infinity(), F32(-1), -F32.from_bits(1)]
  for step, vertex in [last, 150_001, 4096, 4095, 127] {
    edit list = list_of(edit mesh, vertex)
    list[list.size - 1].weight = bad_weights[step]
    bone = list[list.size - 1].bone
    check_trim_refuses(mesh, :bad_weight(vertex, bone))

    for edit influence in list_of(edit mesh, vertex - 1) { influence.weight = 0.0 }
    check_trim_refuses(mesh, :no_weight(vertex - 1))
  }

  repeating = mesh.counts.find_where(count => count > 1) else panic("most lists are longer")
  list_of(edit mesh, repeating).fill(Influence { bone: 9, weight: F32.max_value() })
  check_trim_refuses(mesh, :bad_weight(repeating, 9))

  mesh.counts[last] += 1
  check_trim_refuses(mesh, :wrong_counts(mesh.influences.size + 1, mesh.influences.size))
}

fn check_split_refuses(skin: Skin, mesh: Mesh, size: TableSize, expected: bonetrim.SplitError) {
  _ = skin.split(mesh.triangles, size) catch e {
    check(e == expected, "the first bad triangle is named")
    return
  }

  panic("a bad triangle was accepted")
}

fn check_bad_triangles(take mesh: Mesh) {
  skin = bonetrim.trim(mesh.influences, mesh.counts)
  needed = mesh.triangles.map(corners => {
    Set.of(corners.flat_map(corner => skin.vertex(corner).bones.list())).size
  })

  most = needed.max() else panic("it has triangles")
  first = needed.find(most) else panic("it's one of them")
  check_split_refuses(skin, mesh, most - 1, :table_too_small(first, most))

  for step, triangle in [mesh.triangles.size - 1, 200_001, 8192, 511, 0] {
    vertex = if step % 2 == 0 { u32(skin.vertex_count()) } else { u32.max_value() }
    mesh.triangles[triangle][step % 3] = vertex
    for table_size in [16, 256] {
      check_split_refuses(skin, mesh, table_size, :no_such_vertex(triangle, vertex))
    }
  }
}
