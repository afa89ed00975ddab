// Packs large meshes in a built program, which has the vector code and the threads that the other
// tests don't use, and checks each rule on the result.

import bonetrim { Batch, Skin, TableSize }
import ../bench/characters
import ../bench/checksums { Checksum }
import ../bench/meshes { Mesh }

fn check(holds: Bool, rule: Str) {
  if not holds { panic("this doesn't hold: {rule}") }
}

fn check_vertices(mesh: Mesh, skin: Skin) {
  var at = 0
  for index, count in mesh.counts {
    influences = mesh.influences[at..at + count]
    at += count

    vertex = skin.vertex(index)
    check(vertex.weights.sum(byte => Int(byte)) == 255, "the weights add up to 255")

    kept = vertex.bones[..vertex.weights.count(byte => byte > 0)]
    weights = kept.map(bone => weight_on(influences, bone))
    weakest = weights.min() else panic("a vertex kept no bone")
    dropped = influences.filter(influence => not kept.has(influence.bone))
    check(
      dropped.all(each => weight_on(influences, each.bone) <= weakest),
      "the strongest are kept",
    )

    lost = dropped.sum(each => F64(each.weight)) / influences.sum(each => F64(each.weight))
    check((F64(vertex.lost) - lost).abs() < 1e-6, "the loss is the dropped bones' part")

    // Rounding moves a byte by less than 1, and so does each bone that was rounded to 0.
    for place, weight in weights {
      exact = 255.0 * F64(weight) / weights.sum(each => F64(each))
      check(
        (F64(vertex.weights[place]) - exact).abs() < 1.0 + F64(4 - kept.size),
        "a byte is near its share",
      )
    }
  }
}

fn weight_on(influences: [bonetrim.Influence], bone: u16) -> F32 {
  influences.sum(influence => if influence.bone == bone { influence.weight } else { 0.0 })
}

fn check_batches(mesh: Mesh, skin: Skin, batches: [Batch], table_size: Int) {
  var times_drawn = List.filled(mesh.triangles.size, 0)
  for batch in batches {
    check(batch.bones.size <= table_size, "the table fits")
    for index, source in batch.source_triangles {
      times_drawn[source] += 1
      for i, corner in batch.triangles[index] {
        check(
          batch.source_vertices[corner] == mesh.triangles[source][i],
          "a triangle keeps its corners",
        )
      }
    }

    for index, source in batch.source_vertices {
      packed = batch.vertex_bytes.chunk(index, bonetrim.vertex_size)
      vertex = skin.vertex(source)
      check(packed[4..] == vertex.weights[..], "a copy has the same weights")
      check(
        packed[..4].map(slot => batch.bones[slot]) == vertex.bones[..],
        "a copy has the same bones",
      )
    }
  }

  check(times_drawn.all(times => times == 1), "each triangle is in one batch")
}

fn check_mesh(mesh: Mesh, table_size: TableSize, most_batches: Int, expected: u64) {
  skin = bonetrim.trim(mesh.influences, mesh.counts)
  check_vertices(mesh, skin)

  batches = skin.split(mesh.triangles, table_size)
  check_batches(mesh, skin, batches, table_size)
  check(batches.size <= most_batches, "there are no more batches than there used to be")

  var checksum = Checksum {}
  checksum.add_skin(skin)
  for batch in batches { checksum.add_batch(batch) }
  check(checksum.value == expected, "the answers are those of the plain code")
}

// Gives every vertex one more bone, as the head's is given to a face.
fn with_root(mesh: Mesh) -> Mesh {
  var rooted = Mesh { triangles: mesh.triangles }, at = 0
  for count in mesh.counts {
    rooted.influences.extend(mesh.influences[at..at + count])
    rooted.influences.push(bonetrim.Influence { bone: 0, weight: 2.0 })
    rooted.counts.push(count + 1)
    at += count
  }

  rooted
}

// The checksums were made before the package was tuned, when split/planner.stet planned every mesh.
fn main() {
  check_mesh(meshes.cloth(1000, 1, 200), 64, most_batches: 4, expected: 0x3015_d538_04ac_793b)
  check_mesh(
    meshes.shuffled(meshes.cloth(1000, 16, 16)),
    64,
    most_batches: 9,
    expected: 0x7fc6_4271_60ee_a71a,
  )
  check_mesh(meshes.cloth(1000, 256, 256), 64, most_batches: 3550, expected: 0xf088_3ed2_03c0_f7f1)
  check_mesh(meshes.noise(20_001, 256), 64, most_batches: 3500, expected: 0x79a6_ff39_8bf0_6cf4)

  small_rig = characters.character(1, 200_000, 60, :smooth)
  check_mesh(small_rig, 64, most_batches: 1, expected: 0x3674_8b05_ac15_6983)

  large_rig = characters.character(2, 200_000, 400, :rough)
  check_mesh(large_rig, 32, most_batches: 48, expected: 0xb09b_51bf_e12d_f343)
  check_mesh(meshes.shuffled(large_rig), 256, most_batches: 2, expected: 0xa851_f716_0831_fb8d)

  // These spend their root's allowance.
  check_mesh(with_root(large_rig), 16, most_batches: 174, expected: 0x785d_eadd_5311_b795)
  check_mesh(
    meshes.shuffled(with_root(large_rig)),
    16,
    most_batches: 193,
    expected: 0xc63e_82f1_c3a5_f516,
  )
}
