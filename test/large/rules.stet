// Checks the rules on a skin and its batches, without the package's own helpers.

import bonetrim { Batch, Influence, Loss, Skin }
import ../../fixtures/meshes { Mesh }
import ../checking { check }

pub fn check_vertices(mesh: Mesh, skin: Skin, keep: Int) {
  for index, influences in mesh.lists() {
    vertex = skin.vertex(index)
    check(vertex.weights.sum(byte => Int(byte)) == 255, "the weights add up to 255")

    kept = vertex.bones[..vertex.weights.count(byte => byte > 0)]
    check(Set.of(kept).size == kept.size <= keep, "no bone is kept twice, and few enough are kept")

    weights = kept.map(bone => weight_on(influences, bone))
    weakest = weights.min() else panic("a vertex kept no bone")
    dropped = influences.filter(influence => not kept.has(influence.bone))
    check(
      dropped.all(each => weight_on(influences, each.bone) <= weakest),
      "the strongest are kept",
    )

    lost = dropped.sum(each => F64(each.weight)) / influences.sum(each => F64(each.weight))
    check((F64(vertex.lost) - lost).abs() < 1e-6, "the loss is the dropped bones' part")

    // Rounding moves a byte by less than 1, and so does each bone that was rounded to 0.
    for place, weight in weights {
      exact = 255.0 * F64(weight) / weights.sum(each => F64(each))
      check(
        (F64(vertex.weights[place]) - exact).abs() < 1.0 + F64(keep - kept.size),
        "a byte is near its share",
      )
    }
  }
}

pub fn weight_on(influences: [Influence], bone: u16) -> F32 {
  F32(influences.sum(each => if each.bone == bone { F64(each.weight) } else { 0.0 }))
}

pub fn check_losses(skin: Skin) {
  sorted = List
    .filled_by(skin.vertex_count(), vertex => Loss { vertex, lost: skin.vertex(vertex).lost })
    .filter(loss => loss.lost > 0.0)
    .sorted_by(loss => -loss.lost)

  // The first cut is made for up to an eighth of the vertices.
  eighth = skin.vertex_count() / 8
  for count in [1, 8, 9, 100, eighth, eighth + 1, skin.vertex_count()] {
    check(skin.worst_losses(count) == sorted.first_items(count), "the worst losses are reported")
  }
}

pub fn check_batches(mesh: Mesh, skin: Skin, batches: [Batch], table_size: Int) {
  var times_drawn = List.filled(mesh.triangles.size, 0)
  for batch in batches {
    check(batch.bones.size <= table_size, "the table fits")
    for index, source in batch.source_triangles {
      times_drawn[source] += 1
      for i, corner in batch.triangles[index] {
        check(
          batch.source_vertices[corner] == mesh.triangles[source][i],
          "a triangle keeps its corners",
        )
      }
    }

    for index, source in batch.source_vertices {
      packed = batch.vertex_bytes.chunk(index, bonetrim.vertex_size)
      vertex = skin.vertex(source)
      check(packed[4..] == vertex.weights[..], "a copy has the same weights")
      check(
        packed[..4].map(slot => batch.bones[slot]) == vertex.bones[..],
        "a copy has the same bones",
      )
    }
  }

  check(times_drawn.all(times => times == 1), "each triangle is in one batch")
}
