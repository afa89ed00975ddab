// Packs a small arm for a game whose bone table has five slots, and reads the batches back.

import bonetrim { Batch, Influence, Triangle }

const bone_names: List<Text> = [
  "spine", "shoulder", "upper arm", "elbow", "forearm", "wrist", "hand",
]

fn pull(bone: u16, weight: F32) -> Influence { Influence { bone, weight } }

// This is what a vertex shader would do with the bytes.
fn describe(batch: Batch, index: Int) -> Text {
  bytes = batch.vertex_bytes.chunk(index, bonetrim.vertex_size)
  var parts = List<Text>()
  for place in 0..4 {
    (slot, weight) = (bytes[place], bytes[4 + place])
    if weight > 0 { parts.push("{bone_names[batch.bones[slot]]} {weight}") }
  }

  parts.join(", ")
}

fn main() {
  // What the artist painted on each vertex.
  painted: List<List<Influence>> = [
    [pull(0, 0.7), pull(1, 0.3)],
    [pull(0, 0.3), pull(1, 0.4), pull(2, 0.2), pull(3, 0.06), pull(4, 0.04)],
    [pull(2, 0.5), pull(3, 0.5)],
    [pull(0, 0.05), pull(1, 0.1), pull(2, 0.3), pull(3, 0.3), pull(4, 0.25), pull(5, 0.01)],
    [pull(3, 0.2), pull(4, 0.6), pull(5, 0.2)],
    [pull(5, 0.4), pull(6, 0.6), pull(0, 0.001)],
  ]

  triangles: List<Triangle> = [[0, 1, 2], [2, 1, 3], [2, 3, 4], [4, 2, 5]]

  skin = bonetrim.trim(painted.flatten(), painted.map(list => u32(list.size)))
  for number, batch in skin.split(triangles, table_size: 5) {
    Console.print(
      "Batch {number} draws triangles {batch.source_triangles} with bones {batch.bones}"
    )
    for index, source in batch.source_vertices {
      Console.print("  vertex {source}: {describe(batch, index)}")
    }
  }

  for loss in skin.worst_losses(3) {
    Console.print("Vertex {loss.vertex} lost {(100.0 * loss.lost).to_fixed(1)}% of its influence")
  }
}
