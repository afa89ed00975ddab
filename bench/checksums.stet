// Sums up the package's answers, so that two builds can be compared.

import bonetrim { Batch, Skin }

pub data Checksum { value: u64 = 0 }

fn Checksum.add(edit self, number: Int) {
  @value = (@value.rotate_left(23) ^ u64(number)) *% 0x9e37_79b9_7f4a_7c15
}

pub fn Checksum.add_skin(edit self, skin: Skin) {
  for index in 0..skin.vertex_count() {
    vertex = skin.vertex(index)
    for place in 0..4 { @add(Int(vertex.bones[place]) * 256 + vertex.weights[place]) }
    @add(vertex.lost.bits())
  }

  for loss in skin.worst_losses(100) { @add(loss.vertex) }
}

pub fn Checksum.add_batch(edit self, batch: Batch) {
  for bone in batch.bones { @add(bone) }
  for byte in batch.vertex_bytes { @add(byte) }
  for vertex in batch.source_vertices { @add(vertex) }
  for triangle in batch.source_triangles { @add(triangle) }
  for corners in batch.triangles {
    for corner in corners { @add(corner) }
  }
}
