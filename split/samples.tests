// Builds inputs for the other tests in this folder.

import random
import ../trim/vertices { Trimmed }
import ./groups { Triangle }

// Packs four bones into a word, as `Trimmed` has them.
pub fn vertex_with(bones: [u16]) -> u64 {
  bones.flat_map(bone => bone.le_bytes().list()).load_le64(0)
}

// Each vertex has a few bones from a window that slides along the mesh.
pub fn sliding_vertices(
  edit rng: random.Rng,
  count: Size,
  bone_count: Int,
  window: Int,
) -> List<u64> {
  List.filled_by(count, i => {
    bones = List.filled_by(rng.between(1, 4), _ => u16(i * bone_count / count + rng.below(window)))
    vertex_with(List.filled_by(4, place => bones.get(place) else bones[0]))
  })
}

pub fn strip(vertex_count: Size) -> List<Triangle> {
  List.filled_by(vertex_count - 2, i => [u32(i), u32(i + 1), u32(i + 2)])
}

pub fn trimmed(bones: [u64]) -> Trimmed {
  Trimmed { bones, weights: bones.map(four => u32.wrap(four)), lost: [], highest_bone: 65_535 }
}
