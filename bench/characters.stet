// Made-up game characters, with a spine, four limbs, ten fingers and a dense face rig.

import bonetrim { Influence }
import random
import ./meshes { Mesh }

// How a character's weights were made. The rougher they are, the fewer triangles have exactly the
// same bones as another. `jitter` is the part of a weight that's left to chance.
pub table Style | jitter: F64 {
  smooth        | 0.0
  painted       | 0.3
  rough         | 1.0
}

const longest_list = 12

// A grid of vertices over a lattice of bones. A lattice that's one bone across is a chain.
type Part { bones: List<u16>, bones_across: Size, vertex_count: Size }

// The triangles are in the order of the surface. There have to be at least 60 bones.
pub fn character(seed: Int, vertex_count: Size, bone_count: Size, style: Style) -> Mesh {
  var rng = random.new(seed), mesh = Mesh {}
  for part in parts(vertex_count, bone_count) { add_part(edit mesh, part, style, edit rng) }
  mesh.influences.shrink_to_fit()
  mesh.triangles.shrink_to_fit()
  mesh
}

fn parts(vertex_count: Size, bone_count: Size) -> List<Part> {
  (spine_size, limb_size) = (4 + bone_count / 40, 3 + bone_count / 50)
  finger_size = 2 + bone_count / 150

  spine = List.filled_by(spine_size, i => u16(i))
  var parts = [Part { bones: spine, bones_across: 1, vertex_count: vertex_count / 5 }].list()
  var next = spine_size
  for limb in 0..4 {
    is_arm = limb < 2
    root = if is_arm { spine.last_items(3) } else { spine.first_items(3) }
    bones = root + List.filled_by(limb_size, i => u16(next + i))
    next += limb_size
    parts.push(Part { bones, bones_across: 1, vertex_count: vertex_count / 12 })

    for _ in 0..if is_arm { 5 } else { 0 } {
      finger = bones.last_items(2) + List.filled_by(finger_size, i => u16(next + i))
      next += finger_size
      parts.push(Part { bones: finger, bones_across: 1, vertex_count: vertex_count / 75 })
    }
  }

  // The face has the head's bone, and whatever is left.
  face = spine.last_items(1) + List.filled_by(bone_count - next, i => u16(next + i))
  left = vertex_count - parts.sum(part => part.vertex_count)
  parts.push(Part { bones: face, bones_across: face.size.isqrt(), vertex_count: left })
  parts
}

fn add_part(edit mesh: Mesh, part: Part, style: Style, edit rng: random.Rng) {
  first = mesh.counts.size
  width = part.vertex_count.isqrt()
  height = part.vertex_count.ceil_div(width)
  bones_down = part.bones.size.ceil_div(part.bones_across)
  for i in 0..part.vertex_count {
    (x, y) = (i % width, i / width)
    u = F64(x * (part.bones_across - 1)) / F64(width)
    v = F64(y * (bones_down - 1)) / F64(height)

    var nearest = nearest_bones(part, u, v)
    nearest.truncate(rng.between(1, longest_list))
    rng.shuffle(edit nearest)
    mesh.counts.push(u32(nearest.size))
    for (squared, bone) in nearest {
      weight = (1.0 - style.jitter * rng.float()) / (1.0 + squared)
      mesh.influences.push(Influence { bone, weight: F32(weight) })
    }

    if x > 0 and y > 0 {
      (here, above) = (u32(first + i), u32(first + i - width))
      mesh.triangles.extend([[above - 1, here - 1, here], [above - 1, here, above]])
    }
  }
}

// The bones around a point of the lattice, nearest first, each with its distance squared.
fn nearest_bones(part: Part, u: F64, v: F64) -> List<(F64, u16)> {
  reach = if part.bones_across == 1 { longest_list } else { 2 }
  column = u.round().to_int() else panic("it's in the lattice")
  row = v.round().to_int() else panic("it's in the lattice")

  var found = List<(F64, u16)>()
  for y in max(row - reach, 0)..=row + reach {
    for x in max(column - reach, 0)..min(column + reach + 1, part.bones_across) {
      bone = part.bones.get(y * part.bones_across + x) else continue
      found.push(((u - F64(x)).powi(2) + (v - F64(y)).powi(2), bone))
    }
  }

  found.sort_by(((squared, _)) => squared)
  found
}
