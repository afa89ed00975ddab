// Made-up meshes of any size, for timing and for tests.

import arrays
import bonetrim { Influence, Triangle }
import random

pub data Mesh {
  influences: List<Influence> = [],
  counts: List<u32> = [],
  triangles: List<Triangle> = [],
}

// A square of cloth over a lattice of bones. Each bone's pull fades smoothly with distance, so a
// vertex has up to nine. A lattice that's one bone across is like a limb.
pub fn cloth(side: Size, bones_across: Size, bones_down: Size) -> Mesh {
  var mesh = Mesh {}
  for y in 0..side {
    for x in 0..side {
      u = F64(x * (bones_across - 1)) / F64(side - 1)
      v = F64(y * (bones_down - 1)) / F64(side - 1)
      start = mesh.influences.size
      for row in nearby(v, bones_down) {
        for column in nearby(u, bones_across) {
          pull = 1.0 - (u - F64(column)).hypot(v - F64(row)) / 1.5
          bone = u16(row * bones_across + column)
          if pull > 0.0 {
            mesh.influences.push(Influence { bone, weight: F32(pull * pull) })
          }
        }
      }

      mesh.counts.push(u32(mesh.influences.size - start))
      if x > 0 and y > 0 {
        (here, above) = (u32(y * side + x), u32((y - 1) * side + x))
        mesh.triangles.extend([[above - 1, here - 1, here], [above - 1, here, above]])
      }
    }
  }

  mesh
}

fn nearby(position: F64, count: Size) -> List<Int> {
  nearest = position.round().to_int() else panic("it's in the lattice")
  [nearest - 1, nearest, nearest + 1].filter(i => 0 <= i < count)
}

// The worst case, where nothing is related to anything else.
pub fn noise(vertex_count: Size, bone_count: Size) -> Mesh {
  var rng = random.new(1), mesh = Mesh {}
  for _ in 0..vertex_count {
    count = rng.between(1, 16)
    mesh.counts.push(u32(count))
    for _ in 0..count {
      mesh.influences.push(Influence {
        bone: u16(rng.below(bone_count)),
        weight: F32(1.0 - rng.float()),
      })
    }

    for _ in 0..2 { mesh.triangles.push(random_triangle(edit rng, vertex_count)) }
  }

  mesh
}

pub fn random_triangle(edit rng: random.Rng, vertex_count: Size) -> Triangle {
  [u32(rng.below(vertex_count)), u32(rng.below(vertex_count)), u32(rng.below(vertex_count))]
}

pub fn shuffled(take mesh: Mesh) -> Mesh {
  var rng = random.new(2)
  rng.shuffle(edit mesh.triangles)
  mesh
}

// Puts two meshes together, one after the other. Their bones keep their numbers.
pub fn joined(first: Mesh, second: Mesh) -> Mesh {
  raise = u32(first.counts.size)
  Mesh {
    influences: first.influences + second.influences,
    counts: first.counts + second.counts,
    triangles: first.triangles
      + second.triangles.map(corners => arrays.map(corners, corner => corner + raise)),
  }
}
