// Collects the bones of a block of triangles, and lays them out for vector code.

import ../trim/rules { bone_at }
import ./bits
import ./groups { Triangle, most_triangle_bones }

pub const block_size = bits.places

// The packed bones of each triangle's three corners.
pub type Corners = [[u64; block_size]; 3]

pub spec fn exists(triangle: Triangle, vertex_count: Int) -> Bool {
  every corner in 0..3 { triangle[corner] < vertex_count }
}

// Returns false if a vertex doesn't exist. `simd` keeps this loop from being inlined.
pub simd fn gather(vertex_bones: [u64], triangles: [Triangle], edit corners: Corners) -> Bool {
  require triangles.size <= block_size

  claim result == every triangle in triangles { exists(triangle, vertex_bones.size) }
  claim if result {
    every place, triangle in triangles {
      every corner in 0..3 { corners[corner][place] == vertex_bones[triangle[corner]] }
    }
  }

  for place, triangle in triangles {
    triangles.prefetch(place + block_size)
    for corner in 0..3 {
      corners[corner][place] = vertex_bones.get(triangle[corner]) else return false
    }
  }

  true
}

// Does the same for the listed triangles.
pub simd fn gather_listed(
  vertex_bones: [u64],
  triangles: [Triangle],
  listed: [u32],
  edit corners: Corners,
) -> Bool {
  require listed.size <= block_size

  for place, triangle in listed {
    for corner, vertex in triangles[triangle] {
      corners[corner][place] = vertex_bones.get(vertex) else return false
    }
  }

  true
}

// A vector has a 16-bit lane for each of this many triangles.
pub const lanes = 32
pub const vectors = block_size / lanes

type Lanes = [u16; lanes]

// A vector for each of a triangle's 12 bones.
pub type Unpacked = [[Lanes; most_triangle_bones]; vectors]

pub spec fn is_unpacked(
  twelve: [Lanes; most_triangle_bones],
  corners: Corners,
  vector: Int,
  corner: Int,
) -> Bool {
  0 <= vector < vectors and 0 <= corner < 3 and every place in 0..4 {
    every lane in 0..lanes {
      twelve[4 * corner + place][lane] == bone_at(corners[corner][vector * lanes + lane], place)
    }
  }
}

// Returns the lowest bone.
pub simd fn unpack(corners: Corners, edit unpacked: Unpacked) -> u16 {
  claim every vector, twelve in unpacked {
    every corner in 0..3 { is_unpacked(twelve, corners, vector, corner) }
  }

  var lowest = [u16.max_value(); lanes]
  for vector, edit twelve in unpacked[..] {
    for corner in 0..3 {
      var bones = [[u16(0); lanes]; 4]
      for lane in 0..lanes {
        invariant every place in 0..4 {
          every done in 0..lane {
            bones[place][done] == bone_at(corners[corner][vector * lanes + done], place)
          }
        }

        packed = corners[corner][vector * lanes + lane]
        for place in 0..4 { bones[place][lane] = u16.wrap(packed >> (16 * place)) }
      }

      for place in 0..4 {
        twelve[4 * corner + place] = bones[place]
        for lane in 0..lanes { lowest[lane] = min(lowest[lane], bones[place][lane]) }
      }
    }
  }

  least(lowest)
}

pub inline fn least(numbers: Lanes) -> u16 {
  var found = u16.max_value()
  for lane in 0..lanes { found = min(found, numbers[lane]) }
  found
}
