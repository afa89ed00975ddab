// Made-up meshes whose bones are each in many tables, which is the hard case for the planners.

import bonetrim { Influence }
import ./meshes { Mesh }

// The counts of batches that the tests expect were worked out elsewhere, with these numbers.
type Draws { last: Int = 1 }

const modulus = 2_147_483_647

fn Draws.next(edit self) -> Int {
  @last = 48_271 * @last % modulus
  @last
}

// Adds a square of vertices, row by row, and its triangles.
fn add_square(edit mesh: Mesh, side: Size, list_at: fn(Int, Int) -> List<Influence>) {
  for y in 0..side {
    for x in 0..side {
      if x > 0 and y > 0 {
        (here, above) = (u32(mesh.counts.size), u32(mesh.counts.size - side))
        mesh.triangles.extend([[above - 1, here - 1, here], [above - 1, here, above]])
      }

      list = list_at(x, y)
      mesh.influences.extend(list)
      mesh.counts.push(u32(list.size))
    }
  }
}

// A square over a lattice of bones, whose pulls are nearly equal within their reach. `jitter` is
// the part of a weight that's left to chance.
pub fn rough(side: Size, bones_across: Size, reach: F64, jitter: F64) -> Mesh {
  var mesh = Mesh {}, draws = Draws {}
  add_square(edit mesh, side, (x, y) => {
    (u, v) = (position(x, side, bones_across), position(y, side, bones_across))
    var list = List<Influence>()
    for row in within(reach, v, bones_across) {
      for column in within(reach, u, bones_across) {
        squared = (u - F64(column)).powi(2) + (v - F64(row)).powi(2)
        if squared >= reach * reach { continue }
        weight = (1.0 - jitter * F64(draws.next()) / F64(modulus)) / (16.0 + squared)
        list.push(Influence { bone: u16(row * bones_across + column), weight: F32(weight) })
      }
    }

    list
  })

  mesh
}

// A square over a lattice of bones. Each vertex blends the four bones of its cell.
pub fn bilinear(side: Size, bones_across: Size) -> Mesh {
  var mesh = Mesh {}
  add_square(edit mesh, side, (x, y) => {
    (column, row) = ((bones_across - 1) * x / side, (bones_across - 1) * y / side)
    u = position(x, side, bones_across) - F64(column)
    v = position(y, side, bones_across) - F64(row)
    first = row * bones_across + column
    [
      Influence { bone: u16(first), weight: F32((1.0 - u) * (1.0 - v)) },
      Influence { bone: u16(first + 1), weight: F32(u * (1.0 - v)) },
      Influence { bone: u16(first + bones_across), weight: F32((1.0 - u) * v) },
      Influence { bone: u16(first + bones_across + 1), weight: F32(u * v) },
    ]
  })

  mesh
}

// Separate squares. Each has eight bones of its own across it, and bones 0 to 7 down it.
pub fn parts(count: Size) -> Mesh {
  var mesh = Mesh {}
  for part in 0..count {
    add_square(edit mesh, 21, (x, y) => blend(8 + 8 * part, x) + blend(0, y))
  }

  mesh
}

// The pulls of a chain of bones that are three vertices apart.
fn blend(first_bone: Int, at: Int) -> List<Influence> {
  [
    Influence { bone: u16(first_bone + at / 3), weight: F32(3 - at % 3) },
    Influence { bone: u16(first_bone + at / 3 + 1), weight: F32(1 + at % 3) },
  ]
}

// Gives every vertex some more bones, each with a weight of 0.5.
pub fn with_shared_bones(take mesh: Mesh, bones: [u16]) -> Mesh {
  var joined = Mesh { triangles: take mesh.triangles }, at = 0
  for count in mesh.counts {
    joined.influences.extend(mesh.influences[at..at + count])
    for bone in bones { joined.influences.push(Influence { bone, weight: 0.5 }) }
    joined.counts.push(u32(count + bones.size))
    at += count
  }

  joined
}

// Puts each triangle far from the one before it.
pub fn scattered(mesh: Mesh) -> Mesh {
  count = mesh.triangles.size
  Mesh { ..mesh, triangles: List.filled_by(count, at => mesh.triangles[100_003 * at % count]) }
}

// Where a row or a column of vertices is in the lattice.
fn position(at: Int, side: Size, bones_across: Size) -> F64 {
  F64((bones_across - 1) * at) / F64(side)
}

fn within(reach: F64, center: F64, count: Size) -> List<Int> {
  first = (center - reach).ceil().to_int_clamped(0, count - 1)
  last = (center + reach).floor().to_int_clamped(0, count - 1)
  List.filled_by(last - first + 1, i => first + i)
}

// This one has no structure. Each vertex has four random bones, and each corner is a random vertex.
pub fn random_mesh(vertex_count: Size, triangle_count: Size, bone_count: Size) -> Mesh {
  var draws = Draws {}
  influences = List.filled_by(4 * vertex_count, _ => {
    Influence { bone: u16(draws.next() % bone_count), weight: 1.0 }
  })

  corners = List.filled_by(3 * triangle_count, _ => u32(draws.next() % vertex_count))
  Mesh {
    influences,
    counts: List.filled(vertex_count, 4),
    triangles: corners.chunks(3).map(three => [three[0], three[1], three[2]]),
  }
}
