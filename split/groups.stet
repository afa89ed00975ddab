// Groups triangles that use exactly the same bones. A mesh has far fewer groups than triangles, so
// it's the groups that are planned into batches.

import ../trim/vertices { unpack_bones }

// Three vertex numbers.
pub type Triangle = [u32; 3]

// A batch's table has to be numbered by a byte.
pub type TableSize = Int where 1 <= it <= 256

pub type SplitError =
  | no_such_vertex(triangle: Int, vertex: u32)
  | table_too_small(triangle: Int, needed: Int)

pub SplitError is Shown {
  fn text(self) -> Text {
    match self {
      :no_such_vertex(triangle, vertex) =>
        "triangle {triangle} uses vertex {vertex}, which doesn't exist"
      :table_too_small(triangle, needed) =>
        "triangle {triangle} needs a table_size of at least {needed}"
    }
  }
}

pub const most_bones = 12

// A triangle's bones, in ascending order. The unused places are 0, so equal sets are equal records.
pub type BoneSet { places: [u16; most_bones], size: u8 } where size <= most_bones

pub fn BoneSet.of(bones: [u16]) -> BoneSet {
  require bones.size <= most_bones

  var sorted = [u16(0); most_bones]
  sorted[..bones.size].copy_from(bones)
  sorted[..bones.size].sort()

  var places = [u16(0); most_bones], size = 0
  for bone in sorted[..bones.size] {
    if size > 0 and places[size - 1] == bone { continue }
    places[size] = bone
    size += 1
  }

  BoneSet { places, size: u8(size) }
}

pub fn BoneSet.bones(self) -> [u16] { @places[..@size] }

// The groups are numbered in the order that they first appear.
pub data Groups { sets: List<BoneSet>, of_triangle: List<u32> }

pub fn find(vertex_bones: [u64], triangles: [Triangle], table_size: TableSize) -> Groups {
  var numbers = Map<BoneSet, u32>(), of_triangle = List<u32>()
  for triangle, corners in triangles {
    var bones = [u16(0); most_bones]
    for i, corner in corners {
      packed = vertex_bones.get(corner) else fail SplitError.no_such_vertex(triangle, corner)
      bones[4 * i..4 * i + 4].copy_from(unpack_bones(packed))
    }

    set = BoneSet.of(bones)
    if set.size > table_size { fail SplitError.table_too_small(triangle, set.size) }
    of_triangle.push(numbers.get_or_insert(set, u32(numbers.size)))
  }

  Groups { sets: numbers.keys(), of_triangle }
}
