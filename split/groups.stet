// Groups triangles that use exactly the same bones. A mesh has far fewer groups than triangles, so
// it's the groups that are planned into batches.

import ../trim/vertices { unpack_bones }

// Three vertex numbers.
pub type Triangle = [u32; 3]

// A batch's table has to be numbered by a byte.
pub type TableSize = Int where 1 <= it <= 256

pub type SplitError =
  | no_such_vertex(triangle: Int, vertex: u32)
  | table_too_small(triangle: Int, needed: Int)

pub SplitError is Shown {
  fn text(self) -> Text {
    match self {
      :no_such_vertex(triangle, vertex) =>
        "triangle {triangle} uses vertex {vertex}, which doesn't exist"
      :table_too_small(triangle, needed) =>
        "triangle {triangle} needs a table_size of at least {needed}"
    }
  }
}

pub const most_bones = 12

// A triangle's bones, in ascending order. The unused places are 0, so equal sets are equal records.
pub type BoneSet { places: [u16; most_bones], size: u8 } where size <= most_bones

pub fn BoneSet.of(bones: [u16]) -> BoneSet {
  require bones.size <= most_bones

  var sorted = [u16(0); most_bones]
  sorted[..bones.size].copy_from(bones)
  sorted[..bones.size].sort()

  var places = [u16(0); most_bones], size = 0
  for bone in sorted[..bones.size] {
    if size > 0 and places[size - 1] == bone { continue }
    places[size] = bone
    size += 1
  }

  BoneSet { places, size: u8(size) }
}

pub fn BoneSet.bones(self) -> [u16] { @places[..@size] }

// The groups are numbered in the order that they first appear.
pub data Groups { sets: List<BoneSet>, of_triangle: List<u32> }

// Remembers the group that was found for three corners' bones. Most triangles have the same corners
// as one that came a little earlier, and so skip the sort and the Map.
type Recent { corners: [u64; 3], group: u32? }

const recent_bits = 13

pub fn find(vertex_bones: [u64], triangles: [Triangle], table_size: TableSize) -> Groups {
  var numbers = Map<BoneSet, u32>(), of_triangle = List.filled(triangles.size, u32(0))
  var recents = List.filled(1 << recent_bits, Recent { corners: [0; 3], group: none })
  for triangle, vertices in triangles {
    for vertex in vertices {
      if vertex >= vertex_bones.size { fail SplitError.no_such_vertex(triangle, vertex) }
    }

    corners =
      sort_three(vertex_bones[vertices[0]], vertex_bones[vertices[1]], vertex_bones[vertices[2]])
    edit recent = recents[hash(corners) >> (64 - recent_bits)]
    if recent.group is some(group) and are_same(recent.corners, corners) {
      of_triangle[triangle] = group
      continue
    }

    set = bones_of(corners)
    if set.size > table_size { fail SplitError.table_too_small(triangle, set.size) }
    group = numbers.get_or_insert(set, u32(numbers.size))
    recent = Recent { corners, group }
    of_triangle[triangle] = group
  }

  Groups { sets: numbers.keys(), of_triangle }
}

inline fn sort_three(a: u64, b: u64, c: u64) -> [u64; 3] {
  (low, high) = (min(a, b), max(a, b))
  [min(low, c), max(low, min(high, c)), max(high, c)]
}

// Only the high bits are well mixed.
inline fn hash(corners: [u64; 3]) -> u64 {
  corners[0] *% 0x9e37_79b9_7f4a_7c15
    +% corners[1] *% 0xc2b2_ae3d_27d4_eb4f
    +% corners[2] *% 0x1656_67b1_9e37_79f9
}

inline fn are_same(a: [u64; 3], b: [u64; 3]) -> Bool {
  (a[0] == b[0]) & (a[1] == b[1]) & (a[2] == b[2])
}

fn bones_of(corners: [u64; 3]) -> BoneSet {
  var bones = [u16(0); most_bones]
  for i, packed in corners { bones[4 * i..4 * i + 4].copy_from(unpack_bones(packed)) }
  BoneSet.of(bones)
}
