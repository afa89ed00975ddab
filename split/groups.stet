// Groups triangles that use exactly the same bones. It's groups that the planner counts.

import parallel
import ../trim/vertices { unpack_bones }
import ./corners { Corners, Unpacked, block_size, lanes, vectors }

// Three vertex numbers.
pub type Triangle = [u32; 3]

// A batch's table has to be numbered by a byte.
pub type TableSize = Int where 1 <= it <= 256

pub type SplitError =
  | no_such_vertex(triangle: Int, vertex: u32)
  | table_too_small(triangle: Int, needed: Int)

pub SplitError is Shown {
  fn text(self) -> Text {
    match self {
      :no_such_vertex(triangle, vertex) =>
        "triangle {triangle} uses vertex {vertex}, which doesn't exist"
      :table_too_small(triangle, needed) =>
        "triangle {triangle} needs a table_size of at least {needed}"
    }
  }
}

pub const most_bones = 12

// A triangle's bones, in ascending order. The unused places are 0, so equal sets are equal records.
pub type BoneSet { places: [u16; most_bones], size: u8 } where size <= most_bones

pub fn BoneSet.of(bones: [u16]) -> BoneSet {
  require bones.size <= most_bones

  claim every bone in bones { result.bones().has(bone) }

  var sorted = [u16(0); most_bones]
  sorted[..bones.size].copy_from(bones)
  sorted[..bones.size].sort()

  var places = [u16(0); most_bones], size = 0
  for at, bone in sorted[..bones.size] {
    invariant 0 <= size <= at and every done in sorted[..at] { places[..size].has(done) }

    if size > 0 and places[size - 1] == bone { continue }
    places[size] = bone
    size += 1
  }

  BoneSet { places, size: u8(size) }
}

pub fn BoneSet.bones(self) -> [u16] { @places[..@size] }

// A triangle's 12 bones in ascending order, four to a word. Each repeat is replaced by the lowest
// bone, so equal sets have equal keys.
type Key = [u64; 3]

// The groups are numbered in the order that they first appear.
pub type Groups {
  keys: List<Key>,
  pub readonly first_triangles: List<u32>,
  pub readonly of_triangle: List<u32>,
}

pub fn Groups.set(self, group: Size) -> BoneSet { bones_of(@keys[group]) }

pub fn Groups.sets(self) -> List<BoneSet> { parallel.map(@keys, bones_of) }

// The number of triangles whose keys are made at once, and the number that a core takes of those.
const round_size = 16 * run_size
const run_size = 4 * block_size

pub fn find(vertex_bones: [u64], triangles: [Triangle], table_size: TableSize) -> Groups {
  var groups = Groups { keys: [], first_triangles: [], of_triangle: [] }
  groups.of_triangle.reserve_exact(triangles.size)
  groups.keys.reserve_exact(triangles.size)

  // At least a third of these stay empty.
  var slots = List.filled(triangles.size + triangles.size / 2, Slot {})
  var keys = List<Key>.filled(min(triangles.size, round_size).round_up(lanes), [0; 3])
  for first in 0..triangles.size by round_size {
    end = min(first + round_size, triangles.size)
    keys[..(end - first).round_up(lanes)].parallel_chunks(run_size, (start, edit run) => {
      make_keys(vertex_bones, triangles[..end], first + start, table_size, edit run)
    })

    groups.add(keys[..end - first], edit slots)
  }

  groups
}

// How many keys ahead to fetch a slot.
const lead = 16

// An entry in a hash table. `number` is one more than a group's, or 0 if the slot is empty. `check`
// is more of its hash, which saves fetching the keys of nearly all the wrong groups.
type Slot { number: u32 = 0, check: u32 = 0 }

// Puts the next triangles in their groups.
fn Groups.add(edit self, keys: [Key], edit slots: [Slot]) {
  hashes = keys.map(hash_of)
  for index, key in keys {
    if hashes.get(index + lead) is some(later) { slots.prefetch(slot_for(later, slots.size)) }

    check = u32.wrap(hashes[index])
    var at = slot_for(hashes[index], slots.size)
    for _ in 0..slots.size {
      slot = slots[at]
      if slot.number == 0 or (slot.check == check and are_same(@keys[slot.number - 1], key)) {
        break
      }

      at = if at + 1 < slots.size { at + 1 } else { 0 }
    }

    if slots[at].number == 0 {
      @keys.push(key)
      @first_triangles.push(u32(@of_triangle.size))
      slots[at] = Slot { number: u32(@keys.size), check }
    }

    @of_triangle.push(slots[at].number - 1)
  }
}

inline fn hash_of(key: Key) -> u64 {
  var hash = u64(0)
  for word in key {
    hash = (hash ^ word) *% 0x9e37_79b9_7f4a_7c15
    hash ^= hash >> 32
  }

  hash *% 0xc2b2_ae3d_27d4_eb4f
}

inline fn slot_for(hash: u64, slot_count: Size) -> Size { Int(hash.mul_high(u64(slot_count))) }

inline fn are_same(a: Key, b: Key) -> Bool { (a[0] == b[0]) & (a[1] == b[1]) & (a[2] == b[2]) }

// Checks the triangles from `first` on, and makes their keys. There's room for whole vectors of
// those.
fn make_keys(
  vertex_bones: [u64],
  triangles: [Triangle],
  first: Size,
  table_size: TableSize,
  edit keys: [Key],
) {
  var gathered: Corners = [[0; block_size]; 3]
  var unpacked: Unpacked = [[[0; lanes]; most_bones]; vectors]
  for start in 0..keys.size by block_size {
    at = first + start
    in_block = triangles[at..min(at + block_size, triangles.size)]
    if not corners.gather(vertex_bones, in_block, edit gathered) or table_size < most_bones {
      for index, triangle in in_block {
        check_triangle(vertex_bones, triangle, at + index, table_size)
      }
    }

    _ = corners.unpack(gathered, edit unpacked)
    sort_into_keys(unpacked, edit keys[start..min(start + block_size, keys.size)])
  }
}

fn check_triangle(vertex_bones: [u64], triangle: Triangle, number: Size, table_size: TableSize) {
  var bones = [u64(0); 3]
  for corner, vertex in triangle {
    bones[corner] = vertex_bones.get(vertex) else fail SplitError.no_such_vertex(number, vertex)
  }

  size = bones_of(bones).size
  if size > table_size { fail SplitError.table_too_small(number, size) }
}

simd fn sort_into_keys(unpacked: Unpacked, edit keys: [Key]) {
  require keys.size <= block_size

  for vector in 0..keys.size / lanes {
    var bones = unpacked[vector]
    sort_lanes(edit bones)
    for place in reverse 1..most_bones {
      for lane in 0..lanes {
        is_repeat = bones[place][lane] == bones[place - 1][lane]
        bones[place][lane] = if is_repeat { bones[0][lane] } else { bones[place][lane] }
      }
    }

    sort_lanes(edit bones)
    var words = [[u64(0); lanes]; 3]
    for word in 0..3 {
      for lane in 0..lanes {
        for place in 0..4 {
          words[word][lane] |= u64(bones[4 * word + place][lane]) << (16 * place)
        }
      }
    }

    for lane in 0..lanes {
      keys[vector * lanes + lane] = [words[0][lane], words[1][lane], words[2][lane]]
    }
  }
}

// An odd-even transposition sort, down each lane.
inline fn sort_lanes(edit bones: [[u16; lanes]; most_bones]) {
  for _ in 0..most_bones / 2 {
    for pair in 0..most_bones / 2 { order_pair(edit bones, 2 * pair) }
    for pair in 0..most_bones / 2 - 1 { order_pair(edit bones, 2 * pair + 1) }
  }
}

inline fn order_pair(edit bones: [[u16; lanes]; most_bones], place: Size) {
  for lane in 0..lanes {
    (a, b) = (bones[place][lane], bones[place + 1][lane])
    (bones[place][lane], bones[place + 1][lane]) = (min(a, b), max(a, b))
  }
}

fn bones_of(words: [u64; 3]) -> BoneSet {
  var bones = [u16(0); most_bones]
  for i, packed in words { bones[4 * i..4 * i + 4].copy_from(unpack_bones(packed)) }
  BoneSet.of(bones)
}
