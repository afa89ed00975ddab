// Groups triangles that use exactly the same bones. It's groups that the planner counts.

import parallel
import ../trim/input { possible_bones }
import ../trim/rules { bone_at }
import ../trim/vertices { unpack_bones }
import ./corners { Corners, Unpacked, block_size, lanes, vectors }
import ./packing

// Three vertex numbers.
pub type Triangle = [u32; 3]

// A batch's table has to be numbered by a byte.
pub type TableSize = Int where 1 <= it <= 256

pub type SplitError =
  | no_such_vertex(triangle: Int, vertex: u32)
  | table_too_small(triangle: Int, needed: Int)

pub SplitError is Shown {
  fn text(self) -> Text {
    match self {
      :no_such_vertex(triangle, vertex) =>
        "triangle {triangle} uses vertex {vertex}, which doesn't exist"
      :table_too_small(triangle, needed) =>
        "triangle {triangle} needs a table_size of at least {needed}"
    }
  }
}

// Three corners, with four bones each.
pub const most_triangle_bones = 12

// A triangle's bones, in ascending order. The unused places are 0, so equal sets are equal records.
pub type BoneSet { places: [u16; most_triangle_bones], size: u8 } where size <= most_triangle_bones

pub fn BoneSet.of(bones: [u16]) -> BoneSet {
  require bones.size <= most_triangle_bones

  claim every bone in bones { result.bones().has(bone) }

  var sorted = [u16(0); most_triangle_bones]
  sorted[..bones.size].copy_from(bones)
  sorted[..bones.size].sort()

  var places = [u16(0); most_triangle_bones], size = 0
  for at, bone in sorted[..bones.size] {
    invariant 0 <= size <= at and every done in sorted[..at] { places[..size].has(done) }

    if size > 0 and places[size - 1] == bone { continue }
    places[size] = bone
    size += 1
  }

  BoneSet { places, size: u8(size) }
}

pub fn BoneSet.bones(self) -> [u16] { @places[..@size] }

// A triangle's 12 bones in ascending order, four to a word. Each repeat is replaced by the lowest
// bone, so equal sets have equal keys.
type Key = [u64; 3]

spec fn has_bone(key: Key, bone: u16) -> Bool {
  opaque

  rules.has_bone(key[0], bone) or rules.has_bone(key[1], bone) or rules.has_bone(key[2], bone)
}

// The triangle's vertices exist, and the key has all of their bones.
spec fn is_key_of(key: Key, vertex_bones: [u64], triangle: Triangle) -> Bool {
  opaque

  every corner in 0..3 {
    triangle[corner] < vertex_bones.size and every place in 0..4 {
      has_bone(key, bone_at(vertex_bones[triangle[corner]], place))
    }
  }
}

// The groups are numbered in the order that they first appear.
pub type Groups {
  keys: List<Key>,
  pub readonly first_triangles: List<u32>,
  pub readonly of_triangle: List<u32>,
}

pub fn Groups.set(self, group: Size) -> BoneSet { bones_of(@keys[group]) }

// Each triangle's group has all of its bones.
pub spec fn Groups.covers(self, vertex_bones: [u64], triangles: [Triangle]) -> Bool {
  @of_triangle.size == triangles.size and every triangle, group in @of_triangle {
    group < @keys.size and is_key_of(@keys[group], vertex_bones, triangles[triangle])
  }
}

pub spec fn Groups.are_in(self, sets: [BoneSet]) -> Bool {
  sets.size == @keys.size and every group, key in @keys {
    every bone: u16 {
      if has_bone(key, bone) { sets[group].bones().has(bone) }
    }
  }
}

pub proof fn sets_have_the_bones(
  found: Groups,
  sets: [BoneSet],
  vertex_bones: [u64],
  triangles: [Triangle],
) {
  require found.covers(vertex_bones, triangles), found.are_in(sets)

  claim every triangle, group in found.of_triangle {
    group < sets.size and every vertex in triangles[triangle] {
      packing.has_bones_of(sets[group].bones(), vertex_bones, vertex)
    }
  }
}

pub fn Groups.sets(self) -> List<BoneSet> {
  claim @are_in(result)

  parallel.map(@keys, bones_of)
}

// For each bone number, counts the sets that have it.
pub fn user_counts(sets: [BoneSet]) -> List<u32> {
  var counts = List.filled(possible_bones, u32(0))
  for set in sets {
    for bone in set.bones() { counts[bone] += 1 }
  }

  counts
}

// The number of triangles whose keys are made at once, and the number that a core takes of those.
const round_size = 16 * run_size
const run_size = 4 * block_size

// The vertices all exist, and no triangle could be too much for the table.
pub spec fn surely_fit(triangles: [Triangle], vertex_count: Int, table_size: Int) -> Bool {
  table_size >= most_triangle_bones
    and every triangle in triangles { corners.exists(triangle, vertex_count) }
}

pub fn find(vertex_bones: [u64], triangles: [Triangle], table_size: TableSize) -> Groups {
  claim if succeeds { result.covers(vertex_bones, triangles) }

  claim if surely_fit(triangles, vertex_bones.size, table_size) { succeeds }

  var groups = Groups { keys: [], first_triangles: [], of_triangle: [] }
  groups.of_triangle.reserve_exact(triangles.size)
  groups.keys.reserve_exact(triangles.size)

  // At least a third of these stay empty.
  var slots = List.filled(triangles.size + triangles.size / 2, Slot {})
  var keys = List<Key>.filled(min(triangles.size, round_size).round_up(lanes), [0; 3])
  while groups.of_triangle.size < triangles.size {
    decreases triangles.size - groups.of_triangle.size
    invariant groups.of_triangle.size <= triangles.size
      and groups.covers(vertex_bones, triangles[..groups.of_triangle.size])

    first = groups.of_triangle.size
    in_round = triangles[first..min(first + round_size, triangles.size)]
    make_round(
      vertex_bones,
      in_round,
      first,
      table_size,
      edit keys[..in_round.size.round_up(lanes)],
    )
    groups.add(keys[..in_round.size], edit slots)
  }

  groups
}

// Does what `make_keys` does, on all cores.
fn make_round(
  vertex_bones: [u64],
  triangles: [Triangle],
  first: Size,
  table_size: TableSize,
  edit keys: [Key],
) {
  proved require keys.size == triangles.size.round_up(lanes)

  claim if succeeds {
    every index, triangle in triangles { is_key_of(keys[index], vertex_bones, triangle) }
  }

  claim if surely_fit(triangles, vertex_bones.size, table_size) { succeeds }

  // A pass keeps its failure for later, since a proof can't follow a parallel loop that fails.
  var faults = List<SplitError?>.filled(triangles.size.ceil_div(run_size), none)
  parallel.each_index(faults.size, run => {
    invariant if surely_fit(triangles, vertex_bones.size, table_size) {
      every fault in faults { fault is none }
    }

    invariant every index in 0..min(run * run_size, triangles.size) {
      if faults[index / run_size] is none { is_key_of(keys[index], vertex_bones, triangles[index]) }
    }

    start = run * run_size
    in_run = triangles.chunk_up_to(run, run_size)
    edit run_keys = keys.chunk_up_to(run, run_size)
    make_keys(vertex_bones, in_run, first + start, table_size, edit run_keys) catch fault {
      faults[run] = fault
      return
    }
  })

  for kept in faults {
    if kept is some(fault) { fail fault }
  }
}

// How many keys ahead to fetch a slot.
const lead = 16

// An entry in a hash table. `number` is one more than a group's, or 0 if the slot is empty. `check`
// is more of its hash, which saves fetching the keys of nearly all the wrong groups.
type Slot { number: u32 = 0, check: u32 = 0 }

// Puts the next triangles in their groups.
fn Groups.add(edit self, keys: [Key], edit slots: [Slot]) {
  claim @of_triangle.size == old @of_triangle.size + keys.size
  claim (old @of_triangle).is_prefix_of(@of_triangle) and (old @keys).is_prefix_of(@keys)
  claim every index, key in keys {
    @keys.get(@of_triangle[old @of_triangle.size + index]) == key
  }

  hashes = keys.map(hash_of)
  for index, key in keys {
    invariant @of_triangle.size == old @of_triangle.size + index

    if hashes.get(index + lead) is some(later) { slots.prefetch(slot_for(later, slots.size)) }
    group = @group_for(key, hashes[index], edit slots)
    @of_triangle.push(group)
  }
}

// Finds the next triangle's group, or starts one.
inline fn Groups.group_for(edit self, key: Key, hash: u64, edit slots: [Slot]) -> u32 {
  claim @keys.get(result) == key and (old @keys).is_prefix_of(@keys)

  check = u32.wrap(hash)
  var at = slot_for(hash, slots.size)
  for _ in 0..slots.size {
    slot = slots[at]
    if slot.number == 0 { break }
    if slot.check == check and are_same(@keys[slot.number - 1], key) { return slot.number - 1 }
    at = if at + 1 < slots.size { at + 1 } else { 0 }
  }

  @keys.push(key)
  @first_triangles.push(u32(@of_triangle.size))
  slots[at] = Slot { number: u32(@keys.size), check }
  slots[at].number - 1
}

inline fn hash_of(key: Key) -> u64 {
  var hash = u64(0)
  for word in key {
    hash = (hash ^ word) *% 0x9e37_79b9_7f4a_7c15
    hash ^= hash >> 32
  }

  hash *% 0xc2b2_ae3d_27d4_eb4f
}

inline fn slot_for(hash: u64, slot_count: Size) -> Size { Int(hash.mul_high(u64(slot_count))) }

inline fn are_same(a: Key, b: Key) -> Bool { (a[0] == b[0]) & (a[1] == b[1]) & (a[2] == b[2]) }

// Checks some triangles, whose numbers start at `first`, and makes their keys. There's room for
// whole vectors of those.
fn make_keys(
  vertex_bones: [u64],
  triangles: [Triangle],
  first: Size,
  table_size: TableSize,
  edit keys: [Key],
) {
  proved require keys.size == triangles.size.round_up(lanes)

  claim if succeeds {
    every index, triangle in triangles { is_key_of(keys[index], vertex_bones, triangle) }
  }

  claim if surely_fit(triangles, vertex_bones.size, table_size) { succeeds }

  var gathered: Corners = [[0; block_size]; 3]
  var unpacked: Unpacked = [[[0; lanes]; most_triangle_bones]; vectors]
  for block in 0..triangles.size.ceil_div(block_size) {
    start = block * block_size
    in_block = triangles[start..min(start + block_size, triangles.size)]
    if not corners.gather(vertex_bones, in_block, edit gathered)
        or table_size < most_triangle_bones {
      for index, triangle in in_block {
        invariant every done in in_block[..index] { corners.exists(done, vertex_bones.size) }

        check_triangle(vertex_bones, triangle, first + start + index, table_size)
      }
    }

    _ = corners.unpack(gathered, edit unpacked)
    edit block_keys = keys[start..min(start + block_size, keys.size)]
    sort_into_keys(unpacked, edit block_keys)
    prove every index in start..start + in_block.size {
      is_key_of(block_keys[index - start], vertex_bones, triangles[index])
    } by {
      at = index - start
      prove every corner in 0..3 {
        every place in 0..4 {
          has_bone(block_keys[at], bone_at(gathered[corner][at], place))
        }
      } by {
        prove corners.is_unpacked(unpacked[at / lanes], gathered, at / lanes, corner)
      }
    }
  }
}

fn check_triangle(vertex_bones: [u64], triangle: Triangle, number: Size, table_size: TableSize) {
  claim if succeeds { corners.exists(triangle, vertex_bones.size) }

  var bones = [u64(0); 3]
  for corner, vertex in triangle {
    bones[corner] = vertex_bones.get(vertex) else fail SplitError.no_such_vertex(number, vertex)
  }

  size = bones_of(bones).size
  if size > table_size { fail SplitError.table_too_small(number, size) }
}

// A triangle's bones are down one lane of these.
type Rows = [[u16; lanes]; most_triangle_bones]

spec fn is_in_lane(bone: u16, rows: Rows, lane: Int) -> Bool {
  0 <= lane < lanes and any place in 0..most_triangle_bones { rows[place][lane] == bone }
}

// No lane has lost a bone.
spec fn has_all(rows: Rows, before: Rows) -> Bool {
  every lane in 0..lanes {
    every bone: u16 {
      if is_in_lane(bone, before, lane) { is_in_lane(bone, rows, lane) }
    }
  }
}

simd fn sort_into_keys(unpacked: Unpacked, edit keys: [Key]) {
  require keys.size <= block_size
  proved require keys.size % lanes == 0

  claim every index, key in keys {
    every place in 0..most_triangle_bones {
      has_bone(key, unpacked[index / lanes][place][index % lanes])
    }
  }

  for vector in 0..keys.size / lanes {
    var bones = unpacked[vector]
    sort_lanes(edit bones)
    replace_repeats(edit bones)
    sort_lanes(edit bones)
    words = words_of(bones)
    prove every lane in 0..lanes {
      every place in 0..most_triangle_bones {
        has_bone([words[0][lane], words[1][lane], words[2][lane]], unpacked[vector][place][lane])
      }
    } by {
      prove is_in_lane(unpacked[vector][place][lane], unpacked[vector], lane)
    }

    for lane in 0..lanes {
      keys[vector * lanes + lane] = [words[0][lane], words[1][lane], words[2][lane]]
    }
  }
}

inline fn replace_repeats(edit bones: Rows) {
  claim has_all(bones, old bones)

  for place in reverse 1..most_triangle_bones {
    for lane in 0..lanes {
      is_repeat = bones[place][lane] == bones[place - 1][lane]
      bones[place][lane] = if is_repeat { bones[0][lane] } else { bones[place][lane] }
    }
  }
}

inline fn words_of(bones: Rows) -> [[u64; lanes]; 3] {
  claim every lane in 0..lanes {
    every place in 0..most_triangle_bones {
      has_bone([result[0][lane], result[1][lane], result[2][lane]], bones[place][lane])
    }
  }

  var words = [[u64(0); lanes]; 3]
  for word in 0..3 {
    for lane in 0..lanes {
      invariant every row in 0..word {
        every other in 0..lanes { words[row][other] == word_of(bones, row, other) }
      }

      words[word][lane] = word_of(bones, word, lane)
    }
  }

  words
}

inline fn word_of(bones: Rows, word: Size, lane: Size) -> u64 {
  require word < 3, lane < lanes

  claim every place in 0..4 { bone_at(result, place) == bones[4 * word + place][lane] }

  u64(bones[4 * word][lane])
    | u64(bones[4 * word + 1][lane]) << 16
    | u64(bones[4 * word + 2][lane]) << 32
    | u64(bones[4 * word + 3][lane]) << 48
}

// An odd-even transposition sort, down each lane.
inline fn sort_lanes(edit bones: Rows) {
  claim has_all(bones, old bones)

  for _ in 0..most_triangle_bones / 2 {
    for pair in 0..most_triangle_bones / 2 { order_pair(edit bones, 2 * pair) }
    for pair in 0..most_triangle_bones / 2 - 1 { order_pair(edit bones, 2 * pair + 1) }
  }
}

inline fn order_pair(edit bones: Rows, place: Size) {
  require place + 1 < most_triangle_bones

  claim has_all(bones, old bones)

  for lane in 0..lanes {
    (a, b) = (bones[place][lane], bones[place + 1][lane])
    (bones[place][lane], bones[place + 1][lane]) = (min(a, b), max(a, b))
  }
}

fn bones_of(words: [u64; 3]) -> BoneSet {
  claim every bone: u16 {
    if has_bone(words, bone) { result.bones().has(bone) }
  }

  var bones = [u16(0); most_triangle_bones]
  for i, packed in words { bones[4 * i..4 * i + 4].copy_from(unpack_bones(packed)) }
  prove every i in 0..3 {
    every place in 0..4 { bones[4 * i + place] == bone_at(words[i], place) }
  }

  BoneSet.of(bones)
}
