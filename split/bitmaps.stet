// Records which triangles use each bone, as bitmaps of 512 triangles. One vector instruction can
// then ask a question of a whole block of them.

import masks
import parallel
import ./bits { Bits, words }
import ./groups { Triangle, most_bones }

pub const block_size = bits.places

pub data Block {
  // The mesh's number for the triangle in the first place. The others follow it.
  first: Size,
  // The bones that its triangles use, in ascending order, and the triangles that use each of those.
  bones: List<u16>,
  users: List<Bits>,
}

pub fn Block.triangle(self, place: Size) -> Size { @first + place }

// The number of triangles that a core takes at a time.
const run_size = 8 * block_size

// Past this, a block's bitmaps would take over 64 bytes for each triangle.
const most_block_bones = 512

// Returns none if a triangle uses a vertex that doesn't exist, or if a block has too many bones.
pub fn blocks_of(vertex_bones: [u64], triangles: [Triangle]) -> List<Block>? {
  runs = parallel.filled_by(triangles.size.ceil_div(run_size), run => {
    blocks_of_run(vertex_bones, triangles.chunk_up_to(run, run_size), first: run * run_size)
  })

  var blocks = List<Block>()
  blocks.reserve(triangles.size.ceil_div(block_size))
  for run in take runs { blocks.append(try run) }
  blocks
}

fn blocks_of_run(vertex_bones: [u64], triangles: [Triangle], first: Size) -> List<Block>? {
  var scratch = Scratch {}, blocks = List<Block>()
  for start in 0..triangles.size by block_size {
    in_block = triangles[start..min(start + block_size, triangles.size)]
    if not scratch.gather(vertex_bones, in_block) { return none }
    if not scratch.find_users(in_block.size) { return none }
    blocks.push(Block { first: first + start, bones: scratch.bones, users: scratch.users })
  }

  blocks
}

// A vector has a 16-bit lane for each of this many triangles.
const lanes = 32
const vectors = block_size / lanes

// Bones are looked for in a window of this many numbers at a time, with a bit of a lane for each.
const window_size = 16

type Lanes = [u16; lanes]

// Scratch space that one block after another uses.
type Scratch {
  // The packed bones of each triangle's three corners.
  corners: [[u64; block_size]; 3] = [[0; block_size]; 3],
  // The same, with a vector for each of a triangle's 12 bones.
  unpacked: [[Lanes; most_bones]; vectors] = [[[0; lanes]; most_bones]; vectors],
  // The bones of the current window that each triangle uses.
  in_window: [u16; block_size] = [0; block_size],
  bones: List<u16> = [],
  users: List<Bits> = [],
}

// Returns false if a vertex doesn't exist.
fn Scratch.gather(edit self, vertex_bones: [u64], triangles: [Triangle]) -> Bool {
  require 0 < triangles.size <= block_size

  for place, triangle in triangles {
    triangles.prefetch(place + 256)
    for corner in 0..3 {
      @corners[corner][place] = vertex_bones.get(triangle[corner]) else return false
    }
  }

  // Empty places repeat a vertex, so that they add no bones.
  spare = @corners[0][0]
  for corner in 0..3 { @corners[corner][triangles.size..].fill(spare) }
  true
}

// Makes the bitmaps of the first `count` places. Returns false if they have too many bones.
fn Scratch.find_users(edit self, count: Size) -> Bool {
  present = bits.first_places(count)
  @bones.clear()
  @users.clear()

  var next: Int = unpack(@corners, edit @unpacked)
  while u16.of(next) is some(lowest) {
    decreases 2 * (1 << 16) - next

    (used, gap) = look_through_window(@unpacked, lowest, edit @in_window)
    known = @bones.size
    var left = u64(used)
    for _ in 0..used.count_ones() {
      // A window at the very end wraps around to bones that were already found.
      @bones.push(u16.of(next + masks.first_set_bit(left)) else break)
      left = masks.clear_first_set_bit(left)
    }

    if @bones.size > most_block_bones { return false }
    @users.grow_to(@bones.size, present)
    keep_users(@in_window, used, edit @users[known..])
    next += window_size + Int(gap)
  }

  true
}

// Returns the lowest bone.
simd fn unpack(
  corners: [[u64; block_size]; 3],
  edit unpacked: [[Lanes; most_bones]; vectors],
) -> u16 {
  var lowest = [u16.max_value(); lanes]
  for vector, edit twelve in unpacked[..] {
    for corner in 0..3 {
      var bones = [[u16(0); lanes]; 4]
      for lane in 0..lanes {
        packed = corners[corner][vector * lanes + lane]
        for place in 0..4 { bones[place][lane] = u16.wrap(packed >> (16 * place)) }
      }

      for place in 0..4 {
        twelve[4 * corner + place] = bones[place]
        for lane in 0..lanes { lowest[lane] = min(lowest[lane], bones[place][lane]) }
      }
    }
  }

  least(lowest)
}

// Fills `in_window` for the window that starts at `lowest`. Returns which of its bones are used at
// all, and the gap from its end to the next bone that is. Bone numbers wrap around here, so if
// there are no more, the gap leads past the last number.
simd fn look_through_window(
  unpacked: [[Lanes; most_bones]; vectors],
  lowest: u16,
  edit in_window: [u16; block_size],
) -> (u16, u16) {
  var used = [u16(0); lanes], gaps = [u16.max_value(); lanes]
  for vector, twelve in unpacked[..] {
    var found = [u16(0); lanes]
    for place in 0..most_bones {
      for lane in 0..lanes {
        offset = twelve[place][lane] -% lowest
        found[lane] |= if offset < window_size { u16(1) << Int(offset) } else { 0 }
        gaps[lane] = min(gaps[lane], offset -% window_size)
      }
    }

    for lane in 0..lanes { in_window[vector * lanes + lane] = found[lane] }
    for lane in 0..lanes { used[lane] |= found[lane] }
  }

  var all_used = u16(0)
  for lane in 0..lanes { all_used |= used[lane] }
  (all_used, least(gaps))
}

// There's a bitmap for each of the window's bones that's used. This clears the places that don't
// use that bone.
simd fn keep_users(in_window: [u16; block_size], used: u16, edit bitmaps: [Bits]) {
  var left = u64(used)
  for edit users in bitmaps {
    rest = masks.clear_first_set_bit(left)
    bone = u16.wrap(left ^ rest)
    left = rest
    for word in 0..words {
      users[word] &= masks.bitmask_x64(bit => in_window[64 * word + bit] & bone != 0)
    }
  }
}

inline fn least(numbers: Lanes) -> u16 {
  var found = u16.max_value()
  for lane in 0..lanes { found = min(found, numbers[lane]) }
  found
}
