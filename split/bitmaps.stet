// Records which triangles use each bone, as bitmaps of 512 triangles. One vector instruction can
// then ask a question of a whole block of them.

import masks
import parallel
import ../trim/input { possible_bones }
import ./bits { Bits, Counts }
import ./corners {
  Corners, Unpacked, block_size, gather, gather_listed, lanes, least, unpack, vectors,
}
import ./groups { Triangle, most_triangle_bones }
import ./order { Order }

pub data Block {
  // The mesh's number for the triangle in the first place.
  first: Size,
  // The numbers of all of its triangles, in ascending order. It's empty if they follow the first.
  listed: List<u32>,
  // The bones that its triangles use, in ascending order, and the triangles that use each of those.
  bones: List<u16>,
  users: List<Bits>,
  // How many different bones each triangle has. It's 0 for a place that has no triangle.
  sizes: Counts,
}

pub fn Block.triangle(self, place: Size) -> Size {
  if @listed.is_empty() { @first + place } else { @listed[place] }
}

// Past this, a block's bitmaps would take over 64 bytes for each triangle.
const most_block_bones = 512

// The number of triangles that a core takes at a time. A scattered run ends with many blocks that
// aren't full, so it has to be longer.
fn run_size(order: Order, triangle_count: Size) -> Size {
  match order {
    :surface => 8 * block_size
    :scattered => triangle_count.ceil_div(4).clamp(16 * block_size, 256 * block_size)
  }
}

// The blocks are in order of their first triangles. Returns none if a triangle uses a vertex that
// doesn't exist, or if a block has too many bones.
pub fn blocks_of(vertex_bones: [u64], triangles: [Triangle], order: Order) -> List<Block>? {
  size = run_size(order, triangles.size)
  runs = parallel.filled_by(triangles.size.ceil_div(size), run => {
    (first, end) = (run * size, min(run * size + size, triangles.size))
    match order {
      :surface => blocks_in_order(vertex_bones, triangles, first, end)
      :scattered => blocks_by_bone(vertex_bones, triangles, first, end)
    }
  })

  var blocks = List<Block>()
  blocks.reserve(triangles.size.ceil_div(block_size))
  for run in take runs { blocks.append(try run) }
  blocks
}

fn blocks_in_order(
  vertex_bones: [u64],
  triangles: [Triangle],
  first: Size,
  end: Size,
) -> List<Block>? {
  var scratch = Scratch {}, blocks = List<Block>()
  blocks.reserve((end - first).ceil_div(block_size))
  for start in first..end by block_size {
    in_block = triangles[start..min(start + block_size, end)]
    if not gather(vertex_bones, in_block, edit scratch.corners) { return none }
    blocks.push(try scratch.block_of(in_block.size, start, listed: []))
  }

  blocks
}

// Makes blocks of the triangles in the order that they're listed, however many bones each has. They
// end up in order of their first triangles. Returns none if a vertex doesn't exist.
pub fn blocks_as_listed(vertex_bones: [u64], triangles: [Triangle], listed: [u32]) -> List<Block>? {
  size = run_size(:surface, listed.size)
  runs = parallel.filled_by(listed.size.ceil_div(size), run => {
    var scratch = Scratch { bone_limit: most_triangle_bones * block_size }, blocks = List<Block>()
    for chunk in listed.chunk_up_to(run, size).chunks(block_size) {
      blocks.push(try scratch.listed_block(vertex_bones, triangles, chunk.sorted()))
    }

    some(blocks)
  })

  var blocks = List<Block>()
  for run in take runs { blocks.append(try run) }
  blocks.sort_by(block => block.first)
  blocks
}

const bucket_count = 32

// The numbers of triangles that are waiting to fill a block.
type Buckets { triangles: [[u32; block_size]; bucket_count], sizes: [Size; bucket_count] }

// A block of scattered triangles would have nearly every bone. So this puts triangles together if
// their first corners' strongest bones have nearby numbers.
fn blocks_by_bone(
  vertex_bones: [u64],
  triangles: [Triangle],
  first: Size,
  end: Size,
) -> List<Block>? {
  var scratch = Scratch {}, blocks = List<Block>()
  var buckets = Buckets { triangles: [[0; block_size]; bucket_count], sizes: [0; bucket_count] }
  var next = first
  blocks.reserve((end - first) / block_size + bucket_count)
  loop {
    full = try buckets.deal(vertex_bones, triangles[..end], edit next)
    size = replace(edit buckets.sizes[full], 0)
    if size == 0 { break }

    blocks.push(try scratch.listed_block(vertex_bones, triangles, buckets.triangles[full][..size]))
  }

  blocks.sort_by(block => block.first)
  blocks
}

// How many triangles ahead to fetch a vertex's bones.
const lead = 32

// Puts triangles in their buckets from `next` on, until one is full or there are no more. Returns
// the fullest bucket, or none if a vertex doesn't exist.
simd fn Buckets.deal(
  edit self,
  vertex_bones: [u64],
  triangles: [Triangle],
  edit next: Size,
) -> Size? {
  require triangles.size <= u32.max_value()

  start = replace(edit next, triangles.size)
  for triangle in start..triangles.size {
    if triangle + lead < triangles.size { vertex_bones.prefetch(triangles[triangle + lead][0]) }

    strongest = u16.wrap(try vertex_bones.get(triangles[triangle][0]))
    bucket = Int(strongest) / window_size % bucket_count
    size = @sizes[bucket]
    @triangles[bucket][size] = u32(triangle)
    @sizes[bucket] = size + 1
    if size + 1 == block_size {
      next = triangle + 1
      return bucket
    }
  }

  @sizes.find_max_by(size => size)
}

// Bones are looked for in a window of this many numbers at a time, with a bit of a lane for each.
const window_size = 16

// Scratch space that one block after another uses.
type Scratch {
  // A block that has more bones than this isn't made.
  bone_limit: Size = most_block_bones,
  corners: Corners = [[0; block_size]; 3],
  unpacked: Unpacked = [[[0; lanes]; most_triangle_bones]; vectors],
  // The bones of the current window that each triangle uses.
  in_window: [u16; block_size] = [0; block_size],
  bones: List<u16> = [],
  users: List<Bits> = [],
}

// The triangles have to be listed in ascending order.
fn Scratch.listed_block(
  edit self,
  vertex_bones: [u64],
  triangles: [Triangle],
  listed: [u32],
) -> Block? {
  if not gather_listed(vertex_bones, triangles, listed, edit @corners) { return none }
  @block_of(listed.size, listed[0], listed)
}

// Makes a block of the first `count` places, unless they have too many bones.
fn Scratch.block_of(edit self, count: Size, first: Size, listed: [u32]) -> Block? {
  // Empty places repeat a vertex, so that they add no bones.
  spare = @corners[0][0]
  for corner in 0..3 { @corners[corner][count..].fill(spare) }
  @bones.clear()
  @users.clear()

  var next: Int = unpack(@corners, edit @unpacked)
  while u16.of(next) is some(lowest) {
    decreases 2 * possible_bones - next

    (used, gap) = look_through_window(@unpacked, lowest, edit @in_window)
    known = @bones.size
    var left = u64(used)
    for _ in 0..used.count_ones() {
      // A window at the very end wraps around to bones that were already found.
      @bones.push(u16.of(next + masks.first_set_bit(left)) else break)
      left = masks.clear_first_set_bit(left)
    }

    if @bones.size > @bone_limit { return none }
    @users.grow_to(@bones.size, bits.empty)
    find_users(@in_window, used, edit @users[known..])
    next += window_size + Int(gap)
  }

  sizes = count_bones(edit @users, bits.first_places(count))
  Block { first, listed, bones: @bones, users: @users, sizes }
}

// Fills `in_window` for the window that starts at `lowest`. Returns which of its bones are used at
// all, and the gap from its end to the next bone that is. Bone numbers wrap around here, so if
// there are no more, the gap leads past the last number.
simd fn look_through_window(
  unpacked: Unpacked,
  lowest: u16,
  edit in_window: [u16; block_size],
) -> (u16, u16) {
  var used = [u16(0); lanes], gaps = [u16.max_value(); lanes]
  for vector, twelve in unpacked[..] {
    var found = [u16(0); lanes]
    for place in 0..most_triangle_bones {
      for lane in 0..lanes {
        offset = twelve[place][lane] -% lowest
        found[lane] |= if offset < window_size { u16(1) << Int(offset) } else { 0 }
        gaps[lane] = min(gaps[lane], offset -% window_size)
      }
    }

    for lane in 0..lanes { in_window[vector * lanes + lane] = found[lane] }
    for lane in 0..lanes { used[lane] |= found[lane] }
  }

  var all_used = u16(0)
  for lane in 0..lanes { all_used |= used[lane] }
  (all_used, least(gaps))
}

// Fills a bitmap for each of the window's bones that's used.
simd fn find_users(in_window: [u16; block_size], used: u16, edit bitmaps: [Bits]) {
  var left = u64(used)
  for edit users in bitmaps {
    rest = masks.clear_first_set_bit(left)
    bone = u16.wrap(left ^ rest)
    left = rest
    for word in 0..bits.words {
      users[word] = masks.bitmask_x64(bit => in_window[64 * word + bit] & bone != 0)
    }
  }
}

// Clears the places that aren't present, and counts the bones of the rest.
simd fn count_bones(edit bitmaps: [Bits], present: Bits) -> Counts {
  var sizes = [bits.empty; 4]
  for edit users in bitmaps {
    users = bits.both(users, present)
    bits.count_up(edit sizes, users)
  }

  sizes
}
