// Narrows vertices' bones to slots in a batch's table, and writes those beside their weights.

import masks
import parallel
import ../trim/input { possible_bones }
import ../trim/rules { bone_at, byte_at }
import ../trim/vertices { Trimmed }

pub const vertex_size = 8

// The number of vertices that a core packs at a time.
const run_size = 1 << 12

// A chosen vertex has a bone that the table doesn't.
pub data NotInTable {}

// The vertex at `index` has these weights, and its slots in the table hold these bones.
pub spec fn is_copy(bytes: [u8], index: Int, table: [u16], bones: u64, weights: u32) -> Bool {
  0 <= index and (index + 1) * vertex_size <= bytes.size and every place in 0..4 {
    table.get(bytes[index * vertex_size + place]) == bone_at(bones, place)
      and bytes[index * vertex_size + 4 + place] == byte_at(weights, place)
  }
}

pub spec fn are_copies(bytes: [u8], table: [u16], vertices: Trimmed, chosen: [u32]) -> Bool {
  opaque

  bytes.size == chosen.size * vertex_size and every index, source in chosen {
    source < min(vertices.bones.size, vertices.weights.size)
      and is_copy(bytes, index, table, vertices.bones[source], vertices.weights[source])
  }
}

// The table has all of a vertex's bones, if it exists.
pub spec fn has_bones_of(table: [u16], vertex_bones: [u64], vertex: u32) -> Bool {
  vertex >= vertex_bones.size
    or every place in 0..4 { table.has(bone_at(vertex_bones[vertex], place)) }
}

// The table has to be in ascending order.
pub fn pack(vertices: Trimmed, chosen: [u32], table: [u16]) -> List<u8> {
  require table.size <= 256

  claim if succeeds { are_copies(result, table, vertices, chosen) }
  claim if every vertex in chosen { has_bones_of(table, vertices.bones, vertex) } { succeeds }

  stretches = stretches_of(table)
  var bytes = List.filled(chosen.size * vertex_size, u8(0))
  var have_slots = List.filled(chosen.size.ceil_div(run_size), false)
  parallel.each_index(have_slots.size, run => {
    invariant every index in 0..min(run * run_size, chosen.size) {
      if have_slots[index / run_size] {
        is_packed_vertex(bytes, index, stretches, vertices, chosen[index])
      }
    }

    invariant if every vertex in chosen { has_bones_of(table, vertices.bones, vertex) } {
      every done in 0..run { have_slots[done] }
    }

    first = run * run_size
    sources = chosen.chunk_up_to(run, run_size)
    edit packed = bytes.chunk_up_to(run, run_size * vertex_size)
    have_slots[run] = pack_run(vertices, sources, stretches, edit packed)
    prove every index in first..first + sources.size {
      if have_slots[run] {
        is_packed_vertex(packed, index - first, stretches, vertices, chosen[index])
      }
    }
  })

  if have_slots.has(false) { fail NotInTable {} }
  bytes
}

// Bones whose numbers follow one another, and whose slots therefore do too. Most tables are just a
// few of these, so a vector can try them all in less time than its lanes could look their bones up.
type Stretch { first_bone: u16, first_slot: u16, size: u16 }

const no_slot = u16.max_value()

spec fn slot_in(stretches: [Stretch], bone: u16) -> u16 {
  last = stretches.last() else return no_slot
  offset = bone -% last.first_bone
  if offset < last.size {
    last.first_slot +% offset
  } else {
    slot_in(stretches[..stretches.size - 1], bone)
  }
}

fn stretches_of(table: [u16]) -> List<Stretch> {
  require table.size <= 256

  claim every bone: u16 {
    if table.has(bone) {
      table.get(slot_in(result, bone)) == bone
    } else {
      slot_in(result, bone) == no_slot
    }
  }

  var stretches = List<Stretch>()
  for slot, bone in table {
    invariant if stretches.last() is some(last) {
      last.first_slot + last.size == slot and last.first_bone + last.size <= possible_bones
    }

    if edit stretches.last() is some(last) and bone - last.first_bone == last.size {
      last.size += 1
    } else {
      stretches.push(Stretch { first_bone: bone, first_slot: u16(slot), size: 1 })
    }
  }

  stretches
}

spec fn has_slots(stretches: [Stretch], bones: u64) -> Bool {
  every place in 0..4 { slot_in(stretches, bone_at(bones, place)) <= u8.max_value() }
}

spec fn is_packed(bytes: [u8], index: Int, stretches: [Stretch], bones: u64, weights: u32) -> Bool {
  0 <= index and (index + 1) * vertex_size <= bytes.size and every place in 0..4 {
    bytes[index * vertex_size + place] == slot_in(stretches, bone_at(bones, place))
      and bytes[index * vertex_size + 4 + place] == byte_at(weights, place)
  }
}

spec fn is_packed_vertex(
  bytes: [u8],
  index: Int,
  stretches: [Stretch],
  vertices: Trimmed,
  source: u32,
) -> Bool {
  source < min(vertices.bones.size, vertices.weights.size)
    and is_packed(bytes, index, stretches, vertices.bones[source], vertices.weights[source])
}

// A vector has a 16-bit lane for each of this many vertices.
const lanes = 32
const block_size = 8 * lanes

// Returns whether every bone has a slot.
fn pack_run(vertices: Trimmed, chosen: [u32], stretches: [Stretch], edit bytes: [u8]) -> Bool {
  proved require bytes.size == chosen.size * vertex_size

  claim if result {
    every index, source in chosen { is_packed_vertex(bytes, index, stretches, vertices, source) }
  }

  claim result or any source in chosen {
    source < vertices.bones.size and not has_slots(stretches, vertices.bones[source])
  }

  all_bones = vertices.bones[..]
  all_weights = vertices.weights[..all_bones.size]

  var bones = [u64(0); block_size], weights = [u32(0); block_size]
  for block in 0..chosen.size.ceil_div(block_size) {
    start = block * block_size
    sources = chosen[start..min(start + block_size, chosen.size)]
    for index, source in sources {
      invariant every done in 0..index {
        sources[done] < all_bones.size
          and bones[done] == all_bones[sources[done]]
          and weights[done] == all_weights[sources[done]]
      }

      (bones[index], weights[index]) = (all_bones[source], all_weights[source])
    }

    edit packed = bytes[start * vertex_size..(start + sources.size) * vertex_size]
    if sources.size == block_size {
      if not pack_block(bones, weights, stretches, edit packed) { return false }
    } else {
      // The last vector's spare lanes repeat a vertex.
      var padded = [u8(0); block_size * vertex_size]
      padded_size = sources.size.round_up(lanes)
      edit vectors = padded[..padded_size * vertex_size]
      bones[sources.size..padded_size].fill(all_bones[sources[0]])
      if not pack_block(bones, weights, stretches, edit vectors) { return false }
      packed.copy_from(vectors[..packed.size])
    }

    prove every index in start..start + sources.size {
      is_packed_vertex(packed, index - start, stretches, vertices, chosen[index])
    }
  }

  true
}

// Packs as many whole vectors of vertices as `bytes` has room for, and returns whether every bone
// has a slot.
simd fn pack_block(
  bones: [u64; block_size],
  weights: [u32; block_size],
  stretches: [Stretch],
  edit bytes: [u8],
) -> Bool {
  require bytes.size <= block_size * vertex_size
  proved require bytes.size % (lanes * vertex_size) == 0

  claim if result {
    every index in 0..bytes.size / vertex_size {
      is_packed(bytes, index, stretches, bones[index], weights[index])
    }
  }

  claim result
    or any index in 0..bytes.size / vertex_size { not has_slots(stretches, bones[index]) }

  var highest = [u16(0); lanes], at: Size = 0
  while (at + lanes) * vertex_size <= bytes.size {
    invariant if every index in 0..at { has_slots(stretches, bones[index]) } {
      every lane in 0..lanes { highest[lane] <= u8.max_value() }
    }

    slots = slots_of(bones, at, stretches)
    spec before = highest
    var pairs = [[u16(0); lanes]; 2]
    for lane in 0..lanes {
      invariant every done in 0..lane {
        highest[done] == max(
          before[done],
          max(max(slots[0][done], slots[1][done]), max(slots[2][done], slots[3][done])),
        )
          and pairs[0][done] == slots[0][done] | slots[1][done] <<% 8
          and pairs[1][done] == slots[2][done] | slots[3][done] <<% 8
      }

      for place in 0..4 { highest[lane] = max(highest[lane], slots[place][lane]) }
      for pair in 0..2 {
        pairs[pair][lane] = slots[2 * pair][lane] | slots[2 * pair + 1][lane] <<% 8
      }
    }

    for lane in 0..lanes {
      invariant every index in 0..at + lane {
        if highest[index % lanes] <= u8.max_value() {
          is_packed(bytes, index, stretches, bones[index], weights[index])
        }
      }

      store_vertex(edit bytes, at + lane, pairs[0][lane], pairs[1][lane], weights[at + lane])
      prove if highest[lane] <= u8.max_value() {
        is_packed(bytes, at + lane, stretches, bones[at + lane], weights[at + lane])
      } by {
        prove u8.wrap(pairs[0][lane]) == slots[0][lane] and pairs[0][lane] >> 8 == slots[1][lane]
        prove u8.wrap(pairs[1][lane]) == slots[2][lane] and pairs[1][lane] >> 8 == slots[3][lane]
      }
    }

    at += lanes
  }

  masks.bitmask_x32(lane => highest[lane] > u8.max_value()) == 0
}

// `low` and `high` each hold two slots.
inline fn store_vertex(edit bytes: [u8], index: Size, low: u16, high: u16, weights: u32) {
  require (index + 1) * vertex_size <= bytes.size

  spec start = index * vertex_size
  claim every at in 0..start { bytes[at] == (old bytes)[at] }
  claim bytes[start] == u8.wrap(low) and bytes[start + 1] == low >> 8
  claim bytes[start + 2] == u8.wrap(high) and bytes[start + 3] == high >> 8
  claim every place in 0..4 { bytes[start + 4 + place] == byte_at(weights, place) }

  bytes.store_le64(index * vertex_size, u64(low) | u64(high) << 16 | u64(weights) << 32)
}

// The slots of a vector of vertices, with a row for each place.
inline fn slots_of(bones: [u64; block_size], at: Size, stretches: [Stretch]) -> [[u16; lanes]; 4] {
  require at + lanes <= block_size

  claim every place in 0..4 {
    every lane in 0..lanes {
      result[place][lane] == slot_in(stretches, bone_at(bones[at + lane], place))
    }
  }

  var unpacked = [[u16(0); lanes]; 4], slots = [[no_slot; lanes]; 4]
  for lane in 0..lanes {
    invariant every place in 0..4 {
      every done in 0..lane { unpacked[place][done] == bone_at(bones[at + done], place) }
    }

    for place in 0..4 {
      unpacked[place][lane] = u16.wrap(bones[at + lane] >> (16 * place))
    }
  }

  for tried, stretch in stretches {
    for place in 0..4 {
      for lane in 0..lanes {
        invariant every row in 0..4 {
          every other in 0..lanes {
            slots[row][other] == slot_in(
              stretches[..tried + Int(row < place or (row == place and other < lane))],
              unpacked[row][other],
            )
          }
        }

        // A bone that's before the stretch wraps around, to a number that's past its end.
        offset = unpacked[place][lane] -% stretch.first_bone
        slots[place][lane] = if offset < stretch.size {
          stretch.first_slot +% offset
        } else {
          slots[place][lane]
        }
      }
    }
  }

  slots
}
