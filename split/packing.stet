// Narrows vertices' bones to slots in a batch's table, and writes those beside their weights.

import masks
import ../trim/vertices { Trimmed }

pub const vertex_size = 8

// The number of vertices that a core packs at a time.
const run_size = 1 << 12

// A chosen vertex has a bone that the table doesn't.
pub data NotInTable {}

// The table has to be in ascending order.
pub fn pack(vertices: Trimmed, chosen: [u32], table: [u16]) -> List<u8> {
  stretches = stretches_of(table)
  var bytes = List.filled(chosen.size * vertex_size, u8(0))
  bytes.parallel_chunks(run_size * vertex_size, (start, edit run) => {
    first = start / vertex_size
    pack_run(vertices, chosen[first..first + run.size / vertex_size], stretches, edit run)
  })

  bytes
}

// Bones whose numbers follow one another, and whose slots therefore do too. Most tables are just a
// few of these, so a vector can try them all in less time than its lanes could look their bones up.
type Stretch { first_bone: u16, first_slot: u16, size: u16 }

fn stretches_of(table: [u16]) -> List<Stretch> {
  var stretches = List<Stretch>()
  for slot, bone in table {
    if edit stretches.last() is some(last) and bone - last.first_bone == last.size {
      last.size += 1
    } else {
      stretches.push(Stretch { first_bone: bone, first_slot: u16(slot), size: 1 })
    }
  }

  stretches
}

// A vector has a 16-bit lane for each of this many vertices.
const lanes = 32
const block_size = 8 * lanes

fn pack_run(vertices: Trimmed, chosen: [u32], stretches: [Stretch], edit bytes: [u8]) {
  all_bones = vertices.bones[..]
  all_weights = vertices.weights[..all_bones.size]

  var bones = [u64(0); block_size], weights = [u32(0); block_size]
  for start in 0..chosen.size by block_size {
    sources = chosen[start..min(start + block_size, chosen.size)]
    for index, source in sources {
      (bones[index], weights[index]) = (all_bones[source], all_weights[source])
    }

    edit packed = bytes[start * vertex_size..]
    if sources.size == block_size {
      pack_block(bones, weights, stretches, edit packed[..block_size * vertex_size])
    } else {
      // The last vector's spare lanes repeat a vertex.
      var padded = [u8(0); block_size * vertex_size]
      padded_size = sources.size.round_up(lanes)
      bones[sources.size..padded_size].fill(all_bones[sources[0]])
      pack_block(bones, weights, stretches, edit padded[..padded_size * vertex_size])
      packed.copy_from(padded[..packed.size])
    }
  }
}

const no_slot = u16.max_value()

// Packs as many whole vectors of vertices as `bytes` has room for.
simd fn pack_block(
  bones: [u64; block_size],
  weights: [u32; block_size],
  stretches: [Stretch],
  edit bytes: [u8],
) {
  require bytes.size <= block_size * vertex_size

  var highest = [u16(0); lanes], at: Size = 0
  while (at + lanes) * vertex_size <= bytes.size {
    var unpacked = [[u16(0); lanes]; 4], slots = [[no_slot; lanes]; 4]
    for lane in 0..lanes {
      for place in 0..4 {
        unpacked[place][lane] = u16.wrap(bones[at + lane] >> (16 * place))
      }
    }

    for stretch in stretches {
      for place in 0..4 {
        for lane in 0..lanes {
          // A bone that's before the stretch wraps around, to a number that's past its end.
          offset = unpacked[place][lane] -% stretch.first_bone
          slots[place][lane] = if offset < stretch.size {
            stretch.first_slot +% offset
          } else {
            slots[place][lane]
          }
        }
      }
    }

    var pairs = [[u16(0); lanes]; 2]
    for lane in 0..lanes {
      for place in 0..4 { highest[lane] = max(highest[lane], slots[place][lane]) }
      for pair in 0..2 {
        pairs[pair][lane] = slots[2 * pair][lane] | slots[2 * pair + 1][lane] <<% 8
      }
    }

    for lane in 0..lanes {
      four = u64(pairs[0][lane]) | u64(pairs[1][lane]) << 16
      bytes.store_le64((at + lane) * vertex_size, four | u64(weights[at + lane]) << 32)
    }

    at += lanes
  }

  if masks.bitmask_x32(lane => highest[lane] > u8.max_value()) != 0 { fail NotInTable {} }
}
