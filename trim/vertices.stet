// Trims vertices a block at a time, with one vertex in each lane of a vector.

import parallel
import ./network { Key, weight_of }
import ./rounding

// One bone's pull on a vertex. Only the proportions among a vertex's weights matter.
pub data Influence { bone: u16, weight: F32 }

// The trimmed vertices, with a list for each field, so that a whole vector is stored at once.
pub data Trimmed {
  // Four bones of 16 bits each, with the strongest in the lowest bits. A place that isn't needed
  // repeats the strongest.
  bones: List<u64>,
  // Their four weights, of 8 bits each.
  weights: List<u32>,
  lost: List<F32>,
}

pub inline fn unpack_bones(bones: u64) -> [u16; 4] {
  [u16.wrap(bones), u16.wrap(bones >> 16), u16.wrap(bones >> 32), u16.wrap(bones >> 48)]
}

pub type BonesPerVertex = Int where 1 <= it <= 4

pub type TrimError =
  | wrong_counts(counted: Int, given: Int)
  | bad_weight(vertex: Int, bone: u16)
  | no_weight(vertex: Int)

pub TrimError is Shown {
  fn text(self) -> Text {
    match self {
      :wrong_counts(counted, given) =>
        "the counts add up to {counted}, but there are {given} influences"
      :bad_weight(vertex, bone) =>
        "bone {bone}'s weight on vertex {vertex} is negative or isn't finite"
      :no_weight(vertex) => "no bone has any weight on vertex {vertex}"
    }
  }
}

const lanes = 8
const bone_count = 1 << 16

// The number of vertices that a core takes at a time. It's a multiple of `lanes`, and small enough
// that a u32 can count their keys.
const run_size = 1 << 14

type Lane = Int where 0 <= it < lanes

// One key from each vertex of a block.
type Row = [Key; lanes]

pub fn trim(influences: [Influence], counts: [u32], keep: BonesPerVertex) -> Trimmed {
  var run_starts: List<Int> = [0], counted = 0
  for run in counts.chunks(run_size) {
    counted += run.sum(count => Int(count))
    run_starts.push(counted)
  }

  if counted != influences.size { fail TrimError.wrong_counts(counted, influences.size) }

  padded_size = counts.size.round_up(lanes)
  var bones = List.filled(padded_size, u64(0)), weights = List.filled(padded_size, u32(0))
  var lost = List.filled(padded_size, F32(0))
  parallel.each_index(run_starts.size - 1, run => {
    trim_run(
      influences[run_starts[run]..run_starts[run + 1]],
      counts.chunk_up_to(run, run_size),
      run * run_size,
      keep,
      edit bones.chunk_up_to(run, run_size),
      edit weights.chunk_up_to(run, run_size),
      edit lost.chunk_up_to(run, run_size),
    )
  })

  bones.truncate(counts.size)
  weights.truncate(counts.size)
  lost.truncate(counts.size)
  Trimmed { bones, weights, lost }
}

// Trims the vertices from `first_vertex` on. The outputs have room for a whole last block.
fn trim_run(
  influences: [Influence],
  counts: [u32],
  first_vertex: Size,
  keep: BonesPerVertex,
  edit bones: [u64],
  edit weights: [u32],
  edit lost: [F32],
) {
  var block = Block {}, at: Size = 0
  for first in 0..counts.size by lanes {
    end = first + lanes
    block_counts = counts[first..min(end, counts.size)]
    block.clear(longest: block_counts.max() else panic("a block isn't empty"))
    for lane, count in block_counts {
      block.load(lane, influences[at..at + count], vertex: first_vertex + first + lane)
      at += count
    }

    // A lane with no weight would divide by zero.
    for lane in block_counts.size..lanes { block.rows[0][lane] = network.key_of(0, 1.0) }
    trim_block(
      block.rows,
      keep,
      edit bones[first..end],
      edit weights[first..end],
      edit lost[first..end],
    )
  }
}

// The lists of a few vertices, each down a column of its own.
type Block {
  // There's always a multiple of four rows, since the network takes four keys at a time.
  rows: List<Row> = [],
  // Each key that's ever loaded gets the next number, and this has each bone's latest. That finds a
  // bone that's twice in one list without a search, and with nothing to clear between lists.
  latest_keys: List<u32> = List.filled(bone_count, 0),
  key_count: u32 = 0,
}

fn Block.clear(edit self, longest: u32) {
  // A list has one key for each different bone, however long it is.
  most_keys = min(Int(longest), bone_count)
  @rows.clear()
  @rows.grow_to(most_keys.round_up(4), [network.padding; lanes])
}

// Checks a vertex's list, and writes its keys down a lane.
fn Block.load(edit self, lane: Lane, influences: [Influence], vertex: Int) {
  first_key = @key_count + 1
  edit rows = @rows[..]
  edit latest_keys = @latest_keys[..bone_count]
  var key_count = @key_count, has_weight = false
  for Influence { bone, weight } in influences {
    if not (0.0 <= weight <= F32.max_value()) { fail TrimError.bad_weight(vertex, bone) }
    has_weight |= weight > 0.0

    if latest_keys[bone] < first_key {
      key_count += 1
      latest_keys[bone] = key_count
      rows[key_count - first_key][lane] = network.key_of(bone, weight)
    } else {
      // A bone that's listed twice pulls with both weights.
      edit key = rows[latest_keys[bone] - first_key][lane]
      combined = F32(weight_of(key)) + weight
      if not combined.is_finite() { fail TrimError.bad_weight(vertex, bone) }
      key = network.key_of(bone, combined)
    }
  }

  @key_count = key_count
  if not has_weight { fail TrimError.no_weight(vertex) }
}

// Each stage has its own loop over the lanes, which becomes a run of vector instructions.
simd fn trim_block(
  rows: [Row],
  keep: BonesPerVertex,
  edit bones: [u64],
  edit weights: [u32],
  edit lost: [F32],
) {
  require bones.size == lanes, weights.size == lanes, lost.size == lanes

  var strongest = [[network.padding; lanes]; 4], dropped = [0.0; lanes], at: Size = 0
  while at + 4 <= rows.size {
    for lane in 0..lanes {
      more = [rows[at][lane], rows[at + 1][lane], rows[at + 2][lane], rows[at + 3][lane]]
      merged = network.merge(column(strongest, lane), more)
      for place in 0..4 { strongest[place][lane] = merged.kept[place] }
      dropped[lane] += total(weights_of(merged.dropped))
    }

    at += 4
  }

  var bytes = [[i32(0); lanes]; 4]
  for lane in 0..lanes {
    var allowed = weights_of(column(strongest, lane))
    for place in 1..4 { allowed[place] *= F64(Int(place < keep)) }
    rounded = rounding.to_bytes(rounding.to_shares(allowed))
    for place in 0..4 { bytes[place][lane] = rounded[place] }
  }

  for lane in 0..lanes {
    var packed = u32(0)
    for place in 0..4 { packed |= u32.wrap(bytes[place][lane]) <<% (8 * place) }
    weights[lane] = packed
  }

  // A bone whose byte is 0 is dropped too, so that it doesn't take a slot in a batch's table.
  for lane in 0..lanes {
    keys = column(strongest, lane)
    var packed = u64(network.bone_of(keys[0])), lost_weight = dropped[lane]
    for place in 1..4 {
      is_kept = bytes[place][lane] > 0
      packed |= u64(network.bone_of(if is_kept { keys[place] } else { keys[0] })) << (16 * place)
      lost_weight += if is_kept { 0.0 } else { weight_of(keys[place]) }
    }

    bones[lane] = packed
    lost[lane] = F32(lost_weight / (dropped[lane] + total(weights_of(keys))))
  }
}

inline fn column(rows: [Row; 4], lane: Lane) -> [Key; 4] {
  [rows[0][lane], rows[1][lane], rows[2][lane], rows[3][lane]]
}

inline fn weights_of(keys: [Key; 4]) -> [F64; 4] {
  [weight_of(keys[0]), weight_of(keys[1]), weight_of(keys[2]), weight_of(keys[3])]
}

inline fn total(weights: [F64; 4]) -> F64 { weights[0] + weights[1] + weights[2] + weights[3] }
