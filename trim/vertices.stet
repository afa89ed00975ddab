// Trims vertices a block at a time, with one vertex in each lane of a vector.

import arrays
import ./network { Key }
import ./rounding

// One bone's pull on a vertex. Only the proportions among a vertex's weights matter.
pub data Influence { bone: u16, weight: F32 }

// What's left of a vertex's list, strongest first. A place that isn't needed has a weight of 0, and
// repeats the first bone.
pub data Vertex {
  bones: [u16; 4],
  weights: [u8; 4],
  // The part of the original weight that belonged to dropped bones, from 0 to 1.
  lost: F32,
}

pub type BonesPerVertex = Int where 1 <= it <= 4

pub type TrimError =
  | wrong_counts(counted: Int, given: Int)
  | bad_weight(vertex: Int, bone: u16)
  | no_weight(vertex: Int)

pub TrimError is Shown {
  fn text(self) -> Text {
    match self {
      :wrong_counts(counted, given) =>
        "the counts add up to {counted}, but there are {given} influences"
      :bad_weight(vertex, bone) =>
        "bone {bone}'s weight on vertex {vertex} is negative or isn't finite"
      :no_weight(vertex) => "no bone has any weight on vertex {vertex}"
    }
  }
}

const lanes = 8

type Lane = Int where 0 <= it < lanes

// One key from each vertex of a block.
type Row = [Key; lanes]

pub fn trim(influences: [Influence], counts: [u32], keep: BonesPerVertex) -> List<Vertex> {
  counted = counts.sum(count => Int(count))
  if counted != influences.size { fail TrimError.wrong_counts(counted, influences.size) }

  var vertices = List<Vertex>(), block = Block {}, at: Size = 0
  for block_counts in counts.chunks(lanes) {
    block.clear(longest: block_counts.max() else panic("a chunk isn't empty"))
    for lane, count in block_counts {
      block.load(lane, influences[at..at + count], vertex: vertices.size + lane)
      at += count
    }

    // A lane with no weight would divide by zero.
    for lane in block_counts.size..lanes { block.rows[0][lane] = network.key_of(0, 1.0) }
    vertices.extend(trim_block(block.rows, keep)[..block_counts.size])
  }

  vertices
}

// The lists of a few vertices, each down a column of its own.
type Block {
  // There's always a multiple of four rows, since the network takes four keys at a time.
  rows: List<Row> = [],
  // Each key that's ever loaded gets the next number, and this has each bone's latest. That finds a
  // bone that's twice in one list without a search, and with nothing to clear between lists.
  latest_keys: List<Int> = [],
  key_count: Int = 0,
}

fn Block.clear(edit self, longest: u32) {
  // A list has one key for each different bone, however long it is.
  most_keys = min(Int(longest), 1 << 16)
  @rows.clear()
  @rows.grow_to(most_keys.round_up(4), [network.padding; lanes])
}

// Checks a vertex's list, and writes its keys down a lane.
fn Block.load(edit self, lane: Lane, influences: [Influence], vertex: Int) {
  first_key = @key_count + 1
  var has_weight = false
  for Influence { bone, weight } in influences {
    if not (0.0 <= weight <= F32.max_value()) { fail TrimError.bad_weight(vertex, bone) }
    has_weight |= weight > 0.0
    if bone >= @latest_keys.size { @latest_keys.grow_to(Int(bone) + 1, 0) }

    if @latest_keys[bone] < first_key {
      @key_count += 1
      @latest_keys[bone] = @key_count
      @rows[@key_count - first_key][lane] = network.key_of(bone, weight)
    } else {
      // A bone that's listed twice pulls with both weights.
      edit key = @rows[@latest_keys[bone] - first_key][lane]
      combined = F32(network.weight_of(key)) + weight
      if not combined.is_finite() { fail TrimError.bad_weight(vertex, bone) }
      key = network.key_of(bone, combined)
    }
  }

  if not has_weight { fail TrimError.no_weight(vertex) }
}

simd fn trim_block(rows: [Row], keep: BonesPerVertex) -> [Vertex; lanes] {
  var strongest = [[network.padding; lanes]; 4], dropped = [0.0; lanes], at: Size = 0
  while at + 4 <= rows.size {
    for lane in 0..lanes {
      merged = network.merge(column(strongest, 0, lane), column(rows, at, lane))
      for place in 0..4 { strongest[place][lane] = merged.kept[place] }
      dropped[lane] += total(arrays.map(merged.dropped, key => network.weight_of(key)))
    }

    at += 4
  }

  var bones = [u64(0); lanes], weights = [u32(0); lanes], lost = [F32(0); lanes]
  for lane in 0..lanes {
    vertex = finish(column(strongest, 0, lane), dropped[lane], keep)
    for place in 0..4 {
      bones[lane] |= u64(vertex.bones[place]) << (16 * place)
      weights[lane] |= u32(vertex.weights[place]) << (8 * place)
    }

    lost[lane] = vertex.lost
  }

  var vertices = [Vertex { bones: [0; 4], weights: [0; 4], lost: 0.0 }; lanes]
  for lane in 0..lanes {
    for place in 0..4 {
      vertices[lane].bones[place] = u16.wrap(bones[lane] >> (16 * place))
    }

    vertices[lane].weights = weights[lane].le_bytes()
    vertices[lane].lost = lost[lane]
  }

  vertices
}

inline fn column(rows: [Row], at: Size, lane: Lane) -> [Key; 4] {
  require at + 4 <= rows.size

  [rows[at][lane], rows[at + 1][lane], rows[at + 2][lane], rows[at + 3][lane]]
}

inline fn total(weights: [F64; 4]) -> F64 { weights[0] + weights[1] + weights[2] + weights[3] }

// Makes a vertex from its four strongest keys and the total weight of its others.
inline fn finish(keys: [Key; 4], dropped: F64, keep: BonesPerVertex) -> Vertex {
  weights = arrays.map(keys, key => network.weight_of(key))
  var allowed = copy weights
  for place in 1..4 {
    allowed[place] = if place < keep { weights[place] } else { 0.0 }
  }

  bytes = rounding.to_bytes(allowed)

  // A bone whose byte is 0 is dropped too, so that it doesn't take a slot in a batch's table.
  var bones = [network.bone_of(keys[0]); 4], lost = dropped
  for place in 1..4 {
    bones[place] = if bytes[place] > 0 { network.bone_of(keys[place]) } else { bones[0] }
    lost += if bytes[place] > 0 { 0.0 } else { weights[place] }
  }

  Vertex { bones, weights: bytes, lost: F32(lost / (dropped + total(weights))) }
}
