// Finds a strip of vertices' strongest bones and packs them, with one vertex in each lane of a
// vector. Each loop over the lanes becomes a run of vector instructions.

import ./input { BonesPerVertex }
import ./loading { Loader, strip_size }
import ./network { Key, bone_of, padding, weight_of }
import ./rounding

// The number of vertices in a block, whose keys fill a vector.
const lanes = 8
const blocks = strip_size / lanes

// Shares are half as wide as keys, so vertices are packed two blocks at a time.
pub const pack_size = 2 * lanes

type Lane = Int where 0 <= it < lanes

// One key from each vertex of a block.
type Row = [Key; lanes]

// One strip after another is ranked into this.
pub type Ranking {
  // Each vertex's four strongest keys, their shares, and the total weight of its other keys.
  strongest: [[Row; 4]; blocks] = [[[padding; lanes]; 4]; blocks],
  shares: [[i32; strip_size]; 4] = [[0; strip_size]; 4],
  dropped: [[F64; lanes]; blocks] = [[0.0; lanes]; blocks],
}

pub fn Ranking.new() -> Ranking { Ranking {} }

// Runs the first `count` vertices through the networks. Returns whether they all have some weight.
pub simd fn Ranking.rank(edit self, loader: Loader, count: Size, keep: BonesPerVertex) -> Bool {
  require count <= strip_size

  var weighted = [0; lanes]
  for block in 0..count.ceil_div(lanes) {
    var lengths = [0; lanes], longest = 0
    for lane in 0..lanes { lengths[lane] = loader.lengths[block * lanes + lane] }
    for lane in 0..lanes { longest = max(longest, lengths[lane]) }

    var strongest = four_rows(loader, block, lengths, at: 0), dropped = [0.0; lanes], at: Size = 4
    for lane in 0..lanes {
      sorted = network.sort_four(column(strongest, lane))
      for place in 0..4 { strongest[place][lane] = sorted[place] }
    }

    while at < longest {
      more = four_rows(loader, block, lengths, at)
      for lane in 0..lanes {
        merged = network.merge(column(strongest, lane), column(more, lane))
        for place in 0..4 { strongest[place][lane] = merged.kept[place] }
        dropped[lane] += total(weights_of(merged.dropped))
      }

      at += 4
    }

    @strongest[block] = strongest
    @dropped[block] = dropped
    for lane in 0..lanes { weighted[lane] +%= Int(weight_of(strongest[0][lane]) > 0.0) }
    for lane in 0..lanes {
      var allowed = weights_of(column(strongest, lane))
      for place in 1..4 { allowed[place] *= F64(Int(place < keep)) }
      shares = rounding.to_shares(allowed)
      for place in 0..4 { @shares[place][block * lanes + lane] = shares[place] }
    }
  }

  weighted.sum() == count
}

// Four keys from each of a block's lists, or padding where a list has ended.
inline fn four_rows(loader: Loader, block: Size, lengths: [Int; lanes], at: Size) -> [Row; 4] {
  var lists = [[padding; 4]; lanes], rows = [[padding; lanes]; 4]
  for lane in 0..lanes {
    start = at + loader.starts[block * lanes + lane]
    four = loader.keys[start..start + 4]
    for place in 0..4 { lists[lane][place] = four[place] }
  }

  for place in 0..4 {
    for lane in 0..lanes { rows[place][lane] = lists[lane][place] }
  }

  for place in 0..4 {
    for lane in 0..lanes {
      rows[place][lane] = if at + place < lengths[lane] { rows[place][lane] } else { padding }
    }
  }

  rows
}

// Writes out the vertices that were ranked. The lists' size has to be rounded up to `pack_size`.
pub simd fn Ranking.pack(self, edit bones: [u64], edit weights: [u32], edit lost: [F32]) {
  require bones.size <= strip_size, weights.size == bones.size, lost.size == bones.size

  var first: Size = 0
  while first + pack_size <= bones.size {
    var packed = [u32(0); pack_size]
    for lane in 0..pack_size {
      at = first + lane
      bytes = rounding.to_bytes([@shares[0][at], @shares[1][at], @shares[2][at], @shares[3][at]])
      for place in 0..4 { packed[lane] |= u32.wrap(bytes[place]) <<% (8 * place) }
    }

    for lane in 0..pack_size { weights[first + lane] = packed[lane] }
    first += pack_size
  }

  // A bone whose byte is 0 is dropped too, so that it doesn't take a slot in a batch's table.
  for block in 0..bones.size / lanes {
    var bytes = [u64(0); lanes], kept = [u64(0); lanes], lost_parts = [0.0; lanes]
    for lane in 0..lanes { bytes[lane] = weights[block * lanes + lane] }
    for lane in 0..lanes {
      keys = column(@strongest[block], lane)
      dropped = @dropped[block][lane]
      var packed = u64(bone_of(keys[0])), lost_weight = dropped
      for place in 1..4 {
        is_kept = bytes[lane] & (0xff << (8 * place)) != 0
        packed |= u64(bone_of(if is_kept { keys[place] } else { keys[0] })) << (16 * place)
        lost_weight += if is_kept { 0.0 } else { weight_of(keys[place]) }
      }

      kept[lane] = packed
      lost_parts[lane] = lost_weight / (dropped + total(weights_of(keys)))
    }

    for lane in 0..lanes { bones[block * lanes + lane] = kept[lane] }
    for lane in 0..lanes { lost[block * lanes + lane] = F32(lost_parts[lane]) }
  }
}

inline fn column(rows: [Row; 4], lane: Lane) -> [Key; 4] {
  [rows[0][lane], rows[1][lane], rows[2][lane], rows[3][lane]]
}

inline fn weights_of(keys: [Key; 4]) -> [F64; 4] {
  [weight_of(keys[0]), weight_of(keys[1]), weight_of(keys[2]), weight_of(keys[3])]
}

inline fn total(weights: [F64; 4]) -> F64 { weights[0] + weights[1] + weights[2] + weights[3] }
