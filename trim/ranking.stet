// Finds a strip of vertices' strongest bones and packs them, with one vertex in each lane of a
// vector. Each loop over the lanes becomes a run of vector instructions.

import ./input { BonesPerVertex, LeastWeight }
import ./loading { Loader, strip_size }
import ./network { Key, are_strongest, bone_of, padding, weight_of }
import ./rounding
import ./rules { bone_at, byte_at, is_faint }
import ./wholes

// The number of vertices in a block, whose keys fill a vector.
const lanes = 8
const blocks = strip_size / lanes

// Shares are half as wide as keys, so vertices are packed two blocks at a time.
pub const pack_size = 2 * lanes

type Lane = Int where 0 <= it < lanes

// One key from each vertex of a block.
type Row = [Key; lanes]

// One strip after another is ranked into this.
pub type Ranking {
  // Each vertex's four strongest keys, their shares, and the total weight of its other keys.
  strongest: [[Row; 4]; blocks] = [[[padding; lanes]; 4]; blocks],
  shares: [[i32; strip_size]; 4] = [[0; strip_size]; 4],
  dropped: [[F64; lanes]; blocks] = [[0.0; lanes]; blocks],
}

pub fn Ranking.new() -> Ranking { Ranking {} }

pub spec fn Ranking.keys_of(self, vertex: Int) -> [Key; 4] {
  require 0 <= vertex < strip_size

  column(@strongest[vertex / lanes], vertex % lanes)
}

pub spec fn Ranking.shares_of(self, vertex: Int) -> [i32; 4] {
  require 0 <= vertex < strip_size

  [@shares[0][vertex], @shares[1][vertex], @shares[2][vertex], @shares[3][vertex]]
}

pub spec fn Ranking.whole_of(self, vertex: Int) -> F64 {
  require 0 <= vertex < strip_size

  whole_weight(@keys_of(vertex), @dropped[vertex / lanes][vertex % lanes])
}

pub spec fn are_in_proportion(shares: [i32; 4], keys: [Key; 4], keep: Int, total: F64) -> Bool {
  every place in 0..4 {
    place >= keep or rounding.is_share_of(shares[place], weight_of(keys[place]), total)
  }
}

// The shares are valid, and only go to the first `keep` keys, in proportion to their weights.
pub spec fn are_shared(shares: [i32; 4], keys: [Key; 4], keep: Int) -> Bool {
  opaque

  rounding.are_valid(shares)
    and (any total: F64 { are_in_proportion(shares, keys, keep, total) })
    and every place in 1..4 {
      shares[place] == 0 or (place < keep and weight_of(keys[place]) > 0.0)
    }
}

pub spec fn Ranking.has_weight(self, vertex: Int) -> Bool {
  require 0 <= vertex < strip_size

  weight_of(@keys_of(vertex)[0]) > 0.0
}

pub spec fn Ranking.is_ranked(self, loader: Loader, vertex: Int, keep: Int) -> Bool {
  require 0 <= vertex < strip_size

  are_strongest(@keys_of(vertex), loader.keys_of(vertex))
    and wholes.is_sum_of(@whole_of(vertex), loader.keys_of(vertex))
    and @whole_of(vertex) >= weight_of(@keys_of(vertex)[0])
    and if @has_weight(vertex) { are_shared(@shares_of(vertex), @keys_of(vertex), keep) }
}

// Runs the first `count` vertices through the networks. Returns whether they all have some weight.
pub simd fn Ranking.rank(edit self, loader: Loader, count: Size, keep: BonesPerVertex) -> Bool {
  require count <= strip_size
  proved require loader.is_ready(count)

  claim every vertex in 0..count { @is_ranked(loader, vertex, keep) }
  claim if result {
    every vertex in 0..count { @has_weight(vertex) }
  }

  var weighted = [0; lanes]
  for block in 0..count.ceil_div(lanes) {
    invariant every vertex in 0..block * lanes { @is_ranked(loader, vertex, keep) }
    invariant every lane in 0..lanes { 0 <= weighted[lane] <= block }
    invariant weighted.sum() <= min(block * lanes, count)
    invariant if weighted.sum() == min(block * lanes, count) {
      every vertex in 0..min(block * lanes, count) { @has_weight(vertex) }
    }

    spec before = self
    spec counted = weighted
    (strongest, dropped) = strongest_of(loader, block)
    @strongest[block] = strongest
    @dropped[block] = dropped
    for lane in 0..lanes { weighted[lane] +%= Int(weight_of(strongest[0][lane]) > 0.0) }
    prove every lane in 0..lanes {
      weighted[lane] == counted[lane] + Int(@has_weight(block * lanes + lane))
    }

    prove every lane in 0..lanes {
      block * lanes + lane < count or weighted[lane] == counted[lane]
    } by {
      prove are_strongest(column(strongest, lane), loader.keys_of(block * lanes + lane))
      prove block * lanes + lane < count or strongest[0][lane] == padding
    }

    prove weighted.sum() <= counted.sum() + min(lanes, count - block * lanes)
    prove every lane in 0..lanes {
      if block * lanes + lane < count
          and weighted.sum() == counted.sum() + min(lanes, count - block * lanes) {
        weighted[lane] == counted[lane] + 1
      }
    }

    for lane in 0..lanes {
      invariant every vertex in 0..block * lanes { @shares_of(vertex) == before.shares_of(vertex) }
      invariant every done in 0..lanes {
        if done < lane {
          @shares_of(block * lanes + done) == shares_for(column(strongest, done), keep)
        }
      }

      shares = shares_for(column(strongest, lane), keep)
      for place in 0..4 { @shares[place][block * lanes + lane] = shares[place] }
    }

    prove every vertex in 0..block * lanes { identical(@whole_of(vertex), before.whole_of(vertex)) }
    prove every lane in 0..lanes {
      identical(
        @whole_of(block * lanes + lane),
        whole_weight(column(strongest, lane), dropped[lane]),
      )
    }

    prove every vertex in 0..block * lanes { @is_ranked(loader, vertex, keep) } by {
      prove before.is_ranked(loader, vertex, keep)
      prove @keys_of(vertex) == before.keys_of(vertex)
    }

    prove every lane in 0..lanes { @is_ranked(loader, block * lanes + lane, keep) } by {
      prove @keys_of(block * lanes + lane) == column(strongest, lane)
      prove are_strongest(column(strongest, lane), loader.keys_of(block * lanes + lane))
      prove if @has_weight(block * lanes + lane) {
        are_shared(@shares_of(block * lanes + lane), column(strongest, lane), keep)
      }
    }

    prove every vertex in 0..block * lanes + lanes { @is_ranked(loader, vertex, keep) }
  }

  weighted.sum() == count
}

// Returns the four strongest keys of each of a block's vertices, and the weight of the others.
inline fn strongest_of(loader: Loader, block: Size) -> ([Row; 4], [F64; lanes]) {
  proved require block < blocks and loader.is_ready(strip_size)

  claim every lane in 0..lanes {
    are_strongest(column(result.0, lane), loader.keys_of(block * lanes + lane))
  }

  claim every lane in 0..lanes {
    wholes.is_sum_of(
      whole_weight(column(result.0, lane), result.1[lane]),
      loader.keys_of(block * lanes + lane),
    )
  }

  claim every lane in 0..lanes {
    whole_weight(column(result.0, lane), result.1[lane]) >= weight_of(result.0[0][lane])
  }

  var lengths = [0; lanes], longest = 0
  for lane in 0..lanes { lengths[lane] = loader.lengths[block * lanes + lane] }
  for lane in 0..lanes { longest = max(longest, lengths[lane]) }

  var strongest = four_rows(loader, block, lengths, at: 0), dropped = [0.0; lanes], at: Size = 4
  spec first = strongest
  for lane in 0..lanes {
    sorted = network.sort_four(column(strongest, lane))
    for place in 0..4 { strongest[place][lane] = sorted[place] }
  }

  prove every lane in 0..lanes {
    are_strongest(
      column(strongest, lane),
      loader.keys_of(block * lanes + lane)[..min(4, lengths[lane])],
    )
  } by {
    network.sorting_starts(column(first, lane), loader.keys_of(block * lanes + lane))
  }

  prove every lane in 0..lanes {
    wholes.is_rest_of(
      dropped[lane],
      column(strongest, lane),
      loader.keys_of(block * lanes + lane),
      at,
    )
  } by {
    wholes.sorting_drops_nothing(column(first, lane), loader.keys_of(block * lanes + lane))
  }

  while at < longest {
    invariant at <= longest + 4
    invariant every lane in 0..lanes {
      wholes.is_rest_of(
        dropped[lane],
        column(strongest, lane),
        loader.keys_of(block * lanes + lane),
        at,
      )
    }

    invariant every lane in 0..lanes {
      are_strongest(
        column(strongest, lane),
        loader.keys_of(block * lanes + lane)[..min(at, lengths[lane])],
      )
    }

    more = four_rows(loader, block, lengths, at)
    spec before = strongest
    spec rest = dropped
    for lane in 0..lanes {
      invariant every other in 0..lanes {
        identical(
          dropped[other],
          if other < lane {
            rest[other]
              + wholes.weight_in(network.merge(column(before, other), column(more, other)).dropped)
          } else {
            rest[other]
          },
        )
      }

      invariant every other in 0..lanes {
        column(strongest, other)
          == if other < lane {
            network.merge(column(before, other), column(more, other)).kept
          } else {
            column(before, other)
          }
      }

      merged = network.merge(column(strongest, lane), column(more, lane))
      for place in 0..4 { strongest[place][lane] = merged.kept[place] }
      dropped[lane] += total(weights_of(merged.dropped))
    }

    prove every lane in 0..lanes {
      are_strongest(
        column(strongest, lane),
        loader.keys_of(block * lanes + lane)[..min(at + 4, lengths[lane])],
      )
    } by {
      network.merging_goes_on(
        column(before, lane),
        column(more, lane),
        loader.keys_of(block * lanes + lane),
        at,
      )
    }

    prove every lane in 0..lanes {
      wholes.is_rest_of(
        dropped[lane],
        column(strongest, lane),
        loader.keys_of(block * lanes + lane),
        at + 4,
      )
    } by {
      spec merged = network.merge(column(before, lane), column(more, lane))
      prove column(strongest, lane) == merged.kept
      prove identical(dropped[lane], rest[lane] + wholes.weight_in(merged.dropped))
      wholes.merging_adds_the_dropped(
        rest[lane],
        column(before, lane),
        column(more, lane),
        loader.keys_of(block * lanes + lane),
        at,
      )
    }

    at += 4
  }

  prove every lane in 0..lanes {
    wholes.is_sum_of(
      whole_weight(column(strongest, lane), dropped[lane]),
      loader.keys_of(block * lanes + lane),
    ) and whole_weight(column(strongest, lane), dropped[lane]) >= weight_of(strongest[0][lane])
  } by {
    wholes.rest_makes_the_sum(
      dropped[lane],
      column(strongest, lane),
      loader.keys_of(block * lanes + lane),
      at,
    )
  }

  (strongest, dropped)
}

inline fn shares_for(keys: [Key; 4], keep: BonesPerVertex) -> [i32; 4] {
  claim if network.is_descending(keys)
      and network.is_key(keys[0])
      and keys[3] >= 0
      and weight_of(keys[0]) > 0.0 {
    are_shared(result, keys, keep)
  }

  var allowed = weights_of(keys)
  for place in 1..4 { allowed[place] *= F64(Int(place < keep)) }
  proof if network.is_descending(keys)
      and network.is_key(keys[0])
      and keys[3] >= 0
      and weight_of(keys[0]) > 0.0 {
    network.keys_are_in_order_of_weight(keys[0], keys[1])
    network.keys_are_in_order_of_weight(keys[1], keys[2])
    network.keys_are_in_order_of_weight(keys[2], keys[3])
    prove every place in 0..4 {
      allowed[place] == if place < keep { weight_of(keys[place]) } else { 0.0 }
    } by {
      cases place
    }

    prove rounding.can_share(allowed)
    prove are_in_proportion(
      rounding.to_shares(allowed),
      keys,
      keep,
      allowed[0] + allowed[1] + allowed[2] + allowed[3],
    )
  }

  rounding.to_shares(allowed)
}

// Four keys from each of a block's lists, or padding where a list has ended.
inline fn four_rows(loader: Loader, block: Size, lengths: [Int; lanes], at: Size) -> [Row; 4] {
  proved require block < blocks and loader.is_ready(strip_size)
  proved require every lane in 0..lanes { lengths[lane] == loader.lengths[block * lanes + lane] }

  claim every lane in 0..lanes {
    network.are_next(column(result, lane), loader.keys_of(block * lanes + lane), at)
  }

  var lists = [[padding; 4]; lanes], rows = [[padding; lanes]; 4]
  for lane in 0..lanes {
    start = at + loader.starts[block * lanes + lane]
    four = loader.keys[start..start + 4]
    for place in 0..4 { lists[lane][place] = four[place] }
  }

  for place in 0..4 {
    for lane in 0..lanes { rows[place][lane] = lists[lane][place] }
  }

  for place in 0..4 {
    for lane in 0..lanes {
      rows[place][lane] = if at + place < lengths[lane] { rows[place][lane] } else { padding }
    }
  }

  rows
}

pub spec fn Ranking.places_of(
  self,
  vertex: Int,
  keep: BonesPerVertex,
  least: LeastWeight,
) -> BonesPerVertex {
  require 0 <= vertex < strip_size

  places_for(@keys_of(vertex), @whole_of(vertex), keep, least)
}

// The keys that have places end at the first faint one after the strongest, or else at `keep`.
pub spec fn ends_at_faint(
  places: Int,
  keys: [Key; 4],
  whole: F64,
  keep: BonesPerVertex,
  least: F32,
) -> Bool {
  1 <= places <= keep
    and (places == keep or is_faint(weight_of(keys[places]), whole, least))
    and every place in 1..4 {
      place >= places or not is_faint(weight_of(keys[place]), whole, least)
    }
}

// Shares out the first `count` vertices' weights again, without the keys that are under the least
// weight. Those stay among the strongest, so `pack` finds that their bytes are 0 and they're lost.
pub simd fn Ranking.drop_faint(edit self, count: Size, keep: BonesPerVertex, least: LeastWeight) {
  require count <= strip_size

  claim identical(@strongest, old @strongest) and identical(@dropped, old @dropped)
  claim every vertex in 0..count {
    @shares_of(vertex) == shares_for(@keys_of(vertex), @places_of(vertex, keep, least))
  }

  for block in 0..count.ceil_div(lanes) {
    for lane in 0..lanes {
      invariant every vertex in 0..block * lanes + lane {
        @shares_of(vertex) == shares_for(@keys_of(vertex), @places_of(vertex, keep, least))
      }

      keys = column(@strongest[block], lane)
      whole = whole_weight(keys, @dropped[block][lane])
      shares = shares_for(keys, places_for(keys, whole, keep, least))
      for place in 0..4 { @shares[place][block * lanes + lane] = shares[place] }
    }
  }
}

// How many of a vertex's keys get a share. The first does even if it's under the least weight,
// since the bytes have to add up to 255.
inline fn places_for(
  keys: [Key; 4],
  whole: F64,
  keep: BonesPerVertex,
  least: LeastWeight,
) -> BonesPerVertex {
  claim if least > 0.0 { ends_at_faint(result, keys, whole, keep, least) }

  var places = keep
  for place in reverse 1..4 {
    places = if F32(weight_of(keys[place]) / whole) < least { min(place, keep) } else { places }
  }

  places
}

// The weights are the shares, rounded.
pub spec fn are_rounded(weights: u32, shares: [i32; 4]) -> Bool {
  opaque

  if rounding.are_valid(shares) {
    rules.add_up(weights)
      and byte_at(weights, 0) >= byte_at(weights, 1) >= byte_at(weights, 2) >= byte_at(weights, 3)
      and every place in 0..4 { rounding.is_near(byte_at(weights, place), shares[place]) }
  }
}

// Each place has its key's bone, or the first one if it has no weight.
pub spec fn are_kept(bones: u64, weights: u32, keys: [Key; 4]) -> Bool {
  opaque

  every place in 0..4 {
    bone_at(bones, place) == bone_of(keys[if byte_at(weights, place) > 0 { place } else { 0 }])
  }
}

// Writes out the vertices that were ranked. The lists' size has to be rounded up to `pack_size`.
pub simd fn Ranking.pack(self, edit bones: [u64], edit weights: [u32], edit lost: [F32]) {
  require bones.size <= strip_size, weights.size == bones.size, lost.size == bones.size

  claim if bones.size % pack_size == 0 {
    every vertex in 0..bones.size {
      are_rounded(weights[vertex], @shares_of(vertex))
        and are_kept(bones[vertex], weights[vertex], @keys_of(vertex))
    }
  }

  var first: Size = 0
  while first + pack_size <= bones.size {
    invariant every vertex in 0..first { are_rounded(weights[vertex], @shares_of(vertex)) }

    var packed = [u32(0); pack_size]
    for lane in 0..pack_size {
      at = first + lane
      packed[lane] =
        packed_weights([@shares[0][at], @shares[1][at], @shares[2][at], @shares[3][at]])
    }

    for lane in 0..pack_size { weights[first + lane] = packed[lane] }
    first += pack_size
  }

  // A bone whose byte is 0 is dropped too, so that it doesn't take a slot in a batch's table.
  for block in 0..bones.size / lanes {
    var bytes = [u64(0); lanes], kept = [u64(0); lanes], lost_parts = [0.0; lanes]
    for lane in 0..lanes { bytes[lane] = weights[block * lanes + lane] }
    for lane in 0..lanes {
      invariant every done in 0..lane {
        are_kept(kept[done], weights[block * lanes + done], column(@strongest[block], done))
      }

      keys = column(@strongest[block], lane)
      dropped = @dropped[block][lane]
      (packed, lost_weight) = packed_bones(keys, bytes[lane], dropped)
      kept[lane] = packed
      lost_parts[lane] = lost_weight / whole_weight(keys, dropped)
    }

    for lane in 0..lanes { bones[block * lanes + lane] = kept[lane] }
    for lane in 0..lanes { lost[block * lanes + lane] = F32(lost_parts[lane]) }
  }
}

inline fn packed_weights(shares: [i32; 4]) -> u32 {
  claim are_rounded(result, shares)

  bytes = rounding.to_bytes(shares)
  var packed = u32(0)
  for place in 0..4 { packed |= u32.wrap(bytes[place]) <<% (8 * place) }
  prove if rounding.are_valid(shares) {
    every place in 0..4 { byte_at(packed, place) == bytes[place] }
  }

  packed
}

// Returns the bones that have a byte, and adds the others' weight to what was dropped.
inline fn packed_bones(keys: [Key; 4], bytes: u64, dropped: F64) -> (u64, F64) {
  claim are_kept(result.0, u32.wrap(bytes), keys)

  var packed = u64(bone_of(keys[0])), lost_weight = dropped
  for place in 1..4 {
    invariant every done in 0..4 {
      if done < place {
        bone_at(packed, done)
          == bone_of(keys[if byte_at(u32.wrap(bytes), done) > 0 { done } else { 0 }])
      }
    }

    is_kept = bytes & (0xff << (8 * place)) != 0
    packed |= u64(bone_of(if is_kept { keys[place] } else { keys[0] })) << (16 * place)
    lost_weight += if is_kept { 0.0 } else { weight_of(keys[place]) }
  }

  (packed, lost_weight)
}

inline fn column(rows: [Row; 4], lane: Lane) -> [Key; 4] {
  [rows[0][lane], rows[1][lane], rows[2][lane], rows[3][lane]]
}

inline fn weights_of(keys: [Key; 4]) -> [F64; 4] {
  [weight_of(keys[0]), weight_of(keys[1]), weight_of(keys[2]), weight_of(keys[3])]
}

inline fn whole_weight(keys: [Key; 4], dropped: F64) -> F64 { dropped + total(weights_of(keys)) }

inline fn total(weights: [F64; 4]) -> F64 { weights[0] + weights[1] + weights[2] + weights[3] }
