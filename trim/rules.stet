// What trimming promises, in terms of the caller's own lists. Only claims use this.

import ./input { Influence }
import ./wholes { is_whole_of }

// Where a vertex's list starts among the influences.
pub spec fn start_of(counts: [u32], vertex: Int) -> Int {
  require 0 <= vertex <= counts.size

  counts[..vertex].sum()
}

pub spec fn list_of(influences: [Influence], counts: [u32], vertex: Int) -> [Influence] {
  require 0 <= vertex < counts.size

  start = start_of(counts, vertex)
  if start + counts[vertex] > influences.size { return [] }
  influences[start..start + counts[vertex]]
}

pub proof fn lists_follow_one_another(counts: [u32]) {
  claim every vertex in 0..counts.size {
    0 <= start_of(counts, vertex) and start_of(counts, vertex) + counts[vertex] <= counts.sum()
  }

  claim every later in 0..counts.size {
    every vertex in 0..later {
      start_of(counts, vertex) + counts[vertex] <= start_of(counts, later)
    }
  }
}

// A bone pulls with the sum of its weights. That's only rounded to an F32 once, so that small
// weights aren't lost, and their order hardly ever matters (NOTES.md).
pub spec fn weight_on(list: [Influence], bone: u16) -> F32 { F32(sum_on(list, bone)) }

pub spec fn sum_on(list: [Influence], bone: u16) -> F64 {
  last = list.last() else return 0.0
  before = sum_on(list[..list.size - 1], bone)
  if last.bone == bone { before + F64(last.weight) } else { before }
}

// No weight is negative, and none overflows by itself or with its bone's others.
pub spec fn are_in_range(list: [Influence]) -> Bool {
  opaque

  every at, influence in list {
    0.0 <= influence.weight <= F32.max_value()
      and weight_on(list[..at + 1], influence.bone) <= F32.max_value()
  }
}

pub spec fn is_acceptable(list: [Influence]) -> Bool {
  opaque

  are_in_range(list) and any influence in list { influence.weight > 0.0 }
}

pub spec fn are_acceptable(influences: [Influence], counts: [u32]) -> Bool {
  counts.sum() == influences.size
    and every vertex in 0..counts.size { is_acceptable(list_of(influences, counts, vertex)) }
}

// Only padding, which has no weight, names a bone outside the skeleton.
pub spec fn are_in_skeleton(influences: [Influence], bone_count: Int) -> Bool {
  every influence in influences { influence.bone < bone_count or influence.weight == 0.0 }
}

// Each entry names its bone's heir instead, if it has one.
pub spec fn inherited(influences: [Influence], heirs: [u16]) -> [Influence] {
  influences.map(influence => Influence {
    ..influence,
    bone: heirs.get(influence.bone) else influence.bone,
  })
}

// The list gives some weight to a bone whose heir this is.
pub spec fn inherits(heir: u16, list: [Influence], heirs: [u16]) -> Bool {
  any influence in list { influence.weight > 0.0 and heirs.get(influence.bone) == heir }
}

type Place = Int where 0 <= it < 4

// One of the four weights or bones that are packed in a word.
pub spec fn byte_at(weights: u32, place: Place) -> u8 { u8.wrap(weights >> (8 * place)) }
pub spec fn bone_at(bones: u64, place: Place) -> u16 { u16.wrap(bones >> (16 * place)) }

pub spec fn bones_in(bones: u64) -> [u16; 4] {
  [bone_at(bones, 0), bone_at(bones, 1), bone_at(bones, 2), bone_at(bones, 3)]
}

pub spec fn add_up(weights: u32) -> Bool {
  Int(byte_at(weights, 0)) + byte_at(weights, 1) + byte_at(weights, 2) + byte_at(weights, 3) == 255
}

pub spec fn has_bone(bones: u64, bone: u16) -> Bool {
  bone_at(bones, 0) == bone
    or bone_at(bones, 1) == bone
    or bone_at(bones, 2) == bone
    or bone_at(bones, 3) == bone
}

// The byte is the weight's part of 255, rounded up or down. The thousandth is for float error.
pub spec fn is_fair(byte: u8, weight: F64, total: F64) -> Bool {
  opaque

  (F64(byte) - 255.0 * weight / total).abs() < 1.001
}

// The weight's part of the whole is under the least weight. None is under 0.
pub spec fn is_faint(weight: F64, whole: F64, least: F32) -> Bool {
  least > 0.0 and F32(weight / whole) < least
}

// Each byte is fair, and no bone that has one is faint, but for the strongest. Unless there's no
// place to spare, each dropped bone is faint, or 0 is fair for it.
pub spec fn are_fair(
  list: [Influence],
  keep: Int,
  least: F32,
  bones: [u16; 4],
  bytes: [u8; 4],
  total: F64,
  whole: F64,
) -> Bool {
  opaque

  1 <= keep <= 4
    and (every place, byte in bytes {
      byte == 0 or is_fair(byte, F64(weight_on(list, bones[place])), total)
    })
    and (every place in 1..4 {
      bytes[place] == 0 or not is_faint(F64(weight_on(list, bones[place])), whole, least)
    })
    and every bone: u16 {
      bytes[keep - 1] > 0
        or bones.has(bone)
        or is_faint(F64(weight_on(list, bone)), whole, least)
        or is_fair(0, F64(weight_on(list, bone)), total)
    }
}

// bonetrim.trim says the same, one claim at a time.
pub spec fn is_trimmed(list: [Influence], keep: Int, least: F32, bones: u64, weights: u32) -> Bool {
  opaque

  is_acceptable(list)
    and add_up(weights)
    and (any whole: F64 {
      is_whole_of(whole, list) and any total: F64 {
        are_fair(list, keep, least, bones_in(bones), weights.le_bytes(), total, whole)
      }
    })
    and byte_at(weights, 0) >= byte_at(weights, 1) >= byte_at(weights, 2) >= byte_at(weights, 3)
    and every place in 0..4 {
      (if byte_at(weights, place) > 0 {
        place < keep
          and every earlier in 0..place { bone_at(bones, earlier) != bone_at(bones, place) }
      } else {
        bone_at(bones, place) == bone_at(bones, 0)
      })
        and weight_on(list, bone_at(bones, place)) > 0.0
        and every bone: u16 {
          has_bone(bones, bone) or weight_on(list, bone) <= weight_on(list, bone_at(bones, place))
        }
    }
}
