// The sorting networks that find a vertex's four strongest bones.
//
// Each function is written for one vertex and has no branches. A loop that calls it for a row of
// vertices therefore becomes vector code, with one vertex in each lane.

// A weight and its bone in one integer, so that a comparator is just a maximum and a minimum.
//
// It's the bits of the weight, which are in the same order as weights that aren't negative, and
// then the bone. That's inverted, so that the lower bone wins a tie.
pub type Key = Int

// Fills the gaps in a short list. It weighs nothing, and no key is below it.
pub const padding: Key = 0

// Its weight is finite, and isn't below zero.
pub spec fn is_key(key: Key) -> Bool { 0 <= key < 0x7f80_0000 << 16 }

// The weight may be -0.0.
pub inline fn key_of(bone: u16, weight: F32) -> Key {
  claim bone_of(result) == bone
  claim if 0.0 <= weight <= F32.max_value() { is_key(result) and weight_of(result) == F64(weight) }

  Int(weight.abs().bits()) << 16 | Int(~bone)
}

pub inline fn bone_of(key: Key) -> u16 { ~u16.wrap(key) }

pub inline fn weight_of(key: Key) -> F64 { F64(F32.from_bits(u32.wrap(key >> 16))) }

pub proof fn keys_are_in_order_of_weight(larger: Key, smaller: Key) {
  require is_key(larger), is_key(smaller), larger >= smaller

  claim 0.0 <= weight_of(smaller) <= weight_of(larger) <= 1e39
  claim weight_of(larger) == 0.0 or weight_of(larger) >= 1e-46

  (high, low) = (F32.from_bits(u32.wrap(larger >> 16)), F32.from_bits(u32.wrap(smaller >> 16)))
  prove 0.0 <= low <= high <= F32.max_value()
}

pub spec fn is_descending(keys: [Key; 4]) -> Bool { keys[0] >= keys[1] >= keys[2] >= keys[3] }

pub spec fn copies(keys: [Key; 4], key: Key) -> Int {
  Int(keys[0] == key) + Int(keys[1] == key) + Int(keys[2] == key) + Int(keys[3] == key)
}

// The smaller is found from the larger, since a processor may have just one unit that can compare
// 64-bit lanes.
inline fn larger_first(a: Key, b: Key) -> (Key, Key) {
  claim result == (max(a, b), min(a, b))

  larger = max(a, b)
  (larger, a ^ b ^ larger)
}

// Sorts four keys with five comparators.
pub inline fn sort_four(keys: [Key; 4]) -> [Key; 4] {
  claim is_descending(result)
  claim every key: Key { copies(result, key) == copies(keys, key) }

  (high_left, low_left) = larger_first(keys[0], keys[1])
  (high_right, low_right) = larger_first(keys[2], keys[3])
  (first, lesser_high) = larger_first(high_left, high_right)
  (greater_low, fourth) = larger_first(low_left, low_right)
  (second, third) = larger_first(lesser_high, greater_low)
  [first, second, third, fourth]
}

pub data Merged { kept: [Key; 4], dropped: [Key; 4] }

// Takes four more keys into the strongest four so far, which have to be in descending order. This
// is a bitonic merge, without the comparators that would only sort the losers.
pub inline fn merge(strongest: [Key; 4], more: [Key; 4]) -> Merged {
  claim if is_descending(strongest) {
    is_descending(result.kept) and every i in 0..4 { result.dropped[i] <= result.kept[3] }
  }

  // No key is lost or made up.
  claim every key: Key {
    copies(result.kept, key) + copies(result.dropped, key)
      == copies(strongest, key) + copies(more, key)
  }

  sorted = sort_four(more)
  (winner_0, loser_0) = larger_first(strongest[0], sorted[3])
  (winner_1, loser_1) = larger_first(strongest[1], sorted[2])
  (winner_2, loser_2) = larger_first(strongest[2], sorted[1])
  (winner_3, loser_3) = larger_first(strongest[3], sorted[0])

  (high_even, low_even) = larger_first(winner_0, winner_2)
  (high_odd, low_odd) = larger_first(winner_1, winner_3)
  (first, second) = larger_first(high_even, high_odd)
  (third, fourth) = larger_first(low_even, low_odd)
  Merged { kept: [first, second, third, fourth], dropped: [loser_0, loser_1, loser_2, loser_3] }
}

// No two have the same bone.
pub spec fn are_distinct(keys: [Key]) -> Bool {
  every later in 0..keys.size {
    every i in 0..later { bone_of(keys[i]) != bone_of(keys[later]) }
  }
}

// These four are in descending order, are from the list or are padding, and beat the rest of it.
// None is there twice, unless the list repeats a bone.
pub spec fn are_strongest(four: [Key; 4], keys: [Key]) -> Bool {
  opaque

  is_descending(four)
    and (every place in 0..4 {
      is_key(four[place]) and (four[place] == padding or keys.has(four[place]))
    })
    and (not are_distinct(keys)
      or every place in 1..4 { four[place] == padding or four[place] < four[place - 1] })
    and every key in keys { copies(four, key) > 0 or key <= four[3] }
}

// `four` has a list's keys from `at` on, and then padding.
pub spec fn are_next(four: [Key; 4], keys: [Key], at: Int) -> Bool {
  at >= 0 and every place in 0..4 {
    four[place] == if at + place < keys.size { keys[at + place] } else { padding }
  }
}

pub proof fn sorting_starts(four: [Key; 4], keys: [Key]) {
  require are_next(four, keys, 0), every key in keys { is_key(key) }

  claim are_strongest(sort_four(four), keys[..min(4, keys.size)])
}

pub proof fn merging_goes_on(strongest: [Key; 4], more: [Key; 4], keys: [Key], at: Int) {
  require are_next(more, keys, at), every key in keys { is_key(key) }
  require are_strongest(strongest, keys[..min(at, keys.size)])

  claim are_strongest(merge(strongest, more).kept, keys[..min(at + 4, keys.size)])

  merged = merge(strongest, more)
  prove is_descending(strongest)
  prove merged.kept[3] >= strongest[3]
  prove every place in 0..4 {
    copies(strongest, merged.kept[place]) + copies(more, merged.kept[place]) > 0
  }

  prove if are_distinct(keys[..min(at + 4, keys.size)]) {
    every key: Key {
      key == padding or copies(strongest, key) + copies(more, key) <= 1
    }
  } by {
    prove are_distinct(keys[..min(at, keys.size)])
  }

  prove every key: Key {
    if copies(strongest, key) + copies(more, key) > 0 {
      copies(merged.kept, key) > 0 or key <= merged.kept[3]
    }
  }
}
