// What a vertex's whole weight is. Only claims use this.
//
// A sum of floats depends on its order, which the networks choose. So this allows any order, so
// long as each bone's weight is added exactly once.

part proofs/wholes

import ./input { Influence }
import ./loading
import ./network { Key, copies, padding, weight_of }

pub spec fn is_whole_of(whole: F64, list: [Influence]) -> Bool {
  opaque

  any keys: [Key] { loading.are_keys_of(keys, list) and is_sum_of(whole, keys) }
}

pub spec fn is_sum_of(sum: F64, keys: [Key]) -> Bool {
  opaque

  any fours: [[Key; 4]] { identical(sum, sum_of(fours)) and have_just(fours, keys) }
}

// `rest` is the weight of the first `count` keys, apart from these four.
pub spec fn is_rest_of(rest: F64, four: [Key; 4], keys: [Key], count: Int) -> Bool {
  opaque

  rest >= 0.0 and any fours: [[Key; 4]] {
    fours.size < count
      and identical(rest, sum_of(fours))
      and have_just(fours + [four], keys[..min(count, keys.size)])
  }
}

spec fn sum_of(fours: [[Key; 4]]) -> F64 {
  last = fours.last() else return 0.0
  sum_of(fours[..fours.size - 1]) + weight_in(last)
}

pub spec fn weight_in(four: [Key; 4]) -> F64 {
  weight_of(four[0]) + weight_of(four[1]) + weight_of(four[2]) + weight_of(four[3])
}

// They're the same keys in some order, apart from padding.
spec fn have_just(fours: [[Key; 4]], keys: [Key]) -> Bool {
  every key: Key {
    key == padding or fours.sum(four => copies(four, key)) == keys.count(each => each == key)
  }
}
