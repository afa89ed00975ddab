// The lemmas of loading.stet.

part of loading

proof fn adding_a_weight(sum: F64, weight: F32) {
  require sum >= 0.0, is_good(weight)

  claim sum + F64(weight) >= 0.0
  claim F32(sum + F64(weight)) >= F32(sum) and F32(sum + F64(weight)) >= weight

  prove sum + F64(weight) >= F64(weight)
}

// With no bone twice, each has just its own weight.
proof fn weights_without_repeats(list: [Influence]) {
  require every second in 0..list.size {
    every first in 0..second { list[first].bone != list[second].bone }
  }

  require every influence in list { is_good(influence.weight) }

  claim every influence in list { sum_on(list, influence.bone) == F64(influence.weight) }
  claim every bone: u16 {
    identical(sum_on(list, bone), 0.0) or any influence in list { influence.bone == bone }
  }

  if list.size > 0 { weights_without_repeats(list[..list.size - 1]) }
}

proof fn lone_weight(list: [Influence], influence: Influence) {
  require is_good(influence.weight), sum_on(list, influence.bone) == F64(influence.weight)

  claim weight_on(list, influence.bone) == influence.weight
  claim is_key_of(network.key_of(influence.bone, influence.weight), list)
}

proof fn keys_without_repeats(keys: [Key], list: [Influence]) {
  require every second in 0..list.size {
    every first in 0..second { list[first].bone != list[second].bone }
  }

  require keys.size == list.size
  require every i, influence in list {
    is_good(influence.weight) and keys[i] == network.key_of(influence.bone, influence.weight)
  }

  claim are_keys_of(keys, list)

  weights_without_repeats(list)
  prove every at, influence in list {
    weight_on(list[..at + 1], influence.bone) <= F32.max_value()
  } by {
    weights_without_repeats(list[..at + 1])
  }

  prove every i, key in keys { bone_of(key) == list[i].bone and is_key_of(key, list) } by {
    lone_weight(list, list[i])
  }
}
