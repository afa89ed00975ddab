// The lemmas of loading.stet.

part of loading

proof fn adding_to_a_key(key: Key, before: F32, weight: F32) {
  require is_key(key), is_good(before), is_good(weight), weight_of(key) == F64(before)

  claim F32(weight_of(key)) + weight == before + weight
  claim before + weight >= before and before + weight >= weight
}

// With no bone twice, each has just its own weight.
proof fn weights_without_repeats(list: [Influence]) {
  require every second in 0..list.size {
    every first in 0..second { list[first].bone != list[second].bone }
  }

  require every influence in list { is_good(influence.weight) }

  claim every influence in list { weight_on(list, influence.bone) == influence.weight }
  claim every bone: u16 {
    identical(weight_on(list, bone), F32(0)) or any influence in list { influence.bone == bone }
  }

  if list.size > 0 { weights_without_repeats(list[..list.size - 1]) }
}

proof fn keys_without_repeats(keys: [Key], list: [Influence]) {
  require every second in 0..list.size {
    every first in 0..second { list[first].bone != list[second].bone }
  }

  require keys.size == list.size
  require every i, influence in list {
    is_good(influence.weight) and keys[i] == network.key_of(influence.bone, influence.weight)
  }

  claim are_keys_of(keys, list)

  weights_without_repeats(list)
  prove every i, key in keys { bone_of(key) == list[i].bone and is_key_of(key, list) }
}
