// The lemmas of vertices.stet.

part of vertices

proof fn strongest_has_weight(four: [Key; 4], keys: [Key], list: [Influence]) {
  require network.are_strongest(four, keys), loading.are_keys_of(keys, list)
  require loading.any_has_weight(keys)

  claim weight_of(four[0]) > 0.0
}

proof fn weight_was_listed(list: [Influence], bone: u16) {
  require every influence in list { influence.weight == 0.0 }

  claim rules.sum_on(list, bone) == 0.0

  if list.size > 0 { weight_was_listed(list[..list.size - 1], bone) }
}

proof fn keys_are_acceptable(key: Key, keys: [Key], list: [Influence]) {
  require loading.are_keys_of(keys, list), keys.has(key), weight_of(key) > 0.0

  claim rules.is_acceptable(list)

  prove loading.is_key_of(key, list)

  if every influence in list { influence.weight == 0.0 } { weight_was_listed(list, bone_of(key)) }
}

// What the stages do to one vertex adds up to the rules.
proof fn stages_trim(
  list: [Influence],
  keys: [Key],
  four: [Key; 4],
  shares: [i32; 4],
  whole: F64,
  places: BonesPerVertex,
  keep: BonesPerVertex,
  least: LeastWeight,
  bones: u64,
  weights: u32,
) {
  require loading.are_keys_of(keys, list), network.are_strongest(four, keys)
  require weight_of(four[0]) > 0.0, ranking.are_shared(shares, four, places)
  require wholes.is_sum_of(whole, keys), whole >= weight_of(four[0]), keys.size <= Size.max_items()
  require ranking.ends_at_faint(places, four, whole, keep, least)
  require ranking.are_rounded(weights, shares), ranking.are_kept(bones, weights, four)

  claim is_trimmed(list, keep, least, bones, weights)

  keys_are_acceptable(four[0], keys, list)
  prove rules.add_up(weights)
    and byte_at(weights, 0) >= byte_at(weights, 1) >= byte_at(weights, 2) >= byte_at(weights, 3)
  prove byte_at(weights, 0) > 0
  prove network.is_descending(four)
  prove every place in 0..4 {
    bone_at(bones, place) == bone_of(four[if byte_at(weights, place) > 0 { place } else { 0 }])
  }

  prove every place in 0..4 {
    if byte_at(weights, place) > 0 {
      place < places and weight_of(four[place]) > 0.0 and loading.is_key_of(four[place], list)
    }
  } by {
    prove weight_of(four[place]) > 0.0
    prove keys.has(four[place])
  }

  prove network.are_distinct(keys)
  prove every place in 1..4 {
    every earlier in 0..place {
      if byte_at(weights, place) > 0 { bone_of(four[earlier]) != bone_of(four[place]) }
    }
  } by {
    prove four[earlier] > four[place]
    prove byte_at(weights, earlier) > 0
    prove keys.has(four[earlier]) and keys.has(four[place])
  }

  prove every place in 0..4 {
    every key in keys {
      if byte_at(weights, place) > 0 and not rules.has_bone(bones, bone_of(key)) {
        weight_on(list, bone_of(key)) <= weight_on(list, bone_of(four[place]))
      }
    }
  } by {
    prove network.copies(four, key) > 0 or key <= four[3]
    prove key <= four[place] by { cases place }
    prove loading.is_key_of(key, list)
    network.keys_are_in_order_of_weight(four[place], key)
  }

  prove every place in 0..4 {
    if byte_at(weights, place) > 0 { weight_on(list, bone_of(four[place])) > 0.0 }
  }

  prove every place in 0..4 {
    every bone: u16 {
      if byte_at(weights, place) > 0 and not rules.has_bone(bones, bone) {
        weight_on(list, bone) <= weight_on(list, bone_of(four[place]))
      }
    }
  }

  prove wholes.is_whole_of(whole, list)
  prove every total: F64 {
    if ranking.are_in_proportion(shares, four, places, total) {
      rules.are_fair(list, keep, least, rules.bones_in(bones), weights.le_bytes(), total, whole)
    }
  } by {
    stages_are_fair(list, keys, four, shares, whole, places, keep, least, bones, weights, total)
  }

  prove any total: F64 {
    rules.are_fair(list, keep, least, rules.bones_in(bones), weights.le_bytes(), total, whole)
  }
}

proof fn kept_is_fair(list: [Influence], key: Key, bone: u16, byte: u8, share: i32, total: F64) {
  require loading.is_key_of(key, list), bone == bone_of(key)
  require rounding.is_share_of(share, weight_of(key), total), rounding.is_near(byte, share)

  claim rules.is_fair(byte, F64(weight_on(list, bone)), total)

  rounding.rounding_is_fair(byte, share, weight_of(key), F64(weight_on(list, bone)), total)
}

proof fn less_is_faint(less: F64, weight: F64, whole: F64, least: F32) {
  require 0.0 <= less <= weight <= 1e39, whole >= 1e-46

  claim if rules.is_faint(weight, whole, least) { rules.is_faint(less, whole, least) }

  prove F32(less / whole) <= F32(weight / whole)
}

proof fn stages_are_fair(
  list: [Influence],
  keys: [Key],
  four: [Key; 4],
  shares: [i32; 4],
  whole: F64,
  places: BonesPerVertex,
  keep: BonesPerVertex,
  least: LeastWeight,
  bones: u64,
  weights: u32,
  total: F64,
) {
  require loading.are_keys_of(keys, list), network.are_strongest(four, keys)
  require rounding.are_valid(shares), ranking.are_in_proportion(shares, four, places, total)
  require whole >= weight_of(four[0]) > 0.0, ranking.ends_at_faint(places, four, whole, keep, least)
  require ranking.are_rounded(weights, shares), ranking.are_kept(bones, weights, four)
  require every place in 0..4 {
    if byte_at(weights, place) > 0 { place < places and loading.is_key_of(four[place], list) }
  }

  claim rules.are_fair(list, keep, least, rules.bones_in(bones), weights.le_bytes(), total, whole)

  prove every place in 0..4 {
    if byte_at(weights, place) > 0 {
      rules.is_fair(byte_at(weights, place), F64(weight_on(list, bone_at(bones, place))), total)
    }
  } by {
    kept_is_fair(
      list,
      four[place],
      bone_at(bones, place),
      byte_at(weights, place),
      shares[place],
      total,
    )
  }

  prove whole >= 1e-46
  prove every place in 1..4 {
    if byte_at(weights, place) > 0 {
      not rules.is_faint(F64(weight_on(list, bone_at(bones, place))), whole, least)
    }
  } by {
    less_is_faint(weight_of(four[place]), F64(weight_on(list, bone_at(bones, place))), whole, least)
  }

  if byte_at(weights, keep - 1) > 0 { return }

  // A bone that was dropped weighs no more than the first one whose byte is 0.
  spare = if byte_at(weights, 1) == 0 { 1 } else if byte_at(weights, 2) == 0 { 2 } else { 3 }
  prove every key in keys {
    if not rules.has_bone(bones, bone_of(key)) {
      weight_on(list, bone_of(key)) >= 0.0
        and F64(weight_on(list, bone_of(key))) <= weight_of(four[spare])
    }
  } by {
    network.keys_are_in_order_of_weight(four[spare], key)
  }

  if spare == places {
    prove every bone: u16 {
      if not rules.has_bone(bones, bone) {
        rules.is_faint(F64(weight_on(list, bone)), whole, least)
      }
    } by {
      less_is_faint(F64(weight_on(list, bone)), weight_of(four[spare]), whole, least)
    }

    return
  }

  prove every bone: u16 {
    if not rules.has_bone(bones, bone) { rules.is_fair(0, F64(weight_on(list, bone)), total) }
  } by {
    rounding.less_is_fair(shares[spare], weight_of(four[spare]), F64(weight_on(list, bone)), total)
  }
}

// Some of the vertices have the same lists by themselves as among the rest.
proof fn lists_of_part(influences: [Influence], counts: [u32], first: Int, end: Int) {
  require 0 <= first <= end <= counts.size, counts.sum() == influences.size

  claim start_of(counts, end) == start_of(counts, first) + counts[first..end].sum()
  claim 0 <= start_of(counts, first) <= start_of(counts, end) <= influences.size
  claim every vertex in first..end {
    identical(
      list_of(
        influences[start_of(counts, first)..start_of(counts, end)],
        counts[first..end],
        vertex - first,
      ),
      list_of(influences, counts, vertex),
    )
  }

  claim if rules.are_acceptable(influences, counts) {
    rules.are_acceptable(
      influences[start_of(counts, first)..start_of(counts, end)],
      counts[first..end],
    )
  }
}
