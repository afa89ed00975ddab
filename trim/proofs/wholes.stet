// The lemmas of wholes.stet.

part of wholes

proof fn next_are_counted(four: [Key; 4], keys: [Key], at: Int, key: Key) {
  require network.are_next(four, keys, at), key != padding

  claim keys[..min(at + 4, keys.size)].count(each => each == key)
    == keys[..min(at, keys.size)].count(each => each == key) + copies(four, key)

  prove every place in 0..4 {
    keys[..min(at + place + 1, keys.size)].count(each => each == key)
      == keys[..min(at + place, keys.size)].count(each => each == key) + Int(four[place] == key)
  }
}

pub proof fn sorting_drops_nothing(four: [Key; 4], keys: [Key]) {
  require network.are_next(four, keys, 0)

  claim is_rest_of(0.0, network.sort_four(four), keys, 4)

  spec fours: [[Key; 4]] = []
  prove identical(0.0, sum_of(fours))
  prove every key: Key {
    if key != padding {
      keys[..min(4, keys.size)].count(each => each == key) == copies(four, key)
    }
  } by {
    next_are_counted(four, keys, 0, key)
  }
}

pub proof fn merging_adds_the_dropped(
  rest: F64,
  strongest: [Key; 4],
  more: [Key; 4],
  keys: [Key],
  at: Int,
) {
  require network.are_next(more, keys, at), at <= Size.max_items()
  require is_rest_of(rest, strongest, keys, at)
  require network.are_strongest(strongest, keys[..min(at, keys.size)])
  require every key in keys { network.is_key(key) }

  spec merged = network.merge(strongest, more)
  claim is_rest_of(rest + weight_in(merged.dropped), merged.kept, keys, at + 4)

  prove every place in 0..4 {
    network.is_key(strongest[place]) and network.is_key(more[place])
  }

  prove every place in 0..4 { weight_of(merged.dropped[place]) >= 0.0 } by {
    prove copies(strongest, merged.dropped[place]) + copies(more, merged.dropped[place]) > 0
    network.keys_are_in_order_of_weight(merged.dropped[place], padding)
  }

  prove rest + weight_in(merged.dropped) >= 0.0
  prove every fours: [[Key; 4]] {
    if fours.size < at
        and identical(rest, sum_of(fours))
        and have_just(fours + [strongest], keys[..min(at, keys.size)]) {
      is_rest_of(rest + weight_in(merged.dropped), merged.kept, keys, at + 4)
    }
  } by {
    prove identical(rest + weight_in(merged.dropped), sum_of(fours + [merged.dropped]))
    prove every key: Key {
      if key != padding {
        (fours + [merged.dropped] + [merged.kept]).sum(four => copies(four, key))
          == keys[..min(at + 4, keys.size)].count(each => each == key)
      }
    } by {
      next_are_counted(more, keys, at, key)
    }

    prove have_just(fours + [merged.dropped] + [merged.kept], keys[..min(at + 4, keys.size)])
  }
}

pub proof fn rest_makes_the_sum(rest: F64, four: [Key; 4], keys: [Key], count: Int) {
  require is_rest_of(rest, four, keys, count), keys.size <= count <= Size.max_items()
  require every place in 0..4 { network.is_key(four[place]) }

  claim is_sum_of(rest + weight_in(four), keys) and rest + weight_in(four) >= weight_of(four[0])

  prove every place in 0..4 { 0.0 <= weight_of(four[place]) <= 1e39 } by {
    network.keys_are_in_order_of_weight(four[place], padding)
  }

  prove rest >= 0.0
  prove weight_in(four) >= weight_of(four[0])
  prove every fours: [[Key; 4]] {
    if fours.size < count
        and identical(rest, sum_of(fours))
        and have_just(fours + [four], keys[..min(count, keys.size)]) {
      is_sum_of(rest + weight_in(four), keys)
    }
  } by {
    prove identical(rest + weight_in(four), sum_of(fours + [four]))
    prove have_just(fours + [four], keys)
  }
}
