// A bit, or a small count, for each of 512 places. Each function here is a few vector instructions.

import masks

pub const words = 8
pub const places = 64 * words

pub type Bits = [u64; words]

pub const empty: Bits = [0; words]

pub inline fn first_places(count: Size) -> Bits {
  if count >= places { return [u64.max_value(); words] }

  var bits = empty
  for word in 0..words {
    bits[word] = masks.bitmask_x64(bit => 64 * word + bit < count)
  }

  bits
}

pub inline fn has(bits: Bits, place: Size) -> Bool { bits[place / 64] >> (place % 64) & 1 == 1 }

pub inline fn both(a: Bits, b: Bits) -> Bits {
  var bits = empty
  for word in 0..words { bits[word] = a[word] & b[word] }
  bits
}

pub inline fn without(a: Bits, b: Bits) -> Bits {
  var bits = empty
  for word in 0..words { bits[word] = a[word] & ~b[word] }
  bits
}

pub inline fn has_any(bits: Bits) -> Bool {
  var found = u64(0)
  for word in 0..words { found |= bits[word] }
  found != 0
}

pub inline fn count(bits: Bits) -> Int { bits.sum(word => word.count_ones()) }

pub inline fn first(bits: Bits) -> Size? {
  if not has_any(bits) { return none }
  word = try bits.find_where(word => word != 0)
  64 * word + bits[word].trailing_zeros()
}

// Visits the places that are set, in ascending order.
pub inline fn for_each(bits: Bits, visit: fn(Size)) {
  for word in 0..words {
    var left = bits[word]
    for _ in 0..left.count_ones() {
      visit(64 * word + masks.first_set_bit(left))
      left = masks.clear_first_set_bit(left)
    }
  }
}

// A number from 0 to 15 for each place. Item i has binary digit i of all of the numbers.
pub type Counts = [Bits; 4]

// Adds 1 to the count of each chosen place.
pub inline fn count_up(edit counts: Counts, chosen: Bits) {
  var carry = chosen
  for digit in 0..4 {
    for word in 0..words {
      before = counts[digit][word]
      counts[digit][word] = before ^ carry[word]
      carry[word] &= before
    }
  }
}

// Takes 1 from the count of each chosen place.
pub inline fn count_down(edit counts: Counts, chosen: Bits) {
  var borrow = chosen
  for digit in 0..4 {
    for word in 0..words {
      after = counts[digit][word] ^ borrow[word]
      counts[digit][word] = after
      borrow[word] &= after
    }
  }
}

pub inline fn above_zero(counts: Counts) -> Bits {
  var bits = empty
  for word in 0..words {
    bits[word] = counts[0][word] | counts[1][word] | counts[2][word] | counts[3][word]
  }

  bits
}

// The least count that's above 0, or 0 if there's none.
pub inline fn least_above_zero(counts: Counts) -> u8 {
  var left = above_zero(counts), least = u8(0)
  if not has_any(left) { return 0 }
  for digit in reverse 0..4 {
    lower = without(left, counts[digit])
    if has_any(lower) { left = lower } else { least |= u8(1) << digit }
  }

  least
}

pub inline fn equal_to(counts: Counts, number: Int) -> Bits {
  var bits = [u64.max_value(); words]
  for digit in 0..4 {
    flip = if number >> digit & 1 == 1 { u64(0) } else { u64.max_value() }
    for word in 0..words { bits[word] &= counts[digit][word] ^ flip }
  }

  bits
}
