// Turns four weights into four bytes that add up to 255. Like the networks, this is written for one
// vertex with no branches, so that it can run in each lane of a vector.

part proofs/rounding

import ./rules

// A share is a weight in fixed point, where 1 in the final byte is `unit`. It fits a 32-bit lane.
const fraction_bits = 22
const unit = 1 << fraction_bits
const total_of_shares = 255 * unit

type Share = i32 where 0 <= it <= total_of_shares

pub spec fn are_valid(shares: [i32; 4]) -> Bool {
  shares[0] + shares[1] + shares[2] + shares[3] == total_of_shares
    and shares[0] >= shares[1] >= shares[2] >= shares[3] >= 0
}

// They're in descending order, and the first is an F32 that's above zero.
pub spec fn can_share(weights: [F64; 4]) -> Bool {
  1e39 >= weights[0] >= weights[1] >= weights[2] >= weights[3] >= 0.0 and weights[0] >= 1e-46
}

// The share is the weight's part of the total, but for the last few bits.
pub spec fn is_share_of(share: i32, weight: F64, total: F64) -> Bool {
  opaque

  1e-46 <= total <= 1e40
    and 0.0 <= weight <= total
    and (F64(share) - weight * F64(total_of_shares) / total).abs() <= 4.0
}

pub spec fn is_near(byte: u8, share: i32) -> Bool { (Int(byte) * unit - share).abs() < unit }

// The first gets what the others leave, so the shares add up exactly however the floats round.
pub inline fn to_shares(weights: [F64; 4]) -> [i32; 4] {
  claim if can_share(weights) {
    are_valid(result) and every i in 1..4 { weights[i] > 0.0 or result[i] == 0 }
  }

  claim if can_share(weights) {
    every i in 0..4 {
      is_share_of(result[i], weights[i], weights[0] + weights[1] + weights[2] + weights[3])
    }
  }

  total = weights[0] + weights[1] + weights[2] + weights[3]
  second = to_share(scaled(weights[1], total))
  third = to_share(scaled(weights[2], total))
  fourth = to_share(scaled(weights[3], total))
  proof if can_share(weights) {
    scaling_keeps_the_total(weights, total)
    cutting_down(
      scaled(weights[0], total),
      scaled(weights[1], total),
      scaled(weights[2], total),
      scaled(weights[3], total),
    )
  }

  [total_of_shares - second - third - fourth, second, third, fourth]
}

// The product is exact, so dividing last rounds just once. A share that's an integer then can't
// come out just below it, and lose a tie.
inline fn scaled(weight: F64, total: F64) -> F64 { weight * F64(total_of_shares) / total }

// Nothing is ever clamped, since no weight after the first is more than half of the total. The
// limits let this use vector instructions.
inline fn to_share(amount: F64) -> Share { i32(amount.to_int_clamped(0, total_of_shares / 2)) }

// Rounds by largest remainder: every share is rounded down, and then those that lost the most are
// rounded up instead, until the total is 255. The stronger bone wins a tie.
//
// The bytes stay in 32-bit lanes, for the caller to pack.
pub inline fn to_bytes(shares: [i32; 4]) -> [i32; 4] {
  // This is a condition and not a `require`, since a guard would also keep the caller's loop
  // scalar.
  claim if are_valid(shares) {
    result[0] + result[1] + result[2] + result[3] == 255
      and result[0] >= result[1] >= result[2] >= result[3] >= 0
      and every i in 0..4 { (result[i] * unit - shares[i]).abs() < unit }
  }

  (a, b, c, d) =
    (fraction(shares[0]), fraction(shares[1]), fraction(shares[2]), fraction(shares[3]))
  spare = (a + b + c + d) >> fraction_bits
  [
    round(shares[0], up: i32(b > a) + i32(c > a) + i32(d > a) < spare),
    round(shares[1], up: i32(a >= b) + i32(c > b) + i32(d > b) < spare),
    round(shares[2], up: i32(a >= c) + i32(b >= c) + i32(d > c) < spare),
    round(shares[3], up: i32(a >= d) + i32(b >= d) + i32(c >= d) < spare),
  ]
}

inline fn fraction(share: i32) -> i32 { share & (unit - 1) }

inline fn round(share: i32, up: Bool) -> i32 { (share >> fraction_bits) + i32(up) }
