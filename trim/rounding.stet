// Turns four weights into four bytes that add up to 255. Like the networks, this is written for one
// vertex with no branches, so that it can run in each lane of a vector.

// A share is a weight in fixed point, where 1 in the final byte is `unit`. It fits a 32-bit lane.
const fraction_bits = 22
const unit = 1 << fraction_bits
const whole = 255 * unit

type Share = i32 where 0 <= it <= whole

pub spec fn are_valid(shares: [i32; 4]) -> Bool {
  shares[0] + shares[1] + shares[2] + shares[3] == whole
    and shares[0] >= shares[1] >= shares[2] >= shares[3] >= 0
}

// They're in descending order, and the first is an F32 that's above zero.
pub spec fn can_share(weights: [F64; 4]) -> Bool {
  1e39 >= weights[0] >= weights[1] >= weights[2] >= weights[3] >= 0.0 and weights[0] >= 1e-46
}

// The first gets what the others leave, so the shares add up exactly however the floats round.
pub inline fn to_shares(weights: [F64; 4]) -> [i32; 4] {
  claim if can_share(weights) {
    are_valid(result) and every i in 1..4 { weights[i] > 0.0 or result[i] == 0 }
  }

  scale = F64(whole) / (weights[0] + weights[1] + weights[2] + weights[3])
  second = to_share(weights[1] * scale)
  third = to_share(weights[2] * scale)
  fourth = to_share(weights[3] * scale)
  proof if can_share(weights) {
    prove 0.0 < scale <= 1e56
    prove weights[0] * scale
      >= weights[1] * scale
      >= weights[2] * scale
      >= weights[3] * scale
      >= 0.0
    prove weights[0] * scale + weights[1] * scale + weights[2] * scale + weights[3] * scale
      <= F64(whole) + 0.1
    prove F64(second) <= weights[1] * scale
    prove F64(third) <= weights[2] * scale
    prove F64(fourth) <= weights[3] * scale
    prove second >= third >= fourth
    prove 2 * second + third + fourth <= whole
  }

  [whole - second - third - fourth, second, third, fourth]
}

// Nothing is ever clamped, since no weight after the first is more than half of the total. The
// limits let this use vector instructions.
inline fn to_share(scaled: F64) -> Share { i32(scaled.to_int_clamped(0, whole / 2)) }

// Rounds by largest remainder: every share is rounded down, and then those that lost the most are
// rounded up instead, until the total is 255. The stronger bone wins a tie.
//
// The bytes stay in 32-bit lanes, for the caller to pack.
pub inline fn to_bytes(shares: [i32; 4]) -> [i32; 4] {
  // This is a condition and not a `require`, since a guard would also keep the caller's loop
  // scalar.
  claim if are_valid(shares) {
    result[0] + result[1] + result[2] + result[3] == 255
      and result[0] >= result[1] >= result[2] >= result[3] >= 0
      and every i in 0..4 { (result[i] * unit - shares[i]).abs() < unit }
  }

  (a, b, c, d) =
    (fraction(shares[0]), fraction(shares[1]), fraction(shares[2]), fraction(shares[3]))
  spare = (a + b + c + d) >> fraction_bits
  [
    round(shares[0], up: i32(b > a) + i32(c > a) + i32(d > a) < spare),
    round(shares[1], up: i32(a >= b) + i32(c > b) + i32(d > b) < spare),
    round(shares[2], up: i32(a >= c) + i32(b >= c) + i32(d > c) < spare),
    round(shares[3], up: i32(a >= d) + i32(b >= d) + i32(c >= d) < spare),
  ]
}

inline fn fraction(share: i32) -> i32 { share & (unit - 1) }

inline fn round(share: i32, up: Bool) -> i32 { (share >> fraction_bits) + i32(up) }
