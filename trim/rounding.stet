// Turns four weights into four bytes that add up to 255. Like the networks, this is written for one
// vertex with no branches, so that it can run in each lane of a vector.

// A share is a weight in fixed point, where 1 in the final byte is `unit`. It fits a 32-bit lane.
const fraction_bits = 22
const unit = 1 << fraction_bits
const whole = 255 * unit

type Share = i32 where 0 <= it <= whole

// The weights have to be in descending order, and the first has to be above zero.
pub inline fn to_bytes(weights: [F64; 4]) -> [u8; 4] {
  claim total(result) == 255
  claim result[0] >= result[1] >= result[2] >= result[3]

  round_shares(to_shares(weights))
}

pub spec fn total(bytes: [u8; 4]) -> Int { Int(bytes[0]) + bytes[1] + bytes[2] + bytes[3] }

// The strongest gets what the others leave, so the shares add up exactly however the floats round.
inline fn to_shares(weights: [F64; 4]) -> [Share; 4] {
  scale = F64(whole) / (weights[0] + weights[1] + weights[2] + weights[3])
  second = to_share(weights[1] * scale)
  third = to_share(weights[2] * scale)
  fourth = to_share(weights[3] * scale)
  [whole - second - third - fourth, second, third, fourth]
}

// Nothing is ever clamped, since no weight after the first is more than half of the total. The
// limits let this be one vector instruction.
inline fn to_share(scaled: F64) -> Share { i32(scaled.to_int_clamped(0, whole / 2)) }

// Rounds by largest remainder: every share is rounded down, and then those that lost the most are
// rounded up instead, until the total is 255. The stronger bone wins a tie.
inline fn round_shares(shares: [Share; 4]) -> [u8; 4] {
  require Int(shares[0]) + shares[1] + shares[2] + shares[3] == whole
  require (shares[0] >= shares[1]) & (shares[1] >= shares[2]) & (shares[2] >= shares[3])

  claim total(result) == 255
  claim result[0] >= result[1] >= result[2] >= result[3]
  claim every i in 0..4 { (Int(result[i]) * unit - shares[i]).abs() < unit }

  (a, b, c, d) =
    (fraction(shares[0]), fraction(shares[1]), fraction(shares[2]), fraction(shares[3]))
  spare = (a + b + c + d) >> fraction_bits
  [
    round(shares[0], up: i32(b > a) + i32(c > a) + i32(d > a) < spare),
    round(shares[1], up: i32(a >= b) + i32(c > b) + i32(d > b) < spare),
    round(shares[2], up: i32(a >= c) + i32(b >= c) + i32(d > c) < spare),
    round(shares[3], up: i32(a >= d) + i32(b >= d) + i32(c >= d) < spare),
  ]
}

inline fn fraction(share: Share) -> i32 { share & (unit - 1) }

inline fn round(share: Share, up: Bool) -> u8 { u8((share >> fraction_bits) + i32(up)) }
