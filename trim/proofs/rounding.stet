// The lemmas of rounding.stet.

part of rounding

spec fn make_the_total(a: F64, b: F64, c: F64, d: F64) -> Bool {
  2e9 >= a >= b >= c >= d >= 0.0
    and F64(total_of_shares) - 0.1 <= a + b + c + d <= F64(total_of_shares) + 0.1
}

proof fn scaling_keeps_the_total(weights: [F64; 4], total: F64) {
  require can_share(weights), identical(total, weights[0] + weights[1] + weights[2] + weights[3])

  claim 1e-46 <= total <= 1e40 and total >= weights[0]
  claim make_the_total(
    scaled(weights[0], total),
    scaled(weights[1], total),
    scaled(weights[2], total),
    scaled(weights[3], total),
  )
}

proof fn cutting_down(a: F64, b: F64, c: F64, d: F64) {
  require make_the_total(a, b, c, d)

  spec first = total_of_shares - to_share(b) - to_share(c) - to_share(d)
  claim first >= to_share(b) >= to_share(c) >= to_share(d)
  claim (F64(first) - a).abs() <= 4.0
  claim (F64(to_share(b)) - b).abs() <= 4.0
  claim (F64(to_share(c)) - c).abs() <= 4.0
  claim (F64(to_share(d)) - d).abs() <= 4.0

  prove b - 1.1 <= F64(to_share(b)) <= b
  prove c - 1.1 <= F64(to_share(c)) <= c
  prove d - 1.1 <= F64(to_share(d)) <= d
  prove 2 * to_share(b) + to_share(c) + to_share(d) <= total_of_shares
}

// Floats that are equal may not be identical, so the caller names the one that it needs.
pub proof fn rounding_is_fair(byte: u8, share: i32, weight: F64, equal: F64, total: F64) {
  require is_share_of(share, weight, total), is_near(byte, share), equal == weight

  claim rules.is_fair(byte, equal, total)
}

pub proof fn less_is_fair(share: i32, weight: F64, less: F64, total: F64) {
  require is_share_of(share, weight, total), is_near(0, share), 0.0 <= less <= weight

  claim rules.is_fair(0, less, total)
}
