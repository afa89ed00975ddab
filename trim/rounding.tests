fn bytes_of(weights: [F64; 4]) -> List<u8> { to_bytes(to_shares(weights)).map(byte => u8(byte)) }

expect bytes_of([1.0, 0.0, 0.0, 0.0]) == [255, 0, 0, 0]
expect bytes_of([1.0, 1.0, 1.0, 0.0]) == [85, 85, 85, 0]

// Rounding each of these to the nearest byte would make 256.
expect bytes_of([0.5, 0.5, 0.0, 0.0]) == [128, 127, 0, 0]
expect bytes_of([0.25, 0.25, 0.25, 0.25]) == [64, 64, 64, 63]

// And this would make 254.
expect bytes_of([100.3, 80.4, 74.3, 0.0]) == [100, 81, 74, 0]

// Only the proportions matter, from the smallest F32 to the largest.
test "weights of any scale" {
  scale = each(F64(F32.from_bits(1)), 1.0, F64(F32.max_value()) / 8.0)
  expect bytes_of([8.0 * scale, 4.0 * scale, 2.0 * scale, scale]) == [136, 68, 34, 17]
}

fn expect_closest_bytes(weights: [F64; 4]) {
  bytes = bytes_of(weights)
  expect bytes.sum(byte => Int(byte)) == 255
  expect bytes.reversed().is_sorted()

  errors = List.filled_by(4, i => F64(bytes[i]) - 255.0 * weights[i] / weights.sum())
  for over in errors {
    expect over.abs() < 1.0

    // Moving 1 from one byte to another wouldn't help, beyond the precision of a share.
    for under in errors { expect over - under <= 1.0 + 1e-6 }
  }
}

test "no other bytes are closer to the weights" (numbers: [u32; 4]) {
  [d, c, b, a] = numbers.sorted() else panic("there are four")
  if a > 0 { expect_closest_bytes([F64(a), F64(b), F64(c), F64(d)]) }
}

test "all small weights, which often tie" {
  for a in 1..=14 {
    for b in 0..=a {
      for c in 0..=b {
        for d in 0..=c { expect_closest_bytes([F64(a), F64(b), F64(c), F64(d)]) }
      }
    }
  }
}
