// Every finite F32 that isn't negative has bits in this range.
type WeightBits = u32 where it < 0x7f80_0000

test "a key gives back its bone and its weight" (bone: u16, bits: WeightBits) {
  weight = F32.from_bits(bits)
  key = key_of(bone, weight)
  expect bone_of(key) == bone
  expect weight_of(key) == F64(weight)
  expect key >= padding
}

test "the larger weight has the larger key" (a: WeightBits, b: WeightBits, bones: (u16, u16)) {
  if a > b {
    expect key_of(bones.0, F32.from_bits(a)) > key_of(bones.1, F32.from_bits(b))
  }
}

test "the smallest difference in weight counts for more than any bone" {
  weight = each(F32(0), F32.smallest_normal(), F32(0.5), F32(1e38))
  expect key_of(65_535, weight.nextafter(F32.infinity())) > key_of(0, weight)
}

// The lower bone wins a tie.
expect key_of(3, 0.5) > key_of(4, 0.5)
expect key_of(3, -0.0) == key_of(3, 0.0)

test "a merge agrees with a sort" (first: [Key; 4], second: [Key; 4]) {
  merged = merge(sort_four(first), second)
  descending = (first.list() + second.list()).sorted().reversed()
  expect merged.kept[..] == descending[..4]
  expect merged.dropped.sorted().reversed() == descending[4..]
}
