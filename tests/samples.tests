// Builds inputs for the other tests.

import bonetrim { BonesPerVertex, Influence, Reduction, Skeleton, Skin }
import random

// A vertex's bones, each with its weight.
pub type Pulls = List<(u16, F32)>

pub fn skin_of(
  lists: [Pulls],
  keep: BonesPerVertex = 4,
  reduction: Reduction? = none,
  least_weight: F32 = 0.0,
) -> Skin {
  influences = lists.flatten().map(((bone, weight)) => Influence { bone, weight })
  bonetrim.trim(influences, lists.map(list => u32(list.size)), keep, reduction, least_weight)
}

// A valid list, which often has ties, zeros, repeated bones and weights too small for a byte.
pub fn random_pulls(edit rng: random.Rng) -> Pulls {
  bone_count = [3, 20, 65_536][rng.below(3)]
  longest = [3, 8, 30][rng.below(3)]
  style = rng.below(4)

  var pulls: Pulls = [(u16(rng.below(bone_count)), 1.0)]
  for _ in 0..rng.below(longest) {
    weight = match style {
      0 => F32(rng.float())
      1 => F32(rng.below(4))
      2 => F32(rng.float().powi(8))
      else => F32.from_bits(u32(rng.below(0x7c00_0000)))
    }

    pulls.push((u16(rng.below(bone_count)), weight))
  }

  rng.shuffle(edit pulls)
  pulls
}

// Lists of small whole numbers often have a part that's exactly one of the simple fractions.
pub fn random_least_weight(edit rng: random.Rng) -> F32 {
  match rng.below(3) {
    0 => 1.0 / F32(rng.between(4, 20))
    1 => F32(rng.float() / 4.0)
    else => F32(rng.float().powi(8) / 4.0)
  }
}

// Bone 0 is the root, 1 and 5 are its children, 2 is the child of 1, and 3 and 4 are those of 2.
pub fn six_bones() -> Skeleton { Skeleton.new([none, 0, 1, 2, 2, 0]) }

// These give the six bones pulls of 1020, 663, 510, 153, 306 and 102.
pub const four_vertices: List<Pulls> = [
  [(0, 1.0)],
  [(1, 3.0), (5, 2.0)],
  [(2, 1.0), (3, 2.0), (4, 2.0)],
  [(3, 1.0), (4, 4.0)],
]

// The trees may be deep or bushy, and their bones are numbered in any order.
pub fn random_parents(edit rng: random.Rng, bone_count: Size) -> List<u16?> {
  var numbers = List.filled_by(bone_count, bone => u16(bone))
  rng.shuffle(edit numbers)

  reach = [1, 3, bone_count][rng.below(3)]
  var parents = List<u16?>.filled(bone_count, none)
  for i in 1..bone_count {
    if rng.below(10) > 0 {
      parents[numbers[i]] = numbers[i - 1 - rng.below(min(i, reach))]
    }
  }

  parents
}

// Valid lists that only name the first `bone_count` bones.
pub fn random_lists(edit rng: random.Rng, count: Size, bone_count: Size) -> List<Pulls> {
  List.filled_by(count, _ => {
    random_pulls(edit rng).map(((bone, weight)) => (u16(bone % bone_count), weight))
  })
}
