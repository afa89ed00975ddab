// Builds inputs for the other tests.

import bonetrim { BonesPerVertex, Influence, Skin }
import random

// A vertex's bones, each with its weight.
pub type Pulls = List<(u16, F32)>

pub fn skin_of(lists: [Pulls], keep: BonesPerVertex = 4) -> Skin {
  influences = lists.flatten().map(((bone, weight)) => Influence { bone, weight })
  bonetrim.trim(influences, lists.map(list => u32(list.size)), keep)
}

// A valid list, which often has ties, zeros, repeated bones and weights too small for a byte.
pub fn random_pulls(edit rng: random.Rng) -> Pulls {
  bone_count = [3, 20, 65_536][rng.below(3)]
  longest = [3, 8, 30][rng.below(3)]
  style = rng.below(4)

  var pulls: Pulls = [(u16(rng.below(bone_count)), 1.0)]
  for _ in 0..rng.below(longest) {
    weight = match style {
      0 => F32(rng.float())
      1 => F32(rng.below(4))
      2 => F32(rng.float().powi(8))
      else => F32.from_bits(u32(rng.below(0x7c00_0000)))
    }

    pulls.push((u16(rng.below(bone_count)), weight))
  }

  rng.shuffle(edit pulls)
  pulls
}
