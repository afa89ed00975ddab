// Made-up skeletons of any size, for timing and for tests.

import bonetrim { Skeleton }
import random

pub type Shape = chain | reversed_chain | fan | tree

pub fn skeleton(shape: Shape, bone_count: Size) -> Skeleton {
  var rng = random.new(3)
  root = if shape is :reversed_chain { bone_count - 1 } else { 0 }
  Skeleton.new(List<u16?>.filled_by(bone_count, bone => {
    if bone == root { return none }
    u16(match shape {
      :chain => bone - 1
      :reversed_chain => bone + 1
      :fan => root
      :tree => rng.below(bone)
    })
  }))
}
