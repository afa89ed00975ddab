// Checks that a skeleton's bones make trees, and puts them in order.

import ../trim/input { possible_bones }
import ./pruning { Pruning, are_children_first, are_known }

pub type SkeletonError =
  | too_many_bones(count: Int)
  | no_such_parent(bone: u16, parent: u16)
  | own_ancestor(bone: u16)

pub SkeletonError is Shown {
  fn text(self) -> Text {
    match self {
      :too_many_bones(count) => "there are {count} bones, but only {possible_bones} can be numbered"
      :no_such_parent(bone, parent) => "bone {bone}'s parent is {parent}, which doesn't exist"
      :own_ancestor(bone) => "bone {bone} is its own ancestor"
    }
  }
}

pub type Skeleton {
  // Each bone's parent, or none for a root.
  pub readonly parents: List<u16?>,
  // Every bone, with each before its parent.
  internal readonly children_first: List<u16>,
}
  // That leaves no room for a loop.
  claim are_known(@parents) and are_children_first(@children_first, @parents)
  claim every bone in 0..@parents.size { @children_first.has(u16(bone)) }

// `parents` has each bone's parent, or none for a root. A parent may have any number.
pub fn Skeleton.new(parents: [u16?]) -> Skeleton fails SkeletonError {
  claim if succeeds { result.parents == parents }

  if parents.size > possible_bones { fail SkeletonError.too_many_bones(parents.size) }

  // A missing parent isn't refused yet, since a lower bone may be in a loop.
  existing =
    parents.map(parent => if parent is some(bone) and bone < parents.size { parent } else { none })

  // Once there are no leaves left to cut, just the bones in loops remain.
  var pruning = Pruning.new(existing)
  for start in 0..parents.size {
    var bone = u16(start)
    while pruning.is_leaf(bone) {
      pruning.cut(bone)
      bone = existing[bone] else break
    }
  }

  for bone in 0..parents.size {
    if parents[bone] is some(parent) and parent >= parents.size {
      fail SkeletonError.no_such_parent(u16(bone), parent)
    }

    if pruning.remains[bone] { fail SkeletonError.own_ancestor(u16(bone)) }
  }

  Skeleton { parents, children_first: pruning.gone }
}
