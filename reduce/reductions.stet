// Chooses which of a skeleton's bones stay, and who inherits from the others.

import ./pruning { Pruning }
import ./skeletons { Skeleton }

pub type ReduceError =
  | no_such_bone(bone: u16)
  | must_stay(bone: u16)
  | budget_too_small(needed: Int)

pub ReduceError is Shown {
  fn text(self) -> Text {
    match self {
      :no_such_bone(bone) => "bone {bone} isn't in the skeleton"
      :must_stay(bone) => "bone {bone} can't be removed, since it's a root, is protected or has a protected descendant"
      :budget_too_small(needed) =>
        "the budget has to be at least {needed}, for the bones that must stay"
    }
  }
}

pub type Reduction {
  // The bones that stay, in ascending order.
  pub readonly kept: List<u16>,
  // For each of the skeleton's bones, itself if it stays, or else its nearest ancestor that does.
  pub readonly heirs: List<u16>,
}

// `weights` has each bone's total of weight bytes. It may end before or after the skeleton does.
pub fn choose(
  skeleton: Skeleton,
  weights: [Int],
  budget: Size,
  protect: [u16],
  remove: [u16],
) -> Reduction {
  bone_count = skeleton.parents.size
  named = protect + remove + bones_where(weights.map(weight => weight > 0))
  if named.filter(bone => bone >= bone_count).min() is some(bone) {
    fail ReduceError.no_such_bone(bone)
  }

  must_stay = needed_for(protect, skeleton.parents)
  if remove.filter(bone => must_stay[bone]).min() is some(bone) { fail ReduceError.must_stay(bone) }

  needed = must_stay.count(stays => stays)
  if budget < needed { fail ReduceError.budget_too_small(needed) }

  var pruning = Pruning.new(skeleton.parents)
  must_go = with_descendants(remove, skeleton)
  for bone in skeleton.children_first {
    if must_go[bone] { pruning.cut(bone) }
  }

  cut_weakest(edit pruning, pulls_of(skeleton, weights), must_stay, budget)
  Reduction { kept: bones_where(pruning.remains), heirs: heirs_of(skeleton, pruning.remains) }
}

fn bones_where(is_marked: [Bool]) -> List<u16> {
  var bones = List<u16>()
  for bone in 0..is_marked.size {
    if is_marked[bone] { bones.push(u16(bone)) }
  }

  bones
}

// Marks the roots, the protected bones and their ancestors.
fn needed_for(protect: [u16], parents: [u16?]) -> List<Bool> {
  var is_needed = parents.map(parent => parent is none)
  for start in protect {
    var bone = start
    while not is_needed[bone] {
      is_needed[bone] = true
      bone = parents[bone] else panic("each root is already marked")
    }
  }

  is_needed
}

fn with_descendants(bones: [u16], skeleton: Skeleton) -> List<Bool> {
  var is_marked = List.filled(skeleton.parents.size, false)
  for bone in bones { is_marked[bone] = true }
  for bone in reverse skeleton.children_first {
    if skeleton.parents[bone] is some(parent) and is_marked[parent] { is_marked[bone] = true }
  }

  is_marked
}

// A bone's pull is its own weight and that of all its descendants.
fn pulls_of(skeleton: Skeleton, weights: [Int]) -> List<Int> {
  var pulls = copy weights
  pulls.grow_to(skeleton.parents.size, 0)
  for bone in skeleton.children_first {
    if skeleton.parents[bone] is some(parent) { pulls[parent] += pulls[bone] }
  }

  pulls
}

// A bone that may go next.
data Leaf { bone: u16, pull: Int }

fn goes_before(a: Leaf, b: Leaf) -> Bool {
  a.pull < b.pull or (a.pull == b.pull and a.bone > b.bone)
}

fn cut_weakest(edit pruning: Pruning, pulls: [Int], must_stay: [Bool], budget: Size) {
  var leaves = Heap<Leaf>()
  for bone in bones_where(pruning.remains) {
    if pruning.is_leaf(bone) and not must_stay[bone] {
      leaves.push(Leaf { bone, pull: pulls[bone] }, goes_before)
    }
  }

  while pruning.parents.size - pruning.gone.size > budget {
    leaf = leaves.pop(goes_before) else panic("the bones that must stay fit the budget")
    pruning.cut(leaf.bone)
    if pruning.parents[leaf.bone] is some(parent)
        and pruning.is_leaf(parent)
        and not must_stay[parent] {
      leaves.push(Leaf { bone: parent, pull: pulls[parent] }, goes_before)
    }
  }
}

fn heirs_of(skeleton: Skeleton, stays: [Bool]) -> List<u16> {
  var heirs = List.filled_by(stays.size, bone => u16(bone))
  for bone in reverse skeleton.children_first {
    if not stays[bone] {
      heirs[bone] = heirs[skeleton.parents[bone] else panic("each root stays")]
    }
  }

  heirs
}
