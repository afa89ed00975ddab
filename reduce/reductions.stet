// Chooses which of a skeleton's bones stay, and who inherits from the others.

part proofs/reductions

import ../trim/input { possible_bones }
import ./pruning { Pruning, are_known, has_parents }
import ./skeletons { Skeleton }

pub type ReduceError =
  | no_such_bone(bone: u16)
  | must_stay(bone: u16)
  | budget_too_small(needed: Int)

pub ReduceError is Shown {
  fn text(self) -> Text {
    match self {
      :no_such_bone(bone) => "bone {bone} isn't in the skeleton"
      :must_stay(bone) => "bone {bone} must stay, as a root, a protected bone or an ancestor of one"
      :budget_too_small(needed) =>
        "the budget has to be at least {needed}, for the bones that must stay"
    }
  }
}

pub type Reduction {
  // The bones that stay, in ascending order.
  pub readonly kept: List<u16>,
  // For each of the skeleton's bones, itself if it stays, or else its nearest ancestor that does.
  pub readonly heirs: List<u16>,
}
  claim are_ascending(@kept)
  claim every heir in @heirs { @kept.has(heir) }

pub spec fn are_ascending(bones: [u16]) -> Bool {
  every later in 0..bones.size {
    every i in 0..later { bones[i] < bones[later] }
  }
}

// `weights` has each bone's total of weight bytes. It may end before or after the skeleton does.
pub fn choose(
  skeleton: Skeleton,
  weights: [Int],
  budget: Size,
  protect: [u16],
  remove: [u16],
) -> Reduction {
  // bonetrim.reduce explains these.
  claim if succeeds {
    result.kept.size <= budget
      and (every bone in protect { result.kept.has(bone) })
      and (every bone in remove { not result.kept.has(bone) })
      and (every bone in result.kept { bone < skeleton.parents.size })
      and result.heirs.size == skeleton.parents.size
  }

  claim if succeeds {
    every bone, parent in skeleton.parents {
      if result.kept.has(u16(bone)) {
        result.heirs[bone] == bone and if parent is some(above) { result.kept.has(above) }
      } else {
        parent is some(above)
          and result.heirs[bone] == result.heirs[above]
          and (result.kept.size == budget or remove.has(u16(bone)) or not result.kept.has(above))
      }
    }
  }

  bone_count = skeleton.parents.size
  named = protect + remove + bones_where(weights.map(weight => weight > 0))
  if named.filter(bone => bone >= bone_count).min() is some(bone) {
    fail ReduceError.no_such_bone(bone)
  }

  must_stay = needed_for(protect, skeleton.parents)
  if remove.filter(bone => must_stay[bone]).min() is some(bone) { fail ReduceError.must_stay(bone) }

  needed = must_stay.count(stays => stays)
  if budget < needed { fail ReduceError.budget_too_small(needed) }

  var pruning = without(remove, skeleton, proof_only(must_stay))
  cut_weakest(edit pruning, pulls_of(skeleton, weights), must_stay, budget)
  Reduction { kept: bones_where(pruning.remains), heirs: heirs_of(skeleton, pruning.remains) }
}

fn bones_where(is_marked: [Bool]) -> List<u16> {
  require is_marked.size <= possible_bones

  claim are_ascending(result) and result.size == is_marked.count(marked => marked)
  claim every bone: u16 {
    result.has(bone) == (bone < is_marked.size and is_marked[bone])
  }

  var bones = List<u16>()
  for bone in 0..is_marked.size {
    if is_marked[bone] { bones.push(u16(bone)) }
  }

  bones
}

// Marks the roots, the protected bones and their ancestors.
fn needed_for(protect: [u16], parents: [u16?]) -> List<Bool> {
  proved require are_known(parents) and every bone in protect { bone < parents.size }

  claim has_parents(result, parents) and every bone in protect { result[bone] }
  claim every bone, parent in parents { parent is not none or result[bone] }

  var is_needed = parents.map(parent => parent is none)
  for at, start in protect {
    var bone = start
    while not is_needed[bone] {
      invariant is_needed.size == parents.size
        and bone < parents.size
        and (bone == start or is_needed[start])
      invariant every done in 0..at { is_needed[protect[done]] }
      invariant every other, parent in parents {
        if parent is some(above) {
          above == bone or is_needed[above] or not is_needed[other]
        } else {
          is_needed[other]
        }
      }

      is_needed[bone] = true
      bone = parents[bone] else panic("each root is already marked")
    }
  }

  is_needed
}

// Cuts off the listed bones and all their descendants. None of those is one that must stay.
fn without(remove: [u16], skeleton: Skeleton, must_stay: ProofOnly<List<Bool>>) -> Pruning {
  spec parents = skeleton.parents

  proved require has_parents(must_stay, parents)
  proved require every bone in remove { bone < parents.size and not must_stay[bone] }

  claim result.parents == parents
  claim every bone in remove { not result.remains[bone] }
  claim every bone, parent in parents {
    result.remains[bone]
      or (not must_stay[bone]
        and (remove.has(u16(bone)) or (parent is some(above) and not result.remains[above])))
  }

  order = skeleton.children_first
  var must_go = List.filled(skeleton.parents.size, false)
  for at, bone in remove {
    invariant every other, goes in must_go { goes == remove[..at].has(u16(other)) }

    must_go[bone] = true
  }

  for at, bone in reverse order {
    invariant every other, goes in must_go { not (goes and must_stay[other]) }
    invariant every i, other in order {
      must_go[other]
        == (remove.has(other) or (i >= at and parents[other] is some(above) and must_go[above]))
    }

    if skeleton.parents[bone] is some(parent) and must_go[parent] { must_go[bone] = true }
  }

  prove every bone, parent in parents {
    must_go[bone] == (remove.has(u16(bone)) or (parent is some(above) and must_go[above]))
  }

  var pruning = Pruning.new(skeleton.parents)
  for at, bone in order {
    invariant every i, other in order { pruning.remains[other] == (i >= at or not must_go[other]) }

    if must_go[bone] { pruning.cut(bone) }
  }

  prove every bone, goes in must_go { pruning.remains[bone] == not goes } by {
    prove order.has(u16(bone))
  }

  pruning
}

// A bone's pull is its own weight and that of all its descendants.
fn pulls_of(skeleton: Skeleton, weights: [Int]) -> List<Int> {
  var pulls = copy weights
  pulls.grow_to(skeleton.parents.size, 0)
  for bone in skeleton.children_first {
    if skeleton.parents[bone] is some(parent) { pulls[parent] += pulls[bone] }
  }

  pulls
}

// A bone that may go next.
data Leaf { bone: u16, pull: Int }

fn goes_before(a: Leaf, b: Leaf) -> Bool {
  a.pull < b.pull or (a.pull == b.pull and a.bone > b.bone)
}

// Each is a leaf that needn't stay, and is only there once.
spec fn may_go(leaves: [Leaf], pruning: Pruning, must_stay: [Bool]) -> Bool {
  must_stay.size == pruning.parents.size
    and (every bone: u16 { leaves.count(leaf => leaf.bone == bone) <= 1 })
    and every leaf in leaves {
      leaf.bone < must_stay.size
        and not must_stay[leaf.bone]
        and pruning.remains[leaf.bone]
        and every child, parent in pruning.parents {
          parent != leaf.bone or not pruning.remains[child]
        }
    }
}

// Cuts the weakest leaf that needn't stay, again and again, until the rest fit the budget.
fn cut_weakest(edit pruning: Pruning, pulls: [Int], must_stay: [Bool], budget: Size) {
  proved require must_stay.size == pruning.parents.size

  claim pruning.parents == old pruning.parents
  claim pruning.remains.count(remains => remains)
    == min(budget, (old pruning.remains).count(remains => remains))
  claim pruning.remains == old pruning.remains
    or pruning.remains.count(remains => remains) == budget
  claim every bone, remained in old pruning.remains {
    if remained { pruning.remains[bone] or not must_stay[bone] } else { not pruning.remains[bone] }
  }

  var leaves = Heap<Leaf>()
  for number in 0..pruning.parents.size {
    invariant may_go(leaves.items(), pruning, must_stay)
      and every leaf in leaves.items() { leaf.bone < number }

    bone = u16(number)
    if pruning.is_leaf(bone) and not must_stay[bone] {
      leaves.push(Leaf { bone, pull: pulls[bone] }, goes_before)
    }
  }

  while pruning.parents.size - pruning.gone.size > budget {
    invariant pruning.parents == old pruning.parents and may_go(leaves.items(), pruning, must_stay)
    invariant pruning.remains == old pruning.remains
      or budget
        <= pruning.parents.size - pruning.gone.size
        <= (old pruning.remains).count(remains => remains)

    spec before = leaves.items()
    leaf = leaves.pop(goes_before) else panic("the bones that must stay fit the budget")
    proof taking_a_leaf(before, leaves.items(), leaf, pruning, must_stay)
    pruning.cut(leaf.bone)
    if pruning.parents[leaf.bone] is some(parent)
        and pruning.is_leaf(parent)
        and not must_stay[parent] {
      spec others = leaves.items()
      next = Leaf { bone: parent, pull: pulls[parent] }
      leaves.push(next, goes_before)
      proof adding_a_leaf(others, leaves.items(), next, pruning, must_stay)
    }
  }
}

fn heirs_of(skeleton: Skeleton, stays: [Bool]) -> List<u16> {
  spec parents = skeleton.parents

  proved require stays.size == parents.size
  proved require every bone, parent in parents { parent is not none or stays[bone] }

  claim result.size == stays.size and every heir in result { heir < stays.size and stays[heir] }
  claim every bone, parent in parents {
    if stays[bone] {
      result[bone] == bone
    } else {
      parent is some(above) and result[bone] == result[above]
    }
  }

  order = skeleton.children_first
  var heirs = List.filled_by(stays.size, bone => u16(bone))
  for at, bone in reverse order {
    invariant every other, heir in heirs {
      heir < stays.size and (heir == other or not stays[other])
    }

    invariant every i in at..order.size {
      stays[heirs[order[i]]]
        and (stays[order[i]]
          or (parents[order[i]] is some(above) and heirs[order[i]] == heirs[above]))
    }

    prove if parents[bone] is some(above) { order.has(above) and stays[heirs[above]] }
    if not stays[bone] {
      heirs[bone] = heirs[skeleton.parents[bone] else panic("each root stays")]
    }
  }

  heirs
}
