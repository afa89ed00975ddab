// Cuts a skeleton back, one leaf at a time.

pub type Pruning {
  pub readonly parents: [u16?],
  pub readonly remains: List<Bool>,
  // The bones that have been cut, in order.
  pub readonly gone: List<u16> = [],
  // How many of each bone's children remain.
  child_counts: List<Int>,
}
  claim @remains.size == @parents.size
    and @child_counts.size == @parents.size
    and are_known(@parents)
  claim every bone, count in @child_counts { count == children_of(bone, @parents, @remains) }
  claim has_parents(@remains, @parents)
  claim are_children_first(@gone, @parents)
  claim every bone, remains in @remains { remains == not @gone.has(u16(bone)) }
  claim @remains.count(remains => remains) == @parents.size - @gone.size

// A u16 can number the bones, and each parent is one of them.
pub spec fn are_known(parents: [u16?]) -> Bool {
  parents.size - 1 <= u16.max_value() and every parent in parents {
    if parent is some(bone) { bone < parents.size }
  }
}

// The parent of each marked bone is marked too, and so all of its ancestors are.
pub spec fn has_parents(is_marked: [Bool], parents: [u16?]) -> Bool {
  is_marked.size == parents.size and every bone, parent in parents {
    if is_marked[bone] and parent is some(above) { above < is_marked.size and is_marked[above] }
  }
}

// No bone is listed twice, is its own parent, or comes after its parent.
pub spec fn are_children_first(bones: [u16], parents: [u16?]) -> Bool {
  every at, bone in bones {
    bone < parents.size
      and parents[bone] != bone
      and every earlier in 0..at { bones[earlier] != bone and parents[bone] != bones[earlier] }
  }
}

spec fn children_of(bone: Int, parents: [u16?], remains: [Bool]) -> Int {
  range_list(0, parents.size).count(child => is_child(child, bone, parents, remains))
}

spec fn is_child(child: Int, bone: Int, parents: [u16?], remains: [Bool]) -> Bool {
  0 <= child < min(parents.size, remains.size)
    and remains[child]
    and parents[child] is some(parent)
    and parent == bone
}

// There may be loops.
pub fn Pruning.new(parents: [u16?]) -> Pruning {
  proved require are_known(parents)

  claim result.parents == parents and result.gone.is_empty()

  remains = List.filled(parents.size, true)
  var child_counts = List.filled(parents.size, 0)
  for at, parent in parents {
    invariant every bone, count in child_counts {
      count == range_list(0, at).count(child => is_child(child, bone, parents, remains))
    }

    if parent is some(bone) { child_counts[bone] += 1 }
  }

  Pruning { parents, remains, child_counts }
}

pub fn Pruning.is_leaf(self, bone: u16) -> Bool {
  require bone < @parents.size

  claim result
    == (@remains[bone]
      and every child, parent in @parents { parent != bone or not @remains[child] })

  @remains[bone] and @child_counts[bone] == 0
}

// Only a leaf can be cut, so no bone is ever left without its parent.
pub fn Pruning.cut(edit self, bone: u16) {
  proved require bone < @parents.size and @remains[bone]
  proved require every child, parent in @parents { parent != bone or not @remains[child] }

  claim @parents == old @parents and @remains == (old @remains).with_item_at(bone, false)

  @remains[bone] = false
  @gone.push(bone)
  if @parents[bone] is some(parent) { @child_counts[parent] -= 1 }
}
