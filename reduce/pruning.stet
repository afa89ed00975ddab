// Cuts a skeleton back, one leaf at a time.

pub type Pruning {
  pub readonly parents: [u16?],
  pub readonly remains: List<Bool>,
  // The bones that have been cut, in order.
  pub readonly gone: List<u16> = [],
  // How many of each bone's children remain.
  child_counts: List<Int>,
}

// Each parent has to exist, but there may be loops.
pub fn Pruning.new(parents: [u16?]) -> Pruning {
  var child_counts = List.filled(parents.size, 0)
  for parent in parents {
    if parent is some(bone) { child_counts[bone] += 1 }
  }

  Pruning { parents, remains: List.filled(parents.size, true), child_counts }
}

pub fn Pruning.is_leaf(self, bone: u16) -> Bool { @remains[bone] and @child_counts[bone] == 0 }

pub fn Pruning.cut(edit self, bone: u16) {
  require @is_leaf(bone)

  @remains[bone] = false
  @gone.push(bone)
  if @parents[bone] is some(parent) { @child_counts[parent] -= 1 }
}
