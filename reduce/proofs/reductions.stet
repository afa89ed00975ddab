// The lemmas of reductions.stet.

part of reductions

proof fn taking_a_leaf(
  before: [Leaf],
  after: [Leaf],
  leaf: Leaf,
  pruning: Pruning,
  must_stay: [Bool],
) {
  require may_go(before, pruning, must_stay), is_permutation(after + [leaf], before)

  claim may_go(after, pruning, must_stay) and may_go([leaf], pruning, must_stay)
  claim every other in after { other.bone != leaf.bone }

  prove every bone: u16 {
    after.count(other => other.bone == bone) + Int(leaf.bone == bone)
      == before.count(other => other.bone == bone)
  }

  prove after.count(other => other.bone == leaf.bone) == 0
  prove before.has(leaf)
  prove every other in after { before.has(other) }
}

proof fn adding_a_leaf(
  before: [Leaf],
  after: [Leaf],
  leaf: Leaf,
  pruning: Pruning,
  must_stay: [Bool],
) {
  require may_go(before, pruning, must_stay), may_go([leaf], pruning, must_stay)
  require is_permutation(after, before + [leaf]), every other in before { other.bone != leaf.bone }

  claim may_go(after, pruning, must_stay)

  prove before.count(other => other.bone == leaf.bone) == 0
  prove every bone: u16 {
    after.count(other => other.bone == bone)
      == before.count(other => other.bone == bone) + Int(leaf.bone == bone)
  }

  prove every other in after { other == leaf or before.has(other) }
}
