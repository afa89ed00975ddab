// The lemmas of reductions.stet.

part of reductions

proof fn taking_a_leaf(
  before: [Leaf],
  after: [Leaf],
  leaf: Leaf,
  pruning: Pruning,
  must_stay: [Bool],
) {
  require may_go(before, pruning, must_stay), is_permutation(after + [leaf], before)

  claim may_go(after, pruning, must_stay) and may_go([leaf], pruning, must_stay)
  claim every other in after { other.bone != leaf.bone }

  prove after.count(other => other.bone == leaf.bone) == 0
}

proof fn adding_a_leaf(
  before: [Leaf],
  after: [Leaf],
  leaf: Leaf,
  pruning: Pruning,
  must_stay: [Bool],
) {
  require may_go(before, pruning, must_stay), may_go([leaf], pruning, must_stay)
  require is_permutation(after, before + [leaf]), every other in before { other.bone != leaf.bone }

  claim may_go(after, pruning, must_stay)
}
