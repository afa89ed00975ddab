import bonetrim { Skeleton, reduce }
import ./samples { four_vertices, six_bones, skin_of }

fn heirs_for(budget: Size, protect: [u16] = [], remove: [u16] = []) -> List<u16> {
  reduce(six_bones(), [skin_of(four_vertices)], budget, protect, remove).heirs
}

test "the leaf with the least pull goes first" {
  expect heirs_for(each(6, 100)) == [0, 1, 2, 3, 4, 5]
  expect heirs_for(5) == [0, 1, 2, 3, 4, 0]
  expect heirs_for(4) == [0, 1, 2, 2, 4, 0]
  expect heirs_for(2) == [0, 1, 1, 1, 1, 0]
  expect heirs_for(1) == [0, 0, 0, 0, 0, 0]
}

test "every mesh adds to the pulls" {
  reduction = reduce(six_bones(), [skin_of(four_vertices), skin_of([[(5, 1.0)]])], budget: 4)
  expect reduction.heirs == [0, 1, 2, 2, 2, 5]
  expect reduction.kept == [0, 1, 2, 5]
}

test "a protected bone stays, with its ancestors" {
  expect heirs_for(4, protect: [3]) == [0, 1, 2, 3, 2, 0]
  expect heirs_for(4, protect: [3, 2, 3]) == [0, 1, 2, 3, 2, 0]
  expect heirs_for(each(0..4), protect: [3]) fails :budget_too_small(4)
}

test "a listed bone goes with its descendants, even if the budget has room" {
  expect reduce(six_bones(), [], budget: 6, remove: [2]).kept == [0, 1, 5]
  expect reduce(six_bones(), [], budget: 3, remove: [2, 4, 2]).kept == [0, 1, 5]
}

// Bone 1 has 153 of its own, and bone 5 has 357.
test "a listed bone still adds to its ancestors' pulls" {
  skins = [skin_of(four_vertices), skin_of([[(5, 1.0)]])]
  expect reduce(six_bones(), skins, budget: 2, remove: [2]).kept == [0, 1]
}

test "the higher bone goes in a tie, and every root stays" {
  skeleton = Skeleton.new([2, 2, none, none])
  expect reduce(skeleton, [], budget: 3).heirs == [0, 2, 2, 3]
  expect reduce(skeleton, [], budget: 1) fails :budget_too_small(2)
}

expect reduce(Skeleton.new([]), [skin_of([])], budget: 0).kept.is_empty()

test "a bone that must stay can't be removed" {
  expect heirs_for(6, protect: [4], remove: [2]) fails :must_stay(2)
  expect heirs_for(6, protect: [4], remove: [4, 3, 1, 2]) fails :must_stay(1)
  expect heirs_for(6, remove: [0]) fails :must_stay(0)
}

test "the lowest bone outside the skeleton is named, wherever it is" {
  skins = [skin_of([[(65_535, 1.0)]]), skin_of([[(0, 3.0), (9, 2.0), (8, 1.0), (6, 0.0)]])]
  expect heirs_for(6, protect: [6]) fails :no_such_bone(6)
  expect reduce(six_bones(), skins, 6, protect: [9, 7], remove: [8]) fails :no_such_bone(7)
  expect reduce(six_bones(), skins, 6, protect: [8], remove: [9, 7]) fails :no_such_bone(7)
  expect reduce(six_bones(), skins, 6, protect: [9], remove: [9]) fails :no_such_bone(8)
}

test "a missing bone is refused first, and a small budget last" {
  expect heirs_for(0, remove: [0, 6]) fails :no_such_bone(6)
  expect heirs_for(0, remove: [0]) fails :must_stay(0)
}
