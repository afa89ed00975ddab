import bonetrim { Skeleton, SkeletonError }

expect Skeleton.new([]).parents.is_empty()
expect Skeleton.new([2, 2, none, none]).parents == [2, 2, none, none]
expect Skeleton.new([none, 7]) fails :no_such_parent(1, 7)
expect Skeleton.new([none, 2]) fails :no_such_parent(1, 2)
expect Skeleton.new([none, 1]) fails :own_ancestor(1)

test "a bone that only hangs from a loop or a missing parent isn't named" {
  expect Skeleton.new([none, 2, 3, 2]) fails :own_ancestor(2)
  expect Skeleton.new([1, 7]) fails :no_such_parent(1, 7)
}

test "the lowest bone is named, whichever fault it has" {
  expect Skeleton.new([1, 0, 7]) fails :own_ancestor(0)
  expect Skeleton.new([7, 2, 1]) fails :no_such_parent(0, 7)
}

test "there may be as many bones as a u16 can number" {
  expect Skeleton.new(List<u16?>.filled(65_536, none)).parents.size == 65_536
  expect Skeleton.new(List<u16?>.filled(65_537, none)) fails :too_many_bones(65_537)
}

fn plain_fault(parents: [u16?]) -> SkeletonError? {
  for bone, parent in parents {
    if parent is some(missing) and missing >= parents.size {
      return :no_such_parent(u16(bone), missing)
    }

    var above = parent
    for _ in 0..parents.size {
      ancestor = above else break
      if ancestor == bone { return :own_ancestor(ancestor) }
      above = parents.get(ancestor) else break
    }
  }

  none
}

fn fault_in(parents: [u16?]) -> SkeletonError? {
  _ = Skeleton.new(parents) catch fault { return fault }
  none
}

test "every way to give five bones their parents" {
  choices: List<u16?> = [none, 0, 1, 2, 3, 4, 5]
  for number in 0..7.pow(5) {
    parents = List.filled_by(5, bone => choices[number / 7.pow(bone) % 7])
    expect fault_in(parents) == plain_fault(parents)
  }
}
