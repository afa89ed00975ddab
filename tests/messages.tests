// The texts of refusals, which a caller may show to an artist.

import bonetrim { Skeleton, reduce }
import ./samples { skin_of }

fn refusal_of<E: Shown>(call: fn() fails E) -> Text {
  call() catch refusal { return "{refusal}" }
  panic("it wasn't refused")
}

test "a split's refusal names the triangle" {
  skin = skin_of([[(5, 90.0), (1, 6.0), (0, 4.0)]])
  expect refusal_of(() => { _ = skin.split([[0, 0, 0]], 2) })
    == "triangle 0 needs a table_size of at least 3"
  expect refusal_of(() => { _ = skin.split([[0, 0, 1]], 12) })
    == "triangle 0 uses vertex 1, which doesn't exist"
}

test "a trim's refusal names the vertex and the bone" {
  expect refusal_of(() => { _ = skin_of([[(6, -1.0)]]) })
    == "bone 6's weight on vertex 0 is negative or isn't finite"
}

test "a skeleton's refusal names the bone" {
  expect refusal_of(() => { _ = Skeleton.new([none, 1]) }) == "bone 1 is its own ancestor"
}

test "a reduction's refusal names the budget that would do" {
  skeleton = Skeleton.new([none, none])
  expect refusal_of(() => { _ = reduce(skeleton, [], budget: 1) })
    == "the budget has to be at least 2, for the bones that must stay"
}
