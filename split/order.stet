// Guesses how a mesh's triangles are ordered. That only chooses between ways to get the same
// answer.

import ./groups { Triangle }

// In `surface` order, a triangle is usually beside the one before it.
pub type Order = surface | scattered

const samples = 32

pub fn Order.of(triangles: [Triangle]) -> Order {
  if triangles.size < 2 { return :surface }

  var touching = 0
  for sample in 0..samples {
    at = sample * (triangles.size - 1) / samples
    touching += Int(triangles[at].any(vertex => triangles[at + 1].has(vertex)))
  }

  if touching >= samples / 4 { :surface } else { :scattered }
}

expect Order.of([]) == :surface
expect Order.of([[0, 1, 2], [2, 1, 3], [3, 4, 5]]) == :surface
expect Order.of([[0, 1, 2], [3, 4, 5], [2, 1, 6]]) == :scattered
