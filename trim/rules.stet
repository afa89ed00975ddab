// What trimming promises, in terms of the caller's own lists. Only claims use this.

import ./input { Influence }

// Where a vertex's list starts among the influences.
pub spec fn start_of(counts: [u32], vertex: Int) -> Int {
  require 0 <= vertex <= counts.size

  counts[..vertex].sum()
}

pub spec fn list_of(influences: [Influence], counts: [u32], vertex: Int) -> [Influence] {
  require 0 <= vertex < counts.size

  start = start_of(counts, vertex)
  if start + counts[vertex] > influences.size { return [] }
  influences[start..start + counts[vertex]]
}

pub proof fn lists_follow_one_another(counts: [u32]) {
  claim every vertex in 0..counts.size {
    0 <= start_of(counts, vertex) and start_of(counts, vertex) + counts[vertex] <= counts.sum()
  }

  claim every later in 0..counts.size {
    every vertex in 0..later {
      start_of(counts, vertex) + counts[vertex] <= start_of(counts, later)
    }
  }
}

// A bone pulls with the sum of its weights, added in the list's order.
pub spec fn weight_on(list: [Influence], bone: u16) -> F32 {
  last = list.last() else return 0.0
  before = weight_on(list[..list.size - 1], bone)
  if last.bone == bone { before + last.weight } else { before }
}
