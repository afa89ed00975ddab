// Checks that a planner has put each triangle in exactly one batch.

import masks
import parallel
import ./batches { Batch }

pub spec fn times_drawn(batches: [Batch], triangle: u32) -> Int {
  batches.sum(batch => batch.source_triangles.count_of(triangle))
}

spec fn is_drawn(batches: [Batch], triangle: Int) -> Bool {
  any batch in batches {
    any source in batch.source_triangles { source == triangle }
  }
}

// Each triangle is in some batch, and there's no room left for one to be there twice.
pub spec fn is_complete(batches: [Batch], triangle_count: Int) -> Bool {
  batches.sum(batch => batch.source_triangles.size) == triangle_count
    and every triangle in 0..triangle_count { is_drawn(batches, triangle) }
}

// The number of triangles that a core looks for at a time.
const run_size = 1 << 14

// It may also be false if a batch's triangles aren't in ascending order.
pub fn check(batches: [Batch], triangle_count: Size) -> Bool {
  claim if result { is_complete(batches, triangle_count) }

  if batches.sum(batch => batch.source_triangles.size) != triangle_count { return false }
  runs = parallel.filled_by(triangle_count.ceil_div(run_size), run => {
    has_all(batches, run * run_size, min(run_size, triangle_count - run * run_size))
  })

  prove every triangle in 0..triangle_count {
    if runs[triangle / run_size] { is_drawn(batches, triangle) }
  }

  not runs.has(false)
}

simd fn has_all(batches: [Batch], first: Size, count: Size) -> Bool {
  require count <= run_size

  claim if result {
    every triangle in first..first + count { is_drawn(batches, triangle) }
  }

  var is_seen = [u8(0); run_size]
  for batch in batches {
    invariant every at, seen in is_seen { seen == 0 or is_drawn(batches, first + at) }

    all = batch.source_triangles[..]

    // If there are thousands of batches, most are nowhere near.
    if all.is_empty() or all[0] >= first + count or all[all.size - 1] < first { continue }

    later = all[all.partition_point(triangle => triangle < first)..]
    in_run = later[..later.partition_point(triangle => triangle < first + count)]
    mark(in_run, u32(first), edit is_seen)
  }

  not is_seen[..count].has(0)
}

const lanes = 16

// A triangle that's outside the run isn't marked.
inline fn mark(triangles: [u32], first: u32, edit is_seen: [u8; run_size]) {
  claim every at, seen in is_seen {
    seen == (old is_seen)[at] or any triangle in triangles { triangle == first + at }
  }

  var at: Size = 0
  while at < triangles.size {
    decreases triangles.size - at
    invariant every place, seen in is_seen {
      seen == (old is_seen)[place] or any triangle in triangles { triangle == first + place }
    }

    // Along a surface, most triangles follow the one before.
    start = Int(triangles[at]) - first
    if 0 <= start <= run_size - lanes and starts_with_run(triangles[at..]) {
      is_seen[start..start + lanes].fill(1)
    } else {
      for triangle in triangles[at..min(at + lanes, triangles.size)] {
        if 0 <= Int(triangle) - first < run_size { is_seen[Int(triangle) - first] = 1 }
      }
    }

    at += lanes
  }
}

inline fn starts_with_run(triangles: [u32]) -> Bool {
  claim if result {
    triangles.size >= lanes and every lane in 0..lanes { triangles[lane] == triangles[0] + lane }
  }

  if triangles.size < lanes or triangles[0] > u32.max_value() - lanes { return false }
  masks.bitmask_x16(lane => triangles[lane] != triangles[0] +% u32(lane)) == 0
}

// By the pigeonhole principle, since there are just as many places as triangles.
pub proof fn each_is_drawn_once(batches: [Batch], triangle_count: Int) {
  require triangle_count <= u32.max_value(), is_complete(batches, triangle_count)

  claim every triangle in 0..triangle_count { times_drawn(batches, u32(triangle)) == 1 }

  drawn = drawn_by(batches)
  prove every triangle in 0..triangle_count { drawn.has(u32(triangle)) }

  pigeonhole(range_list(0, triangle_count), triangle => u32.wrap(triangle), drawn)
  prove every triangle in 0..triangle_count { drawn.count_of(u32(triangle)) == 1 } by {
    once_if_distinct(drawn, u32(triangle))
  }
}

spec fn drawn_by(batches: [Batch]) -> [u32] {
  claim result.size == batches.sum(batch => batch.source_triangles.size)
  claim every triangle: u32 { result.count_of(triangle) == times_drawn(batches, triangle) }

  last = batches.last() else return []
  drawn_by(batches[..batches.size - 1]) + last.source_triangles
}

proof fn once_if_distinct(drawn: [u32], triangle: u32) {
  require drawn.all_distinct(each => each)

  claim drawn.count_of(triangle) == Int(drawn.has(triangle))

  if drawn.size > 0 { once_if_distinct(drawn[..drawn.size - 1], triangle) }
}
