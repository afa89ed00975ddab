// Numbers a batch's vertices in the order that its triangles first use them.

import ./groups { Triangle }
import ./order { Order }

// Scratch space that one batch after another uses.
pub type Numbering {
  // Each of the mesh's vertices has one more than its number in this batch, or 0 if it has none.
  numbers: List<u32>,
  // The first `count` are the mesh's numbers for this batch's vertices.
  sources: List<u32> = [],
  count: Size = 0,
}
  claim @count <= @sources.size and are_numbers_of(@numbers, @sources, @count)

spec fn are_numbers_of(numbers: [u32], sources: [u32], count: Int) -> Bool {
  count <= sources.size and every vertex, number in numbers {
    number == 0 or (number <= count and sources[number - 1] == vertex)
  }
}

// The corners of `own` are numbers among the first `count` sources, and stand for those of
// `source`.
pub spec fn has_same_corners(own: Triangle, source: Triangle, sources: [u32], count: Int) -> Bool {
  every corner in 0..3 {
    own[corner] < min(count, sources.size) and sources[own[corner]] == source[corner]
  }
}

pub spec fn is_used(vertex: u32, triangles: [Triangle], chosen: [u32]) -> Bool {
  any triangle in chosen {
    triangle < triangles.size and triangles[triangle].has(vertex)
  }
}

// More vertices were given numbers, and those that had one still do.
spec fn has_grown(numbers: [u32], sources: [u32], count: Int, before: [u32], known: Int) -> Bool {
  0 <= known <= count
    and before.size == sources.size
    and are_numbers_of(numbers, sources, count)
    and every i in 0..known { sources[i] == before[i] }
}

// The number of triangles that are given room at a time. Clearing a whole list first would push the
// start of it out of the cache.
const step = 256

pub fn Numbering.new(vertex_count: Size) -> Numbering {
  Numbering { numbers: List.filled(vertex_count, 0) }
}

pub fn Numbering.sources(self) -> [u32] { @sources[..@count] }

// Starts a new batch, and returns the chosen triangles with its own numbers for their corners.
pub fn Numbering.renumber(
  edit self,
  triangles: [Triangle],
  chosen: [u32],
  order: Order,
) -> List<Triangle> {
  claim result.size == chosen.size
  claim every index, triangle in chosen {
    triangle < triangles.size
      and has_same_corners(result[index], triangles[triangle], @sources(), @sources().size)
  }

  claim every vertex in @sources() { is_used(vertex, triangles, chosen) }

  edit numbers = @numbers[..]
  for vertex in @sources[..@count] { numbers[vertex] = 0 }

  @sources.clear()
  @sources.reserve(min(3 * chosen.size, numbers.size) + 3 * step)

  var renumbered = List<Triangle>(), count: Size = 0, newly_found: Size = 3 * step
  renumbered.reserve_exact(chosen.size)
  while renumbered.size < chosen.size {
    // A vertex's number always leads back to it, so the corners that are written stay right.
    invariant are_numbers_of(numbers, @sources, count)
    invariant every index, own in renumbered {
      chosen[index] < triangles.size
        and has_same_corners(own, triangles[chosen[index]], @sources, count)
    }

    start = renumbered.size
    next = chosen[start..min(start + step, chosen.size)]
    renumbered.grow_by(next.size, [0; 3])
    @sources.grow_to(count + 3 * next.size, 0)

    edit written = renumbered[start..]
    edit sources = @sources[..]
    known = count

    // Scattered triangles' corners can be guessed too, once nearly all have been seen before.
    if order is :scattered and newly_found > step / 4 {
      count = number_scattered(
        triangles,
        chosen[start..],
        known,
        edit numbers,
        edit sources,
        edit written,
      )
    } else if is_run(next) {
      count = number_run(
        triangles[next[0]..next[0] + next.size],
        known,
        edit numbers,
        edit sources,
        edit written,
      )
    } else {
      count = number_listed(triangles, next, known, edit numbers, edit sources, edit written)
    }

    newly_found = count - known
  }

  @count = count
  renumbered
}

// Whether each number is one more than the last.
simd fn is_run(chosen: [u32]) -> Bool {
  require not chosen.is_empty()

  claim if result {
    every index, triangle in chosen { triangle == chosen[0] + index }
  }

  first = chosen[0]
  if Int(chosen[chosen.size - 1]) - first != chosen.size - 1 { return false }

  var differences = u32(0)
  for index, triangle in chosen {
    invariant if differences == 0 {
      every done in 0..index { chosen[done] == first + done }
    }

    differences |= triangle ^ (first +% u32.wrap(index))
  }

  differences == 0
}

// Each of the loops below gives new vertices the numbers from `known` on, adds them to `sources`,
// and returns how many have numbers now. They're `simd` only so that they aren't inlined, which
// would leave them short of registers.

simd fn number_run(
  run: [Triangle],
  known: Size,
  edit numbers: [u32],
  edit sources: [u32],
  edit renumbered: [Triangle],
) -> Size {
  require renumbered.size == run.size, known + 3 * run.size <= sources.size <= u32.max_value()
  proved require are_numbers_of(numbers, sources, known)

  claim has_grown(numbers, sources, result, old sources, known)
  claim every index, own in renumbered { has_same_corners(own, run[index], sources, result) }
  claim every i in known..result {
    any triangle in run { triangle.has(sources[i]) }
  }

  var count = known
  for index, triangle in run {
    run.prefetch(index + step)
    renumbered.prefetch(index + step)
    renumber_one(triangle, edit numbers, edit sources, edit count, edit renumbered[index])
  }

  count
}

simd fn number_listed(
  triangles: [Triangle],
  chosen: [u32],
  known: Size,
  edit numbers: [u32],
  edit sources: [u32],
  edit renumbered: [Triangle],
) -> Size {
  require renumbered.size == chosen.size, known + 3 * chosen.size <= sources.size <= u32.max_value()
  proved require are_numbers_of(numbers, sources, known)

  claim has_grown(numbers, sources, result, old sources, known)
  claim every index, own in renumbered {
    chosen[index] < triangles.size
      and has_same_corners(own, triangles[chosen[index]], sources, result)
  }

  claim every i in known..result { is_used(sources[i], triangles, chosen) }

  var count = known
  for index, triangle in chosen {
    triangles.prefetch(Int(triangle) + step)
    renumbered.prefetch(index + step)
    renumber_one(
      triangles[triangle],
      edit numbers,
      edit sources,
      edit count,
      edit renumbered[index],
    )
  }

  count
}

// How many triangles ahead to fetch vertices' numbers. The triangles are fetched twice as early.
const lead = 24

// It only numbers as many of the chosen as there's room for.
simd fn number_scattered(
  triangles: [Triangle],
  chosen: [u32],
  known: Size,
  edit numbers: [u32],
  edit sources: [u32],
  edit renumbered: [Triangle],
) -> Size {
  require renumbered.size <= chosen.size,
    known + 3 * renumbered.size <= sources.size <= u32.max_value()
  proved require are_numbers_of(numbers, sources, known)

  claim has_grown(numbers, sources, result, old sources, known)
  claim every index, own in renumbered {
    chosen[index] < triangles.size
      and has_same_corners(own, triangles[chosen[index]], sources, result)
  }

  claim every i in known..result { is_used(sources[i], triangles, chosen) }

  // Fetching ahead only pays for a mesh that's too large for the cache.
  reach = if numbers.size > 1 << 17 { chosen.size - 2 * lead } else { 0 }
  var count = known
  for index in 0..renumbered.size {
    if index < reach {
      triangles.prefetch(chosen[index + 2 * lead])
      for vertex in triangles[chosen[index + lead]] { numbers.prefetch(vertex) }
    }

    renumber_without_branches(
      triangles[chosen[index]],
      edit numbers,
      edit sources,
      edit count,
      edit renumbered[index],
    )
  }

  count
}

// Along a surface, the processor can usually guess which corners are new.
inline fn renumber_one(
  triangle: Triangle,
  edit numbers: [u32],
  edit sources: [u32],
  edit count: Size,
  edit own: Triangle,
) {
  proved require are_numbers_of(numbers, sources, count)

  claim has_grown(numbers, sources, count, old sources, old count)
  claim has_same_corners(own, triangle, sources, count)
  claim every i in old count..count { triangle.has(sources[i]) }

  for corner, vertex in triangle {
    var number = numbers[vertex]
    if number == 0 {
      sources[count] = vertex
      count += 1
      number = u32(count)
      numbers[vertex] = number
    }

    own[corner] = number - 1
  }
}

// Nothing could guess them for scattered triangles.
inline fn renumber_without_branches(
  triangle: Triangle,
  edit numbers: [u32],
  edit sources: [u32],
  edit count: Size,
  edit own: Triangle,
) {
  proved require are_numbers_of(numbers, sources, count)

  claim has_grown(numbers, sources, count, old sources, old count)
  claim has_same_corners(own, triangle, sources, count)
  claim every i in old count..count { triangle.has(sources[i]) }

  for corner, vertex in triangle {
    before = numbers[vertex]
    sources[count] = vertex
    count += Int(before == 0)
    number = if before == 0 { u32(count) } else { before }
    numbers[vertex] = number
    own[corner] = number - 1
  }
}
