// Numbers a batch's vertices in the order that its triangles first use them.

import ./groups { Triangle }
import ./order { Order }

// Scratch space that one batch after another uses.
pub type Numbering {
  // Each of the mesh's vertices has one more than its number in this batch, or 0 if it has none.
  numbers: List<u32>,
  // The first `count` are the mesh's numbers for this batch's vertices.
  sources: List<u32> = [],
  count: Size = 0,
}

// The number of triangles that are given room at a time. Clearing a whole list first would push the
// start of it out of the cache.
const step = 256

pub fn Numbering.new(vertex_count: Size) -> Numbering {
  Numbering { numbers: List.filled(vertex_count, 0) }
}

pub fn Numbering.sources(self) -> [u32] { @sources[..@count] }

// Starts a new batch, and returns the chosen triangles with its own numbers for their corners. They
// have to be in ascending order, with none twice.
pub fn Numbering.renumber(
  edit self,
  triangles: [Triangle],
  chosen: [u32],
  order: Order,
) -> List<Triangle> {
  edit numbers = @numbers[..]
  for vertex in @sources[..@count] { numbers[vertex] = 0 }
  @sources.clear()
  @sources.reserve(min(3 * chosen.size, numbers.size) + 3 * step)

  var renumbered = List<Triangle>(), count: Size = 0, newly_found: Size = 3 * step
  renumbered.reserve_exact(chosen.size)
  for start in 0..chosen.size by step {
    next = chosen[start..min(start + step, chosen.size)]
    renumbered.grow_by(next.size, [0; 3])
    @sources.grow_to(count + 3 * next.size, 0)

    edit written = renumbered[start..]
    edit found = @sources[count..]
    (first, last) = (Int(next[0]), Int(next[next.size - 1]))

    // Scattered triangles' corners can be guessed too, once nearly all have been seen before.
    newly_found = if order is :scattered and newly_found > step / 4 {
      number_scattered(triangles, chosen[start..], count, edit numbers, edit found, edit written)
    } else if last - first == next.size - 1 {
      number_run(triangles[first..last + 1], count, edit numbers, edit found, edit written)
    } else {
      number_listed(triangles, next, count, edit numbers, edit found, edit written)
    }

    count += newly_found
  }

  @count = count
  renumbered
}

// Each of the loops below gives new vertices the numbers from `known` on, lists them in `found`,
// and returns how many there were. They're `simd` only so that they aren't inlined, which would
// leave them short of registers.

// Along a surface, the processor can usually guess which corners are new.
inline fn number_of(
  vertex: u32,
  edit numbers: [u32],
  edit found: [u32],
  known: Size,
  edit count: Size,
) -> u32 {
  var number = numbers[vertex]
  if number == 0 {
    found[count] = vertex
    count += 1
    number = u32(known + count)
    numbers[vertex] = number
  }

  number - 1
}

simd fn number_run(
  run: [Triangle],
  known: Size,
  edit numbers: [u32],
  edit found: [u32],
  edit renumbered: [Triangle],
) -> Size {
  require renumbered.size == run.size,
    found.size >= 3 * run.size,
    known + found.size <= u32.max_value()

  var count: Size = 0
  for index, triangle in run {
    run.prefetch(index + step)
    renumbered.prefetch(index + step)
    for corner, vertex in triangle {
      renumbered[index][corner] = number_of(vertex, edit numbers, edit found, known, edit count)
    }
  }

  count
}

simd fn number_listed(
  triangles: [Triangle],
  chosen: [u32],
  known: Size,
  edit numbers: [u32],
  edit found: [u32],
  edit renumbered: [Triangle],
) -> Size {
  require renumbered.size == chosen.size,
    found.size >= 3 * chosen.size,
    known + found.size <= u32.max_value()

  var count: Size = 0
  for index, triangle in chosen {
    triangles.prefetch(Int(triangle) + step)
    renumbered.prefetch(index + step)
    for corner, vertex in triangles[triangle] {
      renumbered[index][corner] = number_of(vertex, edit numbers, edit found, known, edit count)
    }
  }

  count
}

// How many triangles ahead to fetch vertices' numbers. The triangles are fetched twice as early.
const lead = 24

// This has no branches, since nothing could guess them for scattered triangles. It only numbers as
// many of the chosen as there's room for.
simd fn number_scattered(
  triangles: [Triangle],
  chosen: [u32],
  known: Size,
  edit numbers: [u32],
  edit found: [u32],
  edit renumbered: [Triangle],
) -> Size {
  require renumbered.size <= chosen.size, found.size >= 3 * renumbered.size
  require known + found.size <= u32.max_value()

  // Fetching ahead only pays for a mesh that's too large for the cache.
  reach = if numbers.size > 1 << 17 { chosen.size - 2 * lead } else { 0 }
  var count: Size = 0
  for index in 0..renumbered.size {
    if index < reach {
      triangles.prefetch(chosen[index + 2 * lead])
      for vertex in triangles[chosen[index + lead]] { numbers.prefetch(vertex) }
    }

    for corner, vertex in triangles[chosen[index]] {
      before = numbers[vertex]
      found[count] = vertex
      count += Int(before == 0)
      number = if before == 0 { u32(known + count) } else { before }
      numbers[vertex] = number
      renumbered[index][corner] = number - 1
    }
  }

  count
}
