// Numbers a batch's vertices in the order that its triangles first use them.

import hint
import ./groups { Triangle }
import ./order { Order }

// Scratch space that one batch after another uses.
pub type Numbering {
  // Each of the mesh's vertices has its number in this batch, or `unused`.
  numbers: List<u32>,
  // The first `count` are the mesh's numbers for this batch's vertices.
  sources: List<u32> = [],
  count: Size = 0,
}

const unused = u32.max_value()

pub fn Numbering.new(vertex_count: Size) -> Numbering {
  Numbering { numbers: List.filled(vertex_count, unused) }
}

pub fn Numbering.sources(self) -> [u32] { @sources[..@count] }

// Starts a new batch, and returns the chosen triangles with its own numbers for their corners.
pub fn Numbering.renumber(
  edit self,
  triangles: [Triangle],
  chosen: [u32],
  order: Order,
) -> List<Triangle> {
  for vertex in @sources[..@count] { @numbers[vertex] = unused }
  @sources.grow_to(min(3 * chosen.size, @numbers.size + 1), 0)

  var renumbered = List.filled(chosen.size, [u32(0); 3])
  @count = match order {
    :surface =>
      number_with_branches(triangles, chosen, edit @numbers, edit @sources, edit renumbered)
    :scattered =>
      number_without_branches(triangles, chosen, edit @numbers, edit @sources, edit renumbered)
  }

  renumbered
}

// Returns the number of vertices. Along a surface, the processor can usually guess which are new.
fn number_with_branches(
  triangles: [Triangle],
  chosen: [u32],
  edit numbers: [u32],
  edit sources: [u32],
  edit renumbered: [Triangle],
) -> Size {
  require renumbered.size == chosen.size, sources.size <= unused

  hint.no_inline()

  var count: Size = 0
  for index, triangle in chosen {
    triangles.prefetch(Int(triangle) + 256)
    for corner, vertex in triangles[triangle] {
      var number = numbers[vertex]
      if number == unused {
        sources[count] = vertex
        number = u32(count)
        numbers[vertex] = number
        count += 1
      }

      renumbered[index][corner] = number
    }
  }

  count
}

// How many triangles ahead to fetch vertices' numbers.
const lead = 16

// Does the same where it can't guess. `sources` needs a spare place.
fn number_without_branches(
  triangles: [Triangle],
  chosen: [u32],
  edit numbers: [u32],
  edit sources: [u32],
  edit renumbered: [Triangle],
) -> Size {
  require renumbered.size == chosen.size, sources.size <= unused

  hint.no_inline()

  for index, triangle in chosen {
    if chosen.get(index + 2 * lead) is some(later) { triangles.prefetch(later) }
    renumbered[index] = triangles[triangle]
  }

  var count: Size = 0
  for index in 0..renumbered.size {
    if renumbered.get(index + lead) is some(later) {
      for vertex in later { numbers.prefetch(vertex) }
    }

    for edit corner in renumbered[index] {
      known = numbers[corner]
      sources[count] = corner
      number = min(known, u32(count))
      numbers[corner] = number
      corner = number
      count += Int(known == unused)
    }
  }

  count
}
