// Finds the vertices that trimming hurt most.

import masks

// `lost` is the part of the vertex's original weight that belonged to dropped bones.
pub data Loss { vertex: Int, lost: F32 }

const lanes = 16

pub simd fn worst(lost_by_vertex: [F32], count: Size) -> List<Loss> {
  if count == 0 { return [] }

  var losses = List<Loss>(), to_beat = first_cut(lost_by_vertex, count), at: Size = 0
  while next_above(lost_by_vertex, at, to_beat) is some(vertex) {
    decreases lost_by_vertex.size - at

    losses.push(Loss { vertex, lost: lost_by_vertex[vertex] })
    at = vertex + 1
    if losses.size / 4 == count {
      keep_worst(edit losses, count)
      to_beat = losses[count - 1].lost
    }
  }

  keep_worst(edit losses, count)
  losses
}

// The sort is stable, so the lower vertex stays first in a tie.
fn keep_worst(edit losses: List<Loss>, count: Size) {
  losses.sort_by(loss => -loss.lost)
  losses.truncate(count)
}

// Returns a loss that the `count` worst all beat, and usually few others do. It deals the losses
// out into piles, and goes just below the worst loss of the pile that ranks `count`.
simd fn first_cut(lost_by_vertex: [F32], count: Size) -> F32 {
  if count > lost_by_vertex.size / 8 { return 0.0 }

  var piles = List.filled((2 * count).round_up(lanes), F32(0))
  for row in 0..lost_by_vertex.size / piles.size {
    dealt = lost_by_vertex.chunk(row, piles.size)
    var at: Size = 0
    while at + lanes <= piles.size {
      var worst = [F32(0); lanes]
      for lane in 0..lanes {
        worst[lane] = if dealt[at + lane] > piles[at + lane] {
          dealt[at + lane]
        } else {
          piles[at + lane]
        }
      }

      for lane in 0..lanes { piles[at + lane] = worst[lane] }
      at += lanes
    }
  }

  piles.sort_by(lost => -lost)
  piles[count - 1].nextafter(0.0)
}

inline fn next_above(lost_by_vertex: [F32], from: Size, to_beat: F32) -> Size? {
  var at = from
  while at + 64 <= lost_by_vertex.size {
    above = masks.bitmask_x64(i => lost_by_vertex[at + i] > to_beat)
    if above != 0 { return at + masks.first_set_bit(above) }
    at += 64
  }

  at + try lost_by_vertex[at..].find_where(lost => lost > to_beat)
}
