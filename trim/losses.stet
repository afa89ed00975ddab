// Finds the vertices that trimming hurt most.

import masks

// `lost` is the part of the vertex's original weight that belonged to dropped bones.
pub data Loss { vertex: Int, lost: F32 }

const lanes = 16

// Each is a vertex's real loss, and is above zero. Equal ones are in order of vertex, so no vertex
// is there twice.
pub spec fn are_real(losses: [Loss], lost_by_vertex: [F32]) -> Bool {
  (every loss in losses {
    0 <= loss.vertex < lost_by_vertex.size
      and loss.lost == lost_by_vertex[loss.vertex]
      and loss.lost > 0.0
  })
    and every later in 0..losses.size {
      every i in 0..later {
        losses[i].lost != losses[later].lost or losses[i].vertex < losses[later].vertex
      }
    }
}

pub spec fn are_worst_first(losses: [Loss]) -> Bool {
  every later in 0..losses.size {
    every i in 0..later { losses[i].lost >= losses[later].lost }
  }
}

pub spec fn names(losses: [Loss], vertex: Int) -> Bool {
  any loss in losses { loss.vertex == vertex }
}

spec fn count_above(lost_by_vertex: [F32], cut: F32) -> Int {
  lost_by_vertex.count(lost => lost > cut)
}

pub simd fn worst(lost_by_vertex: [F32], count: Size) -> List<Loss> {
  claim result.size <= count and are_real(result, lost_by_vertex) and are_worst_first(result)
  claim every vertex, lost in lost_by_vertex {
    if lost > 0.0 and not names(result, vertex) {
      result.size == count and every loss in result { loss.lost >= lost }
    }
  }

  if count == 0 { return [] }

  var losses = List<Loss>(), to_beat = first_cut(lost_by_vertex, count), at: Size = 0
  while next_above(lost_by_vertex, at, to_beat) is some(vertex) {
    decreases lost_by_vertex.size - at
    invariant at <= lost_by_vertex.size and to_beat >= 0.0 and are_real(losses, lost_by_vertex)
    invariant every loss in losses { loss.vertex < at and loss.lost >= to_beat }
    invariant every seen in 0..at {
      if lost_by_vertex[seen] > to_beat { names(losses, seen) }
    }

    // Enough losses beat the cut to fill the report, counting those that are still to come.
    invariant to_beat == 0.0 or losses.size + count_above(lost_by_vertex[at..], to_beat) >= count

    prove count_above(lost_by_vertex[at..vertex], to_beat) == 0
    losses.push(Loss { vertex, lost: lost_by_vertex[vertex] })

    at = vertex + 1
    if losses.size / 4 == count {
      keep_worst(edit losses, count, proof_only(lost_by_vertex))
      to_beat = losses[count - 1].lost
    }
  }

  keep_worst(edit losses, count, proof_only(lost_by_vertex))
  losses
}

// The sort is stable, so the lower vertex stays first in a tie.
fn keep_worst(edit losses: List<Loss>, count: Size, lost_by_vertex: ProofOnly<List<F32>>) {
  proved require are_real(losses, lost_by_vertex)

  claim losses.size == min(old losses.size, count)
    and are_real(losses, lost_by_vertex)
    and are_worst_first(losses)
  claim every loss in losses {
    any before in old losses { identical(before, loss) }
  }

  claim every before in old losses {
    names(losses, before.vertex)
      or (losses.size == count and every loss in losses { loss.lost >= before.lost })
  }

  losses.sort_by(loss => -loss.lost)
  losses.truncate(count)
}

// Returns a loss that the `count` worst all beat, and usually few others do. It deals the losses
// out into piles, and goes just below the worst loss of the pile that ranks `count`.
simd fn first_cut(lost_by_vertex: [F32], count: Size) -> F32 {
  proved require count > 0

  claim result == 0.0 or (result > 0.0 and count_above(lost_by_vertex, result) >= count)

  if count > lost_by_vertex.size / 8 { return 0.0 }

  var piles = List.filled((2 * count).round_up(lanes), F32(0))
  for row in 0..lost_by_vertex.size / piles.size {
    invariant every pile in piles { pile >= 0.0 }

    // Each pile holds a different vertex's loss, so as many losses as piles beat any cut.
    invariant every cut: F32 {
      if cut >= 0.0 {
        count_above(piles, cut) <= count_above(lost_by_vertex[..row * piles.size], cut)
      }
    }

    deal(lost_by_vertex.chunk(row, piles.size), edit piles)
  }

  piles.sort_by(lost => -lost)
  cut = piles[count - 1].nextafter(0.0)
  proof if cut != 0.0 {
    prove piles[count - 1] > cut > 0.0
    prove every pile in piles[..count] { pile > cut }
    prove count_above(piles[..count], cut) == count
  }

  cut
}

// Each pile keeps the worse of its loss and the one that it's dealt.
inline fn deal(dealt: [F32], edit piles: [F32]) {
  require dealt.size == piles.size

  claim every i, pile in piles {
    identical(pile, (old piles)[i]) or (identical(pile, dealt[i]) and pile > (old piles)[i])
  }

  var at: Size = 0
  while at + lanes <= piles.size {
    var worst = [F32(0); lanes]
    for lane in 0..lanes {
      worst[lane] = if dealt[at + lane] > piles[at + lane] {
        dealt[at + lane]
      } else {
        piles[at + lane]
      }
    }

    for lane in 0..lanes { piles[at + lane] = worst[lane] }
    at += lanes
  }
}

inline fn next_above(lost_by_vertex: [F32], from: Size, to_beat: F32) -> Size? {
  proved require from <= lost_by_vertex.size

  claim if result is some(vertex) {
    from <= vertex < lost_by_vertex.size and lost_by_vertex[vertex] > to_beat
  }

  claim every skipped in from..(result else lost_by_vertex.size) {
    not (lost_by_vertex[skipped] > to_beat)
  }

  var at = from
  while at + 64 <= lost_by_vertex.size {
    above = masks.bitmask_x64(i => lost_by_vertex[at + i] > to_beat)
    if above != 0 { return at + masks.first_set_bit(above) }
    at += 64
  }

  at + try lost_by_vertex[at..].find_where(lost => lost > to_beat)
}
