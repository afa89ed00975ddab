// Finds the vertices with the largest part of their weight lost, or moved, for either report.

import masks

// A line of a report. The larger its part, the worse it is.
pub data Entry { vertex: Int, part: F32 }

const lanes = 16

// Each is a vertex's real part, and is above zero. Equal ones are in order of vertex, so no vertex
// is there twice.
spec fn are_real(entries: [Entry], parts: [F32]) -> Bool {
  (every entry in entries {
    0 <= entry.vertex < parts.size and entry.part == parts[entry.vertex] and entry.part > 0.0
  })
    and every later in 0..entries.size {
      every i in 0..later {
        entries[i].part != entries[later].part or entries[i].vertex < entries[later].vertex
      }
    }
}

spec fn are_worst_first(entries: [Entry]) -> Bool {
  every later in 0..entries.size {
    every i in 0..later { entries[i].part >= entries[later].part }
  }
}

spec fn names(entries: [Entry], vertex: Int) -> Bool {
  any entry in entries { entry.vertex == vertex }
}

spec fn count_above(parts: [F32], cut: F32) -> Int { parts.count(part => part > cut) }

pub simd fn worst(parts: [F32], count: Size) -> List<Entry> {
  claim result.size <= count and are_real(result, parts) and are_worst_first(result)
  claim every vertex, part in parts {
    if part > 0.0 and not names(result, vertex) {
      result.size == count and every entry in result { entry.part >= part }
    }
  }

  if count == 0 { return [] }

  var entries = List<Entry>(), to_beat = first_cut(parts, count), at: Size = 0
  while next_above(parts, at, to_beat) is some(vertex) {
    decreases parts.size - at
    invariant at <= parts.size and to_beat >= 0.0 and are_real(entries, parts)
    invariant every entry in entries { entry.vertex < at and entry.part >= to_beat }
    invariant every seen in 0..at {
      if parts[seen] > to_beat { names(entries, seen) }
    }

    // Enough parts beat the cut to fill the report, counting those that are still to come.
    invariant to_beat == 0.0 or entries.size + count_above(parts[at..], to_beat) >= count

    prove count_above(parts[at..vertex], to_beat) == 0
    entries.push(Entry { vertex, part: parts[vertex] })

    at = vertex + 1
    if entries.size / 4 == count {
      keep_worst(edit entries, count, proof_only(parts))
      to_beat = entries[count - 1].part
    }
  }

  keep_worst(edit entries, count, proof_only(parts))
  entries
}

// The sort is stable, so the lower vertex stays first in a tie.
fn keep_worst(edit entries: List<Entry>, count: Size, parts: ProofOnly<List<F32>>) {
  proved require are_real(entries, parts)

  claim entries.size == min(old entries.size, count)
    and are_real(entries, parts)
    and are_worst_first(entries)
  claim every entry in entries {
    any before in old entries { identical(before, entry) }
  }

  claim every before in old entries {
    names(entries, before.vertex)
      or (entries.size == count and every entry in entries { entry.part >= before.part })
  }

  entries.sort_by(entry => -entry.part)
  entries.truncate(count)
}

// Returns a part that the `count` worst all beat, and usually few others do. It deals the parts
// out into piles, and goes just below the worst part of the pile that ranks `count`.
simd fn first_cut(parts: [F32], count: Size) -> F32 {
  proved require count > 0

  claim result == 0.0 or (result > 0.0 and count_above(parts, result) >= count)

  if count > parts.size / 8 { return 0.0 }

  var piles = List.filled((2 * count).round_up(lanes), F32(0))
  for row in 0..parts.size / piles.size {
    invariant every pile in piles { pile >= 0.0 }

    // Each pile holds a different vertex's part, so as many parts as piles beat any cut.
    invariant every cut: F32 {
      if cut >= 0.0 {
        count_above(piles, cut) <= count_above(parts[..row * piles.size], cut)
      }
    }

    deal(parts.chunk(row, piles.size), edit piles)
  }

  piles.sort_by(part => -part)
  cut = piles[count - 1].nextafter(0.0)
  proof if cut != 0.0 {
    prove piles[count - 1] > cut > 0.0
    prove every pile in piles[..count] { pile > cut }
    prove count_above(piles[..count], cut) == count
  }

  cut
}

// Each pile keeps the worse of its part and the one that it's dealt.
inline fn deal(dealt: [F32], edit piles: [F32]) {
  require dealt.size == piles.size

  claim every i, pile in piles {
    identical(pile, (old piles)[i]) or (identical(pile, dealt[i]) and pile > (old piles)[i])
  }

  var at: Size = 0
  while at + lanes <= piles.size {
    var worst = [F32(0); lanes]
    for lane in 0..lanes {
      worst[lane] = if dealt[at + lane] > piles[at + lane] {
        dealt[at + lane]
      } else {
        piles[at + lane]
      }
    }

    for lane in 0..lanes { piles[at + lane] = worst[lane] }
    at += lanes
  }
}

inline fn next_above(parts: [F32], from: Size, to_beat: F32) -> Size? {
  proved require from <= parts.size

  claim if result is some(vertex) { from <= vertex < parts.size and parts[vertex] > to_beat }

  claim every skipped in from..(result else parts.size) { not (parts[skipped] > to_beat) }

  var at = from
  while at + 64 <= parts.size {
    above = masks.bitmask_x64(i => parts[at + i] > to_beat)
    if above != 0 { return at + masks.first_set_bit(above) }
    at += 64
  }

  at + try parts[at..].find_where(part => part > to_beat)
}
