// Trims a mesh's vertices, a strip at a time and on all cores.

part proofs/vertices

import parallel
import ./input { BonesPerVertex, Influence, LeastWeight, TrimError }
import ./loading { Loader, strip_size }
import ./network { Key, bone_of, weight_of }
import ./ranking { Ranking }
import ./rounding
import ./rules { bone_at, byte_at, is_trimmed, list_of, start_of, weight_on }
import ./wholes

// The trimmed vertices, with a list for each field, so that a whole vector is stored at once.
pub data Trimmed {
  // Four bones of 16 bits each, with the strongest in the lowest bits. A place that isn't needed
  // repeats the strongest.
  bones: List<u64>,
  // Their four weights, of 8 bits each.
  weights: List<u32>,
  lost: List<F32>,
  highest_bone: u16,
}

pub spec fn Trimmed.is_valid(self) -> Bool {
  @weights.size == @bones.size and @lost.size == @bones.size and are_at_most(@bones, @highest_bone)
}

pub spec fn are_at_most(bones: [u64], highest: u16) -> Bool {
  every four in bones {
    every place in 0..4 { bone_at(four, place) <= highest }
  }
}

pub inline fn unpack_bones(bones: u64) -> [u16; 4] {
  [u16.wrap(bones), u16.wrap(bones >> 16), u16.wrap(bones >> 32), u16.wrap(bones >> 48)]
}

// Adds each weight byte to its bone's total, and makes room for any bone that has none yet.
pub fn Trimmed.add_weights_to(self, edit totals: List<Int>) {
  totals.grow_to(Int(@highest_bone) + 1, 0)
  for vertex, packed in @bones {
    (bones, weights) = (unpack_bones(packed), @weights[vertex].le_bytes())
    for place in 0..4 { totals[bones[place]] += weights[place] }
  }
}

// The number of vertices that a core takes at a time. It's small enough that a u32 can count their
// keys.
const run_size = 16 * strip_size

pub fn trim(
  influences: [Influence],
  counts: [u32],
  keep: BonesPerVertex,
  least: LeastWeight,
) -> Trimmed {
  claim if succeeds {
    result.is_valid()
      and result.bones.size == counts.size
      and counts.sum() == influences.size
      and every vertex in 0..counts.size {
        is_trimmed(
          list_of(influences, counts, vertex),
          keep,
          least,
          result.bones[vertex],
          result.weights[vertex],
        )
      }
  }

  claim if rules.are_acceptable(influences, counts) { succeeds }

  var run_starts: List<Int> = [0], counted = 0
  for run in 0..counts.size.ceil_div(run_size) {
    invariant run_starts.size == run + 1
      and counted == start_of(counts, min(run * run_size, counts.size))
    invariant every done, start in run_starts {
      start == start_of(counts, min(done * run_size, counts.size))
    }

    counted += total_of(counts.chunk_up_to(run, run_size))
    run_starts.push(counted)
  }

  if counted != influences.size { fail TrimError.wrong_counts(counted, influences.size) }

  padded_size = counts.size.round_up(ranking.pack_size)
  var bones = List.filled(padded_size, u64(0)), weights = List.filled(padded_size, u32(0))
  var lost = List.filled(padded_size, F32(0))
  var highest_bones = List.filled(run_starts.size - 1, u16(0))

  // A pass keeps its failure for later, since a proof can't follow a parallel loop that fails.
  var faults = List<TrimError?>.filled(highest_bones.size, none)
  parallel.each_index(highest_bones.size, run => {
    invariant if rules.are_acceptable(influences, counts) {
      every fault in faults { fault is none }
    }

    invariant every vertex in 0..min(run * run_size, counts.size) {
      if faults[vertex / run_size] is none {
        is_trimmed(list_of(influences, counts, vertex), keep, least, bones[vertex], weights[vertex])
          and every place in 0..4 {
            bone_at(bones[vertex], place) <= highest_bones[vertex / run_size]
          }
      }
    }

    first = run * run_size
    run_counts = counts.chunk_up_to(run, run_size)
    in_run = influences[run_starts[run]..run_starts[run + 1]]
    edit run_bones = bones.chunk_up_to(run, run_size)
    edit run_weights = weights.chunk_up_to(run, run_size)
    edit run_lost = lost.chunk_up_to(run, run_size)
    highest_bones[run] = trim_run(
      in_run,
      run_counts,
      first,
      keep,
      least,
      edit run_bones,
      edit run_weights,
      edit run_lost,
    ) catch fault {
      faults[run] = fault
      return
    }
  })

  for kept in faults {
    if kept is some(fault) { fail fault }
  }

  bones.truncate(counts.size)
  weights.truncate(counts.size)
  lost.truncate(counts.size)
  Trimmed { bones, weights, lost, highest_bone: highest_bones.max() else 0 }
}

// Trims the vertices from `first_vertex` on, and returns the highest bone that they keep. The
// outputs have room to spare, up to `pack_size`.
fn trim_run(
  influences: [Influence],
  counts: [u32],
  first_vertex: Size,
  keep: BonesPerVertex,
  least: LeastWeight,
  edit bones: [u64],
  edit weights: [u32],
  edit lost: [F32],
) -> u16 {
  proved require counts.sum() == influences.size
  proved require bones.size == counts.size.round_up(ranking.pack_size)
    and weights.size == bones.size

  claim if succeeds {
    are_at_most(bones[..counts.size], result) and every vertex in 0..counts.size {
      is_trimmed(list_of(influences, counts, vertex), keep, least, bones[vertex], weights[vertex])
    }
  }

  claim if rules.are_acceptable(influences, counts) { succeeds }

  var loader = Loader.new(), ranked = Ranking.new(), at: Size = 0
  for strip in 0..counts.size.ceil_div(strip_size) {
    invariant at == start_of(counts, min(strip * strip_size, counts.size))

    first = strip * strip_size
    strip_counts = counts[first..min(first + strip_size, counts.size)]
    proof lists_of_part(influences, counts, first, first + strip_counts.size)
    in_strip = influences[at..at + total_of(strip_counts)]
    at += in_strip.size

    // Whatever the quick way doubts is loaded again, which finds the first fault if there is one.
    if not (loader.load_quickly(in_strip, strip_counts)
        and ranked.rank(loader, strip_counts.size, keep)) {
      loader.load_singly(in_strip, strip_counts, first_vertex + first)
      _ = ranked.rank(loader, strip_counts.size, keep)
      prove every vertex in 0..strip_counts.size { ranked.has_weight(vertex) } by {
        strongest_has_weight(
          ranked.keys_of(vertex),
          loader.keys_of(vertex),
          list_of(in_strip, strip_counts, vertex),
        )
      }
    }

    prove every vertex in 0..strip_counts.size {
      ranked.has_weight(vertex) and ranked.is_ranked(loader, vertex, keep)
    }

    spec undropped = ranked

    // No part is under 0, so that least weight is spared the time.
    if least > 0.0 { ranked.drop_faint(strip_counts.size, keep, least) }

    end = min(first + strip_size, bones.size)
    ranked.pack(edit bones[first..end], edit weights[first..end], edit lost[first..end])
    prove every vertex in first..first + strip_counts.size {
      is_trimmed(list_of(influences, counts, vertex), keep, least, bones[vertex], weights[vertex])
    } by {
      place = vertex - first
      prove undropped.is_ranked(loader, place, keep)
      prove ranked.keys_of(place) == undropped.keys_of(place)
        and identical(ranked.whole_of(place), undropped.whole_of(place))
      stages_trim(
        list_of(in_strip, strip_counts, place),
        loader.keys_of(place),
        ranked.keys_of(place),
        ranked.shares_of(place),
        ranked.whole_of(place),
        if least > 0.0 { ranked.places_of(place, keep, least) } else { keep },
        keep,
        least,
        bones[vertex],
        weights[vertex],
      )
    }
  }

  highest_bone(bones[..counts.size])
}

simd fn highest_bone(bones: [u64]) -> u16 {
  claim are_at_most(bones, result)

  var highest = u16(0)
  for packed in bones {
    for place in 0..4 { highest = max(highest, u16.wrap(packed >> (16 * place))) }
  }

  highest
}

simd fn total_of(counts: [u32]) -> Size {
  require counts.size <= run_size

  claim result == counts.sum()

  var total = 0
  for count in counts { total += count }
  total
}
