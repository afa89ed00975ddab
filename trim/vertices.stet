// Trims a mesh's vertices, a strip at a time and on all cores.

import parallel
import ./input { BonesPerVertex, Influence, TrimError }
import ./loading { Loader, strip_size }
import ./ranking { Ranking }

// The trimmed vertices, with a list for each field, so that a whole vector is stored at once.
pub data Trimmed {
  // Four bones of 16 bits each, with the strongest in the lowest bits. A place that isn't needed
  // repeats the strongest.
  bones: List<u64>,
  // Their four weights, of 8 bits each.
  weights: List<u32>,
  lost: List<F32>,
  highest_bone: u16,
}

pub inline fn unpack_bones(bones: u64) -> [u16; 4] {
  [u16.wrap(bones), u16.wrap(bones >> 16), u16.wrap(bones >> 32), u16.wrap(bones >> 48)]
}

// The number of vertices that a core takes at a time. It's small enough that a u32 can count their
// keys.
const run_size = 16 * strip_size

pub fn trim(influences: [Influence], counts: [u32], keep: BonesPerVertex) -> Trimmed {
  var run_starts: List<Int> = [0], counted = 0
  for run in counts.chunks(run_size) {
    counted += total_of(run)
    run_starts.push(counted)
  }

  if counted != influences.size { fail TrimError.wrong_counts(counted, influences.size) }

  padded_size = counts.size.round_up(ranking.pack_size)
  var bones = List.filled(padded_size, u64(0)), weights = List.filled(padded_size, u32(0))
  var lost = List.filled(padded_size, F32(0))
  var highest_bones = List.filled(run_starts.size - 1, u16(0))
  parallel.each_index(highest_bones.size, run => {
    highest_bones[run] = trim_run(
      influences[run_starts[run]..run_starts[run + 1]],
      counts.chunk_up_to(run, run_size),
      run * run_size,
      keep,
      edit bones.chunk_up_to(run, run_size),
      edit weights.chunk_up_to(run, run_size),
      edit lost.chunk_up_to(run, run_size),
    )
  })

  bones.truncate(counts.size)
  weights.truncate(counts.size)
  lost.truncate(counts.size)
  Trimmed { bones, weights, lost, highest_bone: highest_bones.max() else 0 }
}

// Trims the vertices from `first_vertex` on, and returns the highest bone that they keep. The
// outputs have room to spare, up to `pack_size`.
fn trim_run(
  influences: [Influence],
  counts: [u32],
  first_vertex: Size,
  keep: BonesPerVertex,
  edit bones: [u64],
  edit weights: [u32],
  edit lost: [F32],
) -> u16 {
  var loader = Loader.new(), ranked = Ranking.new(), at: Size = 0
  for first in 0..counts.size by strip_size {
    strip_counts = counts[first..min(first + strip_size, counts.size)]
    in_strip = influences[at..][..total_of(strip_counts)]
    at += in_strip.size

    // Whatever the quick way doubts is loaded again, which finds the first fault if there is one.
    if not (loader.load_quickly(in_strip, strip_counts)
        and ranked.rank(loader, strip_counts.size, keep)) {
      loader.load_singly(in_strip, strip_counts, first_vertex + first)
      _ = ranked.rank(loader, strip_counts.size, keep)
    }

    end = min(first + strip_size, bones.size)
    ranked.pack(edit bones[first..end], edit weights[first..end], edit lost[first..end])
  }

  highest_bone(bones[..counts.size])
}

simd fn highest_bone(bones: [u64]) -> u16 {
  var highest = u16(0)
  for packed in bones {
    for place in 0..4 { highest = max(highest, u16.wrap(packed >> (16 * place))) }
  }

  highest
}

simd fn total_of(counts: [u32]) -> Size {
  require counts.size <= run_size

  var total = 0
  for count in counts { total += count }
  total
}
