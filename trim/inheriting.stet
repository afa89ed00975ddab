// Trims a mesh whose removed bones pass their weight to their heirs.

part proofs/inheriting

import parallel
import ./input { BonesPerVertex, Influence, LeastWeight, TrimError }
import ./rules { bone_at, is_trimmed, list_of }
import ./vertices { Trimmed }

// `heirs` has one for each of the skeleton's bones.
pub fn trim(
  influences: [Influence],
  counts: [u32],
  keep: BonesPerVertex,
  least: LeastWeight,
  heirs: [u16],
) -> Trimmed {
  spec inherited = rules.inherited(influences, heirs)

  claim if succeeds {
    result.is_valid()
      and result.bones.size == counts.size
      and counts.sum() == influences.size
      and every vertex in 0..counts.size {
        is_trimmed(
          list_of(inherited, counts, vertex),
          keep,
          least,
          result.bones[vertex],
          result.weights[vertex],
        )
      }
  }

  claim if succeeds {
    every vertex in 0..counts.size {
      every place in 0..4 {
        rules.inherits(
          bone_at(result.bones[vertex], place),
          list_of(influences, counts, vertex),
          heirs,
        )
      }
    }
  }

  claim if succeeds { rules.are_in_skeleton(influences, heirs.size) }
  claim if rules.are_acceptable(inherited, counts)
      and rules.are_in_skeleton(influences, heirs.size) {
    succeeds
  }

  passed = parallel.map(influences, influence => passed_on(influence, heirs))
  prove if rules.are_in_skeleton(influences, heirs.size) { identical(passed[..], inherited) }
  trimmed = vertices.trim(passed, counts, keep, least) catch fault {
    :bad_weight(vertex, heir) = fault else fail fault
    if heir >= heirs.size { fail TrimError.outside_skeleton(vertex, heir) }

    start = counts[..vertex].sum(count => Int(count))
    fail TrimError.bad_weight(vertex, culprit(influences[start..][..counts[vertex]], heirs, heir))
  }

  // Nothing was refused, so `passed_on` only changed the bones.
  proof no_weight_is_nan(passed, counts, counts.size)

  prove every vertex in 0..counts.size {
    every place in 0..4 {
      rules.inherits(
        bone_at(trimmed.bones[vertex], place),
        list_of(influences, counts, vertex),
        heirs,
      )
    }
  } by {
    weight_was_inherited(influences, counts, vertex, heirs, bone_at(trimmed.bones[vertex], place))
  }

  trimmed
}

// A bone outside the skeleton has no heir. Unless it's only padding, it's given a weight that will
// be refused, so that the first fault is found whatever its kind.
inline fn passed_on(influence: Influence, heirs: [u16]) -> Influence {
  if heirs.get(influence.bone) is some(heir) { return Influence { ..influence, bone: heir } }
  if influence.weight == 0.0 { influence } else { Influence { ..influence, weight: F32.nan() } }
}

// Returns the bone that the caller gave for the entry that made an heir's weight bad.
fn culprit(list: [Influence], heirs: [u16], heir: u16) -> u16 {
  var sum = 0.0
  for Influence { bone, weight } in list {
    if heirs.get(bone) != heir { continue }
    sum += F64(weight)
    if weight < 0.0 or not F32(sum).is_finite() { return bone }
  }

  panic("the heir's weight was refused")
}

// The part of each vertex's weight that belongs to removed bones. The lists have to be ones that
// `trim` accepts, so each has some weight, and only padding is outside the skeleton.
pub fn moved_parts(influences: [Influence], counts: [u32], heirs: [u16]) -> List<F32> {
  claim result.size == counts.size

  var parts = List.filled(counts.size, F32(0)), at: Size = 0
  for vertex, count in counts {
    var moved = 0.0, total = 0.0
    for Influence { bone, weight } in influences[at..at + count] {
      moved += if heirs.get(bone) == bone { 0.0 } else { F64(weight) }
      total += F64(weight)
    }

    parts[vertex] = F32(moved / total)
    at += count
  }

  parts
}
