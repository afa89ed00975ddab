// Keeps each mesh vertex's strongest bone weights, packs them into bytes, and divides the mesh to
// fit a limited bone table.

pub module

import ./reduce/reductions
import ./reduce/skeletons
import ./split/batches
import ./split/coverage { times_drawn }
import ./split/groups
import ./split/packing
import ./split/ways
import ./trim/inheriting
import ./trim/input
import ./trim/reports
import ./trim/rules { are_fair, list_of, weight_on }
import ./trim/vertices
import ./trim/wholes { is_whole_of }

pub type Influence = input.Influence
pub type BonesPerVertex = input.BonesPerVertex
pub type TrimError = input.TrimError
pub type Triangle = groups.Triangle
pub type TableSize = groups.TableSize
pub type SplitError = groups.SplitError
pub type Batch = batches.Batch
pub type Skeleton = skeletons.Skeleton
pub type SkeletonError = skeletons.SkeletonError
pub type Reduction = reductions.Reduction
pub type ReduceError = reductions.ReduceError

// The number of bytes that each vertex has in a batch's `vertex_bytes`.
pub const vertex_size = packing.vertex_size

// A mesh's trimmed vertices, in their original order.
pub type Skin {
  trimmed: vertices.Trimmed,
  // Each vertex's `moved`. Without a reduction it's empty, and so costs nothing.
  moved: List<F32> = [],
}
  claim @trimmed.is_valid()
  claim @moved.is_empty() or @moved.size == @trimmed.bones.size
  claim every weights in @trimmed.weights { rules.add_up(weights) }

// What's left of a vertex's list, strongest first. A place that isn't needed has a weight of 0, and
// repeats the first bone.
pub data Vertex {
  bones: [u16; 4],
  weights: [u8; 4],
  // The part of the original weight that belonged to dropped bones, from 0 to 1.
  lost: F32,
  // The part of the original weight that belonged to bones that a reduction removed, from 0 to 1,
  // whether or not their heirs were then kept.
  moved: F32 = 0.0,
}

// A line of the report of losses.
pub data Loss { vertex: Int, lost: F32 }

// A line of the report of moves.
pub data Move { vertex: Int, moved: F32 }

// Keeps each vertex's `keep` strongest bones, and packs their weights into bytes.
//
// `influences` has all of the vertices' lists, one after another, and `counts` has each list's
// length. A list may be in any order.
//
// With a `reduction`, each entry counts for its bone's heir. One for a bone outside the skeleton is
// refused, unless its weight is zero.
//
// A bone with less than `least_weight` of its vertex's whole weight is dropped and counts as lost,
// unless it's the vertex's strongest. That may be from 0 to 0.25.
pub fn trim(
  influences: [Influence],
  counts: [u32],
  keep: BonesPerVertex = 4,
  reduction: Reduction? = none,
  least_weight: F32 = 0.0,
) -> Skin fails TrimError {
  // The claims below are about the lists as they are once the weight has moved.
  spec inherited = if reduction is some(chosen) {
    rules.inherited(influences, chosen.heirs)
  } else {
    influences
  }

  // A bad least weight is refused, whatever the lists are. Otherwise good lists are accepted, and
  // bad ones are refused.
  claim if not (0.0 <= least_weight <= 0.25) { fails :bad_least_weight }
  claim succeeds
    == (0.0 <= least_weight <= 0.25
      and rules.are_acceptable(inherited, counts)
      and if reduction is some(chosen) { rules.are_in_skeleton(influences, chosen.heirs.size) })
  claim if succeeds {
    counts.sum() == influences.size and result.vertex_count() == counts.size
  }

  // No bone that a vertex lost outweighs one that it kept, and each that it kept had some weight.
  claim if succeeds {
    every index in 0..counts.size {
      list = list_of(inherited, counts, index)
      kept = result.vertex(index).bones
      every bone in kept {
        weight_on(list, bone) > 0.0 and every other: u16 {
          kept.has(other) or weight_on(list, other) <= weight_on(list, bone)
        }
      }
    }
  }

  // The weights are in descending order, and there are at most `keep`. A place that has none
  // repeats the first bone, so each bone that counts as kept has a weight.
  claim if succeeds {
    every index in 0..counts.size {
      Vertex { bones, weights, .. } = result.vertex(index)
      every place in 1..4 {
        weights[place] <= weights[place - 1]
          and if weights[place] > 0 { place < keep } else { bones[place] == bones[0] }
      }
    }
  }

  // No bone is kept twice.
  claim if succeeds {
    every index in 0..counts.size {
      Vertex { bones, weights, .. } = result.vertex(index)
      every place in 1..4 {
        every earlier in 0..place { weights[place] == 0 or bones[place] != bones[earlier] }
      }
    }
  }

  // Each byte is within about 1 of its bone's share of some total, which is the same for them all.
  // No bone but the strongest is kept if its part of the whole weight is under the least. While
  // there's a place to spare, any other is only dropped if 0 is within about 1 of its share.
  claim if succeeds {
    every index in 0..counts.size {
      Vertex { bones, weights, .. } = result.vertex(index)
      list = list_of(inherited, counts, index)
      any whole: F64 {
        is_whole_of(whole, list) and any total: F64 {
          are_fair(list, keep, least_weight, bones, weights, total, whole)
        }
      }
    }
  }

  // Weight only goes to its bone's heir, so no removed bone is in a vertex.
  claim if succeeds and reduction is some(chosen) {
    every index in 0..counts.size {
      every bone in result.vertex(index).bones {
        chosen.kept.has(bone)
          and rules.inherits(bone, list_of(influences, counts, index), chosen.heirs)
      }
    }
  }

  // Without a reduction, nothing moves.
  claim if succeeds and reduction is none {
    every index in 0..counts.size { result.vertex(index).moved == 0.0 }
  }

  least = input.LeastWeight.of(least_weight) else fail TrimError.bad_least_weight
  skin = if reduction is some(chosen) {
    trimmed = inheriting.trim(influences, counts, keep, least, chosen.heirs)
    Skin { trimmed, moved: inheriting.moved_parts(influences, counts, chosen.heirs) }
  } else {
    Skin { trimmed: vertices.trim(influences, counts, keep, least) }
  }

  prove every index in 0..counts.size {
    rules.is_trimmed(
      list_of(inherited, counts, index),
      keep,
      least,
      skin.trimmed.bones[index],
      skin.trimmed.weights[index],
    )
  }

  prove every index in 0..counts.size {
    identical(skin.vertex(index).bones, rules.bones_in(skin.trimmed.bones[index]))
  }

  skin
}

pub fn Skin.vertex_count(self) -> Size { @trimmed.bones.size }

pub fn Skin.vertex(self, index: Int) -> Vertex {
  require 0 <= index < @vertex_count()

  claim result.weights.sum() == 255

  Vertex {
    bones: vertices.unpack_bones(@trimmed.bones[index]),
    weights: @trimmed.weights[index].le_bytes(),
    lost: @trimmed.lost[index],
    moved: if @moved.is_empty() { 0.0 } else { @moved[index] },
  }
}

// Returns the `count` vertices that lost the most influence, worst first, with the lower vertex
// first in a tie. It leaves out those that lost nothing.
pub fn Skin.worst_losses(self, count: Size) -> List<Loss> {
  claim result.size <= count
  claim every loss in result {
    0 <= loss.vertex < @vertex_count()
      and loss.lost == @vertex(loss.vertex).lost
      and loss.lost > 0.0
  }

  claim every later in 0..result.size {
    every i in 0..later {
      result[i].lost >= result[later].lost and result[i].vertex != result[later].vertex
    }
  }

  // A vertex that lost anything is only left out of a full report, whose vertices all lost as much.
  claim every index in 0..@vertex_count() {
    lost = @vertex(index).lost
    if lost > 0.0 and not result.any(loss => loss.vertex == index) {
      result.size == count and every loss in result { loss.lost >= lost }
    }
  }

  reports.worst(@trimmed.lost, count).map(entry => Loss { vertex: entry.vertex, lost: entry.part })
}

// Returns the `count` vertices whose weight a reduction moved most, by the rules of `worst_losses`.
pub fn Skin.worst_moves(self, count: Size) -> List<Move> {
  claim result.size <= count
  claim every move in result {
    0 <= move.vertex < @vertex_count()
      and move.moved == @vertex(move.vertex).moved
      and move.moved > 0.0
  }

  claim every later in 0..result.size {
    every i in 0..later {
      result[i].moved > result[later].moved
        or (result[i].moved == result[later].moved and result[i].vertex < result[later].vertex)
    }
  }

  // A vertex that moved at all is only left out of a full report, whose vertices all moved as much.
  claim every index in 0..@vertex_count() {
    moved = @vertex(index).moved
    if moved > 0.0 and not result.any(move => move.vertex == index) {
      result.size == count and every move in result { move.moved >= moved }
    }
  }

  reports.worst(@moved, count).map(entry => Move { vertex: entry.vertex, moved: entry.part })
}

// Divides the triangles into batches that each use at most `table_size` bones. A vertex is copied
// to each batch that uses it. A triangle can have 12 bones, so a smaller table may be refused.
pub fn Skin.split(self, triangles: [Triangle], table_size: TableSize) -> List<Batch>
    fails SplitError {
  require triangles.size <= u32.max_value()

  // With room for any triangle's bones, a mesh whose vertices all exist isn't refused.
  claim if table_size >= 12
      and triangles.all(corners => corners.all(vertex => vertex < @vertex_count())) {
    succeeds
  }

  // Every triangle is in exactly one batch, with the same corners in the same order.
  claim if succeeds {
    every triangle in 0..triangles.size { times_drawn(result, u32(triangle)) == 1 }
  }

  claim if succeeds {
    every batch in result {
      batch.triangles.size == batch.source_triangles.size
        and every index, source in batch.source_triangles {
          every corner in 0..3 {
            batch.source_vertices[batch.triangles[index][corner]] == triangles[source][corner]
          }
        }
    }
  }

  claim if succeeds {
    every batch in result { batch.bones.size <= table_size }
  }

  // No two batches have the same table.
  claim if succeeds { result.all_distinct(batch => batch.bones) }

  // Each copy of a vertex has its weights, and its slots in the batch's table hold its bones.
  claim if succeeds {
    every batch in result {
      batch.vertex_bytes.size == vertex_size * batch.source_vertices.size
        and every index, source in batch.source_vertices {
          every place in 0..4 {
            batch.bones[batch.vertex_bytes[vertex_size * index + place]]
                == @vertex(source).bones[place]
              and batch.vertex_bytes[vertex_size * index + 4 + place]
                == @vertex(source).weights[place]
          }
        }
    }
  }

  made = ways.split(@trimmed, triangles, table_size)
  proof coverage.each_is_drawn_once(made, triangles.size)
  made
}

// Chooses at most `budget` of the skeleton's bones to stay, for any number of later trims.
//
// Roots, the bones in `protect` and their ancestors stay. Those in `remove` go, with all their
// descendants. Then the leaves with the least pull on `skins` go, one at a time, until the rest
// fit.
pub fn reduce(
  skeleton: Skeleton,
  skins: [Skin],
  budget: Size,
  protect: [u16] = [],
  remove: [u16] = [],
) -> Reduction fails ReduceError {
  // No more bones stay than the budget. They include each protected bone, and none that's listed
  // for removal.
  claim if succeeds {
    result.kept.size <= budget
      and (every bone in protect { result.kept.has(bone) })
      and (every bone in remove { not result.kept.has(bone) })
      and (every bone in result.kept { bone < skeleton.parents.size })
      and result.heirs.size == skeleton.parents.size
  }

  // A bone that stays is its own heir, and its parent stays. Any other has a parent, and shares its
  // heir. So every root and ancestor stays, and an heir is the nearest ancestor that does.
  claim if succeeds {
    every bone, parent in skeleton.parents {
      if result.kept.has(u16(bone)) {
        result.heirs[bone] == bone and if parent is some(above) { result.kept.has(above) }
      } else {
        parent is some(above) and result.heirs[bone] == result.heirs[above]
      }
    }
  }

  // While the budget has room, a bone only goes if it's listed or its parent has gone.
  claim if succeeds and result.kept.size < budget {
    every bone, parent in skeleton.parents {
      result.kept.has(u16(bone))
        or remove.has(u16(bone))
        or (parent is some(above) and not result.kept.has(above))
    }
  }

  var weights = List<Int>()
  for skin in skins { skin.trimmed.add_weights_to(edit weights) }
  reductions.choose(skeleton, weights, budget, protect, remove)
}
