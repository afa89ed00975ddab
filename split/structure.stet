// Tells a surface from a mesh whose bones or corners are random. The rule would take far too long
// to follow on a large one of those. README.md states this test, so that users can apply it.

import ../trim/input { possible_bones }
import ../trim/vertices { unpack_bones }
import ./groups { BoneSet, Groups, Triangle }

// A triangle's extra bones are those that it has beyond the average of its corners. A surface has
// fewer than this part of what it would have if its corners were picked at random. One with very
// rough weights on just 16 bones has about 0.92, and a large random mesh is within 0.01 of 1.
const most_of_chance = 0.98

// A vertex of a surface is about six corners, or twelve if it has two sides.
const few_corners = 12

// The vertices all have to exist, and `sets` are those of `found`.
pub fn is_in(vertex_bones: [u64], triangles: [Triangle], found: Groups, sets: [BoneSet]) -> Bool {
  corners = corners_with_each_bone(vertex_bones, triangles)
  corner_count = 3 * triangles.size
  by_chance = extra_by_chance(corners, corner_count)

  // If each vertex has bones of its own, its neighbors are no more like it than any other is.
  rare = corners.filter(count => count <= few_corners)
  if 2.0 * extra_by_chance(rare, corner_count) >= by_chance { return true }

  on_triangles = found.of_triangle.sum(group => sets[group].bones().size)
  extra = F64(3 * on_triangles - corners.sum()) / F64(corner_count)
  extra < most_of_chance * by_chance
}

// How many of some bones are extra, on average, for three corners that are picked at random.
fn extra_by_chance(corners_with_bone: [Int], corner_count: Int) -> F64 {
  corners_with_bone.sum(count => {
    on_one = F64(count) / F64(corner_count)
    on_any = 1.0 - (1.0 - on_one).powi(3)
    on_any - on_one
  })
}

// For each bone that a triangle uses, counts the corners that have it.
fn corners_with_each_bone(vertex_bones: [u64], triangles: [Triangle]) -> List<Int> {
  var at_vertex = List.filled(vertex_bones.size, 0)
  for triangle in triangles {
    for vertex in triangle { at_vertex[vertex] += 1 }
  }

  var with_bone = List.filled(possible_bones, 0)
  for vertex, packed in vertex_bones {
    bones = unpack_bones(packed)
    for place, bone in bones {
      // A place that isn't needed repeats the first bone.
      if place == 0 or bone != bones[0] { with_bone[bone] += at_vertex[vertex] }
    }
  }

  with_bone.filter(count => count > 0)
}
