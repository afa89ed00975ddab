// Compares `split` with a plain version, which looks at every triangle for each choice that it
// makes. Nothing here calls the package's own helpers.
//
// It's the greedy rule with no limit on its search. These meshes are too small to reach `split`'s.

import bonetrim { Batch, BonesPerVertex, Skin, Triangle }
import random
import ../fixtures/characters { Style }
import ../fixtures/meshes
import ../fixtures/unstructured
import ./samples { Pulls, random_pulls, skin_of }

fn missing(bones: [u16], table: [u16]) -> List<u16> { bones.filter(bone => not table.has(bone)) }

// Of the triangles that have a bone in the table and fit, this is the one that needs the fewest new
// bones. A tie goes to the one with the newest bone, and then to the first. If there are none, it's
// the first triangle that's waiting, if that fits.
fn next_triangle(bones: [List<u16>], waiting: [u32], table: [u16], room: Int) -> u32? {
  ranked = waiting.filter_map(triangle => {
    newest = try table.find_last_where(bone => bones[triangle].has(bone))
    (missing(bones[triangle], table).size, -newest, triangle)
  })

  if ranked.min() is some((needed, _, triangle)) and needed <= room { return triangle }
  first = try waiting.first()
  if missing(bones[first], table).size <= room { first } else { none }
}

fn plain_batch(skin: Skin, triangles: [Triangle], table: [u16], members: [u32]) -> Batch {
  var numbers = Map<u32, u32>()
  renumbered = members.map(triangle => {
    var corners = [u32(0); 3]
    for i, vertex in triangles[triangle] {
      corners[i] = numbers.get_or_insert(vertex, u32(numbers.size))
    }

    corners
  })

  vertex_bytes = numbers.keys().flat_map(source => {
    vertex = skin.vertex(source)
    vertex.bones.map(bone => u8(table.find(bone) else panic("it's there"))) + vertex.weights.list()
  })

  Batch {
    bones: table,
    vertex_bytes,
    triangles: renumbered,
    source_vertices: numbers.keys(),
    source_triangles: members,
  }
}

// Every triangle has to fit in a table.
fn plain_split(skin: Skin, triangles: [Triangle], table_size: Int) -> List<Batch> {
  bones = triangles.map(corners => {
    Set.of(corners.flat_map(corner => skin.vertex(corner).bones.list())).keys().sorted()
  })

  var batches = List<Batch>(), waiting = List.filled_by(triangles.size, i => u32(i))
  while not waiting.is_empty() {
    var table = List<u16>(), members = List<u32>()
    while next_triangle(bones, waiting, table, table_size - table.size) is some(next) {
      table.append(missing(bones[next], table))
      members.append(waiting.filter(triangle => missing(bones[triangle], table).is_empty()))
      waiting.retain(triangle => not missing(bones[triangle], table).is_empty())
    }

    batches.push(plain_batch(skin, triangles, table.sorted(), members.sorted()))
  }

  batches
}

test "random meshes" (seed: u64, keep: BonesPerVertex) {
  var rng = random.new(seed)
  bone_count = [14, 60, 400, 65_536][rng.below(4)]
  lists = List<Pulls>.filled_by(rng.between(1, 40), _ => {
    random_pulls(edit rng).map(((bone, weight)) => (u16(bone % bone_count), weight))
  })

  skin = skin_of(lists, keep)
  triangles = List.filled_by(rng.below(60), _ => unstructured.random_triangle(edit rng, lists.size))
  table_size = [3 * keep, rng.between(13, 40), 256][rng.below(3)]
  expect skin.split(triangles, table_size) == plain_split(skin, triangles, table_size)
}

test "small characters" {
  var mesh = characters.character(1, 700, 70, each(Style.all))
  if each(false, true) { mesh = meshes.shuffled(mesh) }

  skin = bonetrim.trim(mesh.influences, mesh.counts)
  expect skin.split(mesh.triangles, 20) == plain_split(skin, mesh.triangles, 20)
}
