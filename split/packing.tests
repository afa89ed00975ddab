import random
import ../trim/vertices { unpack_bones }
import ./samples { vertex_with }

fn random_vertices(edit rng: random.Rng, count: Size, table: [u16]) -> Trimmed {
  bones = List.filled_by(count, _ => {
    vertex_with(List.filled_by(4, _ => table[rng.below(table.size)]))
  })

  Trimmed {
    bones,
    weights: List.filled_by(count, _ => u32.wrap(rng.next())),
    lost: [],
    highest_bone: 65_535,
  }
}

fn expect_plain_bytes(edit rng: random.Rng, count: Size, table: [u16]) {
  vertices = random_vertices(edit rng, 40, table)
  chosen = List.filled_by(count, _ => u32(rng.below(40)))
  expect pack(vertices, chosen, table) == chosen.flat_map(source => {
    slots = unpack_bones(vertices.bones[source])
      .map(bone => u8(table.find(bone) else panic("it's there")))
    slots + vertices.weights[source].le_bytes().list()
  })
}

test "tables with and without gaps" (seed: u64) {
  var rng = random.new(seed)
  bone_count = [20, 300, 65_536][rng.below(3)]
  table =
    Set.of(List.filled_by(rng.between(1, 256), _ => u16(rng.below(bone_count)))).keys().sorted()
  count = rng.between(1, 70)
  expect_plain_bytes(edit rng, count, table)
}

test "batches that end on each side of a block, and of a core's share" {
  var rng = random.new(1)
  count = each(block_size - 1, block_size, block_size + 1, run_size + 1)
  expect_plain_bytes(edit rng, count, [0, 1, 7, 65_534, 65_535])
}

test "a bone that isn't in the table is noticed" {
  bone = u64(each(0, 4, 7, 65_535))
  vertices = Trimmed {
    bones: [0x0005_0005_0005_0000 | bone],
    weights: [255],
    lost: [],
    highest_bone: 65_535,
  }

  expect pack(vertices, [0], [5, 6, 8]) fails NotInTable {}
}
