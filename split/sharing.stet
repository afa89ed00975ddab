// Shares a mesh's triangles out among batches.

import parallel
import ./bitmap_planner { Draft }
import ./bitmaps { Block }
import ./bits
import ./groups { TableSize, Triangle }
import ./planner

// A batch's table and the numbers of its triangles, both in ascending order.
pub data Share { table: List<u16>, triangles: List<u32> }

pub fn share_out(vertex_bones: [u64], triangles: [Triangle], table_size: TableSize) -> List<Share> {
  if by_bitmaps(vertex_bones, triangles, table_size) is some(shares) { return shares }
  by_groups(vertex_bones, triangles, table_size)
}

// This works on any mesh, and says what's wrong with a bad one.
pub fn by_groups(vertex_bones: [u64], triangles: [Triangle], table_size: TableSize) -> List<Share> {
  found = groups.find(vertex_bones, triangles, table_size)
  plan = planner.plan(found.sets, table_size)

  var shares = plan.tables.map(table => Share { table, triangles: [] })
  for triangle, group in found.of_triangle {
    shares[plan.batch_of_group[group]].triangles.push(u32(triangle))
  }

  shares
}

// This is many times faster. It gives the same answer as `by_groups`, or else none.
pub fn by_bitmaps(
  vertex_bones: [u64],
  triangles: [Triangle],
  table_size: TableSize,
) -> List<Share>? {
  blocks = try bitmaps.blocks_of(vertex_bones, triangles)
  drafts = try bitmap_planner.plan(blocks, vertex_bones, triangles, table_size)
  parallel.map(drafts, draft => Share { table: draft.table, triangles: members(blocks, draft) })
}

fn members(blocks: [Block], draft: Draft) -> List<u32> {
  var found = List<u32>()
  found.reserve_exact(draft.pieces.sum(piece => bits.count(piece.places)))
  for piece in draft.pieces {
    block = blocks[piece.block]
    bits.for_each(piece.places, place => found.push(u32(block.triangle(place))))
  }

  found
}
