// Lists the numbers of a planned batch's triangles.

import masks
import ./bitmaps { Block }
import ./bits
import ./corners { block_size }
import ./order { Order }
import ./triangle_planner { Draft, Piece }

// They're in ascending order. `order` is the one that the blocks were made for.
pub fn of(draft: Draft, blocks: [Block], order: Order, triangle_count: Size) -> List<u32> {
  match order {
    :surface => in_order(draft.pieces, draft.size)
    :scattered => sorted(blocks, draft.pieces, draft.size, triangle_count)
  }
}

// Lists the triangles of pieces whose blocks follow one another through the mesh.
simd fn in_order(pieces: [Piece], count: Size) -> List<u32> {
  var members = List<u32>(), in_block = [u32(0); block_size + 64]
  members.reserve_exact(count)
  for piece in pieces {
    var at: Size = 0
    for word, set in piece.places[..] {
      first = u32(piece.block * block_size + 64 * word)
      list_word(set, first, edit in_block[at..at + 64])
      at += set.count_ones()
    }

    members.extend(in_block[..at])
  }

  members
}

// Writes a number for each bit that's set. It may write more, which saves guessing where they end.
inline fn list_word(set: u64, first: u32, edit numbers: [u32]) {
  require numbers.size == 64

  if set == u64.max_value() {
    for bit in 0..64 { numbers[bit] = first | u32(bit) }
    return
  }

  var left = set, at: Size = 0
  while left != 0 and at <= 60 {
    for i in 0..4 {
      numbers[at + i] = first | u32(masks.first_set_bit(left))
      left = masks.clear_first_set_bit(left)
    }

    at += 4
  }
}

// Lists the triangles of any pieces, in ascending order.
simd fn sorted(blocks: [Block], pieces: [Piece], count: Size, triangle_count: Size) -> List<u32> {
  // A bitmap of the whole mesh sorts them, unless most of its blocks would be empty.
  block_count = triangle_count.ceil_div(block_size)
  if count < block_count {
    var members = List<u32>()
    for piece in pieces {
      bits.for_each(piece.places, place => members.push(blocks[piece.block].listed[place]))
    }

    return members.sorted()
  }

  var words = List.filled(block_count * bits.words, u64(0))
  for piece in pieces { mark(blocks[piece.block].listed, piece.places, edit words) }
  marked = List.filled_by(block_count, block => {
    var places = bits.empty
    places.copy_from(words.chunk(block, bits.words))
    Piece { block, places }
  })

  in_order(marked, count)
}

simd fn mark(listed: [u32], places: bits.Bits, edit words: [u64]) {
  bits.for_each(places, place => {
    triangle = listed[place]
    words[triangle / 64] |= u64(1) << (triangle % 64)
  })
}
