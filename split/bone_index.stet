// Lists each bone's bitmaps, for the planners.

import ./bitmaps { Block }
import ./bits { Bits }

// Where to find a bitmap.
pub data Bitmap { block: u32, index: u32 }

pub data Range { start: Size = 0, end: Size = 0 }

// `bitmaps` is in order of bone and then of block, and `ranges` has each bone's part of it.
pub data BoneIndex { bitmaps: List<Bitmap>, ranges: List<Range> }

pub fn BoneIndex.new(blocks: [Block]) -> BoneIndex {
  var ranges = List<Range>()
  for block in blocks {
    if block.bones.last() is some(highest) { ranges.grow_to(Int(highest) + 1, Range {}) }
    for bone in block.bones { ranges[bone].end += 1 }
  }

  var total: Size = 0
  for edit range in ranges {
    count = range.end
    range = Range { start: total, end: total }
    total += count
  }

  var bitmaps = List.filled(total, Bitmap { block: 0, index: 0 })
  for number, block in blocks {
    for index, bone in block.bones {
      bitmaps[ranges[bone].end] = Bitmap { block: u32(number), index: u32(index) }
      ranges[bone].end += 1
    }
  }

  BoneIndex { bitmaps, ranges }
}

// How many bitmaps ahead to fetch. Most were last in another core's cache.
const lead = 8

// Visits a bone's bitmaps, with their blocks' numbers, and forgets each for which `keep` is false.
// Returns how many it visited.
pub inline fn BoneIndex.retain(
  edit self,
  blocks: [Block],
  bone: u16,
  keep: fn(u32, Bits) -> Bool,
) -> Int {
  Range { start, end } = @ranges[bone]
  var kept = start
  for at in start..end {
    if @bitmaps.get(at + lead) is some(later) { blocks[later.block].users.prefetch(later.index) }

    bitmap = @bitmaps[at]
    if not keep(bitmap.block, blocks[bitmap.block].users[bitmap.index]) { continue }
    @bitmaps[kept] = bitmap
    kept += 1
  }

  @ranges[bone].end = kept
  end - start
}
