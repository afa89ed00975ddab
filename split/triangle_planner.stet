// Follows the greedy rule for 512 triangles at a time, without grouping them. search.stet has what
// it shares with group_planner.stet, and says why the rest differs.
//
// It gives up if it goes past its `Limits` or takes too many steps, and on any mesh that has to be
// refused.

import ../trim/vertices { unpack_bones }
import ./bitmaps { Block }
import ./bits { Bits, both, has_any }
import ./bone_index { BoneIndex }
import ./groups { BoneSet, TableSize, Triangle, most_triangle_bones }
import ./search { OpenTable, Slot, State }

// Some of a block's triangles.
pub data Piece { block: Size, places: Bits }

// A batch's table, its triangles and their number. The bones and the blocks are in ascending order.
pub data Draft { table: List<u16>, pieces: List<Piece>, size: Size }

// Each time that a bone joins a table, its waiting triangles are counted again. If that happens too
// much, it pays to group them. So after a bone's first `free_tables`, it may only have so many
// recounts. Only tests choose other numbers.
pub data Limits { free_tables: Int = 16, most_recounts: Int = 1 << 18 }

// A step is a look at one bitmap. A character takes less than one for each triangle, but a mesh
// with no structure would take quadratic time, so it's given up on.
const base_steps = 1 << 16
const steps_per_triangle = 8

pub type Planner {
  table_size: TableSize,
  limits: Limits,
  // A bitmap that has no waiting triangle is removed from this as it's seen.
  index: BoneIndex,
  bones: List<Bone>,
  // One of each for each block. Those before `first_unfinished` have no triangle that's waiting.
  states: List<State>,
  is_noticed: List<Bool>,
  first_unfinished: Size = 0,
  // The blocks that have a waiting triangle with a bone in the open table.
  noticed: List<u32> = [],
  steps: Int = 0,
}

// What a bone has used of the `Limits`.
type Bone {
  table_count: Int = 0,
  recounts: Int = 0,
  // The triangles that were counted for its latest table, which are recounts if it joins another.
  last_counted: Int = 0,
}

pub fn Planner.new(blocks: [Block], table_size: TableSize, limits: Limits) -> Planner {
  index = BoneIndex.new(blocks)
  Planner {
    table_size,
    limits,
    bones: List.filled(index.ranges.size, Bone {}),
    index,
    states: blocks.map(block => State.of(block)),
    is_noticed: List.filled(blocks.size, false),
  }
}

// Plans the next few batches, until they have at least `wanted` triangles or there are no more.
// Returns none if it gives up.
pub fn Planner.plan_more(
  edit self,
  blocks: [Block],
  vertex_bones: [u64],
  triangles: [Triangle],
  wanted: Size,
) -> List<Draft>? {
  var drafts = List<Draft>(), planned = 0, table = OpenTable.new(@bones.size)
  while planned < wanted {
    decreases wanted - planned

    if not @fill_table(edit table, blocks, vertex_bones, triangles) { return none }
    draft = @end_batch(table.close())
    if draft.size == 0 { break }
    planned += draft.size
    drafts.push(draft)
  }

  drafts
}

// Returns false if it gives up.
fn Planner.fill_table(
  edit self,
  edit table: OpenTable,
  blocks: [Block],
  vertex_bones: [u64],
  triangles: [Triangle],
) -> Bool {
  // Each triangle that's chosen takes at least one slot.
  for _ in 0..@table_size {
    if @steps > base_steps + steps_per_triangle * triangles.size { return false }

    room = @table_size - table.size()
    candidate = table.next_candidate(room, (edit slot) => @first_user(blocks, edit slot))
    next = candidate else @first_waiting(blocks)
    missing = missing_bones(table, vertex_bones, triangles[next else break])
    if missing.bones().size > room { return table.size() > 0 }

    for bone in missing.bones() {
      if @bones[bone].recounts >= @limits.most_recounts { return false }
      @add_to_table(edit table, blocks, bone)
    }
  }

  true
}

fn missing_bones(table: OpenTable, vertex_bones: [u64], triangle: Triangle) -> BoneSet {
  var missing = [u16(0); most_triangle_bones], count: Size = 0
  for vertex in triangle {
    for bone in unpack_bones(vertex_bones[vertex]) {
      missing[count] = bone
      count += Int(not table.has(bone))
    }
  }

  BoneSet.of(missing[..count])
}

simd fn Planner.add_to_table(edit self, edit table: OpenTable, blocks: [Block], number: u16) {
  edit bone = @bones[number]
  bone.table_count += 1
  bone.recounts += replace(edit bone.last_counted, 0)
  table.add(number, @index.ranges[number].start)
  @steps += @index.retain(blocks, number, (block, users) => {
    edit state = @states[block]
    waiting = both(users, state.waiting())
    if not has_any(waiting) { return false }

    state.count_bone(waiting)
    if bone.table_count >= @limits.free_tables { bone.last_counted += bits.count(waiting) }
    if not replace(edit @is_noticed[block], true) { @noticed.push(block) }
    true
  })
}

// See `OpenTable.next_candidate`.
simd fn Planner.first_user(edit self, blocks: [Block], edit slot: Slot) -> Size? {
  var first = Int.max_value(), is_any_waiting = false
  for bitmap in @index.bitmaps[slot.start..@index.ranges[slot.bone].end] {
    block = blocks[bitmap.block]
    if block.first > first { break }
    @steps += 1

    state = @states[bitmap.block]
    waiting = both(block.users[bitmap.index], state.waiting())
    is_any_waiting |= has_any(waiting)
    if not is_any_waiting { slot.start += 1 }
    if state.first_missing(waiting, slot.least_missing) is some(place) {
      first = min(first, block.triangle(place))
    }
  }

  if first < Int.max_value() { return first }
  slot.least_missing = if is_any_waiting { slot.least_missing + 1 } else { most_triangle_bones }
  none
}

simd fn Planner.first_waiting(edit self, blocks: [Block]) -> Size? {
  var first = Int.max_value()
  for number in @first_unfinished..blocks.size {
    block = blocks[number]
    if block.first > first { break }
    @steps += 1

    if bits.first(@states[number].waiting()) is some(place) {
      first = min(first, block.triangle(place))
    } else if number == @first_unfinished {
      @first_unfinished += 1
    }
  }

  if first < Int.max_value() { first } else { none }
}

simd fn Planner.end_batch(edit self, take table: List<u16>) -> Draft {
  var pieces = List<Piece>()
  @noticed.sort()
  for block in @noticed {
    places = @states[block].end_batch()
    @is_noticed[block] = false
    if has_any(places) { pieces.push(Piece { block, places }) }
  }

  @noticed.clear()
  Draft { table, pieces, size: pieces.sum(piece => bits.count(piece.places)) }
}
