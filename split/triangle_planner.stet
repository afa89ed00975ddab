// Follows the greedy rule for 512 triangles at a time, without grouping them.
//
// It gives up if it goes past its `Limits` or takes too many steps, and on any mesh that has to be
// refused.

import ../trim/vertices { unpack_bones }
import ./bitmaps { Block }
import ./bits { Bits, Counts, above_zero, both, has_any }
import ./bone_index { BoneIndex }
import ./groups { BoneSet, TableSize, Triangle, most_bones }

// Some of a block's triangles.
pub data Piece { block: Size, places: Bits }

// A batch's table, its triangles and their number. The bones and the blocks are in ascending order.
pub data Draft { table: List<u16>, pieces: List<Piece>, size: Size }

// Each time that a bone joins a table, its waiting triangles are counted again. If that happens too
// much, it pays to group them. So after a bone's first `free_tables`, it may only have so many
// recounts. Only tests choose other numbers.
pub data Limits { free_tables: Int = 16, most_recounts: Int = 1 << 18 }

// A step is a look at one bitmap. A character takes less than one for each triangle, but a mesh
// with no structure would take quadratic time, so it's given up on.
const base_steps = 1 << 16
const steps_per_triangle = 8

pub type Planner {
  table_size: TableSize,
  limits: Limits,
  // A bitmap that has no waiting triangle is removed from this as it's seen.
  index: BoneIndex,
  bones: List<Bone>,
  // One for each block. Those before `first_unfinished` have no triangle that's waiting.
  states: List<State>,
  first_unfinished: Size = 0,
  // The open batch's table, oldest first, and the blocks whose `missing` it has lowered.
  table: List<Slot> = [],
  noticed: List<u32> = [],
  steps: Int = 0,
}

type Bone {
  is_in_table: Bool = false,
  table_count: Int = 0,
  recounts: Int = 0,
  // The triangles that were counted for its latest table, which are recounts if it joins another.
  last_counted: Int = 0,
}

// Of the triangles whose newest bone this is, none that's waiting is missing fewer than
// `least_missing`, or is in a bitmap before `start`.
type Slot { bone: u16, least_missing: Int, start: Size }

// How many bones each of a block's triangles has, and how many of those aren't in the open batch's
// table. Both are 0 once it's in a finished batch, and it's waiting while it's missing any.
type State { sizes: Counts, missing: Counts, is_noticed: Bool = false }

pub fn Planner.new(blocks: [Block], table_size: TableSize, limits: Limits) -> Planner {
  index = BoneIndex.new(blocks)
  Planner {
    table_size,
    limits,
    bones: List.filled(index.ranges.size, Bone {}),
    index,
    states: blocks.map(block => State { sizes: block.sizes, missing: block.sizes }),
  }
}

// Plans the next few batches, until they have at least `wanted` triangles or there are no more.
// Returns none if it gives up.
pub fn Planner.plan_more(
  edit self,
  blocks: [Block],
  vertex_bones: [u64],
  triangles: [Triangle],
  wanted: Size,
) -> List<Draft>? {
  var drafts = List<Draft>(), planned = 0
  while planned < wanted {
    decreases wanted - planned

    if not @fill_table(blocks, vertex_bones, triangles) { return none }
    draft = @end_batch()
    if draft.size == 0 { break }
    planned += draft.size
    drafts.push(draft)
  }

  drafts
}

// Returns false if it gives up.
fn Planner.fill_table(
  edit self,
  blocks: [Block],
  vertex_bones: [u64],
  triangles: [Triangle],
) -> Bool {
  // Each triangle that's chosen takes at least one slot.
  for _ in 0..@table_size {
    if @steps > base_steps + steps_per_triangle * triangles.size { return false }

    room = @table_size - @table.size
    next = @next_candidate(blocks, room) else @first_waiting(blocks)
    missing = @missing_bones(vertex_bones, triangles[next else break])
    if missing.bones().size > room { return not @table.is_empty() }

    for bone in missing.bones() {
      if @bones[bone].recounts >= @limits.most_recounts { return false }
      @add_to_table(blocks, bone)
    }
  }

  true
}

fn Planner.missing_bones(self, vertex_bones: [u64], triangle: Triangle) -> BoneSet {
  var missing = [u16(0); most_bones], count: Size = 0
  for vertex in triangle {
    for bone in unpack_bones(vertex_bones[vertex]) {
      missing[count] = bone
      count += Int(not @bones[bone].is_in_table)
    }
  }

  BoneSet.of(missing[..count])
}

simd fn Planner.add_to_table(edit self, blocks: [Block], number: u16) {
  edit bone = @bones[number]
  bone.is_in_table = true
  bone.table_count += 1
  bone.recounts += replace(edit bone.last_counted, 0)
  @table.push(Slot { bone: number, least_missing: 1, start: @index.ranges[number].start })
  @steps += @index.retain(blocks, number, (block, users) => {
    edit state = @states[block]
    waiting = both(users, above_zero(state.missing))
    if not has_any(waiting) { return false }

    bits.count_down(edit state.missing, waiting)
    if bone.table_count >= @limits.free_tables { bone.last_counted += bits.count(waiting) }
    if not replace(edit state.is_noticed, true) { @noticed.push(block) }
    true
  })
}

// Returns the best triangle that has a bone in the table, and is missing at most `room`.
fn Planner.next_candidate(edit self, blocks: [Block], room: Int) -> Size? {
  for missing in 1..=min(room, most_bones - 1) {
    for slot in reverse 0..@table.size {
      if @table[slot].least_missing != missing { continue }
      if @first_user(blocks, slot) is some(triangle) { return triangle }
    }
  }

  none
}

// Returns the first triangle that uses a slot's bone and is missing its `least_missing`. If there's
// none, it raises that.
simd fn Planner.first_user(edit self, blocks: [Block], number: Size) -> Size? {
  edit slot = @table[number]
  var first = Int.max_value(), is_any_waiting = false
  for bitmap in @index.bitmaps[slot.start..@index.ranges[slot.bone].end] {
    block = blocks[bitmap.block]
    if block.first > first { break }
    @steps += 1

    missing = @states[bitmap.block].missing
    waiting = both(block.users[bitmap.index], above_zero(missing))
    is_any_waiting |= has_any(waiting)
    if not is_any_waiting { slot.start += 1 }
    if bits.first(both(waiting, bits.equal_to(missing, slot.least_missing))) is some(place) {
      first = min(first, block.triangle(place))
    }
  }

  if first < Int.max_value() { return first }
  slot.least_missing = if is_any_waiting { slot.least_missing + 1 } else { most_bones }
  none
}

simd fn Planner.first_waiting(edit self, blocks: [Block]) -> Size? {
  var first = Int.max_value()
  for number in @first_unfinished..blocks.size {
    block = blocks[number]
    if block.first > first { break }
    @steps += 1

    if bits.first(above_zero(@states[number].missing)) is some(place) {
      first = min(first, block.triangle(place))
    } else if number == @first_unfinished {
      @first_unfinished += 1
    }
  }

  if first < Int.max_value() { first } else { none }
}

simd fn Planner.end_batch(edit self) -> Draft {
  var pieces = List<Piece>()
  @noticed.sort()
  for block in @noticed {
    edit state = @states[block]
    waiting = above_zero(state.missing)
    places = bits.without(above_zero(state.sizes), waiting)
    for digit in 0..4 { state.sizes[digit] = both(state.sizes[digit], waiting) }
    state.missing = state.sizes
    state.is_noticed = false
    if has_any(places) { pieces.push(Piece { block, places }) }
  }

  table = @table.map(slot => slot.bone).sorted()
  for bone in table { @bones[bone].is_in_table = false }
  @table.clear()
  @noticed.clear()
  Draft { table, pieces, size: pieces.sum(piece => bits.count(piece.places)) }
}
