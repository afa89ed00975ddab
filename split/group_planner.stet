// Follows the greedy rule for 512 groups at a time. It's for the meshes that triangle_planner.stet
// gives up on, such as a large face with the head's bone on every vertex. search.stet has what the
// two share, and says why the rest differs.

import parallel
import ./bitmaps { Block }
import ./bits { above_zero, both, has_any }
import ./bone_index { BoneIndex, Range }
import ./groups { BoneSet, Groups, TableSize, most_triangle_bones }
import ./planner { Plan }
import ./search { OpenTable, Slot, State }

// A step is a look at one bitmap. A mesh with no structure would take quadratic time, and is faster
// with planner.stet. So steps have to be earned by finishing groups, and that soon runs out of
// them.
const base_steps = 1 << 16
const steps_per_group = 4
const steps_per_finished_group = 64

// The blocks have one triangle for each group. Returns none if it gives up.
pub fn plan(blocks: [Block], found: Groups, table_size: TableSize, may_give_up: Bool) -> Plan? {
  group_count = found.first_triangles.size
  var planner = Planner.new(blocks, group_count)
  var table = OpenTable.new(planner.index.ranges.size)

  // Each pass adds a group's bones or ends a batch, and then the next adds some.
  for _ in 0..2 * group_count {
    if may_give_up and planner.steps_left < 0 { return none }

    room = table_size - table.size()
    candidate = table.next_candidate(room, (edit slot) => planner.first_user(blocks, edit slot))
    next = candidate else planner.first_waiting(blocks) else break
    set = found.set(next)
    if set.bones().count(bone => not table.has(bone)) > room {
      planner.end_batch(blocks, table.close())
      continue
    }

    for bone in set.bones() {
      if not table.has(bone) { planner.add_to_table(edit table, blocks, bone) }
    }
  }

  if table.size() > 0 { planner.end_batch(blocks, table.close()) }
  take planner.made
}

// Lists the groups so that a block of them has few bones, whatever the order of the triangles and
// the numbers of the bones. Groups are neighbors if the bone that's in the fewest groups is the
// same for each, and then if they have as many bones, which makes a block's `Summary` say more.
pub fn by_rarest_bone(sets: [BoneSet]) -> List<u32> {
  users = groups.user_counts(sets)
  keys = parallel.map(sets, set => {
    rarest = set.bones().min_by(bone => users[bone]) else panic("a group has no bone")
    Int(rarest) * (most_triangle_bones + 1) + set.bones().size
  })

  var listed = List.filled_by(sets.size, group => u32(group))
  parallel.sort_by_int(edit listed, group => keys[group])
  listed
}

type Planner {
  made: Plan,
  // A bitmap that has no waiting group is removed from this as it's seen.
  index: BoneIndex,
  // One of each for each block. A state still counts the bones that its summary has put off as
  // missing.
  states: List<State>,
  summaries: List<Summary>,
  // One for each group. None before `first_unseen` is waiting.
  homes: List<Home>,
  first_unseen: Size = 0,
  // The blocks that have any of the open table's bones.
  noticed: List<u32> = [],
  steps_left: Int,
}

// Where a group's bits are.
type Home { block: u32 = 0, place: u16 = 0 }

// A bone that's shared all over is in every block, and counting it there for each of its tables
// would take most of the time. So a bone is put off while it can't be the last that a group needs,
// and is only counted if the block might have the best group.
type Summary {
  // None of the block's waiting groups has fewer bones, or is missing fewer.
  least_size: u8,
  least_missing: u8,
  // The indexes of the bitmaps that have been put off.
  put_off: [u16; most_triangle_bones] = [0; most_triangle_bones],
  put_off_count: u8 = 0,
  is_noticed: Bool = false,
  // Whether any of the table's bones has been counted in its state.
  is_lowered: Bool = false,
}

inline fn Summary.of(least_size: u8) -> Summary {
  Summary { least_size, least_missing: least_size }
}

inline fn Summary.can_put_off(self) -> Bool { @least_missing > 1 }

inline fn Summary.catch_up(edit self, block: Block, edit state: State) {
  for index in @put_off[..@put_off_count] {
    state.count_bone(both(block.users[index], state.waiting()))
  }

  @put_off_count = 0
  @is_lowered = true
}

simd fn Planner.new(blocks: [Block], group_count: Size) -> Planner {
  var homes = List.filled(group_count, Home {})
  for number, block in blocks {
    bits.for_each(above_zero(block.sizes), place => {
      homes[block.triangle(place)] = Home { block: u32(number), place: u16(place) }
    })
  }

  index = BoneIndex.new(blocks)
  Planner {
    made: Plan { tables: [], batch_of_group: List.filled(group_count, 0) },
    index,
    states: blocks.map(block => State.of(block)),
    summaries: blocks.map(block => Summary.of(bits.least_above_zero(block.sizes))),
    homes,
    steps_left: base_steps + steps_per_group * group_count,
  }
}

// How many bitmaps ahead to fetch. `BoneIndex.retain` would fetch those that are put off too.
const lead = 8

simd fn Planner.add_to_table(edit self, edit table: OpenTable, blocks: [Block], bone: u16) {
  Range { start, end } = @index.ranges[bone]
  table.add(bone, start)

  var kept = start
  for at in start..end {
    if @index.bitmaps.get(at + lead) is some(later) and not @summaries[later.block].can_put_off() {
      blocks[later.block].users.prefetch(later.index)
    }

    bitmap = @index.bitmaps[at]
    edit summary = @summaries[bitmap.block]
    if summary.can_put_off() {
      summary.put_off[summary.put_off_count] = u16(bitmap.index)
      summary.put_off_count += 1
      summary.least_missing -= 1
    } else {
      edit state = @states[bitmap.block]
      waiting = both(blocks[bitmap.block].users[bitmap.index], state.waiting())
      if not has_any(waiting) { continue }
      state.count_bone(waiting)
      summary.is_lowered = true
    }

    if not replace(edit summary.is_noticed, true) { @noticed.push(bitmap.block) }
    @index.bitmaps[kept] = bitmap
    kept += 1
  }

  @index.ranges[bone].end = kept
  @steps_left -= end - start
}

// See `OpenTable.next_candidate`.
simd fn Planner.first_user(edit self, blocks: [Block], edit slot: Slot) -> Size? {
  var first = Int.max_value(), least = u8.max_value()
  for bitmap in @index.bitmaps[slot.start..@index.ranges[slot.bone].end] {
    @steps_left -= 1
    edit summary = @summaries[bitmap.block]
    least = min(least, summary.least_missing)
    if summary.least_missing > slot.least_missing { continue }

    block = blocks[bitmap.block]
    if block.first > first { break }
    edit state = @states[bitmap.block]
    summary.catch_up(block, edit state)
    if state.first_missing(block.users[bitmap.index], slot.least_missing) is some(place) {
      first = min(first, block.triangle(place))
    }
  }

  if first < Int.max_value() { return first }
  slot.least_missing = max(slot.least_missing + 1, least)
  none
}

simd fn Planner.first_waiting(edit self, blocks: [Block]) -> Size? {
  @first_unseen += try @homes[@first_unseen..].find_where(home => {
    edit state = @states[home.block]
    edit summary = @summaries[home.block]
    if summary.is_lowered { summary.catch_up(blocks[home.block], edit state) }
    bits.has(state.waiting(), home.place)
  })

  @first_unseen
}

simd fn Planner.end_batch(edit self, blocks: [Block], take table: List<u16>) {
  batch = u32(@made.tables.size)
  for block in @noticed {
    edit summary = @summaries[block]
    if summary.is_lowered {
      edit state = @states[block]
      summary.catch_up(blocks[block], edit state)
      covered = state.end_batch()
      if has_any(covered) {
        bits.for_each(covered, place => {
          @made.batch_of_group[blocks[block].triangle(place)] = batch
        })

        @steps_left += steps_per_finished_group * bits.count(covered)
        summary.least_size = bits.least_above_zero(state.sizes)
      }
    }

    summary = Summary.of(summary.least_size)
  }

  @made.tables.push(table)
  @noticed.clear()
}
