// Follows planner.stet's greedy rule exactly, with no allowances, for 512 groups at a time. It's
// for the meshes that triangle_planner.stet gives up on, such as a large face with the head's bone
// on every vertex. Its blocks have one triangle for each group.

import parallel
import ./bitmaps { Block }
import ./bits { Counts, above_zero, both, has_any, without }
import ./bone_index { BoneIndex, Range }
import ./groups { BoneSet, Groups, TableSize, most_bones }
import ./planner { Plan }

// A step is a look at one bitmap. A mesh with no structure would take quadratic time, and is faster
// with planner.stet. So steps have to be earned by finishing groups, and that soon runs out of
// them.
const base_steps = 1 << 16
const steps_per_group = 4
const steps_per_finished_group = 64

// Returns none if it gives up.
pub fn plan(blocks: [Block], found: Groups, table_size: TableSize, may_give_up: Bool) -> Plan? {
  group_count = found.first_triangles.size
  var planner = Planner.new(blocks, group_count)

  // Each pass adds a group's bones or ends a batch, and then the next adds some.
  for _ in 0..2 * group_count {
    if may_give_up and planner.steps_left < 0 { return none }

    room = table_size - planner.table.size
    next = planner.next_candidate(blocks, room) else planner.first_waiting(blocks) else break
    set = found.set(next)
    if set.bones().count(bone => not planner.is_in_table[bone]) > room {
      planner.end_batch(blocks)
      continue
    }

    for bone in set.bones() {
      if not planner.is_in_table[bone] { planner.add_to_table(blocks, bone) }
    }
  }

  if not planner.table.is_empty() { planner.end_batch(blocks) }
  take planner.made
}

// Lists the groups so that a block of them has few bones, whatever the order of the triangles and
// the numbers of the bones. Groups are neighbors if the bone that's in the fewest groups is the
// same for each, and then if they have as many bones, which makes a block's `Summary` say more.
pub fn by_rarest_bone(sets: [BoneSet]) -> List<u32> {
  users = groups.user_counts(sets)
  keys = parallel.map(sets, set => {
    rarest = set.bones().min_by(bone => users[bone]) else panic("a group has no bone")
    Int(rarest) * (most_bones + 1) + set.bones().size
  })

  var listed = List.filled_by(sets.size, group => u32(group))
  parallel.sort_by_int(edit listed, group => keys[group])
  listed
}

type Planner {
  made: Plan,
  // A bitmap that has no waiting group is removed from this as it's seen.
  index: BoneIndex,
  is_in_table: List<Bool>,
  // One of each for each block.
  states: List<State>,
  summaries: List<Summary>,
  // One for each group. None before `first_unseen` is waiting.
  homes: List<Home>,
  first_unseen: Size = 0,
  // The open batch's table, oldest first, and the blocks that have any of its bones.
  table: List<Slot> = [],
  noticed: List<u32> = [],
  steps_left: Int,
}

// Where a group's bits are.
type Home { block: u32 = 0, place: u16 = 0 }

// Of the groups whose newest bone this is, none that's waiting is missing fewer than
// `least_missing`.
type Slot { bone: u16, least_missing: Int = 1 }

// How many bones each of a block's groups has, and how many of those aren't in the open batch's
// table. Both are 0 once it's in a finished batch, and it's waiting while it's missing any.
// `missing` still includes the bones that the block's summary has put off.
type State { sizes: Counts, missing: Counts }

// A bone that's shared all over is in every block, and counting it there for each of its tables
// would take most of the time. So a bone is put off while it can't be the last that a group needs,
// and is only counted if the block might have the best group.
type Summary {
  // None of the block's waiting groups has fewer bones, or is missing fewer.
  least_size: u8,
  least_missing: u8,
  // The indexes of the bitmaps that have been put off.
  put_off: [u16; most_bones] = [0; most_bones],
  put_off_count: u8 = 0,
  is_noticed: Bool = false,
  // Whether its state's `missing` has been lowered.
  is_lowered: Bool = false,
}

inline fn Summary.of(least_size: u8) -> Summary {
  Summary { least_size, least_missing: least_size }
}

inline fn Summary.can_put_off(self) -> Bool { @least_missing > 1 }

inline fn Summary.catch_up(edit self, block: Block, edit missing: Counts) {
  for index in @put_off[..@put_off_count] {
    bits.count_down(edit missing, both(block.users[index], above_zero(missing)))
  }

  @put_off_count = 0
  @is_lowered = true
}

simd fn Planner.new(blocks: [Block], group_count: Size) -> Planner {
  var homes = List.filled(group_count, Home {})
  for number, block in blocks {
    bits.for_each(above_zero(block.sizes), place => {
      homes[block.triangle(place)] = Home { block: u32(number), place: u16(place) }
    })
  }

  index = BoneIndex.new(blocks)
  Planner {
    made: Plan { tables: [], batch_of_group: List.filled(group_count, 0) },
    is_in_table: List.filled(index.ranges.size, false),
    index,
    states: blocks.map(block => State { sizes: block.sizes, missing: block.sizes }),
    summaries: blocks.map(block => Summary.of(bits.least_above_zero(block.sizes))),
    homes,
    steps_left: base_steps + steps_per_group * group_count,
  }
}

// How many bitmaps ahead to fetch. `BoneIndex.retain` would fetch those that are put off too.
const lead = 8

simd fn Planner.add_to_table(edit self, blocks: [Block], bone: u16) {
  @is_in_table[bone] = true
  @table.push(Slot { bone })

  Range { start, end } = @index.ranges[bone]
  var kept = start
  for at in start..end {
    if @index.bitmaps.get(at + lead) is some(later) and not @summaries[later.block].can_put_off() {
      blocks[later.block].users.prefetch(later.index)
    }

    bitmap = @index.bitmaps[at]
    edit summary = @summaries[bitmap.block]
    if summary.can_put_off() {
      summary.put_off[summary.put_off_count] = u16(bitmap.index)
      summary.put_off_count += 1
      summary.least_missing -= 1
    } else {
      edit missing = @states[bitmap.block].missing
      waiting = both(blocks[bitmap.block].users[bitmap.index], above_zero(missing))
      if not has_any(waiting) { continue }
      bits.count_down(edit missing, waiting)
      summary.is_lowered = true
    }

    if not replace(edit summary.is_noticed, true) { @noticed.push(bitmap.block) }
    @index.bitmaps[kept] = bitmap
    kept += 1
  }

  @index.ranges[bone].end = kept
  @steps_left -= end - start
}

// Returns the best group that has a bone in the table, and is missing at most `room`.
fn Planner.next_candidate(edit self, blocks: [Block], room: Int) -> Size? {
  for missing in 1..=min(room, most_bones - 1) {
    for slot in reverse 0..@table.size {
      if @table[slot].least_missing != missing { continue }
      if @first_user(blocks, slot) is some(group) { return group }
    }
  }

  none
}

// Returns the first group that uses a slot's bone and is missing its `least_missing`. If there's
// none, it raises that.
simd fn Planner.first_user(edit self, blocks: [Block], number: Size) -> Size? {
  edit slot = @table[number]
  range = @index.ranges[slot.bone]
  var first = Int.max_value(), least = u8.max_value()
  for bitmap in @index.bitmaps[range.start..range.end] {
    @steps_left -= 1
    edit summary = @summaries[bitmap.block]
    least = min(least, summary.least_missing)
    if summary.least_missing > slot.least_missing { continue }

    block = blocks[bitmap.block]
    if block.first > first { break }
    edit missing = @states[bitmap.block].missing
    summary.catch_up(block, edit missing)
    tied = both(block.users[bitmap.index], bits.equal_to(missing, slot.least_missing))
    if bits.first(tied) is some(place) { first = min(first, block.triangle(place)) }
  }

  if first < Int.max_value() { return first }
  slot.least_missing = max(slot.least_missing + 1, least)
  none
}

simd fn Planner.first_waiting(edit self, blocks: [Block]) -> Size? {
  @first_unseen += try @homes[@first_unseen..].find_where(home => {
    edit missing = @states[home.block].missing
    edit summary = @summaries[home.block]
    if summary.is_lowered { summary.catch_up(blocks[home.block], edit missing) }
    bits.has(above_zero(missing), home.place)
  })

  @first_unseen
}

simd fn Planner.end_batch(edit self, blocks: [Block]) {
  batch = u32(@made.tables.size)
  for block in @noticed {
    edit summary = @summaries[block]
    if summary.is_lowered {
      edit state = @states[block]
      summary.catch_up(blocks[block], edit state.missing)
      covered = without(above_zero(state.sizes), above_zero(state.missing))
      if has_any(covered) {
        bits.for_each(covered, place => {
          @made.batch_of_group[blocks[block].triangle(place)] = batch
        })

        @steps_left += steps_per_finished_group * bits.count(covered)
        for digit in 0..4 { state.sizes[digit] = without(state.sizes[digit], covered) }
        summary.least_size = bits.least_above_zero(state.sizes)
      }

      state.missing = state.sizes
    }

    summary = Summary.of(summary.least_size)
  }

  for slot in @table { @is_in_table[slot.bone] = false }
  @made.tables.push(@table.map(slot => slot.bone).sorted())
  @table.clear()
  @noticed.clear()
}
