// Follows planner.stet's greedy rule exactly, with no allowances, for 512 groups at a time. It's
// for the meshes that bitmap_planner.stet gives up on, such as a large face with the head's bone on
// every vertex. Its blocks have one triangle for each group.

import parallel
import ./bitmaps { Block }
import ./bits { Counts, above_zero, both, has_any, without }
import ./bone_index { BoneIndex }
import ./groups { BoneSet, Groups, TableSize, most_bones }
import ./planner { Plan }

// A step is a look at one bitmap. A mesh with no structure would take quadratic time, and is faster
// with planner.stet. So steps have to be earned by finishing groups, and that soon runs out of
// them.
const base_steps = 1 << 16
const steps_per_group = 4
const steps_per_finished_group = 64

// Returns none if it gives up.
pub fn plan(blocks: [Block], found: Groups, table_size: TableSize, may_give_up: Bool) -> Plan? {
  group_count = found.first_triangles.size
  var planner = Planner.new(blocks, group_count)

  // Each pass adds a group's bones or ends a batch, and then the next adds some.
  for _ in 0..2 * group_count {
    if may_give_up and planner.steps_left < 0 { return none }

    room = table_size - planner.table.size
    next = planner.next_candidate(blocks, room) else planner.first_waiting() else break
    set = found.set(next)
    if set.bones().count(bone => not planner.is_in_table[bone]) > room {
      planner.end_batch(blocks)
      continue
    }

    for bone in set.bones() {
      if not planner.is_in_table[bone] { planner.add_to_table(blocks, bone) }
    }
  }

  if not planner.table.is_empty() { planner.end_batch(blocks) }
  take planner.made
}

// Lists the groups so that a block of them has few bones, whatever the order of the triangles and
// the numbers of the bones. Groups are neighbors if the bone that's in the fewest groups is the
// same for each.
pub fn by_rarest_bone(sets: [BoneSet]) -> List<u32> {
  users = groups.user_counts(sets)
  rarest = parallel.map(sets, set => {
    set.bones().min_by(bone => users[bone]) else panic("a group has no bone")
  })

  var listed = List.filled_by(sets.size, group => u32(group))
  parallel.sort_by_int(edit listed, group => rarest[group])
  listed
}

type Planner {
  made: Plan,
  // A bitmap that has no waiting group is removed from this as it's seen.
  index: BoneIndex,
  is_in_table: List<Bool>,
  // One for each block.
  states: List<State>,
  // One for each group. None before `first_unseen` is waiting.
  homes: List<Home>,
  first_unseen: Size = 0,
  // The open batch's table, oldest first, and the blocks that have any of its bones.
  table: List<Slot> = [],
  noticed: List<u32> = [],
  steps_left: Int,
}

// Where a group's bits are.
type Home { block: u32 = 0, place: u16 = 0 }

// Of the groups whose newest bone this is, none that's waiting is missing fewer than
// `least_missing`.
type Slot { bone: u16, least_missing: Int = 1 }

// How many bones each of a block's groups has, and how many of those aren't in the open batch's
// table. Both are 0 once it's in a finished batch, and it's waiting while it's missing any.
type State { sizes: Counts, missing: Counts, is_noticed: Bool = false }

simd fn Planner.new(blocks: [Block], group_count: Size) -> Planner {
  var homes = List.filled(group_count, Home {})
  for number, block in blocks {
    bits.for_each(above_zero(block.sizes), place => {
      homes[block.triangle(place)] = Home { block: u32(number), place: u16(place) }
    })
  }

  index = BoneIndex.new(blocks)
  Planner {
    made: Plan { tables: [], batch_of_group: List.filled(group_count, 0) },
    is_in_table: List.filled(index.ranges.size, false),
    index,
    states: blocks.map(block => State { sizes: block.sizes, missing: block.sizes }),
    homes,
    steps_left: base_steps + steps_per_group * group_count,
  }
}

simd fn Planner.add_to_table(edit self, blocks: [Block], bone: u16) {
  @is_in_table[bone] = true
  @table.push(Slot { bone })
  @steps_left -= @index.retain(blocks, bone, (block, users) => {
    edit state = @states[block]
    waiting = both(users, above_zero(state.missing))
    if not has_any(waiting) { return false }

    bits.count_down(edit state.missing, waiting)
    if not replace(edit state.is_noticed, true) { @noticed.push(block) }
    true
  })
}

// Returns the best group that has a bone in the table, and is missing at most `room`.
fn Planner.next_candidate(edit self, blocks: [Block], room: Int) -> Size? {
  for missing in 1..=min(room, most_bones - 1) {
    for slot in reverse 0..@table.size {
      if @table[slot].least_missing != missing { continue }
      if @first_user(blocks, slot) is some(group) { return group }
    }
  }

  none
}

// Returns the first group that uses a slot's bone and is missing its `least_missing`. If there's
// none, it raises that.
simd fn Planner.first_user(edit self, blocks: [Block], number: Size) -> Size? {
  edit slot = @table[number]
  range = @index.ranges[slot.bone]
  var first = Int.max_value()
  for bitmap in @index.bitmaps[range.start..range.end] {
    block = blocks[bitmap.block]
    if block.first > first { break }
    @steps_left -= 1

    tied = bits.equal_to(@states[bitmap.block].missing, slot.least_missing)
    if bits.first(both(block.users[bitmap.index], tied)) is some(place) {
      first = min(first, block.triangle(place))
    }
  }

  if first < Int.max_value() { return first }
  slot.least_missing += 1
  none
}

simd fn Planner.first_waiting(edit self) -> Size? {
  @first_unseen += try @homes[@first_unseen..].find_where(home => {
    bits.has(above_zero(@states[home.block].missing), home.place)
  })

  @first_unseen
}

simd fn Planner.end_batch(edit self, blocks: [Block]) {
  batch = u32(@made.tables.size)
  for block in @noticed {
    edit state = @states[block]
    waiting = above_zero(state.missing)
    bits.for_each(without(above_zero(state.sizes), waiting), place => {
      @made.batch_of_group[blocks[block].triangle(place)] = batch
      @steps_left += steps_per_finished_group
    })

    for digit in 0..4 { state.sizes[digit] = both(state.sizes[digit], waiting) }
    state = State { sizes: state.sizes, missing: state.sizes }
  }

  for slot in @table { @is_in_table[slot.bone] = false }
  @made.tables.push(@table.map(slot => slot.bone).sorted())
  @table.clear()
  @noticed.clear()
}
