// Makes the same plan as planner.stet even when bones spend their allowances, for 512 groups at a
// time. It's for the meshes that bitmap_planner.stet gives up on, such as a large face with the
// head's bone on every vertex.
//
// Its blocks have one triangle for each group, so it can keep the allowances exactly. Each group
// has two counts: the bones that it's really missing, and those that planner.stet thinks it is.

import ./bitmap_planner { Piece }
import ./bitmaps { Block }
import ./bits { Bits, Counts, above_zero, both, has_any, without }
import ./bone_index { BoneIndex }
import ./groups { Groups, TableSize, most_bones }
import ./planner { Allowances, Plan, leeway }

// A step is a look at one bitmap. A mesh with no structure would take quadratic time, and is faster
// with planner.stet. So steps have to be earned by finishing groups, and that soon runs out of
// them.
const base_steps = 1 << 16
const steps_per_group = 4
const steps_per_finished_group = 64

// Returns none if it gives up.
pub fn plan(
  blocks: [Block],
  found: Groups,
  table_size: TableSize,
  allowances: Allowances,
) -> Plan? {
  group_count = found.first_triangles.size
  var planner = Planner.new(blocks, allowances, group_count)

  // Each pass places a group or ends a batch, and then the next places one.
  for _ in 0..2 * group_count {
    if planner.steps_left < 0 { return none }

    room = table_size - planner.table.size
    next = planner.next_candidate(blocks, room) else planner.first_waiting(blocks) else break
    set = found.set(next.group)
    if set.bones().count(bone => not planner.bones[bone].is_in_table) > room {
      planner.end_batch(blocks)
      continue
    }

    planner.place(next.block, bits.only(next.place))
    for bone in set.bones() {
      if not planner.bones[bone].is_in_table { planner.add_to_table(blocks, bone) }
    }
  }

  if not planner.table.is_empty() { planner.end_batch(blocks) }
  planner.made.merged()
}

type Planner {
  allowances: Allowances,
  made: Plan,
  index: BoneIndex,
  bones: List<Bone>,
  // One for each block. Those before `first_unfinished` have no group that's waiting.
  states: List<State>,
  first_unfinished: Size = 0,
  // The open batch's table, oldest first, and the blocks whose counts it has lowered.
  table: List<Slot> = [],
  noticed: List<u32> = [],
  // The groups that each slot's bone was counted for, in order of slot and then of block.
  looked: List<Piece> = [],
  has_short_look: Bool = false,
  steps_left: Int,
}

// A group, and where its bits are.
type Member { group: u32, block: u32, place: u16 }

type Bone {
  is_in_table: Bool = false,
  // This lacks the part for its users until its first look, which counts them.
  allowance: Int,
  // How many users planner.stet has on its list.
  listed: Int? = none,
  // Once its allowance is spent, this is that list, with the first at the end.
  users: List<Member> = [],
}

// Its part of `looked` is `start..end`. Of the groups that were last counted there, none that's
// still worth trying has a count below `least_counted`.
type Slot { bone: u16, start: Size, end: Size, least_counted: Int = 1 }

// `sizes` is 0 for a group that's in a finished batch, and `counted` is 0 for any that's placed.
type State { sizes: Counts, missing: Counts, counted: Counts, is_noticed: Bool = false }

fn Planner.new(blocks: [Block], allowances: Allowances, group_count: Size) -> Planner {
  index = BoneIndex.new(blocks)
  Planner {
    allowances,
    made: Plan { tables: [], batch_of_group: List.filled(group_count, 0) },
    bones: List.filled(index.ranges.size, Bone { allowance: allowances.base }),
    index,
    steps_left: base_steps + steps_per_group * group_count,
    states: blocks.map(block => State {
      sizes: block.sizes,
      missing: block.sizes,
      counted: block.sizes,
    }),
  }
}

inline fn State.notice(edit self, block: u32, edit noticed: List<u32>) {
  if not replace(edit @is_noticed, true) { noticed.push(block) }
}

inline fn Planner.place(edit self, block: u32, places: Bits) {
  edit state = @states[block]
  state.notice(block, edit @noticed)
  for digit in 0..4 { state.counted[digit] = without(state.counted[digit], places) }
}

simd fn Planner.add_to_table(edit self, blocks: [Block], bone: u16) {
  @bones[bone].is_in_table = true
  is_full_look = @bones[bone].listed is none or @bones[bone].allowance > 0
  start = @looked.size
  @steps_left -= @index.retain(blocks, bone, (block, users) => {
    edit state = @states[block]
    waiting = both(users, above_zero(state.counted))
    if not has_any(waiting) { return false }

    state.notice(block, edit @noticed)
    bits.count_down(edit state.missing, waiting)
    if is_full_look {
      bits.count_down(edit state.counted, waiting)
      @looked.push(Piece { block, places: waiting })
    }

    true
  })

  if is_full_look {
    @bones[bone].charge(blocks, @looked[start..], @allowances)
  } else {
    @take_short_look(bone)
  }

  @table.push(Slot { bone, start, end: @looked.size })
}

// Pays for a look at all of a bone's users, of which those in `waiting` stay on its list.
simd fn Bone.charge(edit self, blocks: [Block], waiting: [Piece], allowances: Allowances) {
  count = waiting.sum(piece => bits.count(piece.places))

  // At the first look, all were waiting but the group that needed the bone.
  if @listed is none { @allowance += allowances.per_user * (count + 1) }
  @allowance -= @listed else count + 1
  @listed = count
  if @allowance > 0 { return }

  for piece in waiting {
    bits.for_each(piece.places, place => @users.push(member_at(blocks, piece.block, place)))
  }

  @users.sort_by_int(user => -Int(user.group))
}

simd fn Planner.take_short_look(edit self, bone: u16) {
  @has_short_look = true
  edit users = @bones[bone].users
  var seen = users.split_off(max(users.size - @allowances.short_look, 0))
  seen.retain(user => @states[user.block].counted.any(digit => bits.has(digit, user.place)))
  users.extend(seen)

  start = @looked.size
  if not seen.is_sorted_by(user => -Int(user.block)) { seen.sort_by(user => -Int(user.block)) }
  for user in reverse seen {
    if @looked.size == start or @looked[@looked.size - 1].block != user.block {
      @looked.push(Piece { block: user.block, places: bits.empty })
    }

    bits.set(edit @looked[@looked.size - 1].places, user.place)
  }

  for piece in @looked[start..] {
    bits.count_down(edit @states[piece.block].counted, piece.places)
  }
}

inline fn member_at(blocks: [Block], block: Size, place: Size) -> Member {
  Member { group: u32(blocks[block].triangle(place)), block: u32(block), place: u16(place) }
}

// Returns the next group that planner.stet would add bones for, and places those that it would
// place before that one.
fn Planner.next_candidate(edit self, blocks: [Block], room: Int) -> Member? {
  // Only a short look makes a count too high.
  most_counted = if @has_short_look { room + leeway } else { room }
  for counted in 1..=min(most_counted, most_bones - 1) {
    for slot in reverse 0..@table.size {
      if @table[slot].least_counted != counted { continue }

      first = @first_user(blocks, @table[slot], room)
      if @has_short_look {
        @place_covered(blocks, @table[slot], before: first?.group else u32.max_value())
      }

      if first is not none { return first }
      @table[slot].least_counted += 1
    }
  }

  none
}

// Of a slot's groups that have its `least_counted`, returns the first that needs bones and fits.
simd fn Planner.first_user(edit self, blocks: [Block], slot: Slot, room: Int) -> Member? {
  var first: Member? = none
  for piece in @looked[slot.start..slot.end] {
    if first is some(best) and blocks[piece.block].first > best.group { break }
    @steps_left -= 1

    state = @states[piece.block]
    var fitting = bits.empty
    for missing in 1..=min(room, slot.least_counted) {
      fitting = bits.either(fitting, bits.equal_to(state.missing, missing))
    }

    tried = both(piece.places, bits.equal_to(state.counted, slot.least_counted))
    place = bits.first(both(tried, fitting)) else continue
    first = earlier(first, member_at(blocks, piece.block, place))
  }

  first
}

inline fn earlier(a: Member?, b: Member) -> Member {
  if a is some(first) and first.group < b.group { first } else { b }
}

// Of the same groups, places those whose bones are all in the table, up to a number.
simd fn Planner.place_covered(edit self, blocks: [Block], slot: Slot, before: u32) {
  for at in slot.start..slot.end {
    piece = @looked[at]
    block = blocks[piece.block]
    if block.first >= before { break }
    @steps_left -= 1

    state = @states[piece.block]
    tried = both(piece.places, bits.equal_to(state.counted, slot.least_counted))
    covered = without(tried, above_zero(state.missing))
    if has_any(covered) {
      @place(u32(piece.block), both(covered, bits.first_places(block.places_before(before))))
    }
  }
}

simd fn Planner.first_waiting(edit self, blocks: [Block]) -> Member? {
  var first: Member? = none
  for block in @first_unfinished..blocks.size {
    if first is some(best) and blocks[block].first > best.group { break }
    @steps_left -= 1

    if bits.first(above_zero(@states[block].counted)) is some(place) {
      first = earlier(first, member_at(blocks, block, place))
    } else if block == @first_unfinished {
      @first_unfinished += 1
    }
  }

  first
}

simd fn Planner.end_batch(edit self, blocks: [Block]) {
  batch = u32(@made.tables.size)
  for block in @noticed {
    edit state = @states[block]
    waiting = above_zero(state.counted)
    bits.for_each(without(above_zero(state.sizes), waiting), place => {
      @made.batch_of_group[blocks[block].triangle(place)] = batch
      @steps_left += steps_per_finished_group
    })

    for digit in 0..4 { state.sizes[digit] = both(state.sizes[digit], waiting) }
    state = State { sizes: state.sizes, missing: state.sizes, counted: state.sizes }
  }

  for slot in @table { @bones[slot.bone].is_in_table = false }
  @made.tables.push(@table.map(slot => slot.bone).sorted())
  @table.clear()
  @noticed.clear()
  @looked.clear()
  @has_short_look = false
}
