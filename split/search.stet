// The parts of the greedy rule's search that triangle_planner.stet and group_planner.stet share.
// The second has one triangle for each group. planner.stet is what they're tested against, so it
// mustn't use this.
//
// Each has its own `add_to_table`, `first_user` and `first_waiting`, since their meshes differ:
// - The triangle planner's bones are each in a few tables. It counts a bone in all of its blocks at
//   once, so its counts are always exact, and it can skip the blocks that have nothing waiting.
// - The group planner may have a bone that's in every block and every table. It puts off counting a
//   bone, so it skips blocks by their summaries, and has to catch up before it reads a count.

import ./bitmaps { Block }
import ./bits { Bits, Counts, above_zero, both, has_any, without }
import ./groups { most_triangle_bones }

// The table of the batch that's being planned.
pub type OpenTable {
  // The oldest is first.
  slots: List<Slot> = [],
  is_in_table: List<Bool>,
}

// Of the triangles whose newest bone this is, none that's waiting is missing fewer than
// `least_missing`, or is in a bitmap before `start` in the `BoneIndex`.
pub data Slot { bone: u16, start: Size, least_missing: Int = 1 }

pub fn OpenTable.new(bone_count: Size) -> OpenTable {
  OpenTable { is_in_table: List.filled(bone_count, false) }
}

pub inline fn OpenTable.size(self) -> Size { @slots.size }

pub inline fn OpenTable.has(self, bone: u16) -> Bool { @is_in_table[bone] }

pub inline fn OpenTable.add(edit self, bone: u16, start: Size) {
  @is_in_table[bone] = true
  @slots.push(Slot { bone, start })
}

// Of the triangles that have a bone in the table and are missing at most `room`, returns the one
// that's missing the fewest. A tie goes to the one with the newest bone, and then to the first.
//
// `first_user` has to return the first triangle that uses a slot's bone and is missing its
// `least_missing`, or else raise that.
pub inline fn OpenTable.next_candidate(
  edit self,
  room: Int,
  first_user: fn(edit Slot) -> Size?,
) -> Size? {
  for missing in 1..=min(room, most_triangle_bones - 1) {
    for at in reverse 0..@slots.size {
      if @slots[at].least_missing != missing { continue }
      if first_user(edit @slots[at]) is some(triangle) { return triangle }
    }
  }

  none
}

// Empties the table, and returns its bones in ascending order.
pub inline fn OpenTable.close(edit self) -> List<u16> {
  bones = @slots.map(slot => slot.bone).sorted()
  for bone in bones { @is_in_table[bone] = false }
  @slots.clear()
  bones
}

// How many bones each of a block's triangles has, and how many of those aren't in the open table.
// Both are 0 once it's in a finished batch, and it's waiting while it's missing any.
pub type State { pub readonly sizes: Counts, missing: Counts }

pub inline fn State.of(block: Block) -> State { State { sizes: block.sizes, missing: block.sizes } }

pub inline fn State.waiting(self) -> Bits { above_zero(@missing) }

// Notes that these waiting triangles are each missing one bone fewer.
pub inline fn State.count_bone(edit self, users: Bits) { bits.count_down(edit @missing, users) }

// Returns the place of the first of these triangles that's missing just `count` bones.
pub inline fn State.first_missing(self, users: Bits, count: Int) -> Size? {
  bits.first(both(users, bits.equal_to(@missing, count)))
}

// Returns the triangles whose bones are all in the table. The rest start again for the next batch.
pub inline fn State.end_batch(edit self) -> Bits {
  waiting = @waiting()
  covered = without(above_zero(@sizes), waiting)
  for digit in 0..4 { @sizes[digit] = both(@sizes[digit], waiting) }
  @missing = @sizes
  covered
}
