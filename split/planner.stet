// Decides which groups of triangles share a batch.
//
// Finding the fewest batches is NP-hard, so this is greedy. A batch starts from the first group
// that's waiting, and keeps taking whichever related group needs the fewest new bones. When none of
// those fits, it tries the next group that's waiting, and ends if that doesn't fit either.

import ./groups { BoneSet, TableSize, most_bones }

// Each table is in ascending order.
pub data Plan { tables: List<List<u16>>, batch_of_group: List<u32> }

pub fn plan(
  sets: [BoneSet],
  table_size: TableSize,
  allowances: Allowances = Allowances {},
) -> Plan {
  require every set in sets { set.bones().size <= table_size }

  tested claim every table in result.tables { table.size <= table_size }
  tested claim every group, set in sets {
    every bone in set.bones() { result.tables[result.batch_of_group[group]].has(bone) }
  }

  var planner = Planner.new(sets, table_size, allowances)
  for group in 0..sets.size {
    if planner.groups[group].is_placed { continue }
    if not planner.fits(sets[group]) { planner.end_batch() }
    planner.place(sets, u32(group))
    while planner.next_candidate() is some(candidate) {
      if planner.fits(sets[candidate]) { planner.place(sets, candidate) }
    }
  }

  if not sets.is_empty() { planner.end_batch() }
  Plan { tables: take planner.tables, batch_of_group: take planner.batch_of_group }
}

// Adding a bone to a table looks at every group that uses it. In a mesh whose bones are each in
// thousands of tables, that would take quadratic time. So a bone has an allowance, and once that's
// spent, only its first few users are looked at. That can make more batches, but never wrong ones.
// Only tests choose other numbers.
pub data Allowances { base: Int = 1 << 18, per_user: Int = 16, short_look: Int = 64 }

type Planner {
  table_size: TableSize,
  short_look: Int,
  bones: List<Bone>,
  groups: List<Group>,
  batch_of_group: List<u32>,
  tables: List<List<u16>> = [],
  // The open batch's table, and the groups whose `missing` it has lowered.
  table: List<u16> = [],
  noticed: List<u32> = [],
  // Groups to try, by how many bones they're missing. A group is added again each time that falls.
  candidates: List<List<u32>>,
}

type Bone {
  is_in_table: Bool = false,
  // The groups that use it, with the first at the end. Placed ones are removed as they're seen.
  users: List<u32> = [],
  // How many more users may be looked at before this bone is only given short looks.
  allowance: Int,
}

// `missing` counts its bones that aren't in the open batch's table. It's too high if a short look
// didn't reach the group, so it only decides the order in which groups are tried.
type Group { is_placed: Bool, size: u8, missing: u8 }

fn Planner.new(sets: [BoneSet], table_size: TableSize, allowances: Allowances) -> Planner {
  var bones = List<Bone>()
  for group, set in reverse sets {
    for bone in set.bones() {
      if bone >= bones.size {
        bones.grow_to(Int(bone) + 1, Bone { allowance: allowances.base })
      }

      bones[bone].users.push(u32(group))
      bones[bone].allowance += allowances.per_user
    }
  }

  Planner {
    table_size,
    short_look: allowances.short_look,
    bones,
    groups: sets.map(set => {
      size = u8(set.bones().size)
      Group { is_placed: false, size, missing: size }
    }),
    batch_of_group: List.filled(sets.size, u32(0)),
    candidates: List.filled(most_bones, List<u32>()),
  }
}

// A group that doesn't fit now can't fit later in the same batch, since each bone that it stops
// missing takes up a slot.
fn Planner.fits(self, set: BoneSet) -> Bool {
  @table.size + set.bones().count(bone => not @bones[bone].is_in_table) <= @table_size
}

// A group that's missing more than this isn't worth trying. It allows for a count that's a little
// too high, as when a root bone that every group uses has spent its allowance.
fn Planner.most_missing(self) -> Int { @table_size - @table.size + leeway }

pub const leeway = 2

fn Planner.place(edit self, sets: [BoneSet], group: u32) {
  @groups[group].is_placed = true
  @batch_of_group[group] = u32(@tables.size)
  for bone in sets[group].bones() {
    if not @bones[bone].is_in_table { @add_to_table(bone) }
  }
}

// Adds a bone, which makes candidates of the groups that use it.
fn Planner.add_to_table(edit self, bone: u16) {
  @table.push(bone)
  @bones[bone].is_in_table = true

  most_missing = @most_missing()
  edit users = @bones[bone].users
  first = if @bones[bone].allowance > 0 { 0 } else { max(users.size - @short_look, 0) }
  @bones[bone].allowance -= users.size - first

  var still_waiting = first
  for at in first..users.size {
    user = users[at]
    edit group = @groups[user]
    if group.is_placed { continue }
    users[still_waiting] = user
    still_waiting += 1

    if group.missing == group.size { @noticed.push(user) }
    group.missing -= 1
    if group.missing <= most_missing { @candidates[group.missing].push(user) }
  }

  users.truncate(still_waiting)
}

fn Planner.next_candidate(edit self) -> u32? {
  most_missing = @most_missing()
  for missing, edit candidates in @candidates {
    if missing > most_missing { candidates.clear() }
    while candidates.pop() is some(candidate) {
      group = @groups[candidate]
      if not group.is_placed and group.missing == missing { return candidate }
    }
  }

  none
}

fn Planner.end_batch(edit self) {
  for bone in @table { @bones[bone].is_in_table = false }
  for group in @noticed { @groups[group].missing = @groups[group].size }
  @tables.push(@table.sorted())
  @table.clear()
  @noticed.clear()
}
