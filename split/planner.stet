// Decides which groups of triangles share a batch.
//
// Finding the fewest batches is NP-hard, so this is greedy. A batch starts from the first group
// that's waiting, and keeps taking whichever related group needs the fewest new bones. When none of
// those fits, it tries the next group that's waiting, and ends if that doesn't fit either. That's
// the rule, which this follows exactly until a bone has spent its allowance.

import ./groups { BoneSet, TableSize, most_triangle_bones }

pub data Plan {
  // Each is in ascending order.
  tables: List<List<u16>>,
  batch_of_group: List<u32>,
  // Whether a short look overlooked any group, so that this may not be the rule's plan.
  may_stray: Bool = false,
}

pub spec fn Plan.fits(self, table_size: Int) -> Bool {
  every table in @tables { table.size <= table_size }
}

// Each group's batch has all of its bones.
pub spec fn Plan.covers(self, sets: [BoneSet]) -> Bool {
  @batch_of_group.size == sets.size and every group, set in sets {
    @batch_of_group[group] < @tables.size and has_all(@tables[@batch_of_group[group]], set)
  }
}

spec fn has_all(table: [u16], set: BoneSet) -> Bool {
  every bone in set.bones() { table.has(bone) }
}

pub fn plan(
  sets: [BoneSet],
  table_size: TableSize,
  allowances: Allowances = Allowances {},
) -> Plan {
  require every set in sets { set.bones().size <= table_size }

  claim result.fits(table_size)
  claim result.covers(sets)
  claim result.tables.all_distinct(table => table)

  var planner = Planner.new(sets, table_size, allowances)
  for group in 0..sets.size {
    // The groups that are placed keep their bones, since a table only grows until its batch ends.
    invariant planner.is_valid(sets)
    invariant every done in 0..group { planner.groups[done].is_placed }

    if planner.groups[group].is_placed { continue }
    if not planner.fits(sets[group]) { planner.end_batch(proof_only(sets)) }
    planner.place(sets, u32(group))
    while planner.next_candidate() is some(candidate) {
      invariant planner.is_valid(sets) and planner.table_size == table_size
      invariant every done in 0..group + 1 { planner.groups[done].is_placed }

      if planner.fits(sets[candidate]) { planner.place(sets, candidate) }
    }
  }

  if not sets.is_empty() { planner.end_batch(proof_only(sets)) }
  Planner { tables, batch_of_group, may_stray, .. } = take planner
  Plan { tables, batch_of_group, may_stray }.merged()
}

// Joins the batches that have the same table. A short look can overlook groups that a table covers,
// and they may then make that table again.
fn Plan.merged(self) -> Plan {
  claim result.tables.all_distinct(table => table)
  claim every table in result.tables { @tables.has(table) }
  claim result.batch_of_group.size == @batch_of_group.size
  claim every group, batch in result.batch_of_group {
    batch < result.tables.size and result.tables[batch] == @tables[@batch_of_group[group]]
  }

  var tables = List<List<u16>>(), numbers = Map<List<u16>, u32>(), renumbered = List<u32>()
  for batch, table in @tables {
    invariant every number, kept in tables { numbers.get(kept) == number and @tables.has(kept) }
    invariant every kept, number in numbers { tables.get(number) == kept }
    invariant renumbered.size == batch
      and every done, number in renumbered { tables.get(number) == @tables[done] }

    number = numbers.get_or_insert(table, u32(tables.size))
    if number == tables.size { tables.push(table) }
    renumbered.push(number)
  }

  Plan { ..self, tables, batch_of_group: @batch_of_group.map(batch => renumbered[batch]) }
}

// Adding a bone to a table looks at every group that uses it. In a mesh whose bones are each in
// thousands of tables, that would take quadratic time. So a bone has an allowance, and once that's
// spent, only its first few users are looked at. That can make many more batches, though never
// wrong ones, so `split` only keeps such a plan for a mesh with no structure. Only tests choose
// other numbers.
pub data Allowances { base: Int = 1 << 18, per_user: Int = 16, short_look: Int = 64 }

pub const never_spent = Allowances { base: 1 << 62 }

// A bone with this many users spends its allowance in a few dozen tables. This guess only saves
// making a plan that wouldn't be kept.
pub fn is_likely_to_stray(sets: [BoneSet]) -> Bool {
  groups.user_counts(sets).any(users => users > 1 << 14)
}

type Planner {
  table_size: TableSize,
  short_look: Int,
  bones: List<Bone>,
  groups: List<Group>,
  batch_of_group: List<u32>,
  tables: List<List<u16>> = [],
  may_stray: Bool = false,
  // The open batch's table, and the groups whose `missing` it has lowered.
  table: List<u16> = [],
  noticed: List<u32> = [],
  // Groups to try, by how many bones they're missing. A group is added again each time that falls.
  candidates: List<List<u32>>,
}

type Bone {
  is_in_table: Bool = false,
  // The groups that use it, with the first at the end. Placed ones are removed as they're seen.
  users: List<u32> = [],
  // How many more users may be looked at before this bone is only given short looks.
  allowance: Int,
}

// `missing` counts its bones that aren't in the open batch's table. It's too high if a short look
// didn't reach the group, so it only decides the order in which groups are tried.
type Group { is_placed: Bool, size: u8, missing: u8 }

// No table is too large, and each group that's placed has its bones in its batch's table.
spec fn Planner.is_valid(self, sets: [BoneSet]) -> Bool {
  @groups.size == sets.size
    and @batch_of_group.size == sets.size
    and @table.size <= @table_size
    and (every table in @tables { table.size <= @table_size })
    and (every number, bone in @bones {
      if bone.is_in_table {
        any slot in @table { slot == number }
      }
    })
    and every group, set in sets {
      batch = @batch_of_group[group]
      if @groups[group].is_placed {
        batch <= @tables.size
          and has_all(if batch < @tables.size { @tables[batch] } else { @table }, set)
      }
    }
}

spec fn Planner.lacks(self, bone: u16) -> Bool {
  bone >= @bones.size or not @bones[bone].is_in_table
}

spec fn Planner.has_placed_same(self, before: Planner) -> Bool {
  @groups.size == before.groups.size
    and every number, group in @groups { group.is_placed == before.groups[number].is_placed }
}

fn Planner.new(sets: [BoneSet], table_size: TableSize, allowances: Allowances) -> Planner {
  claim result.is_valid(sets) and result.table_size == table_size

  var bones = List<Bone>()
  for group, set in reverse sets {
    invariant every known in bones { not known.is_in_table }

    for bone in set.bones() {
      if bone >= bones.size {
        bones.grow_to(Int(bone) + 1, Bone { allowance: allowances.base })
      }

      bones[bone].users.push(u32(group))
      bones[bone].allowance += allowances.per_user
    }
  }

  Planner {
    table_size,
    short_look: allowances.short_look,
    bones,
    groups: sets.map(set => {
      size = u8(set.bones().size)
      Group { is_placed: false, size, missing: size }
    }),
    batch_of_group: List.filled(sets.size, u32(0)),
    candidates: List.filled(most_triangle_bones, List<u32>()),
  }
}

// A group that doesn't fit now can't fit later in the same batch, since each bone that it stops
// missing takes up a slot.
fn Planner.fits(self, set: BoneSet) -> Bool {
  claim result == (@table.size + set.bones().count(bone => @lacks(bone)) <= @table_size)

  @table.size + set.bones().count(bone => not @bones[bone].is_in_table) <= @table_size
}

// A group that's missing more than this isn't worth trying. It allows for a count that's a little
// too high, as when a root bone that every group uses has spent its allowance.
fn Planner.most_missing(self) -> Int { @table_size - @table.size + leeway }

const leeway = 2

fn Planner.place(edit self, sets: [BoneSet], group: u32) {
  proved require @is_valid(sets)
  proved require group < sets.size
    and @table.size + sets[group].bones().count(bone => @lacks(bone)) <= @table_size

  claim @is_valid(sets) and @groups[group].is_placed
  claim every other, before in old @groups {
    if before.is_placed { @groups[other].is_placed }
  }

  @groups[group].is_placed = true
  @batch_of_group[group] = u32(@tables.size)
  spec marked = self
  for at, bone in sets[group].bones() {
    invariant @table.size
      <= marked.table.size + sets[group].bones()[..at].count(done => (old self).lacks(done))
    invariant every other: u16 {
      if @lacks(other) { (old self).lacks(other) }
    }

    invariant every number, known in @bones {
      if known.is_in_table {
        any slot in @table { slot == number }
      }
    }

    invariant every done in sets[group].bones()[..at] { @table.has(done) }

    if not @bones[bone].is_in_table { @add_to_table(bone) }
  }
}

// Adds a bone, which makes candidates of the groups that use it.
fn Planner.add_to_table(edit self, bone: u16) {
  claim @table == old @table + [bone]
    and @has_placed_same(old self)
    and @bones.size == old @bones.size
  claim every number, known in @bones {
    known.is_in_table == (number == bone or (old @bones)[number].is_in_table)
  }

  @table.push(bone)
  @bones[bone].is_in_table = true

  most_missing = @most_missing()
  edit users = @bones[bone].users
  first = if @bones[bone].allowance > 0 { 0 } else { max(users.size - @short_look, 0) }
  @bones[bone].allowance -= users.size - first
  @may_stray |= first > 0

  var still_waiting = first
  for at in first..users.size {
    user = users[at]
    edit group = @groups[user]
    if group.is_placed { continue }
    users[still_waiting] = user
    still_waiting += 1

    if group.missing == group.size { @noticed.push(user) }
    group.missing -= 1
    if group.missing <= most_missing { @candidates[group.missing].push(user) }
  }

  users.truncate(still_waiting)
}

fn Planner.next_candidate(edit self) -> u32? {
  most_missing = @most_missing()
  for missing, edit candidates in @candidates {
    if missing > most_missing { candidates.clear() }
    while candidates.pop() is some(candidate) {
      group = @groups[candidate]
      if not group.is_placed and group.missing == missing { return candidate }
    }
  }

  none
}

fn Planner.end_batch(edit self, sets: ProofOnly<List<BoneSet>>) {
  proved require @is_valid(sets)

  claim @is_valid(sets) and @table.is_empty() and @has_placed_same(old self)
  claim every number, group in @groups {
    if group.is_placed { @batch_of_group[number] < @tables.size }
  }

  for at, bone in @table {
    invariant every number, known in @bones {
      if known.is_in_table {
        any slot in @table[at..] { slot == number }
      }
    }

    @bones[bone].is_in_table = false
  }

  for group in @noticed { @groups[group].missing = @groups[group].size }

  @tables.push(@table.sorted())
  @table.clear()
  @noticed.clear()
}
