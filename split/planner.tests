import random

fn plan_of(lists: [List<u16>], table_size: TableSize) -> Plan {
  plan(lists.map(bones => BoneSet.of(bones)), table_size)
}

expect plan_of([], 4).tables.is_empty()

// Unrelated groups share a batch if there's room.
expect plan_of([[7, 8], [1, 2]], 4).tables == [[1, 2, 7, 8]]
expect plan_of([[7, 8], [1, 2]], 3).tables == [[7, 8], [1, 2]]

test "related groups find each other, however far apart they are" {
  found = plan_of([[1, 2], [7, 8], [2, 3], [8, 9], [1, 3], [9]], 3)
  expect found == Plan { tables: [[1, 2, 3], [7, 8, 9]], batch_of_group: [0, 1, 0, 1, 0, 1] }
}

test "the group that needs the fewest new bones goes first" {
  found = plan_of([[1, 2], [2, 8, 9], [1, 3], [3, 4], [7, 8, 9]], 4)
  expect found.tables == [[1, 2, 3, 4], [2, 7, 8, 9]]
}

fn expect_good_plan(
  sets: [BoneSet],
  table_size: TableSize,
  allowances: Allowances = Allowances {},
) {
  found = plan(sets, table_size, allowances)
  expect Set.of(found.tables).size == found.tables.size

  var needed = found.tables.map(_ => Set<u16>())
  for group, set in sets { needed[found.batch_of_group[group]].extend(set.bones()) }

  for batch, table in found.tables {
    expect table == needed[batch].keys().sorted()
    expect 1 <= table.size <= table_size

    // A batch only ends when it's nearly full.
    expect batch == found.tables.size - 1 or table.size > table_size - most_triangle_bones
  }

  if Set.of(found.tables.flatten()).size <= table_size { expect found.tables.size <= 1 }
}

fn random_sets(edit rng: random.Rng, count: Size, largest: Int, bone_count: Int) -> List<BoneSet> {
  List.filled_by(count, _ => {
    BoneSet.of(List.filled_by(rng.between(1, largest), _ => u16(rng.below(bone_count))))
  })
}

test "each table has just the bones of its groups" (seed: u64, table_size: TableSize) {
  var rng = random.new(seed)
  count = rng.below(80)
  bone_count = rng.between(1, 3 * table_size)
  expect_good_plan(
    random_sets(edit rng, count, min(table_size, most_triangle_bones), bone_count),
    table_size,
  )
}

test "a root bone that spends its allowance costs no extra batches" {
  links = List<List<u16>>.filled_by(3000, i => [0, u16(i + 1), u16(i + 2)])
  joints = List<List<u16>>.filled_by(3000, i => [0, u16(i + 1)])

  // Each table has room for the root and ten links.
  expect plan_of(links + joints, 12).tables.size == 300
}

test "a plan is still right when every bone has spent its allowance" {
  var rng = random.new(1)
  expect_good_plan(random_sets(edit rng, 8000, most_triangle_bones, 40), 13)
}

test "a plan is still right when a few bones have small allowances" (seed: u64) {
  var rng = random.new(seed)
  table_size = rng.between(2, 12)
  sets = random_sets(edit rng, rng.below(300), table_size, table_size + rng.between(1, 4))
  allowances = Allowances { base: rng.between(1, 50), per_user: 1, short_look: rng.between(1, 8) }
  expect_good_plan(sets, table_size, allowances)
}

test "a plan says so if it may have strayed from the rule" (seed: u64) {
  var rng = random.new(seed)
  sets = random_sets(edit rng, rng.below(60), 3, rng.between(4, 12))
  by_rule = plan(sets, 3, never_spent)
  expect not by_rule.may_stray

  allowances = Allowances { base: rng.between(1, 60), per_user: 0, short_look: rng.between(1, 8) }
  found = plan(sets, 3, allowances)
  expect found.may_stray or found == by_rule
}
