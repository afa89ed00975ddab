// The lemmas of inheriting.stet.

part of inheriting

// Each entry is in some vertex's list, so it has been checked.
proof fn no_weight_is_nan(influences: [Influence], counts: [u32], done: Int) {
  require rules.are_acceptable(influences, counts), 0 <= done <= counts.size

  claim every i in 0..min(rules.start_of(counts, done), influences.size) {
    influences[i].weight >= 0.0
  }

  if done == 0 { return }
  no_weight_is_nan(influences, counts, done - 1)
}

proof fn sum_has_a_source(list: [Influence], bone: u16) {
  require every influence in list { influence.bone != bone or influence.weight == 0.0 }

  claim rules.sum_on(list, bone) == 0.0

  if list.size > 0 { sum_has_a_source(list[..list.size - 1], bone) }
}

proof fn weight_was_inherited(
  influences: [Influence],
  counts: [u32],
  vertex: Int,
  heirs: [u16],
  heir: u16,
) {
  spec inherited = rules.inherited(influences, heirs)

  require 0 <= vertex < counts.size, rules.are_in_skeleton(influences, heirs.size)
  require every influence in inherited { influence.weight >= 0.0 }
  require rules.weight_on(list_of(inherited, counts, vertex), heir) > 0.0

  claim rules.inherits(heir, list_of(influences, counts, vertex), heirs)

  list = list_of(inherited, counts, vertex)
  if list.all(influence => influence.bone != heir or influence.weight == 0.0) {
    sum_has_a_source(list, heir)
  }
}
