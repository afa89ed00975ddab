// Checks a strip of vertices' lists, and turns them into keys that have each bone once.

part proofs/loading

import masks
import ./input { Influence, TrimError, possible_bones }
import ./network { Key, bone_of, is_key, weight_of }
import ./rules { list_of, start_of, sum_on, weight_on }

// The most vertices that are loaded together. Their keys stay in the fastest cache.
pub const strip_size = 128

// Vector code only loads lists up to this long, since it compares each bone with every other.
const longest_short_list = 32

// The number of influences in a vector.
const step = 32

// One strip after another is loaded into this.
pub type Loader {
  // Where each vertex's keys are. As many as the longest list has, rounded up to four, may be read
  // from any start.
  pub readonly keys: List<Key> = [],
  pub readonly starts: [u32; strip_size] = [0; strip_size],
  pub readonly lengths: [u32; strip_size] = [0; strip_size],
  // The strip's influences, with a list for each field. `owners` has their vertices.
  bones: List<u16> = [],
  weights: List<F32> = [],
  owners: List<u16> = [],
  // Each key that's loaded singly gets the next number, and this has each bone's latest. That finds
  // a bone that's twice in one list without a search, and with nothing to clear between lists.
  latest_keys: List<u32> = [],
  key_count: u32 = 0,
  // The weight of each key of the list that's being loaded singly, before it's rounded to an F32.
  sums: List<F64> = [],
}
  claim every latest in @latest_keys { latest <= @key_count }

// The keys of one of the strip's vertices.
pub spec fn Loader.keys_of(self, vertex: Int) -> [Key] {
  if not (0 <= vertex < strip_size) or @starts[vertex] + @lengths[vertex] > @keys.size { return [] }
  @keys[@starts[vertex]..@starts[vertex] + @lengths[vertex]]
}

// Ranking can read the first `count` vertices' keys, and the other vertices have none.
pub spec fn Loader.is_ready(self, count: Int) -> Bool {
  every vertex in 0..strip_size {
    @keys_of(vertex).size == @lengths[vertex]
      and (vertex < count or @lengths[vertex] == 0)
      and every key in @keys_of(vertex) { is_key(key) }
  }
}

// The key has the sum of its bone's weights.
pub spec fn is_key_of(key: Key, list: [Influence]) -> Bool {
  is_key(key)
    and 0.0 <= weight_on(list, bone_of(key)) <= F32.max_value()
    and weight_of(key) == F64(weight_on(list, bone_of(key)))
}

// The list's weights are good, the keys are right, and each bone that has any weight has one.
// No bone has two.
pub spec fn are_keys_of(keys: [Key], list: [Influence]) -> Bool {
  opaque

  network.are_distinct(keys)
    and rules.are_in_range(list)
    and (every key in keys { is_key_of(key, list) })
    and every bone: u16 {
      weight_on(list, bone) == 0.0 or any key in keys { bone_of(key) == bone }
    }
}

pub spec fn any_has_weight(keys: [Key]) -> Bool {
  any key in keys { weight_of(key) > 0.0 }
}

pub spec fn Loader.has_loaded(self, influences: [Influence], counts: [u32]) -> Bool {
  @is_ready(counts.size) and every vertex in 0..counts.size {
    are_keys_of(@keys_of(vertex), list_of(influences, counts, vertex))
  }
}

pub fn Loader.new() -> Loader { Loader {} }

// Loads a strip with vector code. Returns false if it has a long list or a bad weight, but doesn't
// notice a vertex with no weight.
pub fn Loader.load_quickly(edit self, influences: [Influence], counts: [u32]) -> Bool {
  require counts.size <= strip_size
  proved require counts.sum() == influences.size

  claim if result { @has_loaded(influences, counts) }

  longest = counts.max() else 0
  if longest > longest_short_list { return false }

  size = influences.size.round_up(step)
  @bones.grow_to(size + longest_short_list, 0)
  @owners.grow_to(size + longest_short_list, 0)
  @weights.grow_to(size, 0.0)
  @keys.grow_to(size + longest_short_list, network.padding)

  separate(influences, edit @bones[..influences.size], edit @weights[..influences.size])
  @weights[influences.size..size].fill(0.0)
  @lengths[..counts.size].copy_from(counts)
  @lengths[counts.size..].fill(0)
  mark_owners(@lengths, edit @starts, edit @owners)
  if not make_keys(@bones[..size], @weights[..size], edit @keys[..size]) { return false }

  proof rules.lists_follow_one_another(counts)
  prove every vertex in 0..counts.size { @starts[vertex] == start_of(counts, vertex) } by {
    prove @lengths[..vertex] == counts[..vertex]
  }

  prove every i, influence in influences {
    @bones[i] == influence.bone
      and is_good(influence.weight)
      and @keys[i] == network.key_of(influence.bone, influence.weight)
  }

  spec separated = @bones

  var is_doubtful = [false; strip_size]
  has_repeats = find_repeats(edit @bones, @owners, influences.size, longest, edit is_doubtful)
  prove every vertex in 0..counts.size {
    if not (has_repeats and is_doubtful[vertex]) {
      are_keys_of(@keys_of(vertex), list_of(influences, counts, vertex))
    }
  } by {
    start = start_of(counts, vertex)
    list = list_of(influences, counts, vertex)
    prove counts[vertex] <= longest
    prove every second in 0..list.size {
      every first in 0..second { list[first].bone != list[second].bone }
    } by {
      prove @owners[start + first] == vertex and @owners[start + second] == vertex
      prove separated[start + first] != separated[start + second]
    }

    keys_without_repeats(@keys_of(vertex), list)
  }

  if not has_repeats { return true }

  for vertex, count in counts {
    invariant every other in counts.size..strip_size { @lengths[other] == 0 }
    invariant every other in 0..counts.size {
      @starts[other] == start_of(counts, other)
        and @lengths[other] <= counts[other]
        and if other < vertex or not is_doubtful[other] {
          are_keys_of(@keys_of(other), list_of(influences, counts, other))
        }
    }

    invariant @keys.size >= influences.size

    if not is_doubtful[vertex] { continue }
    spec before = self
    @load_list(vertex, influences[@starts[vertex]..][..count], 0) catch _ { return false }
    prove every other in 0..counts.size {
      other == vertex or @keys_of(other) == before.keys_of(other)
    } by {
      cases other < vertex
    }

    prove are_keys_of(@keys_of(vertex), list_of(influences, counts, vertex))
  }

  true
}

// A vector can't be loaded from records whose fields have different types.
simd fn separate(influences: [Influence], edit bones: [u16], edit weights: [F32]) {
  require bones.size == influences.size, weights.size == influences.size

  claim every i, influence in influences {
    bones[i] == influence.bone and identical(weights[i], influence.weight)
  }

  var at: Size = 0
  while at + 8 <= influences.size {
    influences.prefetch(at + 512)
    for i in 0..8 { bones[at + i] = influences[at + i].bone }
    for i in 0..8 { weights[at + i] = influences[at + i].weight }
    at += 8
  }

  for i in at..influences.size {
    (bones[i], weights[i]) = (influences[i].bone, influences[i].weight)
  }
}

// Each vertex marks as many influences as a short list could have, and the next writes over those
// that aren't its own. What follows the last is owned by `strip_size`.
simd fn mark_owners(
  lengths: [u32; strip_size],
  edit starts: [u32; strip_size],
  edit owners: [u16],
) {
  proved require every length in lengths { length <= longest_short_list }

  claim every vertex in 0..strip_size {
    starts[vertex] == start_of(lengths, vertex) and starts[vertex] + lengths[vertex] <= owners.size
  }

  claim every vertex in 0..strip_size {
    every i in Int(starts[vertex])..starts[vertex] + lengths[vertex] { owners[i] == vertex }
  }

  var at: Size = 0
  for vertex, length in lengths[..] {
    starts[vertex] = u32(at)
    edit marked = owners[at..at + longest_short_list]
    for i in 0..longest_short_list { marked[i] = u16(vertex) }
    at += length
  }

  owners[at..at + longest_short_list].fill(strip_size)
}

// Returns whether all of the weights are good.
simd fn make_keys(bones: [u16], weights: [F32], edit keys: [Key]) -> Bool {
  require bones.size == keys.size, weights.size == keys.size

  claim if result and keys.size % 16 == 0 {
    every i, key in keys {
      is_good(weights[i]) and key == network.key_of(bones[i], weights[i])
    }
  }

  var good = u16.max_value(), at: Size = 0
  while at + 16 <= keys.size {
    invariant at % 16 == 0 and at <= keys.size

    good &= masks.bitmask_x16(i => is_good(weights[at + i]))
    for i in 0..16 {
      keys[at + i] = network.key_of(bones[at + i], weights[at + i])
    }

    at += 16
  }

  good == u16.max_value()
}

inline fn is_good(weight: F32) -> Bool { (0.0 <= weight) & (weight <= F32.max_value()) }

// Marks each vertex that may have a bone twice, and returns whether any does. It compares each of
// the first `count` influences with the next few, by a hash of their bones and owners that takes
// the bones' place.
simd fn find_repeats(
  edit bones: [u16],
  owners: [u16],
  count: Size,
  longest: u32,
  edit is_doubtful: [Bool; strip_size],
) -> Bool {
  require owners.size == bones.size
  proved require count + step <= bones.size and longest <= longest_short_list

  claim every second in 0..count {
    every first in 0..second {
      if second - first < longest
          and (old bones)[first] == (old bones)[second]
          and owners[first] == owners[second] {
        result and owners[first] < strip_size and is_doubtful[owners[first]]
      }
    }
  }

  var at: Size = 0
  while at + step <= bones.size {
    invariant at <= bones.size
    invariant every i, bone in bones {
      bone == if i < at { (old bones)[i] +% (owners[i] <<% 11) } else { (old bones)[i] }
    }

    for i in 0..step { bones[at + i] +%= owners[at + i] <<% 11 }
    at += step
  }

  var has_any = false
  spec var done = 0
  for start in 0..count by step {
    invariant done == start
    invariant every i in 0..min(done, count) {
      if is_repeated(bones, i, longest) {
        has_any and owners[i] < strip_size and is_doubtful[owners[i]]
      }
    }

    var repeats = repeats_in(bones[start..start + step + longest_short_list], longest)
    if count - start < step { repeats &= (u64(1) << (count - start)) - 1 }
    has_any |= repeats != 0
    prove every i in start..min(start + step, count) {
      if is_repeated(bones, i, longest) { has_bit(repeats, i - start) and has_any }
    }

    while repeats != 0 {
      invariant every i in 0..min(start + step, count) {
        if is_repeated(bones, i, longest) {
          has_any
            and (has_bit(repeats, i - start) or (owners[i] < strip_size and is_doubtful[owners[i]]))
        }
      }

      is_doubtful[owners[start + masks.first_set_bit(repeats)]] = true
      repeats = masks.clear_first_set_bit(repeats)
    }

    spec done += step
  }

  has_any
}

// One of the next few hashes is the same.
spec fn is_repeated(hashes: [u16], at: Int, longest: Int) -> Bool {
  at >= 0 and any later in at + 1..min(at + longest, hashes.size) { hashes[later] == hashes[at] }
}

// Has a bit for each of the first `step` hashes that's repeated.
inline fn repeats_in(hashes: [u16], longest: u32) -> u64 {
  require hashes.size == step + longest_short_list
  proved require longest <= longest_short_list

  claim every i in 0..step {
    if is_repeated(hashes, i, longest) { has_bit(result, i) }
  }

  var nearest = [u16.max_value(); step]
  for distance in 1..min(longest, longest_short_list) {
    invariant every i in 0..step {
      every later in i + 1..i + distance { hashes[later] != hashes[i] or nearest[i] == 0 }
    }

    for i in 0..step {
      nearest[i] = min(nearest[i], hashes[i] ^ hashes[i + distance])
    }
  }

  u64(masks.bitmask_x32(i => nearest[i] == 0))
}

// Loads any strip, a key at a time, and names the first vertex that's at fault.
pub fn Loader.load_singly(edit self, influences: [Influence], counts: [u32], first_vertex: Size) {
  require counts.size <= strip_size

  claim if succeeds {
    @has_loaded(influences, counts)
      and every vertex in 0..counts.size { any_has_weight(@keys_of(vertex)) }
  }

  claim if rules.are_acceptable(influences, counts) { succeeds }

  @starts.fill(0)
  @lengths.fill(0)
  var at: Size = 0, end: Size = 0, longest: Size = 0
  for vertex, count in counts {
    invariant at == start_of(counts, vertex)
    invariant every later in vertex..strip_size { @lengths[later] == 0 }
    invariant every done in 0..vertex {
      @starts[done] + @lengths[done] <= min(end, @keys.size)
        and are_keys_of(@keys_of(done), list_of(influences, counts, done))
        and any_has_weight(@keys_of(done))
    }

    // A list has one key for each different bone, however long it is.
    @keys.grow_to(end + min(count, possible_bones), network.padding)
    @starts[vertex] = u32(end)
    @load_list(vertex, influences[at..at + count], first_vertex)
    at += count
    end += @lengths[vertex]
    longest = max(longest, @lengths[vertex])
  }

  spec loaded = self
  @keys.grow_to(end + longest.round_up(4), network.padding)
  prove every vertex in 0..counts.size { @keys_of(vertex) == loaded.keys_of(vertex) }
}

// Checks a vertex's list, and writes its keys from its start on.
fn Loader.load_list(edit self, in_strip: Size, influences: [Influence], first_vertex: Size) {
  proved require in_strip < strip_size

  claim if succeeds {
    are_keys_of(@keys_of(in_strip), influences) and any_has_weight(@keys_of(in_strip))
  }

  claim if succeeds {
    @lengths[in_strip] <= influences.size and @starts[in_strip] + @lengths[in_strip] <= @keys.size
  }

  claim if rules.is_acceptable(influences) { succeeds }

  // It leaves the other vertices alone.
  claim @starts == old @starts and @keys.size == old @keys.size
  claim every other in 0..strip_size {
    other == in_strip or @lengths[other] == (old @lengths)[other]
  }

  claim if succeeds {
    every at, key in @keys {
      @starts[in_strip] <= at < @starts[in_strip] + @lengths[in_strip] or key == (old @keys)[at]
    }
  }

  vertex = first_vertex + in_strip
  first_key = @key_count + 1
  @sums.grow_to(min(influences.size, possible_bones), 0.0)
  edit keys = @keys[@starts[in_strip]..]
  var has_weight = false
  spec unwritten = keys
  spec var weighted = 0
  for at, Influence { bone, weight } in influences {
    invariant has_weight == any done in influences[..at] { done.weight > 0.0 }
    invariant every i in 0..at {
      is_good(influences[i].weight)
        and weight_on(influences[..i + 1], influences[i].bone) <= F32.max_value()
    }

    invariant first_key - 1 <= @key_count < first_key + min(at, keys.size)
    invariant every latest in @latest_keys { latest <= @key_count }
    invariant every i in @key_count + 1 - first_key..keys.size { keys[i] == unwritten[i] }
    invariant every i in 0..@key_count + 1 - first_key {
      is_key_of(keys[i], influences[..at])
        and i < @sums.size
        and identical(@sums[i], sum_on(influences[..at], bone_of(keys[i])))
        and @sums[i] >= 0.0
        and @latest_keys.get(bone_of(keys[i])) is some(latest)
        and latest == first_key + i
    }

    invariant every other: u16 {
      if @latest_keys.get(other) is some(latest) and latest >= first_key {
        bone_of(keys[latest - first_key]) == other
      } else {
        identical(sum_on(influences[..at], other), 0.0)
      }
    }

    invariant if has_weight {
      0 <= weighted <= @key_count - first_key and weight_of(keys[weighted]) > 0.0
    }

    prove every other: u16 {
      identical(
        sum_on(influences[..at + 1], other),
        if other == bone {
          sum_on(influences[..at], other) + F64(weight)
        } else {
          sum_on(influences[..at], other)
        },
      )
    } by {
      unfold sum_on(influences[..at + 1], other) 1
    }

    if not is_good(weight) { fail TrimError.bad_weight(vertex, bone) }
    has_weight |= weight > 0.0

    if bone >= @latest_keys.size { @latest_keys.grow_to(Int(bone) + 1, 0) }
    if @latest_keys[bone] < first_key {
      @key_count += 1
      @latest_keys[bone] = @key_count
      @sums[@key_count - first_key] = 0.0
    }

    // A bone that's listed twice pulls with both weights.
    place = @latest_keys[bone] - first_key
    proof adding_a_weight(@sums[place], weight)
    @sums[place] += F64(weight)
    combined = F32(@sums[place])
    if not combined.is_finite() { fail TrimError.bad_weight(vertex, bone) }
    keys[place] = network.key_of(bone, combined)

    spec weighted = if weight > 0.0 { Int(place) } else { weighted }
  }

  @lengths[in_strip] = @key_count + 1 - first_key
  if not has_weight { fail TrimError.no_weight(vertex) }
}
