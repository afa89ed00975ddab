// Checks a strip of vertices' lists, and turns them into keys that have each bone once.

import masks
import ./input { Influence, TrimError }
import ./network { Key, weight_of }

// The most vertices that are loaded together. Their keys stay in the fastest cache.
pub const strip_size = 128

// Vector code only loads lists up to this long, since it compares each bone with every other.
const longest_short_list = 32

// The number of influences in a vector.
const step = 32

// One strip after another is loaded into this.
pub type Loader {
  // Where each vertex's keys are. As many as the longest list has, rounded up to four, may be read
  // from any start.
  pub readonly keys: List<Key> = [],
  pub readonly starts: [u32; strip_size] = [0; strip_size],
  pub readonly lengths: [u32; strip_size] = [0; strip_size],
  // The strip's influences, with a list for each field. `owners` has their vertices.
  bones: List<u16> = [],
  weights: List<F32> = [],
  owners: List<u16> = [],
  // Each key that's loaded singly gets the next number, and this has each bone's latest. That finds
  // a bone that's twice in one list without a search, and with nothing to clear between lists.
  latest_keys: List<u32> = [],
  key_count: u32 = 0,
}

// The keys of one of the strip's vertices.
pub spec fn Loader.keys_of(self, vertex: Int) -> [Key] {
  if not (0 <= vertex < strip_size) or @starts[vertex] + @lengths[vertex] > @keys.size { return [] }
  @keys[@starts[vertex]..@starts[vertex] + @lengths[vertex]]
}

// Ranking can read the first `count` vertices' keys, and the other vertices have none.
pub spec fn Loader.is_ready(self, count: Int) -> Bool {
  every vertex in 0..strip_size {
    @keys_of(vertex).size == @lengths[vertex]
      and (vertex < count or @lengths[vertex] == 0)
      and every key in @keys_of(vertex) { network.is_key(key) }
  }
}

pub fn Loader.new() -> Loader { Loader {} }

// Loads a strip with vector code. Returns false if it has a long list or a bad weight, but doesn't
// notice a vertex with no weight.
pub fn Loader.load_quickly(edit self, influences: [Influence], counts: [u32]) -> Bool {
  require counts.size <= strip_size

  longest = counts.max() else 0
  if longest > longest_short_list { return false }

  size = influences.size.round_up(step)
  @bones.grow_to(size + longest_short_list, 0)
  @owners.grow_to(size + longest_short_list, 0)
  @weights.grow_to(size, 0.0)
  @keys.grow_to(size + longest_short_list, network.padding)

  separate(influences, edit @bones[..influences.size], edit @weights[..influences.size])
  @weights[influences.size..size].fill(0.0)
  @lengths[..counts.size].copy_from(counts)
  @lengths[counts.size..].fill(0)
  mark_owners(@lengths, edit @starts, edit @owners)
  if not make_keys(@bones[..size], @weights[..size], edit @keys[..size]) { return false }

  var is_doubtful = [false; strip_size]
  if not find_repeats(edit @bones, @owners, influences.size, longest, edit is_doubtful) {
    return true
  }

  for vertex, count in counts {
    if not is_doubtful[vertex] { continue }
    @load_list(vertex, influences[@starts[vertex]..][..count], 0) catch _ { return false }
  }

  true
}

// A vector can't be loaded from records whose fields have different types.
simd fn separate(influences: [Influence], edit bones: [u16], edit weights: [F32]) {
  require bones.size == influences.size, weights.size == influences.size

  var at: Size = 0
  while at + 8 <= influences.size {
    influences.prefetch(at + 512)
    for i in 0..8 { bones[at + i] = influences[at + i].bone }
    for i in 0..8 { weights[at + i] = influences[at + i].weight }
    at += 8
  }

  for i in at..influences.size {
    (bones[i], weights[i]) = (influences[i].bone, influences[i].weight)
  }
}

// Each vertex marks as many influences as a short list could have, and the next writes over those
// that aren't its own. What follows the last is owned by `strip_size`.
simd fn mark_owners(
  lengths: [u32; strip_size],
  edit starts: [u32; strip_size],
  edit owners: [u16],
) {
  var at: Size = 0
  for vertex, length in lengths[..] {
    starts[vertex] = u32(at)
    edit marked = owners[at..at + longest_short_list]
    for i in 0..longest_short_list { marked[i] = u16(vertex) }
    at += length
  }

  owners[at..at + longest_short_list].fill(strip_size)
}

// Returns whether all of the weights are good.
simd fn make_keys(bones: [u16], weights: [F32], edit keys: [Key]) -> Bool {
  require bones.size == keys.size, weights.size == keys.size

  var good = u16.max_value(), at: Size = 0
  while at + 16 <= keys.size {
    good &= masks.bitmask_x16(i => is_good(weights[at + i]))
    for i in 0..16 {
      keys[at + i] = network.key_of(bones[at + i], weights[at + i])
    }

    at += 16
  }

  good == u16.max_value()
}

inline fn is_good(weight: F32) -> Bool { (0.0 <= weight) & (weight <= F32.max_value()) }

// Marks each vertex that may have a bone twice, and returns whether any does. It compares each of
// the first `count` influences with the next few, by a hash of their bones and owners that takes
// the bones' place.
simd fn find_repeats(
  edit bones: [u16],
  owners: [u16],
  count: Size,
  longest: u32,
  edit is_doubtful: [Bool; strip_size],
) -> Bool {
  require owners.size == bones.size

  var at: Size = 0
  while at + step <= bones.size {
    for i in 0..step { bones[at + i] +%= owners[at + i] <<% 11 }
    at += step
  }

  var has_any = false
  for start in 0..count by step {
    hashes = bones[start..start + step + longest_short_list]
    var nearest = [u16.max_value(); step]
    for distance in 1..min(longest, longest_short_list) {
      for i in 0..step {
        nearest[i] = min(nearest[i], hashes[i] ^ hashes[i + distance])
      }
    }

    var repeats = u64(masks.bitmask_x32(i => nearest[i] == 0))
    if count - start < step { repeats &= (u64(1) << (count - start)) - 1 }
    has_any |= repeats != 0
    for _ in 0..repeats.count_ones() {
      is_doubtful[owners[start + masks.first_set_bit(repeats)]] = true
      repeats = masks.clear_first_set_bit(repeats)
    }
  }

  has_any
}

// Loads any strip, a key at a time, and names the first vertex that's at fault.
pub fn Loader.load_singly(edit self, influences: [Influence], counts: [u32], first_vertex: Size) {
  require counts.size <= strip_size

  @starts.fill(0)
  @lengths.fill(0)
  var at: Size = 0, end: Size = 0, longest: Size = 0
  for vertex, count in counts {
    // A list has one key for each different bone, however long it is.
    @keys.grow_to(end + min(count, 1 << 16), network.padding)
    @starts[vertex] = u32(end)
    @load_list(vertex, influences[at..at + count], first_vertex)
    at += count
    end += @lengths[vertex]
    longest = max(longest, @lengths[vertex])
  }

  @keys.grow_to(end + longest.round_up(4), network.padding)
}

// Checks a vertex's list, and writes its keys from its start on.
fn Loader.load_list(edit self, in_strip: Size, influences: [Influence], first_vertex: Size) {
  vertex = first_vertex + in_strip
  first_key = @key_count + 1
  edit keys = @keys[@starts[in_strip]..]
  var has_weight = false
  for Influence { bone, weight } in influences {
    if not is_good(weight) { fail TrimError.bad_weight(vertex, bone) }
    has_weight |= weight > 0.0

    if bone >= @latest_keys.size { @latest_keys.grow_to(Int(bone) + 1, 0) }
    if @latest_keys[bone] < first_key {
      @key_count += 1
      @latest_keys[bone] = @key_count
      keys[@key_count - first_key] = network.key_of(bone, weight)
    } else {
      // A bone that's listed twice pulls with both weights.
      edit key = keys[@latest_keys[bone] - first_key]
      combined = F32(weight_of(key)) + weight
      if not combined.is_finite() { fail TrimError.bad_weight(vertex, bone) }
      key = network.key_of(bone, combined)
    }
  }

  @lengths[in_strip] = @key_count + 1 - first_key
  if not has_weight { fail TrimError.no_weight(vertex) }
}
