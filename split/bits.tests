import random

fn listed(bits: Bits) -> List<Int> {
  var found = List<Int>()
  for_each(bits, place => found.push(place))
  found
}

fn places_where(holds: fn(Int) -> Bool) -> List<Int> {
  List.filled_by(places, place => place).filter(holds)
}

test "the first few places" {
  size = each(0, 1, 63, 64, 65, 511, 512)
  expect listed(first_places(size)) == places_where(place => place < size)
  expect count(first_places(size)) == size
  expect first(without(first_places(places), first_places(size)))
    == if size < places { size } else { none }
}

test "counts agree with a list of numbers" (seed: u64) {
  var rng = random.new(seed), counts = [empty; 4], numbers = [0; places]
  for _ in 0..rng.below(16) {
    var chosen = empty
    for edit word in chosen { word = rng.next() | rng.next() }
    count_up(edit counts, chosen)
    for place in listed(chosen) { numbers[place] += 1 }
  }

  lowered = both(above_zero(counts), first_places(rng.below(places)))
  count_down(edit counts, lowered)
  for place in listed(lowered) { numbers[place] -= 1 }

  wanted = rng.below(16)
  expect listed(equal_to(counts, wanted)) == places_where(place => numbers[place] == wanted)
  expect listed(above_zero(counts)) == places_where(place => numbers[place] > 0)
  expect least_above_zero(counts) == (numbers.filter(number => number > 0).min() else 0)
}
