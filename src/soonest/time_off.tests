import random

pub fn time_off_of(terms: [Int] = []) -> Frozen<TimeOff> { Frozen.of(TimeOff(terms)) }

test "each answer is the one that stepping from year to year gives" (seed: u64) {
  var rng = random.new(seed)
  terms = List.filled_by(rng.below(20), _ => 8008 + rng.below(20))
  off = TimeOff(terms)
  for term in 8000..8036 {
    var earlier = term, later = term, count = 0
    while terms.has(earlier) { earlier -= 4 }
    while terms.has(later) { later += 4 }
    expect off.last_not_off(term) == earlier and off.next_not_off(term) == later
    expect off.has(term) == terms.has(term)

    for last in term..8036 {
      if (last - term) % 4 == 0 and not terms.has(last) { count += 1 }
      expect off.count_not_off(term, last) == count
    }
  }
}
