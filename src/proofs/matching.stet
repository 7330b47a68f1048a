// Why `add_course` keeps a matching valid, and finds a course whenever there is one.
//
// Other assignments are mostly described by `wanted`, which is how many courses each demand gets.
part of assignment

spec fn is_allowed(owners: [Size?], demands: [Demand]) -> Bool {
  every course, owner in owners {
    if owner is some(index) {
      index < demands.size and demands[index].candidates.has(course)
    }
  }
}

spec fn is_within_needs(wanted: [Size], demands: [Demand]) -> Bool {
  wanted.size == demands.size and every index, count in wanted { count <= demands[index].needed }
}

spec fn supplies(owners: [Size?], wanted: [Size], demands: [Demand]) -> Bool {
  is_allowed(owners, demands) and every index, count in wanted { count <= held(owners, index) }
}

// The first `course_count` courses are enough to give each demand what's wanted.
spec fn is_possible(wanted: [Size], demands: [Demand], course_count: Int) -> Bool {
  is_within_needs(wanted, demands) and any owners: List<Size?> {
    owners.size == course_count and supplies(owners, wanted, demands)
  }
}

spec fn covers(more: [Size], fewer: [Size]) -> Bool {
  more.size == fewer.size and every index, count in fewer { count <= more[index] }
}

spec fn grew_only_at(index: Size, before: [Size], after: [Size]) -> Bool {
  covers(after, before) and every other, count in before { other == index or after[other] == count }
}

// This demand can't have more, unless another has less.
spec fn is_exhausted(index: Int, counts: [Size], demands: [Demand], course_count: Int) -> Bool {
  0 <= index < counts.size and every wanted: List<Size> {
    if covers(wanted, counts) and is_possible(wanted, demands, course_count) {
      wanted[index] == counts[index]
    }
  }
}

spec fn Matching.is_consistent(self, demands: [Demand]) -> Bool {
  is_allowed(@owners, demands)
    and is_within_needs(@counts, demands)
    and every index, count in @counts { count == held(@owners, index) }
}

// A course is in use only if those before it wouldn't be enough.
spec fn Matching.uses_earliest(self, demands: [Demand]) -> Bool {
  every course, owner in @owners { owner is none or not is_possible(@counts, demands, course) }
}

spec fn Matching.is_valid(self, demands: [Demand]) -> Bool {
  @is_consistent(demands) and @uses_earliest(demands)
}

proof fn less_is_possible(more: [Size], fewer: [Size], demands: [Demand], course_count: Int) {
  require covers(more, fewer)
  claim if is_possible(more, demands, course_count) { is_possible(fewer, demands, course_count) }
}

spec fn is_reached(index: Int, start: Size, given_up: [Size?]) -> Bool {
  0 <= index < given_up.size and (index == start or given_up[index] is not none)
}

// Each course that the search has seen is wanted by a demand that it has reached. Each such demand
// would give up a course to one of less depth, so the chain has no circle.
spec fn is_chain(
  owners: [Size?],
  demands: [Demand],
  start: Size,
  takers: [Size?],
  given_up: [Size?],
  depths: [Int],
) -> Bool {
  takers.size == owners.size
    and given_up.size == demands.size
    and depths.size == demands.size
    and start < demands.size
    and given_up[start] is none
    and is_allowed(takers, demands)
    and every taker in takers {
      if taker is some(index) { is_reached(index, start, given_up) }
    }
    and every index, lost in given_up {
      if lost is some(course) {
        course < owners.size
          and owners[course] == index
          and takers[course] is some(taker)
          and taker < depths.size
          and depths[taker] < depths[index]
      }
    }
}

// Each course that's been seen belongs to a demand that's been reached, or else it's free. `free`
// is the earliest of those.
spec fn has_followed(
  owners: [Size?],
  start: Size,
  takers: [Size?],
  given_up: [Size?],
  free: Size?,
) -> Bool {
  takers.size == owners.size
    and every course, taker in takers {
      taker is none
        or if owners[course] is some(owner) {
          is_reached(owner, start, given_up)
        } else {
          free is some(first) and first <= course
        }
    }
    and if free is some(first) {
      first < owners.size and owners[first] is none and takers[first] is not none
    }
}

spec fn are_seen(courses: [Size], takers: [Size?]) -> Bool {
  every course in courses { course < takers.size and takers[course] is not none }
}

// How many courses belong to the demands before `end` that have been reached.
spec fn held_by_reached(owners: [Size?], start: Size, given_up: [Size?], end: Int) -> Int {
  owners.count(owner => owner is some(index) and index < end and is_reached(index, start, given_up))
}

proof fn reached_hold_more(
  rival: [Size?],
  owners: [Size?],
  start: Size,
  given_up: [Size?],
  end: Int,
) {
  require 0 <= end <= given_up.size
  require every index in 0..given_up.size { held(rival, index) >= held(owners, index) }
  require held(rival, start) > held(owners, start)
  claim held_by_reached(rival, start, given_up, end)
    >= held_by_reached(owners, start, given_up, end) + Int(start < end)

  if end > 0 {
    reached_hold_more(rival, owners, start, given_up, end - 1)
    one_more_reached(rival, start, given_up, end - 1)
  }
}

proof fn one_more_reached(owners: [Size?], start: Size, given_up: [Size?], index: Int) {
  claim held_by_reached(owners, start, given_up, index + 1)
    == held_by_reached(owners, start, given_up, index)
      + if is_reached(index, start, given_up) { held(owners, index) } else { 0 }
}

// The demands that were reached already have every course before `end` that any of them accepts.
spec fn is_dead_end(
  owners: [Size?],
  demands: [Demand],
  start: Size,
  given_up: [Size?],
  end: Int,
) -> Bool {
  given_up.size == demands.size and 0 <= end <= owners.size and every course in 0..end {
    every index, demand in demands {
      if is_reached(index, start, given_up) and demand.candidates.has(course) {
        owners[course] is some(owner) and is_reached(owner, start, given_up)
      }
    }
  }
}

proof fn reached_hold_all(
  rival: [Size?],
  owners: [Size?],
  demands: [Demand],
  start: Size,
  given_up: [Size?],
  end: Int,
) {
  require is_allowed(rival, demands),
    is_dead_end(owners, demands, start, given_up, rival.size),
    0 <= end <= rival.size
  claim held_by_reached(rival[..end], start, given_up, demands.size)
    <= held_by_reached(owners[..end], start, given_up, demands.size)

  if end > 0 {
    reached_hold_all(rival, owners, demands, start, given_up, end - 1)
  }
}

proof fn dead_end_is_exhausted(
  matching: Matching,
  demands: [Demand],
  start: Size,
  given_up: [Size?],
  end: Int,
) {
  require matching.is_consistent(demands),
    start < demands.size,
    is_dead_end(matching.owners, demands, start, given_up, end)
  claim is_exhausted(start, matching.counts, demands, end)

  prove every rival: List<Size?> {
    if rival.size == end and supplies(rival, matching.counts, demands) {
      held(rival, start) <= matching.counts[start]
    }
  } by {
    reached_hold_more(rival, matching.owners, start, given_up, demands.size)
    reached_hold_all(rival, matching.owners, demands, start, given_up, end)
  }
}
