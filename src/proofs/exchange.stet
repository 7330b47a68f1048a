// Any assignment can be traded, a course at a time, for one that gives each demand at least what a
// matching does, and still uses as many courses. So a matching never has to take a count back.
part of assignment

spec fn has_caught_up(traded: [Size], wanted: [Size], counts: [Size]) -> Bool {
  covers(traded, counts)
    and traded.size == wanted.size
    and traded.sum() >= wanted.sum()
    and every index, count in traded { count <= max(wanted[index], counts[index]) }
}

spec fn can_catch_up(wanted: [Size], matching: Matching, demands: [Demand]) -> Bool {
  any traded: List<Size> {
    has_caught_up(traded, wanted, matching.counts)
      and is_possible(traded, demands, matching.owners.size)
  }
}

spec fn disagreements(rival: [Size?], owners: [Size?]) -> Int {
  claim result >= 0

  range_list(0, owners.size)
    .count(course => course < rival.size and rival[course] != owners[course])
}

spec fn shortfall(wanted: [Size], counts: [Size]) -> Int {
  claim result >= 0

  range_list(0, min(counts.size, wanted.size)).sum(index => max(counts[index] - wanted[index], 0))
}

// A course that the demand has in the matching, but not in the rival.
spec fn missing_course(rival: [Size?], owners: [Size?], index: Size, end: Int) -> Int {
  require rival.size == owners.size,
    0 <= end <= owners.size,
    held(rival[..end], index) < held(owners[..end], index)
  claim 0 <= result < end and owners[result] == index and rival[result] != index

  if owners[end - 1] == index and rival[end - 1] != index {
    end - 1
  } else {
    missing_course(rival, owners, index, end - 1)
  }
}

// A demand that's behind takes a course that it has in the matching, and whoever had that course in
// the rival loses it. The two then agree on one more course, so this can't go on forever.
proof fn trade(rival: [Size?], wanted: [Size], matching: Matching, demands: [Demand]) {
  require matching.is_consistent(demands), rival.size == matching.owners.size
  require is_within_needs(wanted, demands), supplies(rival, wanted, demands)
  decreases (disagreements(rival, matching.owners), shortfall(wanted, matching.counts))
  claim can_catch_up(wanted, matching, demands)

  if range_list(0, wanted.size).find_where(at => wanted[at] < matching.counts[at]) is some(found) {
    index = Size(found)
    raised = wanted.with_item_at(index, Size(wanted[index] + 1))
    if held(rival, index) > wanted[index] {
      trade(rival, raised, matching, demands)
    } else {
      course = Size(missing_course(rival, matching.owners, index, rival.size))
      changed = rival.with_item_at(course, index)
      prove disagreements(changed, matching.owners) < disagreements(rival, matching.owners)
      if rival[course] is some(loser) and wanted[loser] > 0 {
        lowered = raised.with_item_at(loser, Size(wanted[loser] - 1))
        trade(changed, lowered, matching, demands)
      } else {
        trade(changed, raised, matching, demands)
      }
    }
  }
}

proof fn catches_up(wanted: [Size], matching: Matching, demands: [Demand]) {
  require matching.is_consistent(demands), is_possible(wanted, demands, matching.owners.size)
  claim can_catch_up(wanted, matching, demands)

  prove every rival: List<Size?> {
    if rival.size == matching.owners.size and supplies(rival, wanted, demands) {
      can_catch_up(wanted, matching, demands)
    }
  } by {
    trade(rival, wanted, matching, demands)
  }
}

// An assignment that's ahead only at exhausted demands uses no more courses than the matching.
proof fn uses_no_more(wanted: [Size], matching: Matching, demands: [Demand]) {
  require matching.is_consistent(demands), is_possible(wanted, demands, matching.owners.size)
  require every index, count in wanted {
    count <= matching.counts[index]
      or is_exhausted(index, matching.counts, demands, matching.owners.size)
  }

  claim wanted.sum() <= matching.counts.sum()

  catches_up(wanted, matching, demands)
  prove every traded: List<Size> {
    if has_caught_up(traded, wanted, matching.counts)
        and is_possible(traded, demands, matching.owners.size) {
      traded == matching.counts
    }
  }
}
