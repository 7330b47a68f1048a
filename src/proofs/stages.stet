// Why it's safe to fill the demands of one course first, and then to search one group at a time.
part of assignment

spec fn agree_on_singles(first: [Size], second: [Size], demands: [Demand]) -> Bool {
  first.size == second.size == demands.size
    and every index, demand in demands { demand.needed > 1 or first[index] == second[index] }
}

// Only demands of one course have anything, and no more of those can be filled.
spec fn Matching.has_just_singles(self, demands: [Demand]) -> Bool {
  @is_consistent(demands) and every index, demand in demands {
    if demand.needed == 1 {
      is_exhausted(index, @counts, demands, @owners.size)
    } else {
      @counts[index] == 0
    }
  }
}

// Each course that's traded fills a demand of one course, and costs one other demand at most.
proof fn trading_costs_nothing(
  traded: [Size],
  wanted: [Size],
  singles: Matching,
  demands: [Demand],
) {
  require singles.has_just_singles(demands),
    is_within_needs(wanted, demands),
    has_caught_up(traded, wanted, singles.counts)
  claim filled_by(wanted, demands) <= filled_by(traded, demands)

  prove every end in 0..demands.size + 1 {
    range_list(0, end).count(index => is_filled(index, traded, demands))
        - range_list(0, end).count(index => is_filled(index, wanted, demands))
      >= traded[..end].sum() - wanted[..end].sum()
  }
}

proof fn singles_are_no_mistake(wanted: [Size], singles: Matching, demands: [Demand], most: Int) {
  require singles.has_just_singles(demands), is_possible(wanted, demands, singles.owners.size)
  require every traded: List<Size> {
    if is_possible(traded, demands, singles.owners.size)
        and agree_on_singles(traded, singles.counts, demands) {
      filled_by(traded, demands) <= most
    }
  }

  claim filled_by(wanted, demands) <= most

  catches_up(wanted, singles, demands)
  prove every traded: List<Size> {
    if has_caught_up(traded, wanted, singles.counts)
        and is_possible(traded, demands, singles.owners.size) {
      filled_by(wanted, demands) <= most
    }
  } by {
    trading_costs_nothing(traded, wanted, singles, demands)
  }
}

spec fn is_in(owner: Size?, group: [Size]) -> Bool { owner is some(index) and group.has(index) }

// The group's demands get the courses that the rival gives them, and the others keep their own.
spec fn spliced(rival: [Size?], owners: [Size?], group: [Size], end: Int) -> [Size?] {
  require rival.size == owners.size, 0 <= end <= owners.size
  claim result.size == end

  if end == 0 { return [] }
  last = end - 1
  owner: Size? = if is_in(rival[last], group) {
    rival[last]
  } else if is_in(owners[last], group) {
    none
  } else {
    owners[last]
  }

  spliced(rival, owners, group, last) + [owner]
}

proof fn splicing_keeps_counts(
  rival: [Size?],
  owners: [Size?],
  demands: [Demand],
  group: [Size],
  end: Int,
) {
  require rival.size == owners.size, 0 <= end <= owners.size
  require is_allowed(rival, demands), is_allowed(owners, demands), is_separate(group, demands)
  claim is_allowed(spliced(rival, owners, group, end), demands)
  claim every index in 0..demands.size {
    held(spliced(rival, owners, group, end), index)
      == if group.has(index) { held(rival[..end], index) } else { held(owners[..end], index) }
  }

  if end > 0 {
    splicing_keeps_counts(rival, owners, demands, group, end - 1)

    // Two demands that accept one course are both in the group, or both outside it.
    prove if rival[end - 1] is some(first) and owners[end - 1] is some(second) {
      compete(demands[first], demands[second])
    }
  }
}

proof fn mixture_is_possible(
  mixed: [Size],
  wanted: [Size],
  matching: Matching,
  demands: [Demand],
  group: [Size],
) {
  require matching.is_consistent(demands),
    is_possible(wanted, demands, matching.owners.size),
    is_separate(group, demands),
    mixed.size == demands.size
  require every index, count in mixed {
    count <= if group.has(index) { wanted[index] } else { matching.counts[index] }
  }

  claim is_possible(mixed, demands, matching.owners.size)

  prove every rival: List<Size?> {
    if rival.size == matching.owners.size and supplies(rival, wanted, demands) {
      is_possible(mixed, demands, matching.owners.size)
    }
  } by {
    splicing_keeps_counts(rival, matching.owners, demands, group, rival.size)
  }
}

spec fn filled_so_far(wanted: [Size], demands: [Demand], groups: [List<Size>], done: Int) -> Int {
  range_list(0, demands.size)
    .count(index => is_decided(index, demands, groups, done) and is_filled(index, wanted, demands))
}

// Whatever a rival fills in this group, the search could have filled on top of the other groups'.
proof fn group_is_decided(
  wanted: [Size],
  matching: Matching,
  demands: [Demand],
  groups: [List<Size>],
  done: Int,
  undecided: [Size],
  most: Int,
) {
  require matching.is_consistent(demands),
    is_possible(wanted, demands, matching.owners.size),
    agree_on_singles(wanted, matching.counts, demands)
  require 0 <= done < groups.size,
    is_separate(groups[done], demands),
    are_empty(undecided, matching.counts)
  require every index, demand in demands {
    undecided.has(index) == (groups[done].has(index) and demand.needed > 1)
  }

  require filled_so_far(wanted, demands, groups, done) <= filled_by(matching.counts, demands)
  require every choice: List<Size> {
    if is_choice(choice, demands, matching, undecided) { filled_by(choice, demands) <= most }
  }

  claim filled_so_far(wanted, demands, groups, done + 1) <= most

  mixed = range_list(0, demands.size).map(index => {
    if undecided.has(index) and is_filled(index, wanted, demands) {
      wanted[index]
    } else {
      matching.counts[index]
    }
  })

  mixture_is_possible(mixed, wanted, matching, demands, groups[done])
  prove is_choice(mixed, demands, matching, undecided)
  prove every end in 0..demands.size + 1 {
    indexes = range_list(0, end)
    indexes.count(
      index => is_decided(index, demands, groups, done + 1) and is_filled(index, wanted, demands)
    )
        - indexes.count(
          index => is_decided(index, demands, groups, done) and is_filled(index, wanted, demands)
        )
      <= indexes.count(index => is_filled(index, mixed, demands))
        - indexes.count(index => is_filled(index, matching.counts, demands))
  }
}
