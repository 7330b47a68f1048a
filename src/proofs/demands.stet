// Carries what's proved of the sorted demands back to the degree's own requirements.
part of assignment

spec fn stands_for(demand: Demand, codes: [Text], requirements: [Requirement]) -> Bool {
  requirements.get(demand.requirement) is some(requirement)
    and not requirement.shares
    and demand.needed == requirement.needed
    and every course, code in codes {
      demand.candidates.has(course) == requirement.options.has(code)
    }
}

spec fn positions_of(demands: [Demand]) -> [Int] { demands.map(demand => Int(demand.requirement)) }

spec fn unshared(requirements: [Requirement], end: Int) -> [Int] {
  range_list(0, end)
    .filter(position => requirements.get(position) is some(each) and not each.shares)
}

// There's just one demand for each requirement that doesn't share.
spec fn are_demands_of(demands: [Demand], codes: [Text], requirements: [Requirement]) -> Bool {
  is_permutation(positions_of(demands), unshared(requirements, requirements.size))
    and demands.all_distinct(demand => demand.requirement)
    and every demand in demands { stands_for(demand, codes, requirements) }
}

// They're the same assignment, by demands and by requirements.
spec fn correspond(owners: [Size?], places: [Size?], demands: [Demand]) -> Bool {
  owners.size == places.size and every course, owner in owners {
    if owner is some(index) {
      index < demands.size and places[course] == demands[index].requirement
    } else {
      places[course] is none
    }
  }
}

proof fn hold_the_same(owners: [Size?], places: [Size?], demands: [Demand], end: Int) {
  require correspond(owners, places, demands),
    demands.all_distinct(demand => demand.requirement),
    0 <= end <= owners.size
  claim every index, demand in demands {
    held(owners[..end], index) == held(places[..end], demand.requirement)
  }

  if end > 0 { hold_the_same(owners, places, demands, end - 1) }
}

spec fn are_counts_of(counts: [Size], places: [Size?], demands: [Demand]) -> Bool {
  counts.size == demands.size
    and every index, demand in demands { counts[index] == held(places, demand.requirement) }
}

proof fn totals_agree(
  counts: [Size],
  places: [Size?],
  demands: [Demand],
  codes: [Text],
  requirements: [Requirement],
) {
  require are_demands_of(demands, codes, requirements),
    is_assignment(places, codes, requirements),
    are_counts_of(counts, places, demands)
  claim requirements_filled(places, requirements) == filled_by(counts, demands)
  claim courses_used(places, requirements) == counts.sum()

  positions = positions_of(demands)
  in_order = unshared(requirements, requirements.size)
  prove every position, each in requirements { not each.shares or held(places, position) == 0 }
  permutation_sum(positions, in_order, position => held(places, position))
  prove in_order.sum(position => held(places, position)) == courses_used(places, requirements)
  prove every end in 0..demands.size + 1 {
    positions[..end].sum(position => held(places, position)) == counts[..end].sum()
  }

  prove in_order.count(position => fills(places, position, requirements))
    == requirements_filled(places, requirements)
  prove every end in 0..demands.size + 1 {
    positions[..end].count(position => fills(places, position, requirements))
      == range_list(0, end).count(index => is_filled(index, counts, demands))
  }
}

spec fn demand_for(place: Size?, demands: [Demand]) -> Size? {
  Size.of(try demands.find_where(demand => place == demand.requirement))
}

proof fn assignment_is_possible(
  counts: [Size],
  places: [Size?],
  demands: [Demand],
  codes: [Text],
  requirements: [Requirement],
) {
  require are_demands_of(demands, codes, requirements),
    is_assignment(places, codes, requirements),
    are_counts_of(counts, places, demands)
  require demands.size <= 1 << 48, places.size <= 1 << 48
  claim is_possible(counts, demands, places.size)

  owners = places.map(place => demand_for(place, demands))

  prove supplies(owners, counts, demands)
}

proof fn other_is_no_better(
  other: [Size?],
  places: [Size?],
  matching: Matching,
  demands: [Demand],
  codes: [Text],
  requirements: [Requirement],
) {
  require are_demands_of(demands, codes, requirements),
    matching.is_best(demands),
    matching.owners.size == codes.size
  require correspond(matching.owners, places, demands),
    are_counts_of(matching.counts, places, demands)
  require is_assignment(places, codes, requirements), is_assignment(other, codes, requirements)
  claim is_as_good(places, other, requirements)

  wanted = demands.map(demand => Size(held(other, demand.requirement)))
  assignment_is_possible(wanted, other, demands, codes, requirements)
  totals_agree(wanted, other, demands, codes, requirements)
  totals_agree(matching.counts, places, demands, codes, requirements)
  if every position in 0..requirements.size { held(other, position) >= held(places, position) } {
    prove covers(wanted, matching.counts)
    prove every course in other.size..places.size {
      is_possible(matching.counts, demands, course)
    } by {
      more_courses_are_enough(matching.counts, demands, other.size, course)
    }
  }
}

spec fn padded(owners: [Size?], size: Int) -> [Size?] {
  decreases size
  claim result.size == max(size, owners.size)
  claim every course, owner in result {
    owner is none or (course < owners.size and owner == owners[course])
  }

  claim every index: Int { held(result, index) == held(owners, index) }

  if size <= owners.size { owners } else { padded(owners, size - 1) + [none] }
}

proof fn more_courses_are_enough(wanted: [Size], demands: [Demand], fewer: Int, more: Int) {
  require is_possible(wanted, demands, fewer), fewer <= more <= 1 << 48
  claim is_possible(wanted, demands, more)

  prove every owners: List<Size?> {
    if owners.size == fewer and supplies(owners, wanted, demands) {
      is_possible(wanted, demands, more)
    }
  } by {
    prove supplies(padded(owners, more), wanted, demands)
  }
}

proof fn matching_is_best(
  places: [Size?],
  matching: Matching,
  demands: [Demand],
  codes: [Text],
  requirements: [Requirement],
) {
  require are_demands_of(demands, codes, requirements),
    matching.is_best(demands),
    matching.owners.size == codes.size
  require correspond(matching.owners, places, demands)
  claim is_best_assignment(places, codes, requirements)

  hold_the_same(matching.owners, places, demands, places.size)
  prove are_counts_of(matching.counts, places, demands)
  prove is_assignment(places, codes, requirements)
  prove every other: List<Size?> {
    if is_assignment(other, codes, requirements) { is_as_good(places, other, requirements) }
  } by {
    other_is_no_better(other, places, matching, demands, codes, requirements)
  }
}
