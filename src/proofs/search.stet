// Why the search's shortcuts never miss the best choice of demands to fill.
part of assignment

spec fn is_ascending(indexes: [Size], end: Int) -> Bool {
  every at, index in indexes {
    index < end and every earlier in 0..at { indexes[earlier] < index }
  }
}

spec fn compete(first: Demand, second: Demand) -> Bool {
  any course in first.candidates { second.candidates.has(course) }
}

spec fn is_separate(group: [Size], demands: [Demand]) -> Bool {
  every index, first in demands {
    every other, second in demands {
      if compete(first, second) { group.has(index) == group.has(other) }
    }
  }
}

spec fn are_joined(demands: [Demand], course_count: Size, sets: graph.UnionFind) -> Bool {
  every index, demand in demands {
    every course in demand.candidates {
      sets.smallest_in_set(course) == sets.smallest_in_set(course_count + index)
    }
  }
}

spec fn share_roots(demands: [Demand], roots: [Int]) -> Bool {
  roots.size == demands.size and every index, first in demands {
    every other, second in demands {
      if compete(first, second) { roots[index] == roots[other] }
    }
  }
}

spec fn are_smallest_first(demands: [Demand]) -> Bool {
  every index in 1..demands.size { demands[index - 1].needed <= demands[index].needed }
}

spec fn is_filled(index: Int, counts: [Size], demands: [Demand]) -> Bool {
  0 <= index < min(counts.size, demands.size) and counts[index] == demands[index].needed
}

spec fn filled_by(counts: [Size], demands: [Demand]) -> Int {
  range_list(0, demands.size).count(index => is_filled(index, counts, demands))
}

spec fn are_empty(indexes: [Size], counts: [Size]) -> Bool {
  is_ascending(indexes, counts.size) and every index in indexes { counts[index] == 0 }
}

spec fn differs_only_at(indexes: [Size], first: [Size], second: [Size]) -> Bool {
  first.size == second.size
    and every index, count in first { indexes.has(index) or count == second[index] }
}

// It adds to the settled matching by filling some undecided demands, and giving the others nothing.
spec fn is_choice(wanted: [Size], demands: [Demand], settled: Matching, undecided: [Size]) -> Bool {
  is_possible(wanted, demands, settled.owners.size)
    and differs_only_at(undecided, wanted, settled.counts)
    and every index, count in wanted {
      if undecided.has(index) { count == 0 or count == demands[index].needed }
    }
}

spec fn is_out_of_reach(index: Size, settled: Matching, demands: [Demand]) -> Bool {
  every wanted: List<Size> {
    if covers(wanted, settled.counts) and is_possible(wanted, demands, settled.owners.size) {
      not is_filled(index, wanted, demands)
    }
  }
}

// Each choice either fills the partial demand or doesn't, so one of the two branches has it.
proof fn splits_the_choices(
  demands: [Demand],
  settled: Matching,
  chosen: Matching,
  open: [Size],
  partial: Size,
) {
  require are_empty(open, settled.counts),
    open.has(partial),
    chosen.owners.size == settled.owners.size
  require grew_only_at(partial, settled.counts, chosen.counts),
    is_filled(partial, chosen.counts, demands)

  rest = open.filter(index => index != partial)
  claim are_empty(rest, settled.counts) and are_empty(rest, chosen.counts)
  claim every wanted: List<Size> {
    if is_choice(wanted, demands, settled, open) {
      is_choice(wanted, demands, chosen, rest) or is_choice(wanted, demands, settled, rest)
    }
  }
}

// The demands before `end` have at least as many courses between them as are wanted for them.
spec fn is_ahead(counts: [Size], wanted: [Size], end: Int) -> Bool {
  0 <= end <= min(counts.size, wanted.size) and wanted[..end].sum() <= counts[..end].sum()
}

proof fn gets_ahead(greedy: Matching, wanted: [Size], demands: [Demand], end: Int) {
  require greedy.is_consistent(demands),
    is_possible(wanted, demands, greedy.owners.size),
    0 <= end <= demands.size
  require every index in 0..end {
    wanted[index] <= greedy.counts[index]
      or is_exhausted(index, greedy.counts, demands, greedy.owners.size)
  }

  require every index in end..demands.size { greedy.counts[index] <= wanted[index] }
  claim is_ahead(greedy.counts, wanted, end)

  cut_down = wanted[..end] + greedy.counts[end..]
  uses_no_more(cut_down, greedy, demands)
}

// How much of each demand is filled, rounded up.
spec fn fractions(counts: [Size], demands: [Demand]) -> [Int] {
  claim result.size == demands.size

  range_list(0, demands.size)
    .map(index => ((counts.get(index) else 0) * whole).ceil_div(demands[index].needed))
}

// A course is worth most to the smallest demands. So if the greedy matching is always ahead in
// courses, what it gains at the earlier demands makes up for what it loses at the later ones.
proof fn gains_add_up(gains: [Int], counts: [Size], wanted: [Size], demands: [Demand], end: Int) {
  require are_smallest_first(demands),
    gains.size == counts.size == wanted.size == demands.size,
    0 <= end <= demands.size
  require every index, count in wanted {
    count <= counts[index] or is_ahead(counts, wanted, index + 1)
  }

  require every index, gain in gains {
    gain * demands[index].needed >= (counts[index] - wanted[index]) * whole
  }

  claim is_ahead(counts, wanted, end) and gains[..end].sum() >= 0
  claim end == 0
    or gains[..end].sum() * demands[end - 1].needed
      >= (counts[..end].sum() - wanted[..end].sum()) * whole

  if end > 0 {
    last = end - 1
    gains_add_up(gains, counts, wanted, demands, last)
    prove gains[..last].sum() * demands[last].needed
      >= (counts[..last].sum() - wanted[..last].sum()) * whole
  }
}

spec fn worth(index: Int, counts: [Size], demands: [Demand]) -> Int {
  if is_filled(index, counts, demands) { whole } else { 0 }
}

proof fn fractions_are_a_bound(counts: [Size], wanted: [Size], demands: [Demand]) {
  require are_smallest_first(demands), counts.size == wanted.size == demands.size
  require every index, count in wanted {
    count <= counts[index] or is_ahead(counts, wanted, index + 1)
  }

  claim filled_by(wanted, demands) * whole <= fractions(counts, demands).sum()

  parts = fractions(counts, demands)
  gains = range_list(0, demands.size).map(index => parts[index] - worth(index, wanted, demands))
  gains_add_up(gains, counts, wanted, demands, demands.size)
  prove every end in 0..demands.size + 1 {
    gains[..end].sum()
      == parts[..end].sum()
        - range_list(0, end).count(index => is_filled(index, wanted, demands)) * whole
  }
}

proof fn whole_demands_are_best(counts: [Size], wanted: [Size], demands: [Demand]) {
  require are_smallest_first(demands), counts.size == wanted.size == demands.size
  require every index, count in counts {
    count == wanted[index]
      or (is_ahead(counts, wanted, index + 1) and (count == 0 or count == demands[index].needed))
  }

  claim filled_by(wanted, demands) <= filled_by(counts, demands)

  gains = range_list(0, demands.size)
    .map(index => worth(index, counts, demands) - worth(index, wanted, demands))
  gains_add_up(gains, counts, wanted, demands, demands.size)
  prove every end in 0..demands.size + 1 {
    gains[..end].sum()
      == range_list(0, end).count(index => is_filled(index, counts, demands)) * whole
        - range_list(0, end).count(index => is_filled(index, wanted, demands)) * whole
  }
}

proof fn bounds_every_choice(greedy: Matching, demands: [Demand], settled: Matching, open: [Size]) {
  require are_smallest_first(demands),
    greedy.is_consistent(demands),
    differs_only_at(open, greedy.counts, settled.counts)
  require every wanted: List<Size> {
    if is_choice(wanted, demands, settled, open) {
      every index in open { is_ahead(greedy.counts, wanted, index + 1) }
    }
  }

  claim every wanted: List<Size> {
    if is_choice(wanted, demands, settled, open) {
      filled_by(wanted, demands) <= fractions(greedy.counts, demands).sum() / whole
    }
  } by {
    fractions_are_a_bound(greedy.counts, wanted, demands)
  }

  has_partial = any index, count in greedy.counts {
    open.has(index) and 0 < count < demands[index].needed
  }

  claim every wanted: List<Size> {
    if is_choice(wanted, demands, settled, open) and not has_partial {
      filled_by(wanted, demands) <= filled_by(greedy.counts, demands)
    }
  } by {
    whole_demands_are_best(greedy.counts, wanted, demands)
  }
}

// A demand of one course is decided first, and each of the others along with its group.
spec fn is_decided(index: Int, demands: [Demand], groups: [List<Size>], done: Int) -> Bool {
  0 <= index < demands.size
    and (demands[index].needed == 1 or any at, group in groups { at < done and group.has(index) })
}
