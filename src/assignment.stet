// Assigns each course to one requirement at most, so that as many requirements as possible are
// filled, and then so that as few courses as possible are still needed.
//
// A maximum matching gives the second but not the first, since it may leave two requirements half
// filled where one could be whole. So a branch-and-bound search chooses which ones to fill.
part proofs/demands, proofs/exchange, proofs/matching, proofs/search, proofs/stages

import graph
import ./degree { CourseCount, Requirement }

// A requirement, with the positions of the student's courses that it accepts.
type Demand { requirement: Size, needed: CourseCount, candidates: List<Size> }

// `owners` has the demand that each course is assigned to, and `counts` how many each demand has.
type Matching { owners: List<Size?>, counts: List<Size> }

// `places` gives each of the first courses to one requirement at most, which accepts it and doesn't
// share. No requirement has more than it needs.
pub spec fn is_assignment(places: [Size?], codes: [Text], requirements: [Requirement]) -> Bool {
  places.size <= codes.size
    and every course, place in places {
      if place is some(position) {
        position < requirements.size
          and not requirements[position].shares
          and requirements[position].options.has(codes[course])
      }
    }
    and every position, requirement in requirements { held(places, position) <= requirement.needed }
}

pub spec fn held(owners: [Size?], index: Int) -> Int { owners.count(owner => owner == index) }

pub spec fn fills(places: [Size?], position: Int, requirements: [Requirement]) -> Bool {
  0 <= position < requirements.size and held(places, position) == requirements[position].needed
}

pub spec fn requirements_filled(places: [Size?], requirements: [Requirement]) -> Int {
  range_list(0, requirements.size).count(position => fills(places, position, requirements))
}

pub spec fn courses_used(places: [Size?], requirements: [Requirement]) -> Int {
  range_list(0, requirements.size).sum(position => held(places, position))
}

// The other assignment fills no more requirements, and uses no more courses. If it's of just the
// first courses, and does as much for every requirement, then `places` uses no later ones either.
pub spec fn is_as_good(places: [Size?], other: [Size?], requirements: [Requirement]) -> Bool {
  if other.size == places.size {
    requirements_filled(other, requirements) <= requirements_filled(places, requirements)
      and courses_used(other, requirements) <= courses_used(places, requirements)
  } else {
    (any position in 0..requirements.size { held(other, position) < held(places, position) })
      or every course in other.size..places.size { places[course] is none }
  }
}

pub spec fn is_best_assignment(
  places: [Size?],
  codes: [Text],
  requirements: [Requirement],
) -> Bool {
  places.size == codes.size
    and is_assignment(places, codes, requirements)
    and every other: List<Size?> {
      if is_assignment(other, codes, requirements) { is_as_good(places, other, requirements) }
    }
}

// Returns the position of the requirement that each course is assigned to. Requirements that share
// get none, since they needn't compete. Where there's a choice, the first codes are used, and a
// course goes to the requirement that has fewer options.
pub fn assign(codes: [Text], requirements: [Requirement]) -> Map<Text, Size> {
  proved require codes.all_distinct(code => code)
  claim is_best_assignment(codes.map(code => result.get(code)), codes, requirements)

  demands = demands_of(codes, requirements)
  matching = best_matching(demands, codes.size)
  var assigned = Map<Text, Size>()
  for course, owner in matching.owners {
    invariant every other, code in codes {
      if other < course and matching.owners[other] is some(index) {
        assigned.get(code) == demands[index].requirement
      } else {
        not assigned.has(code)
      }
    }

    if owner is some(index) { assigned[codes[course]] = demands[index].requirement }
  }

  proof matching_is_best(
    codes.map(code => assigned.get(code)),
    matching,
    demands,
    codes,
    requirements,
  )
  assigned
}

spec fn Matching.is_best(self, demands: [Demand]) -> Bool {
  @is_valid(demands) and every wanted: List<Size> {
    if is_possible(wanted, demands, @owners.size) {
      filled_by(wanted, demands) <= filled_by(@counts, demands) and wanted.sum() <= @counts.sum()
    }
  }
}

fn best_matching(demands: [Demand], course_count: Size) -> Matching {
  proved require are_smallest_first(demands)
  claim result.is_best(demands) and result.owners.size == course_count

  var matching = Matching {
    owners: List<Size?>.filled(course_count, none),
    counts: List<Size>.filled(demands.size, 0),
  }

  // Filling a requirement of one course costs another requirement at most, so it's never a mistake.
  for index, demand in demands {
    invariant matching.is_valid(demands) and matching.owners.size == course_count
    invariant every other, each in demands { each.needed == 1 or matching.counts[other] == 0 }
    invariant every other in 0..index {
      demands[other].needed > 1 or is_exhausted(other, matching.counts, demands, course_count)
    }

    if demand.needed == 1 { _ = matching.fill(demands, index) }
  }

  spec singles = matching
  prove singles.has_just_singles(demands)
  groups = competing_groups(demands, course_count)
  for done, group in groups {
    invariant matching.is_valid(demands) and matching.owners.size == course_count
    invariant every index, count in matching.counts {
      count == 0 or is_decided(index, demands, groups, done)
    }

    invariant agree_on_singles(matching.counts, singles.counts, demands)
    invariant every wanted: List<Size> {
      if is_possible(wanted, demands, course_count)
          and agree_on_singles(wanted, singles.counts, demands) {
        filled_so_far(wanted, demands, groups, done) <= filled_by(matching.counts, demands)
      }
    }

    var best = copy matching
    undecided = group.filter(index => demands[index].needed > 1)
    search(demands, matching, undecided, edit best)
    prove every wanted: List<Size> {
      if is_possible(wanted, demands, course_count)
          and agree_on_singles(wanted, singles.counts, demands) {
        filled_so_far(wanted, demands, groups, done + 1) <= filled_by(best.counts, demands)
      }
    } by {
      group_is_decided(
        wanted,
        matching,
        demands,
        groups,
        done,
        undecided,
        filled_by(best.counts, demands),
      )
    }

    matching = best
  }

  spec most = filled_by(matching.counts, demands)
  prove every wanted: List<Size> {
    filled_so_far(wanted, demands, groups, groups.size) == filled_by(wanted, demands)
  }

  prove every wanted: List<Size> {
    if is_possible(wanted, demands, course_count) { filled_by(wanted, demands) <= most }
  } by {
    singles_are_no_mistake(wanted, singles, demands, most)
  }

  for index in 0..demands.size {
    invariant filled_by(matching.counts, demands) >= most
    invariant matching.is_valid(demands) and matching.owners.size == course_count
    invariant every other in 0..index {
      is_exhausted(other, matching.counts, demands, course_count)
    }

    _ = matching.fill(demands, index)
  }

  prove every wanted: List<Size> {
    if is_possible(wanted, demands, course_count) { wanted.sum() <= matching.counts.sum() }
  } by {
    uses_no_more(wanted, matching, demands)
  }

  matching
}

// The search's bound relies on the smallest demands being first.
fn demands_of(codes: [Text], requirements: [Requirement]) -> List<Demand> {
  claim are_smallest_first(result) and are_demands_of(result, codes, requirements)

  var demands = List<Demand>()
  for position, requirement in requirements {
    invariant positions_of(demands) == unshared(requirements, position)
    invariant demands.all_distinct(demand => demand.requirement)
    invariant every demand in demands {
      demand.requirement < position and stands_for(demand, codes, requirements)
    }

    if requirement.shares { continue }
    var candidates = List<Size>()
    for course, code in codes {
      if requirement.options.has(code) { candidates.push(course) }
    }

    demands.push(Demand { requirement: position, needed: requirement.needed, candidates })
  }

  demands.sorted_by(demand => (demand.needed, requirements[demand.requirement].options.size))
}

// Splits the demands into groups that have no course in common. Searching those one at a time adds
// their costs, where searching them together would multiply them.
fn competing_groups(demands: [Demand], course_count: Size) -> List<List<Size>> {
  claim every group in result {
    is_ascending(group, demands.size) and is_separate(group, demands)
  }

  claim every index in 0..demands.size {
    any group in result { group.has(index) }
  }

  claim every later, group in result {
    every earlier in 0..later {
      every index in group { not result[earlier].has(index) }
    }
  }

  var sets = graph.UnionFind.new()
  for index, demand in demands {
    invariant are_joined(demands[..index], course_count, sets)

    for done, course in demand.candidates {
      invariant are_joined(demands[..index], course_count, sets)
      invariant every other in demand.candidates[..done] {
        sets.smallest_in_set(other) == sets.smallest_in_set(course_count + index)
      }

      _ = sets.union(course_count + index, course)
    }
  }

  spec roots = range_list(0, demands.size).map(index => sets.smallest_in_set(course_count + index))
  prove share_roots(demands, roots)
  var groups = Map<Size, List<Size>>()
  for index in 0..demands.size {
    invariant every other, root in roots { sets.smallest_in_set(course_count + other) == root }
    invariant every root, group in groups {
      is_ascending(group, index) and every other in group { roots[other] == root }
    }

    invariant every other in 0..index {
      groups.get(roots[other]) is some(group) and group.has(other)
    }

    groups.get_or_insert(sets.find(course_count + index), []).push(index)
  }

  groups.values()
}

// Improves `best` with the matchings that fill all that `settled` does, and some of `undecided`.
fn search(demands: [Demand], settled: Matching, undecided: [Size], edit best: Matching) {
  proved require are_smallest_first(demands)
    and settled.is_valid(demands)
    and best.is_valid(demands)
  proved require best.owners.size == settled.owners.size and are_empty(undecided, settled.counts)
  claim best.is_valid(demands) and best.owners.size == settled.owners.size
  claim best.counts == old best.counts or differs_only_at(undecided, best.counts, settled.counts)
  claim filled_by(best.counts, demands) >= filled_by(old best.counts, demands)
  claim every wanted: List<Size> {
    if is_choice(wanted, demands, settled, undecided) {
      filled_by(wanted, demands) <= filled_by(best.counts, demands)
    }
  }

  open = undecided.filter(index => settled.with_filled(demands, index) is not none)
  prove are_empty(open, settled.counts)
  prove every index in open { undecided.has(index) }
  prove every index in undecided { open.has(index) or is_out_of_reach(index, settled, demands) }
  prove every wanted: List<Size> {
    if is_choice(wanted, demands, settled, undecided) { is_choice(wanted, demands, settled, open) }
  }

  greedy = settled.with_each_topped_up(demands, open)
  prove differs_only_at(undecided, greedy.counts, settled.counts)
  if greedy.filled_count(demands) > best.filled_count(demands) { best = copy greedy }

  proof bounds_every_choice(greedy, demands, settled, open)
  partial = open.first_where(index => 0 < greedy.counts[index] < demands[index].needed) else return
  if greedy.bound(demands) <= best.filled_count(demands) { return }

  rest = open.filter(index => index != partial)
  chosen = settled.with_filled(demands, partial) else panic("an open demand can be filled")
  proof splits_the_choices(demands, settled, chosen, open, partial)
  prove every counts: List<Size> {
    if differs_only_at(rest, counts, chosen.counts)
        or differs_only_at(rest, counts, settled.counts) {
      differs_only_at(undecided, counts, settled.counts)
    }
  }

  search(demands, chosen, rest, edit best)
  search(demands, settled, rest, edit best)
}

// Gives each of these demands, in turn, as many courses as it can have.
fn Matching.with_each_topped_up(self, demands: [Demand], open: [Size]) -> Matching {
  proved require @is_valid(demands) and are_empty(open, @counts)
  claim result.is_valid(demands) and result.owners.size == @owners.size
  claim differs_only_at(open, result.counts, @counts)
  claim every wanted: List<Size> {
    if is_choice(wanted, demands, self, open) {
      every index in open { is_ahead(result.counts, wanted, index + 1) }
    }
  }

  var greedy = copy self
  for done, index in open {
    invariant differs_only_at(open[..done], greedy.counts, @counts)
    invariant every other in open[..done] {
      is_exhausted(other, greedy.counts, demands, @owners.size)
    }

    // No choice has more courses in the demands so far, which is what makes `bound` a bound.
    invariant every wanted: List<Size> {
      if is_choice(wanted, demands, self, open) {
        every other in open[..done] { is_ahead(greedy.counts, wanted, other + 1) }
      }
    }

    spec before = greedy.counts
    _ = greedy.fill(demands, index)
    prove every other in open[..done] { greedy.counts[..other + 1] == before[..other + 1] }
    prove every wanted: List<Size> {
      if is_choice(wanted, demands, self, open) { is_ahead(greedy.counts, wanted, index + 1) }
    } by {
      gets_ahead(greedy, wanted, demands, index + 1)
    }
  }

  greedy
}

fn Matching.filled_count(self, demands: [Demand]) -> Int {
  claim result == filled_by(@counts, demands)

  var filled = 0
  for index, demand in demands {
    if @counts[index] == demand.needed { filled += 1 }
  }

  filled
}

// Fractions of a demand are counted in this many parts.
const whole = 1 << 20

// Adds up the fraction of each demand that's filled. Filling the smallest demands first makes that
// sum as large as it can be, so no other choice among them fills more whole ones than this.
fn Matching.bound(self, demands: [Demand]) -> Int {
  claim result == fractions(@counts, demands).sum() / whole

  var sum = 0
  for index, demand in demands {
    invariant sum == fractions(@counts, demands)[..index].sum()

    sum += (@counts[index] * whole).ceil_div(demand.needed)
  }

  sum / whole
}

fn Matching.with_filled(self, demands: [Demand], index: Size) -> Matching? {
  proved require @is_valid(demands)
  claim if result is some(filled) {
    filled.is_valid(demands)
      and filled.owners.size == @owners.size
      and grew_only_at(index, @counts, filled.counts)
      and filled.counts[index] == demands[index].needed
  } else {
    is_out_of_reach(index, self, demands)
  }

  var trial = copy self
  if trial.fill(demands, index) { trial } else { none }
}

// Gives a demand as many courses as it can have without lowering another's count, and returns
// whether that fills it.
fn Matching.fill(edit self, demands: [Demand], index: Size) -> Bool {
  proved require @is_valid(demands)
  claim @is_valid(demands) and @owners.size == old @owners.size
  claim grew_only_at(index, old @counts, @counts)
    and is_exhausted(index, @counts, demands, @owners.size)
  claim result == (@counts[index] == demands[index].needed)
  claim every other in 0..demands.size {
    if is_exhausted(other, old @counts, demands, @owners.size) {
      is_exhausted(other, @counts, demands, @owners.size)
    }
  }

  while @counts[index] < demands[index].needed {
    if not @add_course(demands, index) { return false }
  }

  true
}

// Gives a demand one more course. It may take that from a second demand, which takes another from a
// third, and so on until one takes a course that's free. The earliest such course is used.
fn Matching.add_course(edit self, demands: [Demand], start: Size) -> Bool {
  proved require @is_valid(demands)
    and start < demands.size
    and @counts[start] < demands[start].needed
  claim @is_valid(demands) and @owners.size == old @owners.size
  claim every index, count in old @counts {
    @counts[index] == count + Int(result and index == start)
  }

  claim result or is_exhausted(start, @counts, demands, @owners.size)

  var takers = List<Size?>.filled(@owners.size, none)
  var given_up = List<Size?>.filled(demands.size, none)
  var queue: List<Size> = [start], free: Size? = none
  spec var depths = range_list(0, demands.size)
  while queue.pop() is some(index) {
    invariant has_followed(@owners, start, takers, given_up, free)
    invariant every other in queue { is_reached(other, start, given_up) }
    invariant every other, demand in demands {
      if is_reached(other, start, given_up) {
        queue.has(other) or are_seen(demand.candidates, takers)
      }
    }

    for done, course in demands[index].candidates {
      invariant is_chain(@owners, demands, start, takers, given_up, depths)
      invariant has_followed(@owners, start, takers, given_up, free)
      invariant is_reached(index, start, given_up)
        and are_seen(demands[index].candidates[..done], takers)
      invariant every other in queue { is_reached(other, start, given_up) }
      invariant every other, demand in demands {
        if other != index and is_reached(other, start, given_up) {
          queue.has(other) or are_seen(demand.candidates, takers)
        }
      }

      if takers[course] is not none { continue }
      takers[course] = index
      if @owners[course] is some(owner) {
        if owner != start and given_up[owner] is none {
          given_up[owner] = course
          spec depths = depths.with_item_at(owner, depths[index] + 1)
          queue.push(owner)
        }
      } else {
        free = min(course, free else course)
      }
    }
  }

  spec end = free else @owners.size
  proof dead_end_is_exhausted(self, demands, start, given_up, end)
  if free is none { return false }
  while free is some(course) {
    invariant @owners.size == old @owners.size and is_allowed(@owners, demands)
    invariant every other, owner in @owners {
      owner is none or other == end or (old @owners)[other] is not none
    }

    invariant if free is some(next) {
      next < @owners.size and takers[next] is some(receiver) and every index, lost in given_up {
        if lost is some(other) and depths[index] <= depths[receiver] {
          other != next and @owners[other] == index
        }
      }
    }

    invariant if free is some(next) { next == end or (old @owners)[next] is not none }

    // The demand that took the last course has one too many.
    invariant every index, count in @counts {
      held(@owners, index)
        == count + Int(if free is some(next) { @owners[next] == index } else { index == start })
    }

    taker = takers[course] else panic("the search reached this course")
    @owners[course] = taker
    free = given_up[taker]
  }

  @counts[start] += 1
  prove not is_possible(@counts, demands, end)
  prove every course in 0..@owners.size {
    if is_possible(@counts, demands, course) { is_possible(old @counts, demands, course) }
  } by {
    less_is_possible(@counts, old @counts, demands, course)
  }

  true
}
