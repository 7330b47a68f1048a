// Whether a set of courses completes the degree, and which of them it can't do without.
//
// The audit also finds the best way to fall short, which can take seconds. The search asks about
// thousands of sets, and only needs to know if anything is missing, which a plain matching says.
import ../catalog { Course }
import ../degree { Degree }
import ./cost

type Demand { needed: Size, shares: Bool }

// A degree, with its courses and requirements known by their positions.
pub type Goal {
  demands: List<Demand>,
  // The requirements that accept each course.
  pub readonly accepted_by: List<List<Size>>,
  pub readonly credits: List<Int>,
  pub readonly credits_needed: Int,
  // The courses that the student has whatever is proposed.
  earned: List<Size>,
}

pub fn Goal.new(degree: Degree, courses: [Frozen<Course>], take earned: List<Size>) -> Goal {
  numbers = Set.of(courses.map(course => course.code))
  var accepted_by = List.filled(courses.size, List<Size>())
  for position, requirement in degree.requirements {
    for code in requirement.options {
      if numbers.position(code) is some(course) { accepted_by[course].push(position) }
    }
  }

  Goal {
    demands: degree.requirements.map(each => Demand { needed: each.needed, shares: each.shares }),
    accepted_by,
    credits: courses.map(course => Int(course.credits)),
    credits_needed: degree.credits,
    earned,
  }
}

pub data Cover {
  has_course: List<Bool>,
  // The courses that go toward requirements. The first list is for all the requirements that
  // compete for courses, and each one that shares has a list of its own.
  used: List<List<Size>>,
  // Each lists an unfilled requirement, and then those that hold the courses that it could use. It
  // can't be filled without a new course that one of them accepts.
  shortages: List<List<Size>>,
  // It's negative if the courses fall short of the degree's total.
  spare_credits: Int,
  // If there's no gap, this says of each course whether losing it would leave one.
  is_essential: List<Bool>,
  // How much work it took to find.
  steps: Int,
}

pub fn Cover.is_complete(self) -> Bool { @shortages.is_empty() and @spare_credits >= 0 }

// Fills the requirements from the earned courses and these, which may be listed more than once.
// It prefers earlier courses, so if they're in order of cost, no other choice is cheaper.
pub fn Goal.cover(self, courses: [Size]) -> Cover {
  var has_course = List.filled(@credits.size, false)
  ranked = (@earned + courses).filter(course => not replace(edit has_course[course], true))
  var matching = Matching.new(self, ranked)
  var cover = Cover {
    has_course,
    used: [[]],
    shortages: [],
    spare_credits: ranked.sum(course => @credits[course]) - @credits_needed,
    is_essential: List.filled(@credits.size, false),
    steps: 0,
  }

  for requirement, demand in @demands {
    if demand.shares {
      accepted = matching.candidates[requirement]
      used = accepted.first_items(demand.needed).map(rank => ranked[rank])
      if used.size < demand.needed { cover.shortages.push([requirement]) }
      for course in used { cover.is_essential[course] |= accepted.size == demand.needed }
      cover.used.push(used)
    } else if not matching.fill(requirement, demand.needed) {
      cover.shortages.push(matching.reached)
    }
  }

  var has_spare = List.filled(@demands.size, false)
  for requirement, demand in @demands {
    has_spare[requirement] = not demand.shares and matching.find_free(requirement) is not none
  }

  for rank, course in ranked {
    if @credits[course] > cover.spare_credits { cover.is_essential[course] = true }
    owner = matching.owners[rank] else continue
    cover.used[0].push(course)
    if not has_spare[owner] { cover.is_essential[course] = true }
  }

  cover.steps = matching.steps
  cover
}

// Courses are known here by their rank, and the lowest is preferred.
type Matching {
  candidates: List<List<Size>>,
  owners: List<Size?>,
  // The requirements that the last search came to, and the way that it came to each.
  reached: List<Size> = [],
  paths: List<Exchange?>,
  steps: Int,
}

// A requirement can take this course.
type Exchange { requirement: Size, rank: Size }

fn Matching.new(goal: Goal, ranked: [Size]) -> Matching {
  var candidates = List.filled(goal.demands.size, List<Size>())
  for rank, course in ranked {
    for requirement in goal.accepted_by[course] { candidates[requirement].push(rank) }
  }

  Matching {
    owners: List<Size?>.filled(ranked.size, none),
    paths: List<Exchange?>.filled(candidates.size, none),
    steps: cost.new_matching(goal.credits.size, ranked.size)
      + candidates.sum(each => cost.matching_requirement(each.size)),
    candidates,
  }
}

// Gives a requirement as many of the courses that it needs as it can have, without lowering the
// count of any other. Returns whether it got them all.
fn Matching.fill(edit self, requirement: Size, needed: Size) -> Bool {
  for _ in 0..needed {
    var next = @find_free(requirement)
    if next is none { return false }
    while next is some(exchange) {
      @owners[exchange.rank] = exchange.requirement
      next = @paths[exchange.requirement]
    }
  }

  true
}

// Finds the best free course that a requirement can take, or that could stand in for a course that
// it takes from another.
fn Matching.find_free(edit self, start: Size) -> Exchange? {
  for requirement in @reached { @paths[requirement] = none }
  @reached.clear()
  @reached.push(start)

  var best: Exchange? = none, done = 0
  while done < @reached.size {
    requirement = @reached[done]
    done += 1
    for rank in @candidates[requirement] {
      @steps += cost.trying_candidate
      owner = @owners[rank] else {
        if rank < (best?.rank else @owners.size) { best = Exchange { requirement, rank } }

        // If a later course led to a better free one, its owner would have taken that instead.
        break
      }

      if owner != start and @paths[owner] is none {
        @paths[owner] = Exchange { requirement, rank }
        @reached.push(owner)
      }
    }
  }

  best
}
