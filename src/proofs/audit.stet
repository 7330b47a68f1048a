// Carries what's proved of `assign` over to the progress that the adviser sees, which also has the
// requirements that share.
part of audit

spec fn codes_of(attempts: [Entry]) -> [Text] { attempts.map(attempt => attempt.course.code) }

spec fn fitting(
  attempts: [Entry],
  requirement: Requirement,
  position: Int,
  assigned: Map<Text, Size>,
) -> [Entry] {
  attempts.filter(attempt => {
    requirement.options.has(attempt.course.code)
      and (requirement.shares or assigned.get(attempt.course.code) == position)
  })
}

spec fn has_first_fitting(
  progress: [Progress],
  attempts: [Entry],
  assigned: Map<Text, Size>,
) -> Bool {
  every position, each in progress {
    all = fitting(attempts, each.requirement, position, assigned)
    each.courses == all[..min(all.size, each.requirement.needed)]
  }
}

// Each requirement that doesn't share has as many courses as it's assigned.
spec fn have_same_counts(progress: [Progress], places: [Size?]) -> Bool {
  every position, each in progress {
    held(places, position) == if each.requirement.shares { 0 } else { each.courses.size }
  }
}

proof fn counts_as_assigned(
  progress: [Progress],
  requirements: [Requirement],
  attempts: [Entry],
  assigned: Map<Text, Size>,
) {
  places = codes_of(attempts).map(code => assigned.get(code))

  require fills_fairly(progress, requirements, attempts),
    has_first_fitting(progress, attempts, assigned)
  require is_assignment(places, codes_of(attempts), requirements)

  claim have_same_counts(progress, places)

  prove every position, requirement in requirements {
    held(places, position)
      == if requirement.shares {
        0
      } else {
        fitting(attempts, requirement, position, assigned).size
      }
  } by {
    prove every end in 0..attempts.size + 1 {
      held(places[..end], position)
        == if requirement.shares {
          0
        } else {
          fitting(attempts[..end], requirement, position, assigned).size
        }
    }
  }
}

spec fn place_in(progress: [Progress], attempt: Entry) -> Size? {
  Size.of(
    try progress.find_where(each => not each.requirement.shares and each.courses.has(attempt))
  )
}

proof fn each_is_counted_once(courses: [Entry], attempts: [Entry]) {
  require are_different(courses),
    are_different(attempts),
    every course in courses { attempts.has(course) }
  claim attempts.count(attempt => courses.has(attempt)) == courses.size

  found = attempts.filter(attempt => courses.has(attempt))
  pigeonhole(courses, attempt => attempt, found)
  pigeonhole(found, attempt => attempt, courses)
}

proof fn progress_is_an_assignment(
  other: [Progress],
  requirements: [Requirement],
  attempts: [Entry],
) {
  require are_different(attempts),
    fills_fairly(other, requirements, attempts),
    other.size <= 1 << 48

  places = attempts.map(attempt => place_in(other, attempt))
  claim have_same_counts(other, places) and is_assignment(places, codes_of(attempts), requirements)

  prove every position, each in other {
    held(places, position) == if each.requirement.shares { 0 } else { each.courses.size }
  } by {
    each_is_counted_once(each.courses, attempts)
  }
}

proof fn sharer_has_its_pick(
  each: Progress,
  requirement: Requirement,
  position: Int,
  attempts: [Entry],
  assigned: Map<Text, Size>,
) {
  require are_different(attempts), suits(each, requirement, attempts), requirement.shares
  claim each.courses.size <= fitting(attempts, requirement, position, assigned).size

  pigeonhole(each.courses, attempt => attempt, fitting(attempts, requirement, position, assigned))
}

spec fn is_made_by(
  assigned: Map<Text, Size>,
  progress: [Progress],
  requirements: [Requirement],
  attempts: [Entry],
) -> Bool {
  are_different(attempts)
    and attempts.size <= 1 << 48
    and requirements.size <= 1 << 48
    and fills_fairly(progress, requirements, attempts)
    and has_first_fitting(progress, attempts, assigned)
    and is_best_assignment(
      codes_of(attempts).map(code => assigned.get(code)),
      codes_of(attempts),
      requirements,
    )
}

proof fn other_fills_no_more(
  other: [Progress],
  progress: [Progress],
  requirements: [Requirement],
  attempts: [Entry],
  assigned: Map<Text, Size>,
) {
  require is_made_by(assigned, progress, requirements, attempts),
    fills_fairly(other, requirements, attempts)
  claim filled_count(other) <= filled_count(progress)
  claim course_count(other) <= course_count(progress)

  places = codes_of(attempts).map(code => assigned.get(code))
  rival = attempts.map(attempt => place_in(other, attempt))
  counts_as_assigned(progress, requirements, attempts, assigned)
  progress_is_an_assignment(other, requirements, attempts)
  prove is_as_good(places, rival, requirements)
  prove every position, requirement in requirements {
    if requirement.shares {
      other[position].courses.size <= progress[position].courses.size
    }
  } by {
    sharer_has_its_pick(other[position], requirement, position, attempts, assigned)
  }

  sharers_keep_the_lead(other, rival, progress, places, requirements, requirements.size)
}

proof fn sharers_keep_the_lead(
  other: [Progress],
  rival: [Size?],
  progress: [Progress],
  places: [Size?],
  requirements: [Requirement],
  end: Int,
) {
  require other.size == progress.size == requirements.size, 0 <= end <= requirements.size
  require have_same_counts(other, rival), have_same_counts(progress, places)
  require every position, requirement in requirements {
    identical(other[position].requirement, requirement)
      and identical(progress[position].requirement, requirement)
      and progress[position].courses.size <= requirement.needed
      and if requirement.shares {
        other[position].courses.size <= progress[position].courses.size
      }
  }

  positions = range_list(0, end)
  claim filled_count(progress[..end]) - filled_count(other[..end])
    >= positions.count(at => fills(places, at, requirements))
      - positions.count(at => fills(rival, at, requirements))
  claim course_count(progress[..end]) - course_count(other[..end])
    >= positions.sum(at => held(places, at)) - positions.sum(at => held(rival, at))

  if end > 0 {
    sharers_keep_the_lead(other, rival, progress, places, requirements, end - 1)
  }
}

// The requirement's first fitting courses are all before `end`, if it has enough there or none
// later.
proof fn first_fitting_are_early(
  requirement: Requirement,
  position: Int,
  attempts: [Entry],
  assigned: Map<Text, Size>,
  end: Int,
) {
  require 0 <= end <= attempts.size

  all = fitting(attempts, requirement, position, assigned)
  early = fitting(attempts[..end], requirement, position, assigned)
  late = fitting(attempts[end..], requirement, position, assigned)

  require early.size >= requirement.needed or late.size == 0

  claim every attempt in all[..min(all.size, requirement.needed)] { attempts[..end].has(attempt) }
}

proof fn other_ends_no_sooner(
  other: [Progress],
  term: Term,
  progress: [Progress],
  requirements: [Requirement],
  attempts: [Entry],
  assigned: Map<Text, Size>,
) {
  require is_made_by(assigned, progress, requirements, attempts), is_in_order(attempts)
  require fills_fairly(other, requirements, attempts), is_complete_by(other, term)
  claim is_complete_by(progress, term)

  other_fills_no_more(other, progress, requirements, attempts, assigned)
  prove every each in progress { each.courses.size == each.requirement.needed }

  end = attempts.find_where(attempt => attempt.term.number > term.number) else attempts.size
  early = attempts[..end]
  prove every attempt in attempts { early.has(attempt) == (attempt.term.number <= term.number) }
  prove fills_fairly(other, requirements, early)

  places = codes_of(attempts).map(code => assigned.get(code))
  rival = early.map(attempt => place_in(other, attempt))
  counts_as_assigned(progress, requirements, attempts, assigned)
  progress_is_an_assignment(other, requirements, early)
  prove is_assignment(rival, codes_of(attempts), requirements)
  prove is_as_good(places, rival, requirements)
  prove every position in 0..requirements.size { held(rival, position) == held(places, position) }
  prove every course in end..attempts.size { places[course] is none }
  prove every position, each in progress {
    every attempt in each.courses { early.has(attempt) }
  } by {
    if each.requirement.shares {
      sharer_has_its_pick(other[position], each.requirement, position, early, assigned)
    }

    first_fitting_are_early(each.requirement, position, attempts, assigned, end)
  }
}

proof fn progress_is_best(
  progress: [Progress],
  requirements: [Requirement],
  attempts: [Entry],
  assigned: Map<Text, Size>,
) {
  require is_made_by(assigned, progress, requirements, attempts), is_in_order(attempts)
  claim is_best(progress, requirements, attempts)

  prove every other: List<Progress> {
    if fills_fairly(other, requirements, attempts) { is_no_better(other, progress) }
  } by {
    other_fills_no_more(other, progress, requirements, attempts, assigned)
    prove every term: Term {
      if is_complete_by(other, term) { is_complete_by(progress, term) }
    } by {
      other_ends_no_sooner(other, term, progress, requirements, attempts, assigned)
    }
  }
}
