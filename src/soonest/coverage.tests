import random
import ../audit { Audit }
import ../fixtures { random_degree, term }
import ../plan { Entry }

const course_count = 6

// Any of these can be taken in fall, so only the degree decides what a set of them lacks.
fn random_listing(edit rng: random.Rng) -> List<Frozen<Course>> {
  List.filled_by(course_count, number => Frozen.of(Course {
    code: "C {number}",
    title: "A course",
    credits: rng.below(5),
    offered: [:fall],
  }))
}

fn audit_taking(numbers: [Size], listed: [Frozen<Course>], degree: Degree) -> Audit {
  Audit.new(numbers.map(at => Entry { course: listed[at], term: term("Fall 2027") }), degree)
}

fn every_set() -> List<List<Size>> {
  List.filled_by(1 << course_count, bits => {
    List<Size>.filled_by(course_count, at => at).filter(at => (bits >> at) % 2 == 1)
  })
}

test "a cover agrees with the audit about gaps, and about which courses are essential" (seed: u64) {
  var rng = random.new(seed)
  listed = random_listing(edit rng)
  degree = random_degree(edit rng, listed.map(course => course.code))
  goal = Goal.new(degree, listed, [0])
  for courses in every_set().filter(each => each.has(0)) {
    cover = goal.cover(courses[1..] + courses[1..])
    expect cover.is_complete() == (audit_taking(courses, listed, degree).gap_count() == 0)
    if not cover.is_complete() { continue }

    for lost in courses {
      rest = courses.filter(course => course != lost)
      expect cover.is_essential[lost] == (audit_taking(rest, listed, degree).gap_count() > 0)
    }
  }
}

test "every set that fills the requirements relieves each shortage, and none is cheaper" (
  seed: u64,
) {
  var rng = random.new(seed)
  listed = random_listing(edit rng)
  degree = random_degree(edit rng, listed.map(course => course.code))
  goal = Goal.new(degree, listed, [])
  sets = every_set()
  some_courses = sets[rng.below(sets.size)]
  shortages = goal.cover(some_courses).shortages
  cheapest = goal.cover(sets[sets.size - 1].sorted_by(course => goal.credits[course]))

  for courses in sets {
    if not audit_taking(courses, listed, degree).progress.all(each => each.is_filled()) { continue }

    new_courses = courses.filter(course => not some_courses.has(course))
    for shortage in shortages {
      expect new_courses.any(course => goal.accepted_by[course].any(each => shortage.has(each)))
    }

    for used in cheapest.used {
      expect used.sum(course => goal.credits[course]) <= courses.sum(course => goal.credits[course])
    }
  }
}
