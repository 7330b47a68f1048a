import random
import ../audit { Audit }
import ../degree { Requirement }
import ../fixtures { term }
import ../plan { Entry }

const course_count = 6

type World { courses: List<Frozen<Course>>, degree: Degree }

fn random_world(edit rng: random.Rng) -> World {
  courses = List.filled_by(course_count, number => Frozen.of(Course {
    code: "C {number}",
    title: "A course",
    credits: rng.below(5),
    offered: [:fall],
  }))

  requirements = List.filled_by(rng.below(4), _ => Requirement {
    name: "A requirement",
    needed: 1 + rng.below(2),
    options: Set.of(courses.filter(_ => rng.below(3) > 0).map(course => course.code)),
    shares: rng.below(4) == 0,
  })

  World { courses, degree: Degree { name: "A degree", credits: 1 + rng.below(8), requirements } }
}

fn World.audit(self, numbers: [Size]) -> Audit {
  Audit.new(numbers.map(at => Entry { course: @courses[at], term: term("Fall 2027") }), @degree)
}

fn every_set() -> List<List<Size>> {
  List.filled_by(1 << course_count, bits => {
    List<Size>.filled_by(course_count, at => at).filter(at => (bits >> at) % 2 == 1)
  })
}

test "a cover agrees with the audit about gaps, and about which courses are essential" (seed: u64) {
  var rng = random.new(seed)
  world = random_world(edit rng)
  goal = Goal.new(world.degree, world.courses, [0])
  for courses in every_set().filter(each => each.has(0)) {
    cover = goal.cover(courses[1..] + courses[1..])
    expect cover.is_complete() == (world.audit(courses).gap_count() == 0)
    if not cover.is_complete() { continue }

    for lost in courses {
      rest = courses.filter(course => course != lost)
      expect cover.is_essential[lost] == (world.audit(rest).gap_count() > 0)
    }
  }
}

test "every set that fills the requirements relieves each shortage, and none is cheaper" (
  seed: u64,
) {
  var rng = random.new(seed)
  world = random_world(edit rng)
  goal = Goal.new(world.degree, world.courses, [])
  sets = every_set()
  some_courses = sets[rng.below(sets.size)]
  shortages = goal.cover(some_courses).shortages
  cheapest = goal.cover(sets[sets.size - 1].sorted_by(course => goal.credits[course]))

  for courses in sets.filter(each => world.audit(each).progress.all(part => part.is_filled())) {
    new_courses = courses.filter(course => not some_courses.has(course))
    for shortage in shortages {
      expect new_courses.any(course => goal.accepted_by[course].any(each => shortage.has(each)))
    }

    for used in cheapest.used {
      expect used.sum(course => goal.credits[course]) <= courses.sum(course => goal.credits[course])
    }
  }
}
