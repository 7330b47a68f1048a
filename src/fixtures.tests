// Helpers that the tests of several modules share.
import random
import time
import ./audit { Audit }
import ./calendar { Season, Term }
import ./catalog { Catalog, Course, Prerequisite }
import ./degree { CourseCount, Degree, Requirement }
import ./plan { Entry, Plan, Status }
import ./plan_file
import ./slide

pub const catalog_file: [u8] = embed "../sample/catalog.json"
pub const degree_file: [u8] = embed "../sample/degree.json"
pub const maya_file: [u8] = embed "../sample/maya.json"

// Today's date in most tests. None of the sample plan's terms has ended by then.
pub const usual_date = time.Date { year: 2027, month: 1, day: 8 }

pub fn sample_catalog() -> Catalog { catalog.read(catalog_file) }

pub fn sample_degree() -> Degree { degree.read(degree_file, sample_catalog()) }

// Makes a degree for the sample catalog, from requirements as its file would list them.
pub fn certificate(credits: Int, requirements: Str) -> Degree {
  source =
    "\{\"name\": \"Certificate\", \"credits\": {credits}, \"requirements\": [{requirements}]}"
  degree.read(source, sample_catalog())
}

pub fn sample_plan() -> Plan { plan_file.read(maya_file, sample_catalog()) }

// The sample plan with CS 340 as well, which the degree can do without. It has 65 credits.
pub fn plan_with_spare() -> Plan {
  var made = sample_plan()
  made.add(plan_of(["Fall 2029: CS 340"]).entries[0])
  made
}

// MATH 210 runs only in fall, so failing it costs the sample plan a year.
pub fn sample_plan_with_math_failed() -> Plan {
  slide.after_failing(sample_plan(), position_of("MATH 210", sample_plan()), usual_date)
}

// The position of the plan's first entry for this course.
pub fn position_of(code: Str, within: Plan) -> Size {
  within.entries.find_where(entry => entry.course.code == code) else panic("there's no {code}")
}

pub fn audit_of(current: Plan) -> Audit { Audit.new(current.entries, sample_degree()) }

pub fn term(text: Str) -> Term { Term.read(text) else panic("{text} isn't a term") }

pub fn date(text: Str) -> time.Date { time.Date.parse(text) else panic("{text} isn't a date") }

// Makes a plan from the sample catalog, with a row such as "Fall 2027: CS 101 passed, ENG 101" for
// each term, or "Fall 2027: off".
pub fn plan_of(rows: [Str]) -> Plan {
  courses = sample_catalog()
  var made = Plan {}
  for row in rows {
    (name, some(cells)) = row.cut(':') else panic("{row} has no colon")
    if cells == " off" {
      made.terms_off.add(term(name))
      continue
    }

    for cell in cells.split(',') {
      words = cell.words().list()
      course = courses.find("{words[0]} {words[1]}") else panic("{cell} isn't in the sample")
      status = Status.all.first_where(each => words.has(each.name)) else :planned
      made.add(Entry { course, term: term(name), status, is_waived: words.has("waived") })
    }
  }

  made
}

// Makes a small, crowded plan, whose courses depend on each other in every way, circles included.
// Most attempts are placed where they can be taken, since a plan of blocked courses tests little.
pub fn random_plan(edit rng: random.Rng) -> Plan {
  count = 2 + rng.below(7)
  var made = Plan {}
  for season in Season.all { made.limits.of(season) = [0, 3, 4, 6, 8, 12][rng.below(6)] }
  for number in 0..count {
    course = Frozen.of(random_course(edit rng, number, count))
    for _ in 0..[0, 1, 1, 1, 1, 1, 1, 2][rng.below(8)] {
      seasons: List<Season> = if rng.below(10) == 0 { copy Season.all } else { course.offered }
      year = 2027 + if rng.below(6) == 0 { rng.below(6) } else { number / 2 }
      when = Term.of(seasons[rng.below(seasons.size)], year) else panic("it's in range")
      status: Status = match rng.below(12) {
        0 | 1 => :passed
        2 => :failed
        else => :planned
      }

      if not made.has(course.code, when) {
        made.add(Entry { course, term: when, status, is_waived: rng.below(12) == 0 })
      }
    }
  }

  rng.shuffle(edit made.entries)
  take_some_off(edit made, term("Winter 2027"), 28, edit rng)
  made
}

// Half of the time, takes off some of the empty terms among the `count` that begin with `first`.
fn take_some_off(edit made: Plan, first: Term, count: Int, edit rng: random.Rng) {
  share = [0, 0, 0, 1, 2, 4][rng.below(6)]
  for number in first.number..first.number + count {
    if rng.below(5) < share and made.positions_in(Term { number }).is_empty() {
      made.terms_off.add(Term { number })
    }
  }
}

// Picks a date before, during or after the terms of a random plan.
pub fn random_date(edit rng: random.Rng) -> time.Date {
  date("2026-01-01").plus_days(rng.below(8 * 365)) else panic("it's in range")
}

fn random_course(edit rng: random.Rng, number: Int, count: Int) -> Course {
  var offered: List<Season> = [Season.all[rng.below(4)]]
  for _ in 0..rng.below(4) { offered.push_unique(Season.all[rng.below(4)]) }

  var prerequisites = List<Prerequisite>()
  for _ in 0..rng.below(min(number + 1, 3)) {
    var options = List<Text>()
    options.push("C {rng.below(number)}")
    if rng.below(3) == 0 { options.push("C {rng.below(count)}") }
    prerequisites.push(Prerequisite { options })
  }

  Course { code: "C {number}", title: "A course", credits: rng.below(6), offered, prerequisites }
}

// What to draw requirements from.
pub data Mix {
  // How many there may be.
  fewest: Size = 0,
  most: Size = 3,
  // Each one needs one of these numbers of courses.
  needed: List<CourseCount> = [1, 2],
  // The chance that it accepts each course, and the chance that it shares.
  accepts: F64 = 2.0 / 3.0,
  shares: F64 = 1.0 / 4.0,
}

pub fn random_requirements(edit rng: random.Rng, codes: [Text], mix: Mix) -> List<Requirement> {
  List.filled_by(mix.fewest + rng.below(mix.most - mix.fewest + 1), number => Requirement {
    name: "Area {number}",
    needed: mix.needed[rng.below(mix.needed.size)],
    options: Set.of(codes.filter(_ => rng.float() < mix.accepts)),
    shares: rng.float() < mix.shares,
  })
}

// Makes a degree of so few credits that some of these courses often complete it.
pub fn random_degree(edit rng: random.Rng, codes: [Text], mix: Mix = Mix {}) -> Degree {
  requirements = random_requirements(edit rng, codes, mix)
  Degree { name: "A degree", credits: 1 + rng.below(8), requirements }
}

// A small university, and a student's plan in it, for proposals to be tried on.
pub data World { courses: List<Frozen<Course>>, goal: Degree, start: Plan, first: Term }

pub fn sample_world(start: Plan, first: Str = "Spring 2027") -> World {
  World { courses: sample_catalog().courses, goal: sample_degree(), start, first: term(first) }
}

// Makes a world of up to `size` courses, whose plan may have gaps, flags, repeats and overloads.
pub fn random_world(edit rng: random.Rng, size: Int) -> World {
  count = size - rng.below(2)
  courses = List.filled_by(count, number => Frozen.of(random_course(edit rng, number, count)))
  first = Term.of(Season.all[rng.below(4)], 2027) else panic("it's in range")

  var start = Plan {}
  for season in Season.all {
    start.limits.of(season) = [0, 4, 5, 5, 6, 7, 8, 12][rng.below(8)]
  }

  for _ in 0..rng.below(count + 1) {
    when = Term { number: first.number - 2 + rng.below(10) }
    status = if when < first { Status.all[rng.below(3)] } else { :planned }
    course = courses[rng.below(count)]
    if not start.has(course.code, when) {
      start.add(Entry { course, term: when, status, is_waived: rng.below(8) == 0 })
    }
  }

  codes = courses.map(course => course.code)
  requirements = random_requirements(edit rng, codes, Mix { most: 2, needed: [1, 1, 2] })
  credits = 1 + rng.below(1 + courses.sum(course => Int(course.credits)) * 3 / 4)
  take_some_off(edit start, Term { number: first.number - 1 }, 8, edit rng)
  World { courses, goal: Degree { name: "A degree", credits, requirements }, start, first }
}

// Makes a world in which most prerequisites are "A or B", and the plan has most of the courses. So
// there's often a side that the student lacks, which could be quicker than her own.
pub fn random_forked_world(edit rng: random.Rng, size: Int) -> World {
  var world = random_world(edit rng, size)
  count = world.courses.size
  for number in min(2, count)..count {
    options = Set.of([rng.below(number), rng.below(number), rng.below(count)]).map(at => "C {at}")
    world.courses[number].edit_value(course => {
      course.prerequisites =
        course.prerequisites.first_items(rng.below(2)) + [Prerequisite { options }]
    })
  }

  world.start.entries.clear()
  for number, course in world.courses {
    when = Term { number: world.first.number + rng.below(8) }
    if rng.below(4) < min(number + 1, 3) and not world.start.terms_off.has(when) {
      world.start.add(Entry { course, term: when, is_waived: rng.below(12) == 0 })
    }
  }

  world
}
