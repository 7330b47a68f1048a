import random
import ./calendar { Season }
import ./catalog { Course }
import ./fixtures {
  Mix, audit_of, plan_of, plan_with_spare, position_of, random_degree, random_plan,
  random_requirements, sample_degree, term,
}
import ./plan { Status }

test "a complete plan graduates in the term of its last needed course" {
  audit = audit_of(plan_with_spare())
  expect audit.outlook == :graduates(term("Spring 2030")) and audit.gap_count() == 0
}

test "an extra course doesn't hold graduation up" {
  entries =
    plan_with_spare().entries + plan_of(["Fall 2030: HIST 120", "Fall 2031: CS 101"]).entries
  expect Audit.new(entries, sample_degree()).outlook == :graduates(term("Spring 2030"))
}

test "filling every requirement isn't enough without the credits" {
  goal = Degree { ..sample_degree(), credits: 66 }
  audit = Audit.new(plan_with_spare().entries, goal)
  expect audit.outlook == :has_gaps(term("Spring 2030"))
  expect audit.credits_short() == 1 and audit.gap_count() == 1
}

test "a course in a term when it isn't offered leaves a gap" {
  var plan = plan_with_spare()
  plan.move(position_of("CS 490", plan), term("Fall 2030"))
  audit = audit_of(plan)
  expect audit.outlook is :has_gaps(_) and audit.uses_of("CS 490").is_empty()
}

test "an empty plan is all gaps" {
  audit = Audit.new([], sample_degree())
  expect audit.outlook == :has_gaps(none) and audit.gap_count() == 15
}

test "a course fills a second requirement only if that one shares" {
  audit = audit_of(plan_of(["Fall 2027: PHIL 210 passed, CS 330 passed, CS 301 passed"]))
  expect audit.uses_of("PHIL 210") == ["Humanities", "Writing intensive"]
  expect audit.uses_of("CS 330") == ["Systems"] and audit.uses_of("CS 301") == ["Core CS 301"]
}

test "taking a course twice doesn't make it two courses" {
  audit = audit_of(plan_of(["Fall 2027: HIST 120 passed", "Spring 2028: HIST 120 passed"]))
  expect audit.progress.sum(each => each.courses.size) == 1
}

test "a new course moves an old one to where it fills a requirement" {
  first = "Spring 2027: PHIL 150, MATH 110"
  expect audit_of(plan_of([first])).uses_of("PHIL 150") == ["Mathematics"]

  audit = audit_of(plan_of([first, "Fall 2027: MATH 120, ART 105"]))
  expect audit.uses_of("PHIL 150") == ["Humanities"]
  expect audit.progress.count(each => each.is_filled()) == 2
}

test "graduation is the first term by which the plan is complete" (seed: u64) {
  var rng = random.new(seed)
  entries = random_plan(edit rng).entries
  goal = random_degree(edit rng, entries.map(entry => entry.course.code))
  complete_by = entries.map(entry => entry.term).filter(last => {
    Audit.new(entries.filter(entry => entry.term <= last), goal).gap_count() == 0
  })

  match Audit.new(entries, goal).outlook {
    :graduates(date) => expect complete_by.min() == date
    :has_gaps(_) => expect complete_by.is_empty()
  }
}

// Finds a course for one of a requirement's places, if need be by taking it from a requirement that
// can find another.
fn find_course(
  position: Size,
  accepted: [List<Text>],
  edit users: Map<Text, Size>,
  edit tried: Set<Text>,
) -> Bool {
  for code in accepted[position] {
    if not tried.add(code) { continue }
    if users.get(code) is some(user) and not find_course(user, accepted, edit users, edit tried) {
      continue
    }

    users[code] = position
    return true
  }

  false
}

// The model tries filling, and not filling, each requirement from this position on.
fn most_filled_from(
  position: Size,
  requirements: [Requirement],
  accepted: [List<Text>],
  take users: Map<Text, Size>,
) -> Int {
  requirement = requirements.get(position) else return 0
  without = most_filled_from(position + 1, requirements, accepted, users)
  if accepted[position].size < requirement.needed { return without }
  if requirement.shares { return 1 + without }

  for _ in 0..requirement.needed {
    var tried = Set<Text>()
    if not find_course(position, accepted, edit users, edit tried) { return without }
  }

  max(without, 1 + most_filled_from(position + 1, requirements, accepted, users))
}

fn most_filled(entries: [Entry], requirements: [Requirement]) -> Int {
  codes = Transcript.new(entries).earned.keys()
  accepted = requirements.map(requirement => codes.filter(code => requirement.options.has(code)))
  most_filled_from(0, requirements, accepted, Map())
}

// Makes a long record, with failures, repeats and courses that aren't offered in their terms.
fn random_entries(edit rng: random.Rng, codes: [Text]) -> List<Entry> {
  var entries = List<Entry>()
  for code in codes {
    course = Frozen.of(Course { code, title: "A course", credits: 3, offered: [:spring, :fall] })
    for _ in 0..=rng.below(2) {
      when = Term.of(Season.all[rng.below(4)], 2027 + rng.below(8)) else panic("it's in range")
      status: Status = if rng.below(3) == 0 { Status.all[rng.below(3)] } else { :passed }
      entries.push(Entry { course, term: when, status })
    }
  }

  entries
}

test "the audit fills as many requirements as can be filled, and graduates as soon as can be" (
  seed: u64,
) {
  var rng = random.new(seed)
  codes = List.filled_by(10 + rng.below(31), number => "C {number}")
  entries = random_entries(edit rng, codes)

  // Narrow requirements fall into separate groups, and wide ones all compete.
  width = each(4, 7, 16)
  requirements = random_requirements(edit rng, codes, Mix {
    fewest: 4,
    most: 14,
    needed: [1, 1, 2, 2, 2, 3, 3, 4, 5, 7],
    accepts: F64(width) / F64(codes.size),
    shares: 1.0 / 5.0,
  })

  audit = Audit.new(entries, Degree { name: "A degree", credits: 1, requirements })
  expect audit.progress.count(each => each.is_filled()) == most_filled(entries, requirements)
  if audit.outlook is :graduates(date) {
    expect most_filled(entries.filter(entry => entry.term < date), requirements) < requirements.size
  }
}
