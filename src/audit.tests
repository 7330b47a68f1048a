import random
import ./fixtures { full_plan, plan_of, random_plan, sample_degree, term }

fn audit_of(rows: [Str]) -> Audit { Audit.new(plan_of(rows).entries, sample_degree()) }

test "a complete plan graduates in the term of its last needed course" {
  audit = Audit.new(full_plan().entries, sample_degree())
  expect audit.outlook == :graduates(term("Spring 2030")) and audit.gap_count() == 0
}

test "an extra course doesn't hold graduation up" {
  entries = full_plan().entries + plan_of(["Fall 2030: HIST 120", "Fall 2031: CS 101"]).entries
  expect Audit.new(entries, sample_degree()).outlook == :graduates(term("Spring 2030"))
}

test "filling every requirement isn't enough without the credits" {
  goal = Degree { ..sample_degree(), credits: 66 }
  audit = Audit.new(full_plan().entries, goal)
  expect audit.outlook == :has_gaps(term("Spring 2030"))
  expect audit.credits_short() == 1 and audit.gap_count() == 1
}

test "a course in a term when it isn't offered leaves a gap" {
  var plan = full_plan()
  capstone =
    plan.entries.find_where(entry => entry.course.code == "CS 490") else panic("it's there")
  plan.move(capstone, term("Fall 2030"))
  audit = Audit.new(plan.entries, sample_degree())
  expect audit.outlook is :has_gaps(_) and audit.uses_of("CS 490").is_empty()
}

test "an empty plan is all gaps" {
  audit = Audit.new([], sample_degree())
  expect audit.outlook == :has_gaps(none) and audit.gap_count() == 15
}

test "a course fills a second requirement only if that one shares" {
  audit = audit_of(["Fall 2027: PHIL 210 passed, CS 330 passed, CS 301 passed"])
  expect audit.uses_of("PHIL 210") == ["Humanities", "Writing intensive"]
  expect audit.uses_of("CS 330") == ["Systems"] and audit.uses_of("CS 301") == ["Core CS 301"]
}

test "taking a course twice doesn't make it two courses" {
  audit = audit_of(["Fall 2027: HIST 120 passed", "Spring 2028: HIST 120 passed"])
  expect audit.progress.sum(each => each.courses.size) == 1
}

test "a new course moves an old one to where it fills a requirement" {
  first = "Spring 2027: PHIL 150, MATH 110"
  expect audit_of([first]).uses_of("PHIL 150") == ["Mathematics"]

  audit = audit_of([first, "Fall 2027: MATH 120, ART 105"])
  expect audit.uses_of("PHIL 150") == ["Humanities"]
  expect audit.progress.count(each => each.is_filled()) == 2
}

test "graduation is the first term by which the plan is complete" (seed: u64) {
  var rng = random.new(seed)
  entries = random_plan(edit rng).entries
  requirements = List.filled_by(rng.below(4), _ => Requirement {
    name: "A requirement",
    needed: 1 + rng.below(2),
    options: Set.of(entries.filter(_ => rng.below(3) > 0).map(entry => entry.course.code)),
    shares: rng.below(4) == 0,
  })

  goal = Degree { name: "A degree", credits: 1 + rng.below(8), requirements }

  complete_by = entries.map(entry => entry.term).filter(last => {
    Audit.new(entries.filter(entry => entry.term <= last), goal).gap_count() == 0
  })

  match Audit.new(entries, goal).outlook {
    :graduates(date) => expect complete_by.min() == date
    :has_gaps(_) => expect complete_by.is_empty()
  }
}
