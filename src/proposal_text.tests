import ./degree { Degree }
import ./fixtures {
  certificate, date, plan_of, sample_catalog, sample_degree, sample_plan,
  sample_plan_with_math_failed, term, usual_date,
}
import ./plan { Plan }

fn said_of(
  start: Plan,
  goal: Degree = sample_degree(),
  first: Str = "Spring 2027",
  steps: Int = proposal.usual_steps,
) -> List<Text> {
  courses = sample_catalog()
  proposed = proposal.propose(start, courses.courses, goal, term(first), steps)
  lines(proposed, courses.seasons, usual_date).map(line => line.text)
}

test "it gives the first term, the graduation before and after, and each move" {
  failed = sample_plan_with_math_failed()
  expect said_of(failed, first: "Spring 2028") == [
    "The first term is Spring 2028.",
    "Graduation moves from Spring 2031 to Spring 2030, 3 terms sooner.",
    "That's the soonest possible.",
    "Move MATH 210 from Fall 2029 to Fall 2028.",
    "Move CS 301 from Spring 2030 to Spring 2029.",
    "Move CS 350 from Fall 2028 to Fall 2029.",
    "Move CS 370 from Fall 2030 to Fall 2029.",
    "Move CS 490 from Spring 2031 to Spring 2030.",
  ]
}

test "it says so if there's nothing to change" {
  expect said_of(sample_plan())[1..] == [
    "Graduation stays in Spring 2030.",
    "That's the soonest possible.",
    "There's nothing to change.",
  ]
}

fn without(code: Str) -> Plan {
  Plan {
    ..sample_plan(),
    entries: sample_plan().entries.filter(entry => entry.course.code != code),
  }
}

test "an added course is for a requirement, a prerequisite or credits" {
  said = said_of(without("CS 490"))
  expect said[1] == "There's no graduation now, with 2 gaps. Graduation is then in Spring 2030."
  expect said[3..] == ["Add CS 490 Capstone Project in Spring 2030, for Core CS 490."]

  expect said_of(without("MATH 110"))[3..] == [
    "Add MATH 110 College Algebra in Spring 2027, for Mathematics, "
      + "and as a prerequisite of STAT 200 and MATH 210.",
  ]

  expect said_of(without("ENG 210"))[3].ends_with(", for total credits.")
}

test "only a course that earns credit in an ended term, and isn't completed, is assumed passed" {
  start = plan_of(["Fall 2026: CS 101, MATH 210, ENG 101 passed", "Spring 2027: HIST 120"])
  expect said_of(start, first: "Summer 2027").filter(line => line.contains("assumed"))
    == ["CS 101 is assumed passed, though it's still planned in Fall 2026."]
}

test "a search that's cut short says that a better plan may exist" {
  said = said_of(Plan {}, steps: 0).join(" ")
  expect said.contains("a better one may exist") and not said.contains("soonest possible")
}

test "a prerequisite isn't moved away so that its other side can replace an elective" {
  needs = `{"name": "Core", "courses": ["STAT 200"]}, `
    + `{"name": "Elective", "choose": 1, "courses": ["MATH 120", "MATH 210"]}`
  rows: List<Str> = ["Spring 2027: MATH 110", "Summer 2027: STAT 200", "Fall 2027: MATH 210"]
  expect said_of(plan_of(rows), certificate(9, needs))[1..] == [
    "Graduation stays in Fall 2027.",
    "That's the soonest possible.",
    "There's nothing to change.",
  ]
}

test "a prerequisite isn't moved away so that its other side can bring quick credits" {
  rows: List<Str> = ["Spring 2027: MATH 120", "Summer 2027: STAT 200", "Spring 2028: MATH 220"]
  goal = certificate(10, `{"name": "Core", "courses": ["STAT 200"]}`)
  expect said_of(plan_of(rows), goal)[1..] == [
    "Graduation stays in Spring 2028.",
    "That's the soonest possible.",
    "There's nothing to change.",
  ]
}

test "the other side of a prerequisite is added if it really is quicker" {
  rows: List<Str> = ["Spring 2027: MATH 120 failed", "Fall 2027: MATH 120", "Fall 2028: MATH 210"]
  goal = certificate(3, `{"name": "Core", "courses": ["MATH 210"]}`)
  expect said_of(plan_of(rows), goal, first: "Summer 2027")[1..] == [
    "Graduation moves from Fall 2028 to Fall 2027, 3 terms sooner.",
    "That's the soonest possible.",
    "Move MATH 210 from Fall 2028 to Fall 2027.",
    "Add MATH 110 College Algebra in Summer 2027, as a prerequisite of MATH 210.",
  ]
}
