import ../degree { Requirement }
import ../fixtures { World, plan_of, sample_world, term }

pub fn problem_of(world: World) -> Problem {
  Problem(world.start, world.courses, world.goal, world.first)
}

fn earliest_of(code: Str, rows: [Str]) -> Term {
  problem = problem_of(sample_world(plan_of(rows)))
  task = problem.tasks_where(each => problem.course_of(each).code == code)[0]
  Term { number: problem.earliest[task] }
}

test "a course's earliest term follows its prerequisites and its seasons" {
  expect earliest_of("CS 370", []) == term("Fall 2029")
  expect earliest_of("CS 370", ["Fall 2031: CS 370 waived"]) == term("Fall 2027")
  expect earliest_of("CS 370", ["Fall 2031: CS 301 waived"]) == term("Fall 2027")
  expect earliest_of("CS 102", ["Fall 2026: CS 101"]) == term("Spring 2027")
  expect earliest_of("CS 102", ["Fall 2026: CS 101 failed"]) == term("Fall 2027")
}

fn reason(world: World) -> Text {
  problem_of(world).check_possible() catch e { return e.reason }
  ""
}

test "with no room in spring, a required course that runs only then is named" {
  var world = sample_world(Plan {})
  expect reason(world) == ""

  world.start.limits.spring = 0
  expect reason(world)
    == "Core CS 301 can't be filled. CS 301 has 4 credits and runs only in spring. "
      + "The limit is 0 in spring."
}

test "a course of the student's own is traced to the prerequisite that has no room" {
  var world = sample_world(plan_of(["Fall 2027: CS 370"]))
  world.start.limits.spring = 3
  expect reason(world)
    == "CS 370 depends on CS 301, which has 4 credits and runs only in spring. "
      + "The limit is 3 in spring."
}

test "a degree may ask for more than the catalog has" {
  var world = sample_world(Plan {})
  world.goal.credits = 200
  expect reason(world) == "The degree needs 200 credits, and only 78 can be earned."

  world.goal.requirements.push(Requirement {
    name: "Essay",
    needed: 1,
    options: Set.of(["ENG 101"]),
  })

  expect reason(world) == "Essay can't be filled, since its courses are needed for Composition."
}
