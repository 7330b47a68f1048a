import ../fixtures { World, plan_with_spare, plan_of, sample_world, term }
import ../plan { Plan }
import ./problem { problem_of }

type Narrowed { least_added: Int, due: List<Text> }

fn narrowed(world: World, deadline: Str, max_added: Int? = none) -> Narrowed? {
  problem = problem_of(world)
  var steps = 0
  frame = Frame(problem, term(deadline).number, edit steps)
  var selection = Selection(frame)
  least_added = try selection.narrow(frame, max_added, edit steps)
  Narrowed { least_added, due: selection.due_tasks().map(task => problem.course_of(task).code) }
}

test "required courses and their only prerequisites are due, and electives aren't yet" {
  found = narrowed(sample_world(Plan {}), "Spring 2030") else panic("there's time")
  expect found.due.sorted()
    == ["CS 101", "CS 102", "CS 201", "CS 230", "CS 301", "CS 350", "CS 490", "ENG 101", "MATH 210"]
  expect found.least_added == 60
}

test "a deadline is given up if a required course can't be reached, or there's no room" {
  var world = sample_world(Plan {})
  expect narrowed(world, "Fall 2029") is none

  world.start.limits.summer = 0
  expect narrowed(world, "Spring 2030") is none and narrowed(world, "Spring 2031") is not none
}

test "a selection is given up if it has to add too many credits" {
  world = sample_world(plan_of(["Fall 2026: CS 101 passed"]))
  expect narrowed(world, "Spring 2031", max_added: 55) is none
  expect narrowed(world, "Spring 2031", max_added: 56)?.least_added == 56
}

test "a course that the degree can do without isn't due" {
  found = narrowed(sample_world(plan_with_spare()), "Spring 2030") else panic("there's time")
  expect found.least_added == 0 and found.due.has("CS 490") and not found.due.has("CS 370")
}
