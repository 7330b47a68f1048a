import ../fixtures { plan_of, sample_world, term }
import ./problem { Problem, problem_of }

fn alternatives_for(rows: [Str]) -> List<Text> {
  world = sample_world(plan_of(rows), first: "Summer 2027")
  problem = problem_of(world)
  var steps = 0
  frame = Frame(problem, term("Spring 2035").number, edit steps)
  alternatives(Selection(frame), frame).map(task => problem.course_of(task).code)
}

test "the other side of a prerequisite is tried only if it could be quicker" {
  expect alternatives_for(["Fall 2028: MATH 120", "Fall 2029: MATH 210"]) == ["MATH 110"]
  expect alternatives_for(["Fall 2028: MATH 110", "Fall 2029: MATH 210"]).is_empty()

  // MATH 110 could come first, but MATH 210 would have to wait for the same fall anyway.
  expect alternatives_for(["Fall 2027: off", "Fall 2028: MATH 120", "Fall 2029: MATH 210"])
    .is_empty()
}
