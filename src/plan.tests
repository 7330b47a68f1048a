import ./fixtures { plan_of, term }

test "a term's workload counts every attempt in it, against its season's limit" {
  var plan = plan_of(["Fall 2027: CS 101 failed, ENG 101", "Spring 2028: CS 101"])
  expect plan.workload(term("Fall 2027")) == Workload { credits: 7, limit: 8 }

  plan.limits.of(:fall) = 7
  expect not plan.workload(term("Fall 2027")).is_too_heavy()
  plan.limits.of(:fall) = 6
  expect plan.workload(term("Fall 2027")).is_too_heavy()
  expect plan.workload(term("Spring 2028")) == Workload { credits: 4, limit: 8 }
}

test "a course can't be in one term twice" {
  var plan = plan_of(["Fall 2027: CS 101", "Spring 2028: CS 101"])
  before = copy plan
  expect plan.add(plan.entries[0]) fails AlreadyInTerm { .. }
  expect plan.move(0, term("Spring 2028")) fails AlreadyInTerm { .. }
  expect plan == before

  plan.move(0, term("Summer 2028"))
  expect plan.positions_in(term("Summer 2028")) == [0]
}

test "a course can't be added or moved to a term off" {
  var plan = plan_of(["Fall 2027: CS 101", "Spring 2028: off"])
  before = copy plan
  expect plan.add(Entry { ..plan.entries[0], term: term("Spring 2028") }) fails TermIsOff { .. }
  expect plan.move(0, term("Spring 2028")) fails TermIsOff { .. }
  expect plan == before
}
