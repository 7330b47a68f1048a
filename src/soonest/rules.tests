import ../fixtures { date, plan_with_spare, plan_of, position_of, sample_catalog, term, usual_date }

fn first_term(rows: [Str], today: time.Date = usual_date) -> Term? {
  earliest_first_term(plan_of(rows).entries, sample_catalog().seasons, today)
}

test "the first term hasn't ended, and is after every completed or failed course" {
  expect first_term(["Fall 2026: CS 101", "Fall 2030: CS 102"]) == term("Spring 2027")
  expect first_term([], date("2027-05-31")) == term("Spring 2027")
  expect first_term([], date("2027-06-01")) == term("Summer 2027")
  expect first_term(["Spring 2027: CS 101 passed"]) == term("Summer 2027")
  expect first_term(["Fall 2027: CS 101 failed"]) == term("Spring 2028")
  expect first_term(["Fall 9999: CS 101 failed"]) is none
}

fn allows(after: Plan, first: Str = "Fall 2027") -> Bool {
  is_allowed(plan_with_spare(), after, term(first))
}

fn with_move(code: Str, to: Str) -> Plan {
  var moved = plan_with_spare()
  moved.entries[position_of(code, moved)].term = term(to)
  moved
}

fn with_added(row: Str) -> Plan {
  Plan { ..plan_with_spare(), entries: plan_with_spare().entries + plan_of([row]).entries }
}

test "a course may be moved or added where it can be taken" {
  expect allows(plan_with_spare()) and allows(with_move("ENG 210", "Summer 2029"))
  expect allows(with_added("Summer 2029: HIST 120"))
}

test "nothing may change before the first term" {
  expect allows(with_move("STAT 200", "Summer 2029"), first: "Summer 2027")
  expect not allows(with_move("STAT 200", "Summer 2029"))
  expect allows(with_added("Fall 2026: HIST 120"), first: "Fall 2026")
  expect not allows(with_added("Fall 2026: HIST 120"))
}

test "a course needs a term that offers it, has room, and follows its prerequisites" {
  expect not allows(with_move("CS 340", "Summer 2029"))
  expect not allows(with_move("ART 105", "Fall 2029"))
  expect not allows(with_added("Summer 2029: ART 105"))
  expect not allows(with_added("Spring 2030: MATH 220"))
}

test "no course may be dropped, and no waiver, grade or limit changed" {
  var after = plan_with_spare()
  match each(0..5) {
    0 => { _ = after.entries.pop() }
    1 => after.entries[position_of("CS 201", after)].is_waived = true
    2 => after.entries[position_of("CS 201", after)].status = :passed
    3 => after.limits.fall = 9
    else => after = with_added("Summer 2029: HIST 120 waived")
  }

  expect not allows(after)
}

test "no term off may be used or opened, and no other taken off" {
  var before = plan_with_spare()
  before.terms_off.add(term("Summer 2030"))
  moved = with_move("ART 105", "Summer 2030")
  first = term("Fall 2027")
  expect is_allowed(before, before, first) and allows(moved)
  expect not is_allowed(before, Plan { ..before, entries: moved.entries }, first)
  expect not is_allowed(before, moved, first) and not allows(before)
}

test "a flag or an overload is a problem, and a repeat isn't" {
  (row, is_fine) = each(
    ("Summer 2029: ENG 101", true),
    ("Spring 2030: MATH 220", false),
    ("Fall 2029: HIST 120", false),
  )

  current = with_added(row)
  expect is_clean(current, Transcript.new(current.entries)) == is_fine
}
