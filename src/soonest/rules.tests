import ../fixtures { date, full_plan, plan_of, sample_catalog, term }

fn first_term(rows: [Str], today: Str) -> Term? {
  first_open_term(plan_of(rows).entries, sample_catalog().seasons, date(today))
}

test "the first term hasn't ended, and is after every completed or failed course" {
  expect first_term(["Fall 2026: CS 101", "Fall 2030: CS 102"], "2027-01-08") == term("Spring 2027")
  expect first_term([], "2027-05-31") == term("Spring 2027")
  expect first_term([], "2027-06-01") == term("Summer 2027")
  expect first_term(["Spring 2027: CS 101 passed"], "2027-01-08") == term("Summer 2027")
  expect first_term(["Fall 2027: CS 101 failed"], "2027-01-08") == term("Spring 2028")
  expect first_term(["Fall 9999: CS 101 failed"], "2027-01-08") is none
}

fn allows(after: Plan, first: Str = "Fall 2027") -> Bool {
  is_allowed(full_plan(), after, term(first))
}

fn with_move(code: Str, to: Str) -> Plan {
  var moved = full_plan()
  for edit entry in moved.entries {
    if entry.course.code == code { entry.term = term(to) }
  }

  moved
}

fn with_added(row: Str) -> Plan {
  Plan { entries: full_plan().entries + plan_of([row]).entries }
}

test "a course may be moved or added where it can be taken" {
  expect allows(full_plan()) and allows(with_move("ENG 210", "Summer 2029"))
  expect allows(with_added("Summer 2029: HIST 120"))
}

test "nothing may change before the first term" {
  expect allows(with_move("STAT 200", "Summer 2029"), first: "Summer 2027")
  expect not allows(with_move("STAT 200", "Summer 2029"))
  expect allows(with_added("Fall 2026: HIST 120"), first: "Fall 2026")
  expect not allows(with_added("Fall 2026: HIST 120"))
}

test "a course needs a term that offers it, has room, and follows its prerequisites" {
  expect not allows(with_move("CS 340", "Summer 2029"))
  expect not allows(with_move("ART 105", "Fall 2029"))
  expect not allows(with_added("Summer 2029: ART 105"))
  expect not allows(with_added("Spring 2030: MATH 220"))
}

test "no course may be dropped, and no waiver, grade or limit changed" {
  var after = full_plan()
  match each(0..5) {
    0 => { _ = after.entries.pop() }
    1 => after.entries[6].is_waived = true
    2 => after.entries[6].status = :passed
    3 => after.limits.fall = 9
    else => after = with_added("Summer 2029: HIST 120 waived")
  }

  expect not allows(after)
}

test "no term off may be used or opened, and no other taken off" {
  var before = full_plan()
  before.terms_off.add(term("Summer 2030"))
  moved = with_move("ART 105", "Summer 2030")
  first = term("Fall 2027")
  expect is_allowed(before, before, first) and allows(moved)
  expect not is_allowed(before, Plan { ..before, entries: moved.entries }, first)
  expect not is_allowed(before, moved, first) and not allows(before)
}

test "a flag or an overload is a problem, and a repeat isn't" {
  (row, is_fine) = each(
    ("Summer 2029: ENG 101", true),
    ("Spring 2030: MATH 220", false),
    ("Fall 2029: HIST 120", false),
  )

  current = with_added(row)
  expect is_clean(current, Transcript.new(current.entries)) == is_fine
}
