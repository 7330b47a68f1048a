import ./fixtures { plan_of, sample_catalog }

test "a plan reads back as it was" (
  student: Name?,
  limits: Limits,
  term: Term,
  status: Status,
  is_waived: Bool,
  setback: Setback?,
) {
  var saved = Plan { ..plan_of(["Fall 2027: CS 101, ENG 101 passed"]), student, limits }
  saved.entries[0] = Entry { ..saved.entries[0], term, status, is_waived }
  if status is :failed { saved.entries[0].setback = setback }
  expect read(write(saved), sample_catalog()) == saved
}

fn refusal(source: Str) -> Text {
  _ = read(source, sample_catalog()) catch e { return e.reason }
  "accepted"
}

test "a plan that doesn't fit the catalog is refused, and not cut down" {
  valid = write(plan_of(["Fall 2027: CS 101, ENG 101"]))
  expect refusal(valid.replace("ENG 101", "ENG 100")) == "ENG 100 isn't in the catalog"
  expect refusal(valid.replace("ENG 101", "cs101")) == "CS 101 is already in Fall 2027"
  expect refusal(valid.replace("Fall 2027", "Fall 27")).contains("must be a term")
  expect refusal(valid.replace("waived", "grade"))
    .contains("line 13: the name at column 7 isn't allowed")
}
