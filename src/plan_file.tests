import ./fixtures { plan_of, sample_catalog }

test "a plan reads back as it was" (
  student: Name?,
  limits: Limits,
  term: Term,
  status: Status,
  is_waived: Bool,
  setback: Shift?,
) {
  var saved = Plan { ..plan_of(["Fall 2027: CS 101, ENG 101 passed"]), student, limits }
  saved.entries[0] = Entry { ..saved.entries[0], term, status, is_waived }
  if status is :failed { saved.entries[0].setback = setback }
  expect read(write(saved), sample_catalog()) == saved
}

fn refusal(source: Str) -> Text {
  _ = read(source, sample_catalog()) catch e { return e.reason }
  "accepted"
}

test "a plan that doesn't fit the catalog is refused, and not cut down" {
  valid = write(plan_of(["Fall 2027: CS 101, ENG 101"]))
  expect refusal(valid.replace("ENG 101", "ENG 100")) == "ENG 100 isn't in the catalog"
  expect refusal(valid.replace("ENG 101", "cs101")) == "CS 101 is already in Fall 2027"
  expect refusal(valid.replace("Fall 2027", "Fall 27")).contains("must be a term")
  expect refusal(valid.replace("waived", "grade"))
    .contains("line 13: the name at column 7 isn't allowed")
}

test "any terms off read back as they were" (terms: List<Term>) {
  var saved = plan_of(["Fall 2027: CS 101"])
  saved.terms_off = Set.of(terms.filter(term => term != saved.entries[0].term))
  expect read(write(saved), sample_catalog()) == saved
}

test "a plan with no terms off is read and written as it was before there were any" {
  older = """
    \{
      "limits": \{
        "winter": 8,
        "spring": 8,
        "summer": 8,
        "fall": 8
      },
      "entries": [
        \{
          "course": "CS 101",
          "term": "Fall 2027",
          "status": "planned",
          "waived": false
        }
      ]
    }

    """

  loaded = read(older, sample_catalog())
  expect loaded == plan_of(["Fall 2027: CS 101"]) and write(loaded) == older
}

test "a file with a course in a term off is refused, whatever its grade" {
  valid = write(plan_of(["Fall 2027: CS 101 {each(Status.all).name}", "Fall 2028: off"]))
  expect refusal(valid.replace("Fall 2028", "Fall 2027"))
    == "CS 101 can't be in Fall 2027, which is a term off"
  expect refusal(valid.replace("Fall 2028", "Fall 28")).contains("must be a term")
}
