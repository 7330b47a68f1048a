import random
import ./fixtures { plan_of, random_plan, term, usual_date }

fn standings(rows: [Str]) -> List<Standing> {
  entries = plan_of(rows).entries
  transcript = Transcript.new(entries)
  entries.map(entry => transcript.standing(entry, usual_date))
}

fn credits(rows: [Str]) -> Int { Transcript.new(plan_of(rows).entries).credits() }

fn lacks(code: Str) -> Obstacle { :lacks(Prerequisite { options: [code] }) }

test "a prerequisite has to be in an earlier term, whatever order they were typed in" {
  expect standings(["Spring 2028: CS 102", "Fall 2027: CS 101"])
    == [:earns_credit(:expected), :earns_credit(:expected)]
  expect standings(["Fall 2027: CS 101, CS 102"])
    == [:earns_credit(:expected), :blocked([lacks("CS 101")])]
}

test "every obstacle is named" {
  expect standings(["Fall 2027: CS 301"])
    == [:blocked([:not_offered, lacks("CS 201"), lacks("MATH 210")])]
}

test "a course that's failed or blocked isn't a prerequisite" {
  expect standings(["Fall 2027: CS 101 failed", "Spring 2028: CS 102", "Fall 2028: CS 201"])
    == [:failed, :blocked([lacks("CS 101")]), :blocked([lacks("CS 102")])]
}

test "a waiver lifts the prerequisites, but doesn't make the course run" {
  expect standings(["Spring 2028: CS 301 waived"]) == [:earns_credit(:expected)]
  expect standings(["Fall 2028: CS 301 waived"]) == [:blocked([:not_offered])]
}

test "a pass stands, whatever the catalog says" {
  expect standings(["Fall 2027: CS 301 passed"]) == [:earns_credit(:completed)]
}

test "only a planned attempt that earns credit in an ended term is assumed passed" {
  expect standings(["Summer 2026: CS 101, ENG 101 passed", "Fall 2026: CS 101, CS 230"]) == [
    :earns_credit(:assumed_passed),
    :earns_credit(:completed),
    :repeats(term("Summer 2026")),
    :blocked([lacks("CS 102")]),
  ]
}

test "a retaken course earns credit once" {
  expect credits(["Fall 2027: CS 101 failed"]) == 0
  expect credits(["Fall 2027: CS 101 failed", "Spring 2028: CS 101"]) == 4
  expect credits(["Fall 2027: CS 101 passed", "Spring 2028: CS 101 passed"]) == 4
  expect standings(["Spring 2028: CS 101", "Fall 2027: CS 101"])
    == [:repeats(term("Fall 2027")), :earns_credit(:expected)]
}

// The model follows each prerequisite back through the plan.
fn is_completed(entry: Entry, entries: [Entry]) -> Bool {
  if entry.status is not :planned { return entry.status is :passed }
  if not entry.course.offered.has(entry.term.season()) { return false }
  entry.is_waived or entry.course.prerequisites.all(prerequisite => entries.any(other => {
    other.term < entry.term
      and prerequisite.options.has(other.course.code)
      and is_completed(other, entries)
  }))
}

test "the first attempt that can be completed earns the credit" (seed: u64) {
  var rng = random.new(seed)
  entries = random_plan(edit rng).entries
  completed = entries.filter(entry => is_completed(entry, entries))
  earning = completed.filter(entry => {
    not completed.any(other => other.course.code == entry.course.code and other.term < entry.term)
  })

  transcript = Transcript.new(entries)
  expect entries.filter(entry => transcript.standing(entry, usual_date) is :earns_credit(_))
    == earning
  expect transcript.credits() == earning.sum(entry => Int(entry.course.credits))
}
