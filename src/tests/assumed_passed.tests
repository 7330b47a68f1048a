// How a course is shown if it's still planned in a term that has ended.
import random
import ../app { App }
import ../calendar { Term }
import ../fixtures { date, plan_of, plan_with_spare, random_date, sample_plan }
import ../plan { Entry, Plan, Status }
import ./helpers/keys { up }
import ./helpers/session { open }

// Whether the plan has credit for this entry, though its term is over and it has no grade.
fn is_taken_on_trust(entry: Entry, app: App) -> Bool {
  app.audit.transcript.earned.values().has(entry)
    and entry.status is :planned
    and entry.term.has_ended(app.today)
}

test "courses that are still planned in ended terms count, but are shown as assumed passed" {
  var start = sample_plan()
  for edit entry in start.entries { entry.term.number -= 4 * 10 }
  var screen = open(start)
  text = screen.press("")
  expect text.contains("Graduates in Spring 2020") and screen.box_has("CS 101", "assumed passed")
  expect start.entries.all(entry => text.contains("?{entry.course.code}"))
  expect screen.app.printout().count("  assumed passed\n") == 17
  expect screen.app.printout().lines()[1..3] == [
    "Graduates in Spring 2020, with 61 of 60 credits completed or planned.",
    "17 courses are assumed passed, though still planned in an ended term.",
  ]

  expect screen.selection_after("c") == "✓CS 101" and not screen.box_has("CS 101", "assumed")
  expect screen.app.printout().count("  assumed passed\n") == 16
  expect screen.app.printout().contains("\n16 courses are assumed passed")
  expect screen.press("?").contains("? assumed passed") and screen.box_has("Keys", "close")
}

test "a course that's being typed into an ended term has no warning until it's added" {
  var screen = open(Plan {})
  _ = screen.press(up + "acs101")
  expect screen.box_has("Add a course to Fall 2026", "Counts toward Core CS 101.")
  expect not screen.press("").contains("assumed") and screen.selection_after("\r") == "?CS 101"
}

test "nothing in the sample plan is assumed passed" {
  var screen = open(sample_plan())
  expect not screen.press("").contains("assumed") and not screen.app.printout().contains("assumed")
}

test "a failure's dialog says if there's no retake because another attempt is assumed passed" {
  start = plan_of([
    "Spring 2026: CS 101",
    "Summer 2026: CS 101",
    "Fall 2026: MATH 210, ENG 101 passed",
    "Spring 2027: CS 102",
  ])

  var screen = open(start)
  text = screen.press("")
  expect text.contains("Spring 2026   4/8  ?CS 101") and text.contains("Summer 2026   4/8  =CS 101")
  expect text.contains("!MATH 210 ✓ENG 101") and text.contains("Spring 2027   4/8   CS 102")

  expect screen.press("f").contains("Nothing has to move.")
  expect screen.box_has("CS 101 failed", "CS 101 in Summer 2026 is assumed passed")
  expect screen.press("\r").contains("Summer 2026   4/8  ?CS 101")
  expect screen.app.plan.entries.map(entry => entry.term) == start.entries.map(entry => entry.term)
}

test "on any date, just the credit that's taken on trust is shown as assumed passed" (seed: u64) {
  var rng = random.new(seed)
  var start = plan_with_spare()
  start.entries.retain(_ => rng.below(6) > 0)
  for entry in copy start.entries {
    again = Entry { ..entry, term: Term { number: entry.term.number + 4 } }
    if rng.below(3) == 0 { start.add(again) }
  }

  for edit entry in start.entries {
    entry.status = [Status.passed, :failed, :planned, :planned, :planned][rng.below(5)]
    entry.is_waived = rng.below(3) == 0
  }

  var screen = open(start, size: (120, 60))
  screen.app.today = random_date(edit rng)
  trusted = start.entries.filter(entry => is_taken_on_trust(entry, screen.app))
  printed = screen.app.printout().lines().map(line => Text(line))
  expect printed[2].starts_with("{trusted.size} course") == not trusted.is_empty()

  rows = printed[(printed.find("COURSES") else panic("there are courses")) + 1..]
  for at, entry in start.entries.sorted_by(each => each.term.number) {
    expect rows[at].contains("assumed passed") == trusted.has(entry)
    if trusted.has(entry) {
      expect rows[at].contains("prerequisites waived") == entry.is_waived
    }
  }

  for _ in 0..20 { screen.app.select_term(:earlier) }
  expect screen.press("").replace("? help", "").count("?") == trusted.size

  position = rng.below(start.entries.size)
  entry = start.entries[position]
  while screen.app.cursor.term < entry.term { screen.app.select_term(:later) }
  while screen.app.selected_position() != position { screen.app.select_right() }
  expect screen.selection_after("").starts_with("?") == trusted.has(entry)
  expect screen.box_has(entry.course.code, "assumed passed") == trusted.has(entry)

  if entry.status is :failed { return }
  _ = screen.press("f")
  others = screen.app.plan.entries.filter(other => other.course == entry.course)
  expect screen.box_has("{entry.course.code} failed", "is assumed passed")
    == others.any(other => is_taken_on_trust(other, screen.app))
}

test "a retake isn't denied by its dialog, if its term ends while that's open" {
  var screen = open(plan_of(["Spring 2026: CS 101"]))
  expect screen.press("f").contains("retake      → Spring 2027")
  screen.app.today = date("2027-06-01")
  expect not screen.press("").contains("no retake")
}
